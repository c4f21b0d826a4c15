// The answer that the student is working on.
import json { Json }
import ./gene_map { GeneMap, Order, is_same_order }
import ./genes { Gene, GeneSet, all_genes, no_genes }
import ./species { Species }

pub data Draft is Json {
  // The genes whose dominant form has been named, and those of them in which it's the silly one.
  named: GeneSet = no_genes,
  dominant: GeneSet = no_genes,
  map: GeneMap = GeneMap { order: [:hop, :shuffle, :swivel, :bow], gaps: [15, 15, 15] },
  // The orders that the adviser has been asked to rate.
  rivals: List<Order> = [],
}

pub fn Draft.says_dominant(self, gene: Gene, is_silly: Bool) -> Bool {
  @named.has(gene) and @dominant.has(gene) == is_silly
}

pub fn Draft.name_dominant(edit self, gene: Gene, is_silly: Bool) {
  claim @says_dominant(gene, is_silly)
  claim every other: Gene {
    other == gene
      or (@named.has(other), @dominant.has(other)) == old (@named.has(other), @dominant.has(other))
  }

  if not @named.has(gene) { @named = @named.toggled(gene) }
  if @dominant.has(gene) != is_silly { @dominant = @dominant.toggled(gene) }
}

pub fn Draft.has_rival(self, order: Order) -> Bool { @rivals.any(it => is_same_order(it, order)) }

pub fn Draft.put_forward(edit self) {
  // The drawn order is added unless it's there already, from either end.
  spec is_listed = any rival in old @rivals { is_same_order(rival, old @map.order) }
  claim @rivals == if is_listed { old @rivals } else { old @rivals + [@map.order] }
  claim identical(self, Draft { ..old self, rivals: @rivals })

  if not @has_rival(@map.order) { @rivals.push(@map.order) }
}

// Gives none until all four dominant forms have been named.
pub fn Draft.answer(self) -> Species? {
  claim (result is not none) == Gene.all.all(gene => @named.has(gene))
  claim if result is some(answer) {
    answer.map == @map and every gene: Gene { @says_dominant(gene, answer.dominant.has(gene)) }
  }

  if @named == all_genes { Species { dominant: @dominant, map: @map } } else { none }
}
