// The four genes, and sets of them.
import json { Json }

// Each gene has two forms. One gives a creature its silly move, and the other a plain one.
pub table Gene | bit: u8 | title: Str | silly: Str | plain: Str {
  hop          | 1       | "Hop"      | "hops"     | "never hops"
  shuffle      | 2       | "Shuffle"  | "shuffles" | "strides"
  swivel       | 4       | "Swivel"   | "swivels"  | "faces front"
  bow          | 8       | "Bow"      | "bows"     | "stands tall"
}

pub Gene is Json

pub fn Gene.form(self, is_silly: Bool) -> Str {
  if is_silly { @silly } else { @plain }
}

pub type Bits = u8 where it < 16

pub data GeneSet is Json { bits: Bits = 0 }

// A walk, as the genes whose silly move shows in it.
pub type Gait = GeneSet

pub const no_genes = GeneSet {}
pub const all_genes = GeneSet { bits: 15 }

// Each set is at the index of its own bits.
pub const all_sets: List<GeneSet> = List.filled_by(16, bits => GeneSet { bits: u8(bits) })

pub fn genes_where(is_in: fn(Gene) -> Bool) -> GeneSet {
  var set = no_genes
  for gene in Gene.all {
    if is_in(gene) { set = set.toggled(gene) }
  }

  set
}

pub fn GeneSet.has(self, gene: Gene) -> Bool { (@bits & gene.bit) != 0 }

pub fn GeneSet.list(self) -> List<Gene> { Gene.all.filter(gene => @has(gene)) }

pub fn GeneSet.in_order(self, order: [Gene]) -> List<Gene> { order.filter(gene => @has(gene)) }

pub fn GeneSet.count(self) -> Int { Gene.all.count(gene => @has(gene)) }

pub fn GeneSet.toggled(self, gene: Gene) -> GeneSet { GeneSet { bits: @bits ^ gene.bit } }

pub fn GeneSet.opposite(self) -> GeneSet { @differences(all_genes) }

pub fn GeneSet.within(self, other: GeneSet) -> GeneSet { GeneSet { bits: @bits & other.bits } }

pub fn GeneSet.union(self, other: GeneSet) -> GeneSet { GeneSet { bits: @bits | other.bits } }

// The genes that are in just one of the two sets.
pub fn GeneSet.differences(self, other: GeneSet) -> GeneSet {
  claim every gene: Gene { result.has(gene) == (@has(gene) != other.has(gene)) }

  GeneSet { bits: @bits ^ other.bits }
}
