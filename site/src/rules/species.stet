// The facts that a student has to discover.
import json { Json }
import random { Rng }
import ./gene_map { Gap, GeneMap, distinct_orders }
import ./genes { Gait, Gene, GeneSet, all_sets, genes_where }
import ./level { Level }

// `dominant` has the genes whose silly form is the dominant one.
pub data Species is Json { dominant: GeneSet, map: GeneMap }

pub fn random_species(edit rng: Rng) -> Species {
  // Shorter gaps than these would give too few crossovers to map from a few broods.
  var gaps: List<Gap> = [rng.between(8, 12), rng.between(15, 19), rng.between(23, 27)]
  rng.shuffle(edit gaps)
  order = distinct_orders[rng.below(distinct_orders.size)]
  Species { dominant: all_sets[rng.below(all_sets.size)], map: GeneMap { order, gaps } }
}

pub fn Species.random_founders(self, level: Level, edit rng: Rng) -> List<Gait> {
  var letters = ["A", "B", "C", "D"]
  rng.shuffle(edit letters)
  var founders = level.founders().map(pattern => {
    genes_where(gene => pattern.contains(letters[Int(gene)]) == @dominant.has(gene))
  })

  rng.shuffle(edit founders)
  founders
}
