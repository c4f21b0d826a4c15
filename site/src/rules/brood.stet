// The offspring of one cross, which are sorted one at a time.
import json { Json }
import random { Rng }
import ./gene_map { GeneMap }
import ./genes { Gait, Gene, GeneSet }
import ./heredity { Genome, conceive }
import ./tally { tally }

pub const brood_size = 50

pub type Brood {
  pub readonly mother: Genome,
  pub readonly father: Genome,
  pub readonly young: List<Genome>,
  pub readonly sorted: Int,
}
  claim every child in @young { child.is_child_of(@mother, @father) }
  claim @young.size == brood_size and 0 <= @sorted <= brood_size

pub Brood is Json

pub fn Brood.new(mother: Genome, father: Genome, map: GeneMap, edit rng: Rng) -> Brood {
  claim result.mother == mother and result.father == father and result.sorted == 0

  var young = List<Genome>()
  for _ in 0..brood_size { young.push(conceive(mother, father, map, edit rng)) }
  Brood { mother, father, young, sorted: 0 }
}

pub fn Brood.waiting(self) -> Int { brood_size - @sorted }

pub fn Brood.sort_next(edit self) {
  claim identical(self, Brood { ..old self, sorted: @sorted })
  claim @sorted == min(old @sorted + 1, brood_size)

  if @sorted < brood_size { @sorted += 1 }
}

// The walks of those that have been sorted so far.
pub fn Brood.seen(self, dominant: GeneSet) -> List<Gait> {
  claim result.size == @sorted
  claim every i in 0..@sorted { result[i] == @young[i].gait(dominant) }

  @young[..@sorted].map(child => child.gait(dominant))
}

// At any point in a parade, each offspring is either in a pen or still waiting.
pub proof fn tallies_add_up(brood: Brood, dominant: GeneSet) {
  claim tally(brood.seen(dominant)).sum(pen => pen.count) + brood.waiting() == brood.young.size
}

// A student could be misled by a form that came from nowhere, so no offspring ever shows a form
// that neither of its parents carries.
pub proof fn nothing_comes_from_nowhere(brood: Brood, dominant: GeneSet, gene: Gene) {
  claim every child in brood.young {
    shown = child.gait(dominant).has(gene)
    any parent in [brood.mother, brood.father] {
      parent.maternal.has(gene) == shown or parent.paternal.has(gene) == shown
    }
  }
}
