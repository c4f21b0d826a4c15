// Marking a student's answer against the truth.
import ./gene_map { GeneMap, is_same_order }
import ./genes { Gene, GeneSet, no_genes }
import ./species { Species }

// A few broods can't fix a gap much more closely than this many map units.
pub const gap_tolerance = 7

pub data Verdict { mistaken_genes: GeneSet, has_order: Bool, has_spacing: Bool }

pub fn mark(answer: Species, truth: Species) -> Verdict {
  claim every gene: Gene {
    result.mistaken_genes.has(gene) == (answer.dominant.has(gene) != truth.dominant.has(gene))
  }

  spec forward = answer.map.order == truth.map.order
  spec backward = every i in 0..4 { answer.map.order[i] == truth.map.order[3 - i] }
  claim result.has_order == (forward or backward)
  claim result.has_spacing
    == ((forward and every i in 0..3 { -7 <= answer.map.gaps[i] - truth.map.gaps[i] <= 7 })
      or (backward and every i in 0..3 { -7 <= answer.map.gaps[i] - truth.map.gaps[2 - i] <= 7 }))

  has_order = is_same_order(answer.map.order, truth.map.order)
  true_gaps = turned_like(truth.map, answer.map).gaps
  is_close = [0, 1, 2].all(i => (answer.map.gaps[i] - true_gaps[i]).abs() <= gap_tolerance)
  Verdict {
    mistaken_genes: answer.dominant.differences(truth.dominant),
    has_order,
    has_spacing: has_order and is_close,
  }
}

// Turns a map whichever way round puts more of its genes where the other has them.
pub fn turned_like(map: GeneMap, other: GeneMap) -> GeneMap {
  reversed = map.reversed()
  if shared_places(reversed, other) > shared_places(map, other) { reversed } else { map }
}

fn shared_places(a: GeneMap, b: GeneMap) -> Int {
  [0, 1, 2, 3].count(i => a.order[i] == b.order[i])
}

pub fn Verdict.has_dominance(self) -> Bool { @mistaken_genes == no_genes }

pub fn Verdict.rosettes(self) -> Int {
  [@has_dominance(), @has_order, @has_spacing].count(is_won => is_won)
}

// Nobody loses a mark for drawing the chromosome from its other end.
pub proof fn reversal_costs_nothing(answer: Species, truth: Species) {
  claim mark(Species { ..answer, map: answer.map.reversed() }, truth) == mark(answer, truth)
  claim mark(Species { ..truth, map: truth.map.reversed() }, truth).rosettes() == 3
}
