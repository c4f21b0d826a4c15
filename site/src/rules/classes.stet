// Sorting a test cross's offspring into classes, by the crossovers that a map needs to make them.
import ./gene_map { Gap, GeneMap }
import ./genes { Gait, Gene, GeneSet, all_sets }
import ./linkage { TestCross }

// A chance is a product of three percentages, so it's a whole number of millionths. Floats could
// round one way for a map, and the other way for its reverse.
pub const million = 1_000_000

// Rounds to the nearest tenth, with a half going up.
pub fn to_tenths(millionths: Int) -> Int {
  claim if millionths >= 0 { -50_000 <= millionths - result * 100_000 < 50_000 }

  (millionths + million / 20) / (million / 10)
}

// A walk and its opposite.
pub data Class {
  // The genes that one of the walks takes from the hybrid's second chromosome.
  swapped: GeneSet,
  // Each is the place, among the counted genes, of the one that it comes after.
  crossovers: List<Int>,
  observed: Int,
  expected_millionths: Int,
}

pub fn Class.walks(self, trial: TestCross, genes: GeneSet) -> List<Gait> {
  trial.chromosomes().map(chromosome => chromosome.differences(@swapped).within(genes))
}

// Runs from the fewest crossovers to the most, and then from left to right.
pub fn classes(trial: TestCross, seen: [Gait], genes: GeneSet, map: GeneMap) -> List<Class> {
  require genes.count() >= 2

  order = genes.in_order(map.order)

  // Of each two opposites, the one that starts on the first chromosome stands for both.
  all_sets
    .filter(swapped => swapped.within(genes) == swapped and not swapped.has(order[0]))
    .map(swapped => Class {
      swapped,
      crossovers: crossovers_for(swapped, order),
      observed: seen.count(gait => trial.is_parental(gait.differences(swapped), genes)),
      expected_millionths: seen.size * chance_of(swapped, genes, map),
    })
    .sorted_by(class => (class.crossovers.size, class.crossovers))
}

fn crossovers_for(swapped: GeneSet, order: [Gene]) -> List<Int> {
  [0, 1, 2].filter(
    at => at + 1 < order.size and swapped.has(order[at]) != swapped.has(order[at + 1])
  )
}

// Adds up each way to swap just these of the counted genes, whatever becomes of the others. That's
// how two crossovers come to cancel across a gene that isn't counted.
fn chance_of(swapped: GeneSet, genes: GeneSet, map: GeneMap) -> Int {
  all_sets.sum(way => if way.within(genes) == swapped { way_chance(way, map) } else { 0 })
}

// The chance of crossing over in just the gaps that part these genes from the rest.
fn way_chance(way: GeneSet, map: GeneMap) -> Int {
  gap_chance(way, map, 0) * gap_chance(way, map, 1) * gap_chance(way, map, 2)
}

fn gap_chance(way: GeneSet, map: GeneMap, place: Int) -> Int {
  crosses_over = way.has(map.order[place]) != way.has(map.order[place + 1])
  if crosses_over { map.gaps[place] } else { 100 - map.gaps[place] }
}
