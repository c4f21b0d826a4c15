// Sorting a test cross's offspring into classes, by the crossovers that a map needs to make them.
import ./gene_map { Gap, GeneMap }
import ./genes { Gait, Gene, GeneSet, all_sets }
import ./linkage { TestCross }

part proofs/classes

// A chance is a product of three percentages, so it's a whole number of millionths. Floats could
// round one way for a map, and the other way for its reverse.
pub const million = 1_000_000

// Rounds to the nearest tenth, with a half going up.
pub fn to_tenths(millionths: Int) -> Int {
  claim if millionths >= 0 { -50_000 <= millionths - result * 100_000 < 50_000 }

  (millionths + million / 20) / (million / 10)
}

// A walk and its opposite.
pub data Class {
  // The genes that one of the walks takes from the hybrid's second chromosome.
  swapped: GeneSet,
  // Each is the place, among the counted genes, of the one that it comes after.
  crossovers: List<Int>,
  observed: Int,
  expected_millionths: Int,
}

pub fn Class.walks(self, trial: TestCross, genes: GeneSet) -> [Gait; 2] {
  [first, second] = trial.chromosomes()
  [first.differences(@swapped).within(genes), second.differences(@swapped).within(genes)]
}

// Runs from the fewest crossovers to the most, and then from left to right.
pub fn classes(trial: TestCross, seen: [Gait], genes: GeneSet, map: GeneMap) -> List<Class> {
  require genes.count() >= 2
  claim result.size == match genes.count() {
    2 => 2
    3 => 4
    else => 8
  }

  // Any walk is in exactly one class, which counts just the offspring that have its two walks.
  claim every gait: Gait { result.count(class => holds(class, gait, trial, genes)) == 1 }
  claim every class in result {
    class.observed == seen.count(gait => holds(class, gait, trial, genes))
  }

  claim result.sum(class => class.observed) == seen.size
  claim result.sum(class => class.expected_millionths) == seen.size * million

  claim every class in result {
    class.swapped.within(genes) == class.swapped
      and class.expected_millionths == seen.size * exact_chance(class.swapped, genes, map)
  }

  order = genes.in_order(map.order)
  prove genes.has(order[0])
  swaps = swaps_from(order[0], genes)
  found = swaps.map(swapped => Class {
    swapped,
    crossovers: crossovers_for(swapped, order),
    observed: seen.count(gait => is_swapped(trial, gait, swapped, genes)),
    expected_millionths: seen.size * chance_of(swapped, genes, map),
  })

  prove every gait: Gait {
    swaps.count(swapped => is_swapped(trial, gait, swapped, genes)) == 1
  } by {
    one_swap_each(trial, gait, order[0], genes)
  }

  prove every gait: Gait { found.count(class => holds(class, gait, trial, genes)) == 1 }
  proof totals_are_right(found, trial, seen, order[0], genes, map)
  found.sorted_by(class => (class.crossovers.size, class.crossovers))
}

// Of each two opposite swaps, the one that leaves the first gene alone stands for both.
fn swaps_from(first: Gene, genes: GeneSet) -> List<GeneSet> {
  require genes.has(first)
  claim result.size == match genes.count() {
    1 => 1
    2 => 2
    3 => 4
    else => 8
  }

  all_sets.filter(swapped => swapped.within(genes) == swapped and not swapped.has(first))
}

// Whether a walk is one of the hybrid's chromosomes, with just these genes taken from the other.
fn is_swapped(trial: TestCross, gait: Gait, swapped: GeneSet, genes: GeneSet) -> Bool {
  trial.is_parental(gait.differences(swapped), genes)
}

fn crossovers_for(swapped: GeneSet, order: [Gene]) -> List<Int> {
  [0, 1, 2].filter(at => {
    at + 1 < order.size and swapped.has(order[at]) != swapped.has(order[at + 1])
  })
}

// Adds up each way to swap just these of the counted genes, whatever becomes of the others. That's
// how two crossovers come to cancel across a gene that isn't counted.
fn chance_of(swapped: GeneSet, genes: GeneSet, map: GeneMap) -> Int {
  claim result == exact_chance(swapped, genes, map)

  all_sets.sum(way => if way.within(genes) == swapped { way_chance(way, map) } else { 0 })
}

// The chance of crossing over in just the gaps that part these genes from the rest.
fn way_chance(way: GeneSet, map: GeneMap) -> Int {
  claim never panics
  claim result == exact_way(way, map)

  gap_chance(way, map, 0) * gap_chance(way, map, 1) * gap_chance(way, map, 2)
}

fn gap_chance(way: GeneSet, map: GeneMap, place: Int) -> Int {
  crosses_over = way.has(map.order[place]) != way.has(map.order[place + 1])
  if crosses_over { map.gaps[place] } else { 100 - map.gaps[place] }
}

// Whichever class a walk is in, it has the same numbers when the map is drawn from its other end.
pub proof fn reversal_changes_no_class(
  trial: TestCross,
  seen: [Gait],
  genes: GeneSet,
  map: GeneMap,
  gait: Gait,
  ours: Class,
  theirs: Class,
) {
  require genes.count() >= 2
  require classes(trial, seen, genes, map).has(ours), holds(ours, gait, trial, genes)
  require classes(trial, seen, genes, map.reversed()).has(theirs), holds(theirs, gait, trial, genes)

  claim ours.observed == theirs.observed
  claim ours.expected_millionths == theirs.expected_millionths

  swaps_come_in_pairs(trial, gait, ours.swapped, theirs.swapped, genes)
  prove theirs.swapped == ours.swapped or theirs.swapped == ours.swapped.differences(genes)

  count_same(seen, it => holds(ours, it, trial, genes), it => holds(theirs, it, trial, genes))
  chance_is_reversible(theirs.swapped, genes, map)
  opposites_are_as_likely(ours.swapped, genes, map)
}

spec fn holds(class: Class, gait: Gait, trial: TestCross, genes: GeneSet) -> Bool {
  opaque

  claim result == is_swapped(trial, gait, class.swapped, genes)

  walks = class.walks(trial, genes)
  walks[0] == gait.within(genes) or walks[1] == gait.within(genes)
}

spec fn exact_chance(swapped: GeneSet, genes: GeneSet, map: GeneMap) -> Int {
  all_sets.sum(way => share(way, swapped, genes, map))
}

spec fn share(way: GeneSet, swapped: GeneSet, genes: GeneSet, map: GeneMap) -> Int {
  if way.within(genes) == swapped { exact_way(way, map) } else { 0 }
}

spec fn exact_way(way: GeneSet, map: GeneMap) -> Int {
  (a, b) = (way.has(map.order[0]), way.has(map.order[1]))
  (c, d) = (way.has(map.order[2]), way.has(map.order[3]))
  pattern_chance(a != b, b != c, c != d, map)
}

// The gaps cross over independently.
spec fn pattern_chance(left: Bool, middle: Bool, right: Bool, map: GeneMap) -> Int {
  opaque

  odds(left, map.gaps[0]) * odds(middle, map.gaps[1]) * odds(right, map.gaps[2])
}

spec fn odds(crosses_over: Bool, gap: Int) -> Int {
  if crosses_over { gap } else { 100 - gap }
}
