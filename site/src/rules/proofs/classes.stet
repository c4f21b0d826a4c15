// The lemmas behind the claims about classes.
part of classes

proof fn totals_are_right(
  found: [Class],
  trial: TestCross,
  seen: [Gait],
  first: Gene,
  genes: GeneSet,
  map: GeneMap,
) {
  require genes.has(first), found.map(class => class.swapped) == swaps_from(first, genes)
  require every class in found {
    class.observed == seen.count(gait => holds(class, gait, trial, genes))
      and class.expected_millionths == seen.size * exact_chance(class.swapped, genes, map)
  }

  require every gait in seen { found.count(class => holds(class, gait, trial, genes)) == 1 }

  claim found.sum(class => class.observed) == seen.size
  claim found.sum(class => class.expected_millionths) == seen.size * million

  sum_by_rows_or_columns(
    found,
    seen,
    (class, gait) => Int(holds(class, gait, trial, genes)),
    class => class.observed,
    _ => 1,
  )
  chances_add_up(first, genes, map)
  prove found.sum(class => exact_chance(class.swapped, genes, map)) == million
  sum_scaled(
    found,
    seen.size,
    class => exact_chance(class.swapped, genes, map),
    class => class.expected_millionths,
  )
}

// The prover won't write out a sum of sixteen terms by itself, so it's shown four at a time.
proof fn spelled_out(f: fn(GeneSet) -> Int) {
  claim all_sets.sum(f) == four(0, f) + four(4, f) + four(8, f) + four(12, f)

  four_more(all_sets, 0, f)
  four_more(all_sets, 4, f)
  four_more(all_sets, 8, f)
  four_more(all_sets, 12, f)
}

spec fn four(at: Int, f: fn(GeneSet) -> Int) -> Int {
  f(all_sets[at]) + f(all_sets[at + 1]) + f(all_sets[at + 2]) + f(all_sets[at + 3])
}

proof fn four_more(sets: [GeneSet], at: Int, f: fn(GeneSet) -> Int) {
  require 0 <= at <= sets.size - 4

  claim sets[..at + 4].sum(f)
    == sets[..at].sum(f) + f(sets[at]) + f(sets[at + 1]) + f(sets[at + 2]) + f(sets[at + 3])
}

proof fn listed_once(swapped: GeneSet, first: Gene, genes: GeneSet) {
  require genes.has(first), swapped.within(genes) == swapped

  claim swaps_from(first, genes).count(it => it == swapped) == Int(not swapped.has(first))

  prove all_sets.count(it => it == swapped) == 1
}

// Only a swap and its opposite make the same walk.
proof fn swaps_come_in_pairs(
  trial: TestCross,
  gait: Gait,
  own: GeneSet,
  other: GeneSet,
  genes: GeneSet,
) {
  claim if own.within(genes) == own
      and other.within(genes) == other
      and is_swapped(trial, gait, own, genes) {
    is_swapped(trial, gait, other, genes) == (other == own or other == own.differences(genes))
  } by bits
}

proof fn one_swap_each(trial: TestCross, gait: Gait, first: Gene, genes: GeneSet) {
  require genes.has(first)

  claim swaps_from(first, genes).count(swapped => is_swapped(trial, gait, swapped, genes)) == 1

  spec changed = gait.differences(trial.parental).within(genes)
  spec own = if changed.has(first) { changed.differences(genes) } else { changed }
  listed_once(own, first, genes)
  prove not own.has(first) and own.differences(genes).has(first)
  prove is_swapped(trial, gait, own, genes)
  prove every other in swaps_from(first, genes) {
    is_swapped(trial, gait, other, genes) == (other == own)
  } by {
    swaps_come_in_pairs(trial, gait, own, other, genes)
  }
}

proof fn chances_add_up(first: Gene, genes: GeneSet, map: GeneMap) {
  require genes.has(first)

  claim swaps_from(first, genes).sum(swapped => exact_chance(swapped, genes, map)) == million

  spec swaps = swaps_from(first, genes)
  prove every way in all_sets {
    swaps.sum(swapped => share(way, swapped, genes, map))
      == if way.has(first) { 0 } else { exact_way(way, map) }
  } by {
    shared_once(way, first, genes, map)
  }

  sum_by_rows_or_columns(
    swaps,
    all_sets,
    (swapped, way) => share(way, swapped, genes, map),
    swapped => exact_chance(swapped, genes, map),
    way => if way.has(first) { 0 } else { exact_way(way, map) },
  )
  ways_add_up(first, map)
}

proof fn shared_once(way: GeneSet, first: Gene, genes: GeneSet, map: GeneMap) {
  require genes.has(first)

  claim swaps_from(first, genes).sum(swapped => share(way, swapped, genes, map))
    == if way.has(first) { 0 } else { exact_way(way, map) }

  spec swaps = swaps_from(first, genes)
  spec own = way.within(genes)
  listed_once(own, first, genes)
  prove own.has(first) == way.has(first)
  sum_scaled(
    swaps,
    exact_way(way, map),
    it => Int(it == own),
    swapped => share(way, swapped, genes, map),
  )
}

proof fn patterns_add_up(map: GeneMap) {
  claim pattern_chance(false, false, false, map)
      + pattern_chance(false, false, true, map)
      + pattern_chance(false, true, false, map)
      + pattern_chance(false, true, true, map)
      + pattern_chance(true, false, false, map)
      + pattern_chance(true, false, true, map)
      + pattern_chance(true, true, false, map)
      + pattern_chance(true, true, true, map)
    == million
}

proof fn ways_add_up(first: Gene, map: GeneMap) {
  claim all_sets.sum(way => if way.has(first) { 0 } else { exact_way(way, map) }) == million

  patterns_add_up(map)
  spelled_out(way => if way.has(first) { 0 } else { exact_way(way, map) })
  cases first, map.order[0], map.order[1], map.order[2], map.order[3]
}

proof fn chance_is_reversible(swapped: GeneSet, genes: GeneSet, map: GeneMap) {
  claim exact_chance(swapped, genes, map.reversed()) == exact_chance(swapped, genes, map)

  spec reversed = map.reversed()
  sum_same(
    all_sets,
    way => share(way, swapped, genes, reversed),
    way => share(way, swapped, genes, map),
  )
}

proof fn opposites_are_as_likely(swapped: GeneSet, genes: GeneSet, map: GeneMap) {
  claim exact_chance(swapped.differences(genes), genes, map) == exact_chance(swapped, genes, map)

  spec opposite = swapped.differences(genes)
  prove every way in all_sets { exact_way(way.opposite(), map) == exact_way(way, map) }
  sum_same(
    all_sets,
    way => share(way.opposite(), swapped, genes, map),
    way => share(way, opposite, genes, map),
  )
  spelled_out(way => share(way.opposite(), swapped, genes, map))
  spelled_out(way => share(way, swapped, genes, map))
}
