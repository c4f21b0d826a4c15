import ./deduction { deduce }
import ./gene_map { Order, distinct_orders }
import ./genes { all_genes }
import ./helpers { notebook_with, set, textbook_brood }
import ./linkage { test_cross_for }

fn textbook_classes(genes: Str, map: GeneMap) -> List<(List<Int>, Int, Int)> {
  notebook = notebook_with(textbook_brood)
  trial = test_cross_for(deduce(notebook), 4, 2, all_genes) else panic("it's a test cross")
  classes(trial, notebook.crosses[1].seen, set(genes), map)
    .map(class => (class.crossovers, class.observed, class.expected_millionths))
}

const textbook_map = GeneMap { order: [:bow, :hop, :swivel, :shuffle], gaps: [10, 20, 15] }

expect [0, 49_999, 50_000, 14_175_000, 9_950_000].map(to_tenths) == [0, 0, 1, 142, 100]

test "four genes make eight classes, with the empty ones included" {
  expect textbook_classes("bow hop swivel shuffle", textbook_map) == [
    ([], 58, 61_200_000),
    ([0], 9, 6_800_000),
    ([1], 19, 15_300_000),
    ([2], 11, 10_800_000),
    ([0, 1], 1, 1_700_000),
    ([0, 2], 0, 1_200_000),
    ([1, 2], 2, 2_700_000),
    ([0, 1, 2], 0, 300_000),
  ]
}

test "two crossovers cancel across a gene that isn't counted, and a third parts them again" {
  expect textbook_classes("bow swivel", textbook_map)
    == [([], 70, 74_000_000), ([0], 30, 26_000_000)]
  expect textbook_classes("bow shuffle", textbook_map)
    == [([], 61, 66_800_000), ([0], 39, 33_200_000)]
}

// The chance that two counted genes are parted, worked out gap by gap. They're apart after a gap if
// they were before it or it crosses over, but not both, since two crossovers cancel.
fn rate_between(map: GeneMap, left: Gene, right: Gene) -> F64 {
  (from, to) =
    (map.order.find(left) else panic("it's there"), map.order.find(right) else panic("it's there"))
  var rate = 0.0
  for gap in map.gaps[from..to] {
    rate = rate * (1.0 - F64(gap) / 100.0) + (1.0 - rate) * F64(gap) / 100.0
  }

  rate
}

test "the classes match a plain model" (
  parental: GeneSet,
  seen: List<Gait>,
  gaps: (Gap, Gap, Gap),
) {
  set_time_limit(120s)
  trial = TestCross { hybrid: 0, tester: 1, genes: all_genes, parental }
  for listed in distinct_orders {
    drawn = GeneMap { order: listed, gaps: [gaps.0, gaps.1, gaps.2] }
    for map in [drawn, drawn.reversed()] {
      for genes in all_sets.filter(it => it.count() >= 2) {
        compare_with_model(trial, seen, genes, map)
      }
    }
  }
}

const patterns: List<List<Int>> = [[], [0], [1], [2], [0, 1], [0, 2], [1, 2], [0, 1, 2]]

fn compare_with_model(trial: TestCross, seen: [Gait], genes: GeneSet, map: GeneMap) {
  order = map.order.filter(gene => genes.has(gene))
  found = classes(trial, seen, genes, map)
  expect found.map(it => it.crossovers) == patterns.filter(it => it.all(at => at + 1 < order.size))
  for class in found {
    var walk = GeneSet {}, is_first = true, expected = F64(seen.size)
    for at, gene in order {
      if at > 0 {
        rate = rate_between(map, order[at - 1], gene)
        expected *= if class.crossovers.has(at - 1) { rate } else { 1.0 - rate }
        if class.crossovers.has(at - 1) { is_first = not is_first }
      }

      if trial.chromosomes()[if is_first { 0 } else { 1 }].has(gene) { walk = walk.toggled(gene) }
    }

    walks = [walk, walk.differences(genes)]
    expect class.walks(trial, genes) == walks
    expect class.observed == seen.count(gait => walks.has(gait.within(genes)))
    expect (F64(class.expected_millionths) / F64(million) - expected).abs() < 0.000000001
  }
}
