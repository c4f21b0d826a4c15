import ./gene_map { Gaps, Order }
import ./helpers { set }

fn species(dominant: Str, order: Order, gaps: Gaps) -> Species {
  Species { dominant: set(dominant), map: GeneMap { order, gaps } }
}

const truth = species("hop", [:bow, :hop, :swivel, :shuffle], [8, 16, 27])

test "a reversed map is right, as long as its gaps are reversed too" {
  expect mark(species("hop", [:shuffle, :swivel, :hop, :bow], [27, 16, 8]), truth).rosettes() == 3
  expect mark(species("hop", [:shuffle, :swivel, :hop, :bow], [8, 16, 27]), truth).rosettes() == 2
}

test "a gap may be out by seven units, but not by eight" {
  expect mark(species("hop", truth.map.order, [15, 9, 34]), truth).has_spacing
  expect not mark(species("hop", truth.map.order, [8, 16, 19]), truth).has_spacing
}

test "the right gaps between the wrong genes win nothing" {
  expect mark(species("bow", [:hop, :bow, :swivel, :shuffle], [8, 16, 27]), truth)
    == Verdict { mistaken_genes: set("hop bow"), has_order: false, has_spacing: false }
}
