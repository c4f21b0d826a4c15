import ./helpers { set }

expect tally([]).is_empty()

test "walks that differ only in genes that aren't being counted share a pen" {
  gaits = [set("hop bow"), set(""), set("hop"), set("hop bow")]
  expect tally(gaits).map(pen => pen.count) == [2, 1, 1]
  expect tally_by(gaits, set("hop swivel"))
    == [Pen { gait: set("hop"), count: 3 }, Pen { gait: set(""), count: 1 }]
}

test "the sheet has a row for a walk that never turned up, unless all four genes are counted" {
  gaits = [set("hop bow"), set("hop swivel"), set("hop bow")]
  expect sheet_rows(gaits, set("hop bow")).map(row => (row.gait, row.count))
    == [(set("hop bow"), 2), (set("hop"), 1), (set(""), 0), (set("bow"), 0)]
  expect sheet_rows(gaits, all_genes).map(row => row.count) == [2, 1]
}
