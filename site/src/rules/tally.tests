import ./helpers { set }

expect tally([]).is_empty()

test "walks that differ only in genes that aren't being counted share a pen" {
  gaits = [set("hop bow"), set(""), set("hop"), set("hop bow")]
  expect tally(gaits).map(pen => pen.count) == [2, 1, 1]
  expect tally_by(gaits, set("hop swivel"))
    == [Pen { gait: set("hop"), count: 3 }, Pen { gait: set(""), count: 1 }]
}
