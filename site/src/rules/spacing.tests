import ./brood { brood_size }
import ./deduction { deduce }
import ./helpers { notebook_with, set, textbook_brood }
import ./level { Level }

fn range_of(parted: Int, counted: Int) -> Range? {
  likely_range(Linkage { pair: set("hop bow"), parted, counted })
}

expect range_of(0, 0) is none
expect range_of(14, 150) == Range { low: 6, high: 15 }

expect range_of(0, 1) == Range { low: 0, high: 79 }
  and range_of(1, 1) == Range { low: 21, high: 100 }

// Wilson's interval, as a textbook gives it.
fn textbook_range(parted: Int, counted: Int) -> Range {
  (n, p, z) = (F64(counted), F64(parted) / F64(counted), 1.96)
  center = p + z * z / (2.0 * n)
  margin = z * (p * (1.0 - p) / n + z * z / (4.0 * n * n)).sqrt()
  scale = 100.0 / (1.0 + z * z / n)
  Range {
    low: ((center - margin) * scale).round().to_int() else panic("it's a number"),
    high: ((center + margin) * scale).round().to_int() else panic("it's a number"),
  }
}

test "every count that a study could reach has the textbook's range" {
  set_time_limit(120s)
  for counted in 1..=Level.thesis.broods * brood_size {
    for parted in 0..=counted {
      expect range_of(parted, counted) == textbook_range(parted, counted)
    }
  }
}

// Hop and swivel were parted in 22 of these 100, which is likely 15 to 31.
test "a gap that's out by more than seven gets the one reason that applies" {
  notebook = notebook_with(textbook_brood)
  cases: List<(Gap, Gap, Reason?)> = [
    (22, 29, none),
    (22, 30, :misled),
    (15, 30, :misled),
    (14, 30, :strayed),
    (21, 29, :strayed),
    (31, 14, :misled),
    (31, 15, :strayed),
    (32, 14, :strayed),
    (40, 33, none),
  ]

  for (drawn, actual, reason) in cases {
    map = GeneMap { order: [:bow, :hop, :swivel, :shuffle], gaps: [10, drawn, 14] }
    truth = GeneMap { ..map, gaps: [10, actual, 14] }
    expect gap_results(map, truth, notebook, deduce(notebook)).map(it => it.reason)
      == [none, reason, none]
  }
}
