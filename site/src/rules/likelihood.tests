import ./helpers { set }

// The chances, in ten thousandths, for the offspring of two hybrids for hop and bow.
fn dihybrid_chances(rate: F64) -> Text {
  hybrid = Genome { maternal: set("hop bow"), paternal: set("") }
  meiosis = meiosis_odds([:swivel, :hop, :bow, :shuffle], [0.1, rate, 0.3])
  odds = Couple { mother: hybrid, father: hybrid }.gait_odds(set("hop bow"), meiosis)
  ["hop bow", "hop", "bow", ""].map(walk => (odds[set(walk).bits] * 10_000.0).to_fixed(0)).join(" ")
}

test "two genes that aren't linked give Mendel's 9 : 3 : 3 : 1" {
  expect dihybrid_chances(0.5) == "5625 1875 1875 625"
}

test "at 20 units, each parent passes both recessives 40% of the time, so 16% show both" {
  expect dihybrid_chances(0.2) == "6600 900 900 1600"
}
