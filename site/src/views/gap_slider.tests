import test_tabs { BrowserTab, css }
import ../player { draw }
import ../puzzles/practical_1
import ../puzzles/practical_314

with test_tabs

fn checks(tab: BrowserTab) -> List<Text> { tab.texts(css(".gap-check")) }

test "each slider gives its pair's count and range, from either end of the map" {
  tab = practical_314.with_test_crosses(3)
  draw(tab, "swivel 10 hop 30 shuffle 20 bow")
  expected: List<Text> = [
    "14 of 150, likely 6 to 15 fits",
    "47 of 150, likely 24 to 39 fits",
    "18 of 150, likely 8 to 18 too wide",
  ]

  expect checks(tab) == expected
  expect tab.count(css("[aria-label='hop and swivel parted in 14 of 150']")) == 1
  draw(tab, "bow 20 shuffle 30 hop 10 swivel")
  expect checks(tab) == expected.reversed()
}

test "a gap fits at both ends of its range, and not beyond them" {
  tab = practical_314.with_test_crosses(3)
  draw(tab, "swivel 10 hop 30 shuffle 15 bow")
  for (gap, verdict) in [(5, "too narrow"), (6, "fits"), (15, "fits"), (16, "too wide")] {
    tab.type("Gap from swivel to hop", "{gap}")
    expect tab.texts(css(".fit"))[0] == verdict
  }
}

test "a gap isn't measured until an offspring has been sorted" {
  expect checks(practical_1.open()) == List.filled(3, "not measured")
  tab = practical_314.with_test_crosses(1, waiting: 50)
  expect checks(tab) == List.filled(3, "not measured") and tab.count(css(".likely")) == 0
}

test "a range is given in full, and drawn as far as the slider goes" {
  tab = practical_314.with_test_crosses(1, waiting: 49)
  expect checks(tab) == List.filled(3, "0 of 1, likely 0 to 79 fits")
  expect tab.count(css(".likely.runs-below.runs-above")) == 3
}

test "a range is drawn under the part of the slider that it covers" {
  set_time_limit(120s)
  tab = practical_314.with_test_crosses(3)
  draw(tab, "swivel 10 hop 30 shuffle 15 bow")
  tab.resize(390, 800)
  track = tab.bounding_box(css(".gap-slider:nth-child(2) .track"))
  drawn = tab.bounding_box(css(".gap-slider:nth-child(2) .likely"))
  ends =
    [drawn.x, drawn.x + drawn.width].map(x => (5.0 + 35.0 * (x - track.x) / track.width).round())
  expect ends == [24.0, 39.0] and tab.count(css(".runs-below, .runs-above")) == 0
}

test "a cross that tests both parents measures a gap for each, and not the one between" {
  set_time_limit(120s)
  expect checks(practical_1.with_two_hybrids_crossed()) == [
    "35 of 100, likely 26 to 45 too narrow",
    "not measured",
    "23 of 100, likely 16 to 32 too narrow",
  ]
}
