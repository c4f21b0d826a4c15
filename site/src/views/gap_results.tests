import test_tabs { BrowserTab, css }
import ../player { draw, hand_in, name_dominant, open_saved }
import ../puzzles/practical_1
import ../rules/studies { gladys_and_agatha }

with test_tabs

fn gaps_listed(tab: BrowserTab, map: Str) -> List<Text> {
  draw(tab, map)
  name_dominant(tab, "hops, shuffles, faces front, stands tall")
  hand_in(tab)
  expect tab.count(css("#results")) == 1
  tab.texts(css(".gap-results tbody tr"))
}

// Gladys is one of Agatha and Basil's young.
fn open_one_brood() -> BrowserTab { open_saved(gladys_and_agatha(1, (0, 1), 1)) }

test "each gap is listed as drawn, as counted and as it is, with a reason if it's too far out" {
  expect gaps_listed(open_one_brood(), "hop 16 bow 25 shuffle 14 swivel") == [
    "hop–bow chance misled you 16 16 24",
    "bow–shuffle strayed from your counts 25 14 11",
    "shuffle–swivel 14 14 18",
  ]
}

test "a reversed map gets the same for each pair" {
  expect gaps_listed(open_one_brood(), "swivel 14 shuffle 25 bow 16 hop") == [
    "swivel–shuffle 14 14 18",
    "shuffle–bow strayed from your counts 25 14 11",
    "bow–hop chance misled you 16 16 24",
  ]
}

test "a gap that was never counted is only marked if it's too far out" {
  set_time_limit(120s)
  expect gaps_listed(practical_1.with_two_hybrids_crossed(), "hop 15 bow 15 shuffle 15 swivel") == [
    "hop–bow not measured 15 no count 24",
    "bow–shuffle 15 no count 11",
    "shuffle–swivel 15 no count 18",
  ]
}

test "no gaps are listed for a wrong order" {
  tab = open_one_brood()
  expect gaps_listed(tab, "bow 16 hop 25 shuffle 14 swivel").is_empty()
  expect tab.count(css(".gap-results")) == 0
}
