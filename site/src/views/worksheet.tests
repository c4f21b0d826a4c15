import test_tabs { BrowserTab, css }
import ../player { draw, hand_in, name_dominant, start_parade }
import ../puzzles/practical_1
import ../puzzles/practical_314

with test_tabs

// Each class's numbers as observed / expected, and then the totals.
fn numbers(tab: BrowserTab) -> Text {
  (observed, expected) = (tab.texts(css(".observed")), tab.texts(css(".expected")))
  List.filled_by(observed.size, i => "{observed[i]} / {expected[i]}").join(", ")
}

fn toggle(tab: BrowserTab, genes: Str) {
  for gene in genes.split(' ') { tab.click("Count by {gene}") }
}

fn open_worksheet(broods: Int, waiting: Int = 0) -> BrowserTab {
  tab = practical_314.with_test_crosses(broods, waiting: waiting)
  draw(tab, "swivel 10 hop 30 shuffle 15 bow")
  tab.click("Worksheet")
  tab
}

test "three genes make four classes, each with its crossovers and its two walks" {
  tab = open_worksheet(3)
  toggle(tab, "bow")
  expect tab.texts(css(".hybrid .walk"))
    == ["swivels hops shuffles", "faces front never hops strides"]
  expect tab.texts(css(".needs"))
    == ["none", "single swivel–hop", "single hop–shuffle", "double swivel–hop and hop–shuffle"]
  expect tab.texts(css(".class .walks")) == [
    "swivels hops shuffles faces front never hops strides",
    "swivels never hops strides faces front hops shuffles",
    "swivels hops strides faces front never hops shuffles",
    "swivels never hops shuffles faces front hops strides",
  ]
  expect numbers(tab) == "94 / 94.5, 9 / 10.5, 42 / 40.5, 5 / 4.5, 150 / 150.0"
  expect tab.texts(css(".classes tbody tr")).last() == "Total 150 150.0"

  // The double's picture goes down to the second chromosome, and back up.
  expect tab.attribute(css("tr:nth-child(4) .route :nth-child(2)"), "d")
    == "M 30 14 h 15 L 70 42 H 85"
  expect tab.attribute(css("tr:nth-child(4) .route :nth-child(3)"), "d")
    == "M 85 42 h 15 L 125 14 H 140"
}

test "the worksheet follows each change to the map" {
  tab = open_worksheet(3)
  toggle(tab, "bow")
  draw(tab, "hop 10 swivel 30 shuffle 15 bow")
  expect numbers(tab) == "94 / 94.5, 5 / 10.5, 42 / 40.5, 9 / 4.5, 150 / 150.0"
  draw(tab, "bow 15 shuffle 30 hop 10 swivel")
  expect numbers(tab) == "94 / 94.5, 42 / 40.5, 9 / 10.5, 5 / 4.5, 150 / 150.0"
  expect tab.texts(css(".hybrid .walk"))[0] == "shuffles hops swivels"
  tab.type("Gap from hop to swivel", "20")
  expect numbers(tab) == "94 / 84.0, 42 / 36.0, 9 / 21.0, 5 / 9.0, 150 / 150.0"
}

test "four genes make eight classes, and two make two" {
  tab = open_worksheet(3)
  expect numbers(tab)
    == "83 / 80.3, 8 / 8.9, 38 / 34.4, 11 / 14.2, 3 / 3.8, 1 / 1.6, 4 / 6.1, 2 / 0.7, 150 / 150.0"
  expect tab.texts(css(".needs"))[4..] == [
    "double swivel–hop and hop–shuffle",
    "double swivel–hop and shuffle–bow",
    "double hop–shuffle and shuffle–bow",
    "triple swivel–hop, hop–shuffle and shuffle–bow",
  ]
  toggle(tab, "hop bow")
  expect numbers(tab) == "99 / 99.0, 51 / 51.0, 150 / 150.0"
  expect tab.texts(css(".needs")) == ["none", "single swivel–shuffle"]
}

test "with one gene, or without a test cross, there's a reason and no worksheet" {
  tab = open_worksheet(1)
  toggle(tab, "hop bow shuffle")
  expect tab.has_text(css(".no-worksheet"), "Tick at least one more") and numbers(tab) == ""
  tab.click("Basil × Clement")
  expect tab.has_text(css(".no-worksheet"), "isn't a test cross") and numbers(tab) == ""
}

test "the worksheet starts empty, and follows each offspring that's sorted" {
  tab = open_worksheet(1, waiting: 50)
  expect numbers(tab) == List.filled(9, "0 / 0.0").join(", ")

  // The first in line makes no silly moves.
  tab.click("Open a pen")
  expect numbers(tab).starts_with("1 / 0.5, 0 / 0.1, 0 / 0.2,")
    and numbers(tab).ends_with(", 1 / 1.0")
  expect tab.texts(css(".gap-check")).map(it => it.contains(" of 1, ")) == [true, true, true]
  tab.click("Sort the rest for me")
  expect numbers(tab).ends_with(", 50 / 50.0")
}

test "where both parents are tested, it follows the one that's tested for the ticked genes" {
  set_time_limit(120s)
  tab = practical_1.with_two_hybrids_crossed()
  tab.click("Worksheet")
  expect tab.has_text(css(".no-worksheet"), "only tests hop and shuffle, or swivel and bow.")
  toggle(tab, "swivel bow")
  expect tab.has_text(css(".hybrid"), "Gladys's")
    and numbers(tab) == "65 / 85.0, 35 / 15.0, 100 / 100.0"
  toggle(tab, "swivel bow hop shuffle")
  expect tab.has_text(css(".hybrid"), "Horace's")
    and numbers(tab) == "77 / 85.0, 23 / 15.0, 100 / 100.0"
}

test "after handing in, it uses the map that was handed in, whatever becomes of the draft" {
  tab = open_worksheet(3)
  toggle(tab, "bow")
  name_dominant(tab, "hops, shuffles, swivels, bows")
  hand_in(tab)
  draw(tab, "hop 40 swivel 40 shuffle 40 bow")
  expect numbers(tab) == "94 / 94.5, 9 / 10.5, 42 / 40.5, 5 / 4.5, 150 / 150.0"
  expect tab.texts(css(".hybrid .walk"))[0] == "swivels hops shuffles"
}

test "a study starts with Walks, and the choice lasts from one brood to the next" {
  set_time_limit(120s)
  tab = practical_1.with_test_crosses(0)
  expect tab.count(css(".counts")) == 1
    and tab.texts(css(".tally [aria-pressed=true]")) == ["Walks"]
  tab.click("Worksheet")
  start_parade(tab, "Gladys", "Agatha")
  expect tab.count(css(".counts")) == 0 and tab.count(css(".classes")) == 1
  for target in ["New study", "Begin"] { tab.click(target) }
  start_parade(tab, "Basil", "Enid")
  expect tab.count(css(".counts")) == 1
}
