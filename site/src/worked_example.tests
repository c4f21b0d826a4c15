// Plays the worked example in README.md, step by step. If either changes, change the other.
import test_tabs { css, wait }
import ./player { breed, hand_in, name_dominant, open_new, start_parade }

with test_tabs

test "First practical no. 314 goes as README.md says, from the first cross to the rosettes" {
  set_time_limit(120s)
  tab = open_new(:practical, 314)
  start_parade(tab, "Basil", "Clement")
  for target in ["shuffles", "bows", "Open a pen"] { tab.click(target) }
  wait(10s)
  expect tab.texts(css(".pen .count")) == ["50"]
  expect tab.texts(css(".pen .walk")) == ["never hops shuffles faces front bows"]

  tab.click(css(".pen button"))
  for target in ["Agatha", "Cross Gladys × Agatha", "Sort the rest for me"] { tab.click(target) }
  breed(tab, "Gladys", "Agatha", broods: 3)

  tab.click("Count by bow")
  expect tab.has_text(css(".reading"), "hop is swapped alone least often")
  expect tab.has_text(css(".reading"), "between shuffle and swivel.")
  for gene in ["bow", "swivel"] { tab.click("Count by {gene}") }
  expect tab.has_text(css(".reading"), "shuffle is swapped alone least often")
  expect tab.has_text(css(".reading"), "between hop and bow.")

  name_dominant(tab, "never hops, shuffles, faces front, bows")
  tab.drag("Move Swivel", "Move Hop")
  for (left, right, arc, gap) in [
    ("swivel", "hop", "hop and swivel", 9),
    ("hop", "shuffle", "hop and shuffle", 31),
    ("shuffle", "bow", "shuffle and bow", 13),
  ] {
    expect tab.texts(css(".arc[aria-label^='{arc}'] text")) == ["{gap}%"]
    tab.type("Gap from {left} to {right}", "{gap}")
  }

  expect tab.texts(css(".fit")) == ["fits", "fits", "fits"]
  tab.click("Rate this order")
  expect tab.texts(css(".drawn strong")) == ["95%"]

  hand_in(tab)
  expect tab.is_visible("A triumph of silly science!") and tab.count(css(".rosette.won")) == 3
  expect tab.texts(css(".gap-results tbody tr"))
    == ["swivel–hop 9 9 9", "hop–shuffle 31 31 27", "shuffle–bow 13 13 15"]
}
