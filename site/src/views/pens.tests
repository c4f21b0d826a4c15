import test_tabs { css, wait }
import ../puzzles/practical_1

with test_tabs

test "the pens count only those that have passed the gate, and only those can be kept" {
  tab = practical_1.in_first_parade()
  keep = "Keep one that hops, shuffles, faces front and stands tall"
  expect tab.is_visible("Dotty × Enid: 0 sorted, and 50 to come.") and not tab.is_visible(keep)
  for key in ["1", "2", "enter"] { tab.press(key) }
  tab.click(keep)
  expect tab.is_disabled(keep)
  wait(900ms)
  expect tab.texts(css(".pen .count")) == ["3"] and not tab.is_disabled(keep)
  expect tab.is_visible("Dotty × Enid: 3 sorted, and 47 to come.")
}

test "a creature that's kept joins the paddock, ready to cross" {
  tab = practical_1.with_hybrid()
  expect tab.texts(css(".candidate[aria-pressed=true] .tag"))
    == ["Gladys 4-gene hybrid, brood 1 hops shuffles faces front stands tall"]
  expect tab.is_visible("Gladys has joined the paddock.")
}

test "a brood that's sorted by hand ends up in the pens as it was seen at the gate" {
  set_time_limit(120s)
  tab = practical_1.with_hybrid()
  tab.click("Agatha")
  tab.click("Cross Gladys × Agatha")
  var watched = Map<Text, Int>()
  for number in 1..=50 {
    walk = tab.attribute(css(".parade"), "aria-label") else panic("the parade has ended")
    words = walk.replace("The creature at the gate ", "").replace(" and", "").replace(",", "")
    watched.get_or_insert(words.replace(".", ""), 0) += 1
    if tab.is_visible("No. {number} of 50") {
      wait(400ms)
      continue
    }

    for move in ["hops", "shuffles", "swivels", "bows"] {
      if tab.count(css(".at-gate .{move}")) == 1 { tab.click(move) }
    }

    tab.click("Open a pen")
  }

  expect tab.texts(css(".pen .walk")) == watched.keys()
  expect tab.texts(css(".pen .count")) == watched.values().map(count => "{count}")
  expect tab.texts(css(".sum")) == [
    "Gladys × Agatha: {watched.values().map(count => "{count}").join(" + ")} = 50 sorted, the whole brood.",
  ]
}

test "an earlier brood's pens can be looked at again" {
  tab = practical_1.with_test_crosses(1)
  tab.click("Brood 1")
  expect tab.texts(css(".sum")) == ["Dotty × Enid: 50 sorted, the whole brood."]
}
