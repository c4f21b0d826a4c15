import test_tabs { BrowserTab, css }
import ../player { breed, breed_and_keep, open_new }
import ../puzzles/practical_1
import ../puzzles/practical_314
import ../puzzles/thesis_52

with test_tabs

fn headline(tab: BrowserTab) -> Text { tab.texts(css(".hint strong")).join("") }

test "the adviser leads the student from the first brood to a test cross" {
  tab = practical_1.in_first_parade()
  tab.click("Sort the rest for me")
  expect headline(tab) == "Keep one of brood 1 from the pens below."
  tab.click(css(".pen button"))
  expect headline(tab) == "Now find Gladys the mate with the most recessive forms."
  tab.click("Agatha")
  tab.click("Cross Gladys × Agatha")
  tab.click("Sort the rest for me")
  expect headline(tab) == "Rare walks take big numbers. I'd cross Gladys × Agatha next."
}

test "the adviser speaks of the very opposite walk only when somebody has it" {
  opposite = "look for the very opposite walk"
  expect not thesis_52.with_hybrid().has_text(css(".hint"), opposite)
  expect practical_314.with_test_crosses(0).has_text(css(".hint"), opposite)
}

test "with no opposite, the adviser describes a walk that makes a test cross" {
  tab = thesis_52.with_hybrid()
  walk = "hops, shuffles, faces front and stands tall"
  expect headline(tab) == "Now find Gladys a mate for a test cross."
  expect tab.texts(css(".hint span")) == [
    "Look for one that {walk}. That walk is recessive in shuffle, swivel and bow, where Gladys is a hybrid.",
  ]

  tab.click(css(".candidate[aria-description$='It {walk}.']"))
  expect headline(tab) == "A test cross for 3 of the 4 genes."
}

test "the adviser says what two founders would show" {
  tab = practical_1.open()
  tab.click("Agatha")
  expect tab.is_disabled("Pick a mate for Agatha")
  tab.click("Dotty")
  expect headline(tab) == "Those two differ in 2 of the 4 genes."
  expect tab.has_text(css(".hint"), "hybrids for hop and shuffle,")
}

test "the adviser says how good a mate is for a hybrid" {
  tab = practical_1.with_hybrid()
  tab.click("Basil")
  expect headline(tab) == "That brood would be hard to read."
  tab.click("Clement")
  expect headline(tab) == "A test cross for 3 of the 4 genes."
  expect tab.has_text(css(".hint"), "Clement is recessive in hop, swivel and bow,")
}

test "the adviser says when two hybrids would test each other" {
  tab = practical_1.with_two_hybrids()
  for name in ["Horace", "Gladys"] { tab.click(name) }
  expect headline(tab) == "Two test crosses in one brood."
  expect tab.has_text(css(".hint"), "Horace is recessive in hop and shuffle,")
  expect tab.has_text(css(".hint"), "Gladys is recessive in swivel and bow,")
}

test "the adviser doesn't ask for a hybrid that there'd be no brood left to test" {
  set_time_limit(120s)
  tab = open_new(:field_trip, 9)
  for (founder, hybrid, broods) in [("Clement", "Gladys", 2), ("Enid", "Horace", 1)] {
    breed_and_keep(tab, "Agatha", founder)
    tab.click(hybrid)
    breed(tab, hybrid, "Agatha", broods: broods)
  }

  expect tab.is_visible("1 brood left")
  expect headline(tab) == "Rare walks take big numbers. I'd cross Horace × Agatha next."
}

test "with no hybrid to test, the last brood is for the dominant forms that are still unknown" {
  set_time_limit(120s)
  tab = practical_1.open()
  breed(tab, "Agatha", "Clement", broods: 4)

  expect headline(tab) == "One brood is too few to breed a new hybrid and test it."
  expect tab.has_text(css(".hint"), "two founders that differ in hop, swivel and bow.")
}

test "the adviser suggests no cross once the broods are spent" {
  expect headline(practical_1.with_test_crosses(4)) == "That was your last brood."
}

test "a test cross can give a purebred, and the adviser says when two purebreds are alike" {
  tab = practical_314.with_test_crosses(1)
  tab.click("Keep one that hops, strides, swivels and stands tall")
  expect tab.texts(css("[aria-label=Horace] small")) == ["Purebred, brood 2"]
  tab.click("Agatha")
  expect headline(tab) == "Those two are alike."
}

const new_hybrid = "Cross two founders that differ in as many genes as you can"

test "the adviser asks for a new hybrid for a pair of genes that the first can't test" {
  tab = open_new(:field_trip, 9)
  breed_and_keep(tab, "Agatha", "Clement")
  tab.click("Gladys")
  breed(tab, "Gladys", "Agatha")
  expect headline(tab) == "You need a new hybrid."
  expect tab.texts(css(".hint span")) == ["{new_hybrid}, including hop and swivel."]
}

test "with no pair counted yet, the adviser names no genes for the new hybrid" {
  tab = practical_1.open()
  breed(tab, "Agatha", "Clement")
  expect headline(tab) == "You need a new hybrid."
  expect tab.texts(css(".hint span")) == ["{new_hybrid}."]
}
