import test_tabs { BrowserTab, css }
import ../player {
  breed_hybrid, breed_hybrid_in_thesis_52, breed_two_hybrids, open_314, open_study,
  run_test_crosses, start_first_parade,
}

with test_tabs

fn headline(tab: BrowserTab) -> Text { tab.texts(css(".hint strong")).join("") }

test "the adviser leads the student from the first brood to a test cross" {
  tab = start_first_parade()
  tab.click("Sort the rest for me")
  expect headline(tab) == "Keep one of brood 1 from the pens below."
  tab.click(css(".pen button"))
  expect headline(tab) == "Now find Gladys the mate with the most recessive forms."
  tab.click("Agatha")
  tab.click("Cross Gladys × Agatha")
  tab.click("Sort the rest for me")
  expect headline(tab) == "Rare walks take big numbers. I'd cross Gladys × Agatha next."
}

test "the adviser speaks of the very opposite walk only when somebody has it" {
  opposite = "look for the very opposite walk"
  expect not breed_hybrid_in_thesis_52().has_text(css(".hint"), opposite)
  expect open_314(0).has_text(css(".hint"), opposite)
}

test "with no opposite, the adviser describes a walk that makes a test cross" {
  tab = breed_hybrid_in_thesis_52()
  walk = "hops, shuffles, faces front and stands tall"
  expect headline(tab) == "Now find Gladys a mate for a test cross."
  expect tab.texts(css(".hint span")) == [
    "Look for one that {walk}. That walk is recessive in shuffle, swivel and bow, where Gladys is a hybrid.",
  ]

  tab.click(css(".candidate[aria-description$='It {walk}.']"))
  expect headline(tab) == "A test cross for 3 of the 4 genes."
}

test "the adviser says what two founders would show" {
  tab = open_study()
  tab.click("Agatha")
  expect tab.is_disabled("Pick a mate for Agatha")
  tab.click("Dotty")
  expect headline(tab) == "Those two differ in 2 of the 4 genes."
  expect tab.has_text(css(".hint"), "hybrids for hop and shuffle,")
}

test "the adviser says how good a mate is for a hybrid" {
  tab = breed_hybrid()
  tab.click("Basil")
  expect headline(tab) == "That brood would be hard to read."
  tab.click("Clement")
  expect headline(tab) == "A test cross for 3 of the 4 genes."
  expect tab.has_text(css(".hint"), "Clement is recessive in hop, swivel and bow,")
}

test "the adviser says when two hybrids would test each other" {
  tab = breed_two_hybrids()
  for name in ["Horace", "Gladys"] { tab.click(name) }
  expect headline(tab) == "Two test crosses in one brood."
  expect tab.has_text(css(".hint"), "Horace is recessive in hop and shuffle,")
  expect tab.has_text(css(".hint"), "Gladys is recessive in swivel and bow,")
}

test "the adviser doesn't ask for a hybrid that there'd be no brood left to test" {
  set_time_limit(120s)
  tab = open_study()
  for target in ["New study", "Field trip"] { tab.click(target) }
  tab.type("Study number", "9")
  tab.click("Begin")
  for (founder, hybrid, broods) in [("Clement", "Gladys", 2), ("Enid", "Horace", 1)] {
    player.cross(tab, "Agatha", founder)
    for target in ["Sort the rest for me", css(".pen button"), hybrid] { tab.click(target) }
    for _ in 0..broods {
      player.cross(tab, hybrid, "Agatha")
      tab.click("Sort the rest for me")
    }
  }

  expect tab.is_visible("1 brood left")
  expect headline(tab) == "Rare walks take big numbers. I'd cross Horace × Agatha next."
}

test "with no hybrid to test, the last brood is for the dominant forms that are still unknown" {
  set_time_limit(120s)
  tab = open_study()
  for _ in 0..4 {
    player.cross(tab, "Agatha", "Clement")
    tab.click("Sort the rest for me")
  }

  expect headline(tab) == "One brood is too few to breed a new hybrid and test it."
  expect tab.has_text(css(".hint"), "two founders that differ in hop, swivel and bow.")
}

test "the adviser suggests no cross once the broods are spent" {
  expect headline(run_test_crosses(4)) == "That was your last brood."
}
