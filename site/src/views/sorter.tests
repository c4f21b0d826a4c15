import test_tabs { css, wait }
import ../player { start_parade }
import ../puzzles/practical_1

with test_tabs

test "a cross spends a brood, and the parade waits for its first walk to be named" {
  tab = practical_1.in_first_parade()
  wait(1m)
  expect tab.is_visible("4 broods left") and tab.is_visible("No. 1: a new walk!")
  expect tab.count(css(".at-gate .hops.shuffles:not(.swivels):not(.bows)")) == 1
  expect tab.attribute(css(".parade"), "aria-label")
    == "The creature at the gate hops, shuffles, faces front and stands tall."
}

test "a wrong name gets a hint, and the right one lets the lookalikes through" {
  tab = practical_1.in_first_parade()
  tab.click("hops")
  tab.click("Open a pen")
  expect tab.has_text(css(".stage form"), "Not quite. Watch its legs.")
  tab.click("shuffles")
  tab.double_click("Open a pen")
  expect tab.is_visible("No. 2 of 50") and not tab.is_checked("hops")
  expect not tab.has_text(css(".stage form"), "Not quite.")

  // Four more walk through, and then the rest break into a run.
  wait(1650ms)
  expect tab.is_visible("No. 6 of 50")
  wait(1500ms)
  expect tab.is_visible("No. 16 of 50")
  tab.click("Hurry")
  expect tab.is_visible("Pick two parents")
}

test "a walk can be named from the keyboard" {
  tab = practical_1.in_first_parade()
  for key in ["1", "2", "4", "4", "enter"] { tab.press(key) }
  expect tab.is_visible("No. 2 of 50")
}

test "a parade carries on after a reload" {
  tab = practical_1.in_first_parade()
  for key in ["1", "2", "enter"] { tab.press(key) }
  tab.reload()
  wait(500ms)
  expect tab.is_visible("No. 3 of 50") and tab.is_visible("4 broods left")
}

test "there's no sixth brood" {
  tab = practical_1.in_first_parade()
  for _ in 0..4 {
    tab.click("Sort the rest for me")
    start_parade(tab, "Dotty", "Enid")
  }

  tab.click("Sort the rest for me")
  expect tab.is_visible("0 broods left") and tab.is_disabled("No broods left")
}
