import test_tabs { css, open_tab, wait }
import ../player { begin_study }
import ../puzzles/practical_1

with test_tabs

const warning = "The study that you're working on will be lost."

test "a new study can begin in the middle of a parade, and keeps nothing of the old one" {
  tab = practical_1.in_first_parade()
  for key in ["1", "2", "enter"] { tab.press(key) }
  for target in ["hops is dominant", "Rate this order", "New study", "Doctoral thesis"] {
    tab.click(target)
  }

  expect tab.is_visible(warning)
  tab.type("Study number", "42")
  tab.click("Begin")
  wait(2s)
  expect tab.texts(css(".eggs")) == ["7 broods left Doctoral thesis, no. 42"]
  expect tab.count(css(".candidate")) == 6
  expect tab.count(css(".pen, .ratings li, .choice :checked, dialog")) == 0
}

test "a study number has to be in range, and canceling changes nothing" {
  tab = practical_1.open()
  tab.click("New study")
  expect not tab.is_visible(warning)
  for number in ["", "0", "10000", "seven"] {
    tab.type("Study number", number)
    expect tab.is_disabled("Begin")
  }

  tab.click("Cancel")
  expect tab.is_visible("First practical, no. 1")
}

test "a friend who picks the same study and number gets the same founders" {
  friend = open_tab("/", browser: "phone")
  begin_study(friend, :practical, 1)
  expect friend.texts(css(".tag")) == practical_1.open().texts(css(".tag"))
}
