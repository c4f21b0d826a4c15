import test_tabs { css, open_tab }
import ./player { open_study }

with test_tabs

test "a first visit shows six founders" {
  expect open_tab("/").texts(css(".candidate small")) == List.filled(6, "Purebred founder")
}

test "two parents can be picked, and a third takes the second's place" {
  tab = open_study()
  picked = css("[aria-pressed=true] strong")
  for name in ["Agatha", "Basil", "Enid"] { tab.click(name) }
  expect tab.texts(picked) == ["Agatha", "Enid"]
  tab.click("Agatha")
  expect tab.texts(picked) == ["Enid"]
}

test "the field guide shows each move by itself, beside its name" {
  tab = open_study()
  tab.click("How to play")
  for move in ["hops", "shuffles", "swivels", "bows"] {
    expect tab.texts(css(".specimens figure:has(.{move})")) == [move]
  }

  tab.click("Back to the lawn")
  expect tab.count(css(".specimens")) == 0
}
