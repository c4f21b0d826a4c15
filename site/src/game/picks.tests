import test_tabs { open_tab }
import ../player { begin_study }
import ../puzzles/practical_1

with test_tabs

test "a parent is let go when another tab starts a study that doesn't have it" {
  first = practical_1.with_hybrid()
  first.click("Agatha")
  begin_study(open_tab("/"), :practical, 2)
  expect first.is_visible("5 broods left") and first.is_disabled("Pick a mate for Agatha")
}
