// Another tab can change the study while this one is asking "Hand in your answer?"
import test_tabs { BrowserTab, css, open_tab }
import ../moves { Move, end_any_parade, make_move }
import ../player { breed, name_dominant, open_new }
import ../puzzles/practical_314

with test_tabs

const forms = "hops, strides, faces front, bows"
const refusal = "Nothing was handed in, because your study has changed in another tab."

// Leaves the question open in this tab, and gives a second tab.
fn ask_and_open_another(tab: BrowserTab) -> BrowserTab {
  name_dominant(tab, forms)
  tab.click("Hand in")
  open_tab("/")
}

test "only the answer and the study that the student was asked about are handed in" {
  set_time_limit(120s)
  first = practical_314.with_test_crosses(0)
  second = ask_and_open_another(first)
  move = each(Move.all.filter(it => not it.needs_parade))
  make_move(second, move)

  // A cross or a new study leaves nothing to hand in, unless the other tab plays on until it has.
  is_ready = not (move == :cross or move.begins_study) or each(false, true)
  if is_ready and move.begins_study {
    name_dominant(second, forms)
    breed(second, "Basil", "Enid")
  }

  if is_ready { end_any_parade(second) }
  expect second.is_enabled("Hand in") == is_ready

  first.click("Hand it in")
  is_taken = move is :keep | :send_back | :rate
  for tab in [first, second] { expect (tab.count(css("#results")) == 1) == is_taken }
  expect first.is_visible(refusal) == not is_taken
  if not is_taken { expect second.is_enabled("Hand in") == is_ready }
  if move == :cross and not is_ready { expect first.has_text(css(".obstacle"), "finish sorting") }
}

// Neither study has any broods, so only the puzzle tells them apart.
test "a hand-in doesn't end another puzzle, even if that has the same answer ready" {
  first = open_new(:practical, 314)
  second = ask_and_open_another(first)
  make_move(second, each(Move.other_number, Move.other_level))
  name_dominant(second, forms)
  first.click("Hand it in")
  expect second.count(css("#results")) == 0 and second.is_enabled("Hand in")
  expect first.is_visible(refusal)
}
