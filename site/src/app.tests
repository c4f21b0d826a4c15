import test_tabs { css, open_tab }
import ./player { draw, hand_in, name_dominant }
import ./puzzles/practical_1
import ./puzzles/practical_314

with test_tabs

test "a first visit shows six founders" {
  expect open_tab("/").texts(css(".candidate small")) == List.filled(6, "Purebred founder")
}

test "two parents can be picked, and a third takes the second's place" {
  tab = practical_1.open()
  picked = css("[aria-pressed=true] strong")
  for name in ["Agatha", "Basil", "Enid"] { tab.click(name) }
  expect tab.texts(picked) == ["Agatha", "Enid"]
  tab.click("Agatha")
  expect tab.texts(picked) == ["Enid"]
}

test "the field guide shows each move by itself, beside its name" {
  tab = practical_1.open()
  tab.click("How to play")
  for move in ["hops", "shuffles", "swivels", "bows"] {
    expect tab.texts(css(".specimens figure:has(.{move})")) == [move]
  }

  expect tab.has_text(css(".guide"), "Classes. ") and tab.has_text(css(".guide"), "Ranges. ")
  expect tab.has_text(css(".guide"), "Press Send back ")
  tab.click("Back to the lawn")
  expect tab.count(css(".specimens")) == 0
}

test "a study fits a phone, from its first broods to its results" {
  set_time_limit(120s)
  tab = practical_1.with_test_crosses(4)
  tab.resize(360, 740)
  tab.click("Rate this order")
  expect not tab.overflows_horizontally(css("html"))
  name_dominant(tab, "hops, strides, faces front, bows")
  hand_in(tab)
  expect not tab.overflows_horizontally(css("html"))
}

test "the worksheet, the ranges and the results' gaps fit a phone" {
  set_time_limit(120s)
  tab = practical_314.with_test_crosses(4)
  draw(tab, "swivel 40 hop 5 shuffle 40 bow")
  tab.click("Worksheet")
  tab.resize(390, 800)
  for part in ["html", ".classes", ".gaps"] { expect not tab.overflows_horizontally(css(part)) }
  name_dominant(tab, "hops, strides, faces front, bows")
  hand_in(tab)
  expect tab.count(css(".reason")) == 3
  for part in ["html", ".classes", ".gap-results"] {
    expect not tab.overflows_horizontally(css(part))
  }
}

test "each creature in the paddock and the pens makes the moves that its label says" {
  tab = practical_1.with_test_crosses(1)
  for card in [".candidate", ".pen"] {
    labels = tab.texts(css("{card} .forms"))
    for move in ["hops", "shuffles", "strides", "swivels", "bows"] {
      expect tab.texts(css("{card}:has(.walker.{move}) .forms"))
        == labels.filter(label => label.replace("never hops", "").contains(move))
    }
  }
}

test "clicking at random never breaks the page" {
  set_time_limit(120s)
  practical_1.with_test_crosses(each(0, 1)).run_random_steps(60)
}
