import test_tabs { css }
import ../player { breed, breed_and_keep, draw, hand_in, move_gene, name_dominant, open_new }
import ../puzzles/practical_1
import ../puzzles/practical_314

with test_tabs

test "a right answer wins every rosette, though it's drawn from the other end" {
  set_time_limit(120s)
  tab = practical_1.with_test_crosses(3)
  name_dominant(tab, "hops, shuffles, faces front, stands tall")
  move_gene(tab, "Hop", "right right right")
  move_gene(tab, "Swivel", "left")
  tab.type("Gap from bow to hop", "23")
  hand_in(tab)
  expect tab.is_visible("A triumph of silly science!") and tab.count(css(".rosette.won")) == 3
  expect tab.is_focused(css("#results"))
  expect tab.texts(css(".labels")) == [
    "faces front 15 units shuffles 15 units stands tall 23 units hops",
    "faces front 18 units shuffles 11 units stands tall 24 units hops",
  ]
  expect tab.has_text(
    css(".hindsight"),
    "the 200 offspring that you sorted, I'd have rated your order at >99%.",
  )
}

test "a wrong answer is told where it's wrong" {
  tab = practical_1.with_test_crosses(3)
  name_dominant(tab, "hops, strides, faces front, bows")
  hand_in(tab)
  expect tab.is_visible("A magnificent stumble.") and tab.count(css(".rosette.won")) == 0
  expect tab.texts(css(".rosette span")) == [
    "Wrong for shuffle and bow.",
    "Wrong, from either end.",
    "This needs the right order first.",
  ]
  expect tab.has_text(css(".hindsight"), "your order at <1%, and the true one at >99%. The clues")
}

test "an answer can't be handed in half done, and the student can back out" {
  tab = practical_1.in_first_parade()
  name_dominant(tab, "hops, bows")
  expect tab.is_disabled("Hand in") and tab.has_text(css(".obstacle"), "of shuffle and swivel.")
  name_dominant(tab, "strides, swivels")
  expect tab.is_disabled("Hand in") and tab.has_text(css(".obstacle"), "finish sorting")
  tab.click("Sort the rest for me")
  tab.click("Hand in")
  expect tab.has_text(css("dialog"), "You still have 4 broods.")
  tab.click("Not yet")
  expect tab.count(css("#results")) == 0 and tab.count(css(".genome")) == 0
}

test "a finished study shows each creature's chromosomes, and stays finished" {
  tab = practical_1.with_test_crosses(0)
  name_dominant(tab, "hops, strides, faces front, bows")
  hand_in(tab)
  tab.reload()
  expect tab.count(css("#results")) == 1 and not tab.is_visible("Hand in")
  expect tab.is_disabled("Agatha") and tab.is_disabled(css(".pen button"))

  // Gladys has all of Dotty's silly forms on one chromosome, and Enid's plain ones on the other.
  expect tab.count(css("[aria-label=Gladys] .genome .silly")) == 4
  expect tab.count(css("[aria-label=Gladys] .genome .silly[cy='11']")) == 4

  // The beads are in the true order, where bow is second, and not in the one that was drawn.
  expect tab.count(css("[aria-label=Agatha] .genome .silly.gene-bow[cx='52']")) == 2
}

test "the right order with a gap that's too far out wins two rosettes" {
  set_time_limit(120s)
  tab = practical_1.open()
  name_dominant(tab, "hops, shuffles, faces front, stands tall")
  move_gene(tab, "Bow", "left left")
  hand_in(tab)
  expect tab.texts(css(".rosette.won strong")) == ["Dominance", "Order"]
  expect tab.is_visible("A gap is out by more than 7 units.")
  expect tab.has_text(css(".hindsight"), "your order at 8%. Luck was on your side!")
  tab.click("Start another study")
  tab.click("Begin")
  expect tab.count(css("#results")) == 0 and tab.is_disabled("Hand in")
}

test "a wrong order that the evidence favored is put down to chance" {
  set_time_limit(120s)
  tab = open_new(:practical, 10)
  breed_and_keep(tab, "Clement", "Enid")
  tab.click("Gladys")
  breed(tab, "Gladys", "Enid")
  name_dominant(tab, "hops, strides, swivels, stands tall")
  draw(tab, "shuffle 15 hop 15 bow 15 swivel")
  hand_in(tab)
  expect tab.texts(css("#results h2")) == ["A shuffle in the right direction."]
  expect tab.texts(css(".hindsight"))[0].ends_with(
    "your order at 80%, and the true one at 20%. You read the evidence well, and chance misled us both."
  )
}

test "a right order is put down to luck after one brood, and to evidence after four" {
  (broods, ending) =
    each((1, "at 71%. Luck was on your side!"), (4, "at 95%. That's evidence, not luck."))

  tab = practical_314.with_test_crosses(broods)
  name_dominant(tab, "never hops, shuffles, faces front, bows")
  draw(tab, "swivel 15 hop 15 shuffle 15 bow")
  hand_in(tab)
  expect tab.texts(css("#results h2")) == ["A great stride forward."]
  expect tab.texts(css(".hindsight"))[0].ends_with(ending)
}
