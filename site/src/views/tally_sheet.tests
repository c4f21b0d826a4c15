import test_tabs { BrowserTab, css }
import ../player { breed, start_parade }
import ../puzzles/practical_1
import ../puzzles/practical_314

with test_tabs

fn reading(tab: BrowserTab) -> Text { tab.texts(css(".reading")).join("") }

// The figures in these tests were added up by hand from the three broods' pens.
test "three broods of one cross are tallied together, commonest first" {
  tab = practical_1.with_test_crosses(3)
  expect tab.texts(css(".counts td strong")).join(" ") == "42 38 16 11 10 9 8 7 5 2 1 1"
  expect tab.is_visible("Share of 150") and tab.count(css(".share.mixed")) == 10
  tab.click("Dotty × Enid")
  expect tab.texts(css(".counts tbody tr")) == ["hops shuffles faces front stands tall 50 100.0%"]
  expect tab.texts(css(".tally dd"))
    == ["hops shuffles swivels bows", "never hops strides faces front stands tall"]
}

test "counting by three genes finds the middle one, and by two their distance" {
  tab = practical_1.with_test_crosses(3)
  tab.click("Count by swivel")
  expect tab.texts(css(".counts td strong")).join(" ") == "52 47 21 12 10 7 1 0"
  expect reading(tab)
    .ends_with("bow is swapped alone least often, which puts it between hop and shuffle.")

  tab.click("Count by shuffle")
  expect tab.texts(css(".counts tbody tr")) == [
    "never hops stands tall 62 41.3%",
    "hops bows 54 36.0%",
    "never hops bows 22 14.7% crossover",
    "hops stands tall 12 8.0% crossover",
  ]
  expect reading(tab).starts_with("Crossovers parted hop and bow in 34 of these 150, or 23%.")
  expect tab.attribute(css("tr:nth-child(3) .bar"), "style")?.contains("35%") == true

  tab.click("Count by bow")
  expect tab.is_disabled("Count by hop")
}

test "the middle gene's caution goes by its lead, and not by the number of offspring" {
  (broods, unticked, ending) = each(
    (1, "bow", "Here hop is swapped alone least often, which puts it between shuffle and swivel."),
    (
      2,
      "swivel",
      "which puts it between hop and bow. It's only 4 against 7, mind, and so small a lead can mislead.",
    ),
    (3, "bow", "Here hop is swapped alone least often, which puts it between shuffle and swivel."),
  )

  tab = practical_314.with_test_crosses(broods)
  tab.click("Count by {unticked}")
  expect reading(tab).ends_with(ending)
}

test "a gene that the mate hides gives no crossovers" {
  tab = practical_1.with_hybrid()
  for target in ["Clement", "Cross Gladys × Clement", "Sort the rest for me"] { tab.click(target) }
  expect reading(tab).starts_with("This cross only tests hop, swivel and bow.")
  expect tab.count(css(".share.mixed")) == 0
  tab.click("Count by shuffle")
  expect tab.count(css(".share.mixed")) == 6
}

test "nothing is tallied until it has been sorted" {
  tab = practical_1.in_first_parade()
  tab.click("Count by hop")
  expect tab.texts(css(".counts td strong")) == List.filled(8, "0")
  expect reading(tab) == "Nobody from this cross has been sorted yet."
}

test "a pair's broods are pooled whichever was picked first, and another mate's are kept apart" {
  set_time_limit(120s)
  tab = practical_1.with_test_crosses(1)
  for (mother, father) in [("Gladys", "Clement"), ("Agatha", "Gladys")] {
    breed(tab, mother, father)
  }

  expect tab.texts(css(".tally [role=tab]"))
    == ["Dotty × Enid", "Gladys × Agatha", "Gladys × Clement"]
  expect tab.texts(css(".counts td strong")).join(" ") == "33 29 8 7 7 4 4 3 1 1 1 1 1"
  tab.click("Gladys × Clement")
  expect tab.texts(css(".counts td strong")).join(" ") == "13 8 8 8 5 4 3 1"
}

// These figures were added up by hand from the sixteen rows of the two broods' tally.
test "a cross that tests both parents is read for both, whichever was picked first" {
  set_time_limit(120s)
  tab = practical_1.with_two_hybrids()
  for (mother, father) in [("Gladys", "Horace"), ("Horace", "Gladys")] {
    breed(tab, mother, father)
  }

  expect tab.texts(css(".arc text")) == ["29%", "21%"]
  expect reading(tab).starts_with("This cross only tests hop and shuffle, or swivel and bow.")
  for gene in ["swivel", "bow"] { tab.click("Count by {gene}") }
  expect reading(tab).starts_with("Crossovers parted hop and shuffle in 29 of these 100,")
  for gene in ["swivel", "bow", "hop", "shuffle"] { tab.click("Count by {gene}") }
  expect reading(tab).starts_with("Crossovers parted swivel and bow in 21 of these 100,")
  expect tab.count(css(".share.mixed")) == 2
}

test "a percentage is clear of its bar, on a desk and on a phone" {
  set_time_limit(120s)
  tab = practical_1.with_test_crosses(1)
  for width in [1280, 390] {
    tab.resize(width, 800)
    digits = tab.bounding_box(css(".counts tr:first-child .percent"))
    bar = tab.bounding_box(css(".counts tr:first-child .bar"))
    expect bar.height > 0.0 and bar.y >= digits.y + digits.height
  }
}

test "the adviser has a reading for purebreds, for a tie, for four genes and for one" {
  tab = practical_314.with_test_crosses(0)
  expect reading(tab).starts_with("The young of two purebreds all walk alike.")

  // The first in line makes no silly moves.
  start_parade(tab, "Gladys", "Agatha")
  for target in ["Count by bow", "Open a pen"] { tab.click(target) }
  expect tab.is_visible("Share of 1")
  expect reading(tab)
    .ends_with("So far there's a tie for rarest, which only more offspring can break.")

  for target in ["Sort the rest for me", "Count by bow"] { tab.click(target) }
  expect reading(tab).starts_with("Genes that sit close together travel together")

  for gene in ["hop", "shuffle", "swivel"] { tab.click("Count by {gene}") }
  expect reading(tab) == "A hybrid passes on each of its two copies about half the time."
  expect tab.texts(css(".counts td strong")) == ["28", "22"]
}
