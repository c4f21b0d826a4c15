import random
import test_tabs { BrowserTab, css }
import ../player { breed, draw, hand_in, move_gene, name_dominant, open_saved }
import ../puzzles/practical_1
import ../puzzles/practical_314 { keep_hybrid }
import ../puzzles/thesis_52
import ../rules/deduction { deduce }
import ../rules/helpers { set }
import ../rules/level { Level }
import ../rules/study { Study, last_number }
import ../words { name_of }

with test_tabs

fn rows(tab: BrowserTab) -> List<Text> { tab.texts(css(".ratings li")) }

test "the adviser learns nothing from a brood that has hatched but hasn't been sorted" {
  tab = practical_1.with_hybrid()
  for target in ["Rate this order", "Agatha", "Cross Gladys × Agatha"] { tab.click(target) }
  expect rows(tab) == ["hop shuffle swivel bow 8%", "11 other orders 92%"]
  expect tab.has_text(css(".offer"), "the 50 offspring")
  expect tab.attribute(css(".drawn .gauge span"), "style")?.contains("8.33") == true
  tab.click("Sort the rest for me")
  expect rows(tab) == ["hop shuffle swivel bow <1%", "11 other orders >99%"]
  expect tab.has_text(css(".offer"), "the 100 offspring")
}

test "rivals are listed best first, and one can be drawn again" {
  set_time_limit(120s)
  tab = practical_1.with_test_crosses(3)
  tab.click("Rate this order")
  move_gene(tab, "Bow", "left left")
  tab.click("Rate this order")
  expect rows(tab)
    == ["hop bow shuffle swivel >99%", "hop shuffle swivel bow <1%", "10 other orders <1%"]
  tab.click("Draw hop, shuffle, swivel, bow")
  expect tab.texts(css(".tile")) == ["Hop", "Shuffle", "Swivel", "Bow"]
}

test "a map's reverse isn't its rival" {
  tab = practical_1.open()
  tab.click("Rate this order")
  move_gene(tab, "Hop", "right right right")
  expect tab.is_visible("Rate this order")
  move_gene(tab, "Shuffle", "right right")
  move_gene(tab, "Swivel", "right")
  expect tab.is_visible("This order is rated") and rows(tab).size == 2
}

// Has an order rated, and expects the page to give it this percentage, but for rounding.
fn expect_rating(tab: BrowserTab, order: Str, exact: F64) {
  draw(tab, order.replace(" ", " 15 "))
  tab.click("Rate this order")
  shown = tab.texts(css(".drawn strong"))[0].replace("%", "").to_float() else panic("no number")
  expect shown.is_near(exact, 0.7) and not tab.has_text(css(".ratings"), "rough")
}

test "repeating one test cross doesn't settle where an untested gene lies" {
  set_time_limit(120s)
  tab = thesis_52.with_hybrid()
  tab.click("Gladys")
  breed(tab, "Gladys", "Agatha", broods: 6)

  expect_rating(tab, "hop swivel shuffle bow", 30.5)
  expect_rating(tab, "swivel shuffle bow hop", 30.5)
  expect_rating(tab, "swivel shuffle hop bow", 15.5)
  expect_rating(tab, "swivel hop shuffle bow", 23.6)
  name_dominant(tab, "hops, strides, swivels, bows")
  hand_in(tab)
  expect tab.has_text(css(".hindsight"), "It would have taken more test crosses to tell.")
}

test "more broods of a four-gene test cross make the adviser surer" {
  (broods, exact) = each((1, 70.6), (4, 95.1))
  expect_rating(practical_314.with_test_crosses(broods), "swivel hop shuffle bow", exact)
}

// Makes this many crosses in First practical no. 4704, each from the young of those before.
fn inbred_study(broods: Int) -> Study {
  // Each row has the parents' ids, and the walks that are kept from their brood.
  family: List<(Int, Int, List<Str>)> = [
    (3, 2, ["hop shuffle bow", "hop shuffle bow"]),   // Gladys and Horace.
    (7, 6, ["hop shuffle bow", ""]),                  // Ida and Jasper.
    (9, 6, ["hop shuffle swivel bow", "hop bow"]),    // Kitty and Lionel.
    (11, 3, ["hop shuffle bow", "hop shuffle bow"]),  // Mabel and Norris.
    (13, 10, []),
  ]

  var study = Study(:practical, 4704)
  for brood, (mother, father, walks) in family[..broods] {
    study.cross(mother, father)
    study.sort_rest()
    for walk in walks { expect study.keep(brood, set(walk)) is not none }
  }

  study
}

test "keeping creatures of uncertain genome doesn't make the ratings rough" {
  tab = open_saved(inbred_study(2))
  tab.click("Rate this order")
  expect not tab.has_text(css(".ratings"), "rough")
}

test "a possible hybrid makes the ratings rough only once it has bred" {
  set_time_limit(120s)
  tab = practical_314.with_test_crosses(0)
  for target in ["Gladys", keep_hybrid, "Cross Gladys × Horace", "Sort the rest for me"] {
    tab.click(target)
  }

  expect tab.texts(css(".reading"))[0].starts_with("This isn't a test cross")
  tab.click("Keep one that never hops, shuffles, faces front and bows")
  expect tab.texts(css("[aria-label=Ida] small")) == ["Possible hybrid, brood 2"]
  tab.click("Rate this order")
  expect rows(tab).size == 2 and tab.count(css(".ratings .alert")) == 0

  for target in ["Agatha", "Cross Ida × Agatha", "Sort the rest for me"] { tab.click(target) }
  expect tab.texts(css(".ratings .alert"))
    == ["My ratings are only rough, because you've bred from Ida, whose genome I can't be sure of."]
}

test "ratings that rest on uncertain parents are called rough, and chance isn't blamed" {
  set_time_limit(120s)
  tab = open_saved(inbred_study(5))
  draw(tab, "hop 15 bow 15 swivel 15 shuffle")
  tab.click("Rate this order")

  // Facing front is dominant, and may hide a swivel in these three. Kitty swivels, so she's
  // certain.
  caution = "My ratings are only rough, because you've bred from Jasper, Lionel and Norris, whose"
    + " genomes I can't be sure of."
  expect tab.texts(css(".ratings .alert")) == [caution]
  tab.reload()
  expect tab.texts(css(".ratings .alert")) == [caution]

  name_dominant(tab, "hops, strides, swivels, bows")
  hand_in(tab)
  expect tab.is_visible("Wrong, from either end.")
  expect tab.texts(css(".hindsight"))[0]
    .ends_with("It would have taken more test crosses to tell. {caution}")
  expect not tab.has_text(css("#results"), "misled")
}

// Breeds from the newest creatures, and sends some back. The last brood is left at the gate.
fn random_study(seed: Int) -> Study {
  var rng = random.new(seed)
  var study = Study(Level.all[seed % 3], 1 + rng.below(last_number))
  for brood in 0..2 + seed % 4 {
    study.sort_rest()
    if study.notebook().crosses.last() is some(latest) {
      _ = study.send_back(latest.mother)
      _ = study.keep(brood - 1, latest.seen[rng.below(50)])
    }

    study.cross(study.notebook().stock.size - 1, rng.below(5))
  }

  study
}

test "the ratings and the results are called rough just when a parent is uncertain, and say who" {
  set_time_limit(120s)
  study = random_study(each(0..12))
  notebook = study.notebook()
  uncertain = notebook.stock.filter(it => {
    deduce(notebook).genomes[it.id].size > 1
      and notebook.crosses.any(cross => cross.mother == it.id or cross.father == it.id)
  })

  tab = open_saved(study)
  tab.click("Rate this order")
  expect tab.has_text(css(".ratings"), "rough") == not uncertain.is_empty()
  tab.click("Sort the rest for me")
  expect notebook.stock.filter(it => tab.has_text(css(".ratings"), name_of(it.id))) == uncertain

  name_dominant(tab, "hops, strides, swivels, bows")
  hand_in(tab)
  expect tab.has_text(css(".hindsight"), "rough") == not uncertain.is_empty()
  expect uncertain.is_empty() or not tab.has_text(css(".hindsight"), "chance")
}
