// Opens the page on two studies that have looked alike, and compares what it shows.
import random
import test_tabs { BrowserTab, css }
import ./player { edit_save, open_saved }
import ./rules/brood { brood_size }
import ./rules/gene_map { GeneMap, distinct_orders }
import ./rules/genes { Gene }
import ./rules/heredity { conceive }
import ./rules/saved_study { as_saved, read_back }
import ./rules/studies { gladys_and_agatha }

with test_tabs

// Gladys, the hybrid, has been crossed with Agatha, and this many of their young have been sorted.
fn test_cross(sorted: Int) -> Study {
  gladys_and_agatha(1, (3, 4), 1, waiting: brood_size - sorted)
}

// The same study with another true map, from which those still in line have been bred afresh.
fn twin_of(study: Study) -> Study {
  var save = as_saved(study), rng = random.new(1)
  map = GeneMap { order: [:shuffle, :hop, :swivel, :bow], gaps: [40, 5, 40] }
  save.species.map = map
  edit brood = save.matings[1].brood
  for place in brood.sorted..brood_size {
    brood.young[place] = conceive(brood.mother, brood.father, map, edit rng)
  }

  read_back(save) else panic("the twin breaks no rule")
}

// Every order has been put forward, so that all twelve ratings show.
fn open(study: Study, browser: Str) -> BrowserTab {
  tab = open_saved(study, browser: browser)
  edit_save(tab, it => it.draft.rivals = distinct_orders)
  tab
}

fn all_but_the_gate(tab: BrowserTab) -> List<Text> {
  tab.texts(css("main > :not(.stage), .stage .professor, .paddock"))
}

test "partway through a parade, nothing but the gate tells of those who are still in line" {
  set_time_limit(120s)
  study = test_cross(each(0, 1, 25, 45))
  (ours, theirs) = (open(study, "ours"), open(twin_of(study), "theirs"))
  expect ours.count(css(".parade")) == 1 and ours.count(css(".ratings li")) == 12
  expect all_but_the_gate(ours) == all_but_the_gate(theirs)

  // The adviser has a reading for three genes, for two and for one.
  for gene in ["swivel", "shuffle", "bow"] {
    for tab in [ours, theirs] { tab.click("Count by {gene}") }
    expect all_but_the_gate(ours) == all_but_the_gate(theirs)
  }

  // Each of these would have shown a leak, since it differs once the rest have been seen.
  for tab in [ours, theirs] {
    for target in ["Count by bow", "Sort the rest for me"] { tab.click(target) }
  }

  for part in [".reading", ".arc", ".ratings", ".counts"] {
    expect ours.texts(css(part)) != theirs.texts(css(part))
  }

  expect all_but_the_gate(ours) != all_but_the_gate(theirs)
}

test "partway through a parade, no worksheet or range tells of the true map or of those in line" {
  set_time_limit(120s)
  study = test_cross(each(0, 25))
  (ours, theirs) = (open(study, "ours"), open(twin_of(study), "theirs"))
  for target in ["Worksheet", "Count by swivel", "Count by shuffle"] {
    for tab in [ours, theirs] { tab.click(target) }
    expect ours.count(css(".classes")) == 1 and all_but_the_gate(ours) == all_but_the_gate(theirs)
  }

  for tab in [ours, theirs] { tab.click("Sort the rest for me") }
  for part in [".classes", ".gap-check"] { expect ours.texts(css(part)) != theirs.texts(css(part)) }
}

test "between parades, no hint or forecast tells of the true map" {
  study = test_cross(brood_size)
  (ours, theirs) = (open(study, "ours"), open(twin_of(study), "theirs"))
  expect ours.has_text(css(".hint"), "Rare walks") and ours.screen() == theirs.screen()
  keep = "Keep one that hops, shuffles, swivels and bows"
  for target in ["Gladys", "Agatha", "Basil", keep, "Send Gladys back", "Send Horace back", keep] {
    for tab in [ours, theirs] { tab.click(target) }
    expect ours.screen() == theirs.screen()
  }
}

// Agatha and Clement differ only in shuffle, so their brood says nothing of the other three genes.
test "nothing tells of a dominant form that no brood has shown" {
  set_time_limit(120s)
  var study = Study(:practical, 1)
  study.cross(0, 2)
  study.sort_rest()
  var save = as_saved(study)
  save.species.dominant = save.species.dominant.toggled(each(Gene.hop, Gene.swivel, Gene.bow))
  twin = read_back(save) else panic("the twin breaks no rule")

  (ours, theirs) = (open(study, "ours"), open(twin, "theirs"))
  expect ours.is_visible("4 broods left") and ours.screen() == theirs.screen()
  for target in [css(".pen button"), "Enid", "Gladys", "Dotty", "hops is dominant", "Worksheet"] {
    for tab in [ours, theirs] { tab.click(target) }
    expect ours.screen() == theirs.screen()
  }
}
