// Steps that the page's tests share.
import json { Json }
import test_tabs { BrowserTab, css, open_tab }
import ./rules/draft { Draft }
import ./rules/gene_map { Gap, GeneMap, Order }
import ./rules/genes { Gene }
import ./rules/studies { gladys_and_agatha }
import ./rules/study { Study }

// Opens the first practical's study number 1. Hopping, shuffling, facing front and standing tall
// are dominant in it, and its map is hop, 24, bow, 11, shuffle, 18, swivel. Agatha is fully
// recessive, and Dotty, who makes all four moves, is the opposite of Enid.
pub fn open_study() -> BrowserTab { open_saved(Study(:practical, 1)) }

pub fn open_saved(study: Study) -> BrowserTab {
  tab = open_tab("/")
  tab.store(:local, "progress", "\{\"study\":{json.encode(study)}}")
  tab
}

pub fn begin(level: Str, number: Int) -> BrowserTab {
  tab = open_tab("/")
  for target in ["New study", level] { tab.click(target) }
  tab.type("Study number", "{number}")
  tab.click("Begin")
  tab
}

// Gladys, who's left picked, hops, strides, swivels and bows. She's a hybrid for all four genes.
pub fn breed_hybrid_in_thesis_52() -> BrowserTab {
  tab = begin("Doctoral thesis", 52)
  cross(tab, "Agatha", "Enid")
  for target in ["Sort the rest for me", css(".pen button")] { tab.click(target) }
  tab
}

// In study number 314, Basil and Clement's young are hybrids for all four genes.
pub fn open_314(count: Int, waiting: Int = 0) -> BrowserTab {
  open_saved(gladys_and_agatha(314, (1, 2), count, waiting: waiting))
}

pub fn cross(tab: BrowserTab, mother: Str, father: Str) {
  tab.click(mother)
  tab.click(father)
  tab.click("Cross {mother} × {father}")
}

pub fn start_first_parade() -> BrowserTab {
  tab = open_study()
  cross(tab, "Dotty", "Enid")
  tab
}

// Breeds Gladys, who's a hybrid for all four genes, and leaves her picked.
pub fn breed_hybrid() -> BrowserTab {
  tab = start_first_parade()
  tab.click("Sort the rest for me")
  tab.click("Keep one that hops, shuffles, faces front and stands tall")
  tab
}

pub fn run_test_crosses(count: Int) -> BrowserTab {
  tab = breed_hybrid()
  tab.click("Gladys")
  for _ in 0..count {
    cross(tab, "Gladys", "Agatha")
    tab.click("Sort the rest for me")
  }

  tab
}

pub fn move_gene(tab: BrowserTab, gene: Str, arrows: Str) {
  tab.focus("Move {gene}")
  for key in "space {arrows} space".split(' ') { tab.press(key) }
}

// Draws a map such as "hop 5 bow 10 swivel 15 shuffle". It goes through the save, as another tab's
// drawing would, since moving a tile needs Chromium, which is far slower.
pub fn draw(tab: BrowserTab, map: Str) {
  words = map.split(' ').list()
  order = Order.of(words.filter_map(word => Gene.from_name(word))) else panic("that's no order")
  gaps: List<Gap> = words.filter_map(word => Gap.of(try word.to_int()))
  var save = json.decode<Save>(tab.stored(:local, "progress") else panic("nothing was saved"))
  save.draft.map = GeneMap { order, gaps }
  tab.store(:local, "progress", json.encode(save))
}

data Save is Json { study: Study, draft: Draft = Draft {} }

pub fn name_dominant(tab: BrowserTab, forms: Str) {
  for form in forms.split_text(", ") { tab.click("{form} is dominant") }
}

pub fn hand_in(tab: BrowserTab) {
  tab.click("Hand in")
  tab.click("Hand it in")
}

// Gladys is a hybrid for hop and shuffle, and Horace for swivel and bow. Each is recessive in the
// other's genes, so a cross between them tests them both.
pub fn breed_two_hybrids() -> BrowserTab {
  tab = open_study()
  for (mate, hybrid) in [("Dotty", "Gladys"), ("Enid", "Horace")] {
    cross(tab, "Agatha", mate)
    tab.click("Sort the rest for me")
    tab.click(css(".pen button"))
    tab.click(hybrid)
  }

  tab
}

pub fn cross_two_hybrids() -> BrowserTab {
  tab = breed_two_hybrids()
  for _ in 0..2 {
    cross(tab, "Gladys", "Horace")
    tab.click("Sort the rest for me")
  }

  tab
}
