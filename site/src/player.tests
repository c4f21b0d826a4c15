// Steps that the page's tests share, and that suit any puzzle. puzzles/ has those for just one.
import json { Json }
import test_tabs { BrowserTab, css, open_blank_tab, open_tab }
import ./rules/draft { Draft }
import ./rules/gene_map { Gap, GeneMap, Order }
import ./rules/genes { Gene }
import ./rules/level { Level }
import ./rules/saved_study { SavedStudy }
import ./rules/study { Study, StudyNumber }

// This saves the study alone, as the first version did. The page has to fill in the other fields.
pub fn open_saved(study: Study, browser: Str = "tab") -> BrowserTab {
  tab = open_tab("/", browser: browser)
  tab.store(:local, "progress", "\{\"study\":{json.encode(study)}}")
  tab
}

// All that the page saves under "progress".
pub data Save is Json { study: SavedStudy, draft: Draft = Draft {}, parade: Int = 0 }

// The tab takes this for another tab's save. With `is_heard: false`, it hasn't been told of it yet.
pub fn edit_save(tab: BrowserTab, change: fn(edit Save), is_heard: Bool = true) {
  var save = json.decode<Save>(tab.stored(:local, "progress") else panic("nothing was saved"))
  change(edit save)
  tab.store(:local, "progress", json.encode(save), is_heard: is_heard)
}

pub fn open_new(level: Level, number: StudyNumber) -> BrowserTab {
  tab = open_tab("/")
  begin_study(tab, level, number)
  tab
}

pub fn begin_study(tab: BrowserTab, level: Level, number: StudyNumber) {
  for target in ["New study", level.title] { tab.click(target) }
  tab.type("Study number", "{number}")
  tab.click("Begin")
}

// Picks both parents, so neither may be picked already.
pub fn start_parade(tab: BrowserTab, mother: Str, father: Str) {
  tab.click(mother)
  tab.click(father)
  tab.click("Cross {mother} × {father}")
}

// Crosses these two this many times, and has each brood sorted.
pub fn breed(tab: BrowserTab, mother: Str, father: Str, broods: Int = 1) {
  for _ in 0..broods {
    start_parade(tab, mother, father)
    tab.click("Sort the rest for me")
  }
}

// Keeps the firstborn of a new brood. The page leaves it picked, and a click on it lets it go.
pub fn breed_and_keep(tab: BrowserTab, mother: Str, father: Str) {
  breed(tab, mother, father)
  tab.click(css(".pen:first-child button"))
}

pub fn move_gene(tab: BrowserTab, gene: Str, arrows: Str) {
  tab.focus("Move {gene}")
  for key in "space {arrows} space".split(' ') { tab.press(key) }
}

// Draws a map such as "hop 5 bow 10 swivel 15 shuffle". It goes through the save, as another tab's
// drawing would, since moving a tile needs Chromium, which is far slower.
pub fn draw(tab: BrowserTab, map: Str) {
  words = map.split(' ').list()
  order = Order.of(words.filter_map(word => Gene.from_name(word))) else panic("that's no order")
  gaps: List<Gap> = words.filter_map(word => Gap.of(try word.to_int()))
  edit_save(tab, it => it.draft.map = GeneMap { order, gaps })
}

pub fn name_dominant(tab: BrowserTab, forms: Str) {
  for form in forms.split_text(", ") { tab.click("{form} is dominant") }
}

pub fn hand_in(tab: BrowserTab) {
  tab.click("Hand in")
  tab.click("Hand it in")
}

// Opens the study that's in this tab on a phone, where nobody is picked.
pub fn on_phone(desktop: BrowserTab) -> BrowserTab {
  tab = open_blank_tab(browser: "phone")
  tab.add_touch_screen()
  tab.resize(390, 800)
  tab.visit("/")
  tab.store(:local, "progress", desktop.stored(:local, "progress"))
  tab
}

pub const founders: List<Text> = ["Agatha", "Basil", "Clement", "Dotty", "Enid", "Fergus"]

// Those in the paddock.
pub fn names(tab: BrowserTab) -> List<Text> { tab.texts(css(".candidate strong")) }
