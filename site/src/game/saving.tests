import test_tabs { BrowserTab, css, open_blank_tab, open_tab, wait }
import ../moves { Move, end_any_parade, make_move }
import ../player { begin_study, breed, edit_save, open_saved, start_parade }
import ../puzzles/practical_1
import ../puzzles/practical_314
import ../rules/genes { no_genes }
import ../rules/studies { gladys_and_agatha }
import ../rules/study { Birth }

with test_tabs

test "a reload before the first cross keeps the same study" {
  tab = open_tab("/")
  caption = tab.texts(css(".eggs"))
  tab.reload()
  expect tab.texts(css(".eggs")) == caption
}

test "two tabs that run one parade sort each offspring once" {
  first = practical_1.open()
  second = open_tab("/")
  start_parade(first, "Dotty", "Enid")
  for target in ["hops", "shuffles", "Open a pen"] { second.click(target) }
  wait(10s)
  for tab in [first, second] {
    expect tab.texts(css(".pen .count")) == ["50"] and tab.is_visible("4 broods left")
  }
}

fn all_stored(tab: BrowserTab) -> Map<Text, Text?> {
  Map.of(tab.stored_keys(:local), key => (key, tab.stored(:local, key)))
}

// Tabs hear of each other's saves a little late, but a test's tabs hear at once. So the idle tab is
// in another browser here. This gives what it saves in the next second, for the test to deliver.
fn saves_of_idle_twin(tab: BrowserTab) -> List<(Text, Text?)> {
  before = all_stored(tab)
  idle = open_blank_tab(browser: "idle")
  for key, text in before { idle.store(:local, key, text) }
  idle.visit("/")
  wait(1s)
  saves = all_stored(idle).map((key, text) => (key, text))
  idle.close()
  saves.filter(((key, text)) => text != (before.get(key) else none))
}

fn start_parade_of_314(tab: BrowserTab) {
  begin_study(tab, :practical, 314)
  start_parade(tab, "Basil", "Clement")
}

// Basil and Clement's young are all alike, so their parade runs by itself once they have a pen.
fn start_running_parade() -> BrowserTab {
  tab = open_tab("/")
  start_parade_of_314(tab)
  for target in ["shuffles", "bows", "Open a pen"] { tab.click(target) }
  tab
}

test "an idle tab doesn't undo a keep that's made during a parade" {
  tab = start_running_parade()
  late_saves = saves_of_idle_twin(tab)
  tab.click(css(".pen button"))
  for (key, text) in late_saves { tab.store(:local, key, text) }
  tab.reload()
  wait(10s)
  expect tab.texts(css(".candidate strong"))[6..] == ["Gladys"]
}

test "whatever move is made during a parade, an idle tab's late save changes nothing" {
  set_time_limit(120s)
  tab = practical_314.with_test_crosses(1, waiting: each(5, 35))
  (late_saves, move) = (saves_of_idle_twin(tab), each(Move.all))
  make_move(tab, move)
  shown = tab.screen()
  for (key, text) in late_saves { tab.store(:local, key, text) }
  expect tab.screen() == shown

  end_any_parade(tab)
  expect tab.count(css(".send-back")) == match move {
    :keep => 2
    :send_back | :other_number | :other_level | :restart => 0
    else => 1
  }
}

test "a second try at a puzzle doesn't take up the first one's parade" {
  tab = start_running_parade()
  late_saves = saves_of_idle_twin(tab)
  start_parade_of_314(tab)
  for (key, text) in late_saves { tab.store(:local, key, text) }
  expect tab.is_visible("No. 1: a new walk!")
}

// A window that still runs an earlier version saves studies like these.
test "an older save's parade carries on, and its steps aren't taken for another's" {
  tab = practical_314.with_test_crosses(1, waiting: 5)
  wait(3s)
  expect tab.has_text(css(".sum"), "50 sorted, the whole brood.")
  (puzzle, broods) = each((314, 2), (1, 1))
  expect open_saved(gladys_and_agatha(puzzle, (1, 2), broods, waiting: 50))
    .is_visible("No. 1: a new walk!")
}

test "a parade that ended by itself stays so through a reload, and its study can be handed in" {
  tab = start_running_parade()
  player.name_dominant(tab, "hops, strides, faces front, bows")
  wait(10s)
  tab.reload()
  expect tab.texts(css(".pen .count")) == ["50"]
  player.hand_in(tab)
  expect tab.has_text(css(".hindsight"), "the 50 offspring")
}

test "the parade goes on in the tab that's left when the other is closed" {
  first = start_running_parade()
  second = open_tab("/")
  wait(1s)
  first.close()
  expect second.count(css(".parade")) == 1
  wait(10s)
  expect second.texts(css(".pen .count")) == ["50"] and second.is_visible("4 broods left")
}

// Earlier versions could save such a study.
test "a save that was handed in during a parade is judged by the offspring that were sorted" {
  tab = practical_1.with_hybrid()
  for target in ["Agatha", "Cross Gladys × Agatha"] { tab.click(target) }
  edit_save(tab, it => it.study.answer = Species { dominant: no_genes, map: Draft {}.map })
  tab.reload()
  expect tab.has_text(
    css(".hindsight"),
    "the 50 offspring that you sorted, I'd have rated your order at 8%, and the true one at 8%.",
  )
}

type Damage = not_json | more_sorted_than_hatched | brood_that_never_hatched

test "a save that's damaged, or that breaks the rules, gives way to a fresh study" {
  tab = practical_1.with_hybrid()
  gladys = 6
  match each(Damage.all) {
    :not_json => tab.store(:local, "progress", "nonsense")
    :more_sorted_than_hatched => edit_save(tab, it => it.study.matings[0].brood.sorted = 51)
    :brood_that_never_hatched => {
      edit_save(tab, it => it.study.stock[gladys].birth = Birth { brood: 3, place: 0 })
    }
  }

  tab.reload()
  expect tab.is_visible("5 broods left") and tab.count(css(".candidate")) == 6
}

test "the study goes on when the browser can't save it" {
  tab = practical_1.open()
  tab.set_storage_full(true)
  breed(tab, "Dotty", "Enid")
  expect tab.texts(css(".pen .count")) == ["50"]
}

test "a parade runs by itself when the browser can't save it" {
  tab = start_running_parade()
  tab.set_storage_full(true)
  wait(10s)
  tab.click(css(".pen button"))
  expect tab.texts(css(".pen .count")) == ["50"] and tab.is_visible("Send Gladys back")
}
