import random
import test_tabs { BoundingBox, BrowserTab, css, open_blank_tab, open_tab, wait }
import ../player { edit_save, hand_in, name_dominant }
import ../puzzles/practical_1
import ../puzzles/practical_314 { keep_hybrid }

with test_tabs

// Clement's dominant shuffle hides which form of that gene Gladys gave their young.
test "a hybrid's label allows for the genes that its walk may hide" {
  set_time_limit(120s)
  tab = practical_1.with_hybrid()
  for target in ["Clement", "Cross Gladys × Clement", "Sort the rest for me"] { tab.click(target) }
  tab.click("Keep one that never hops, shuffles, faces front and stands tall")
  label = tab.texts(css("[aria-label=Horace] small"))

  name_dominant(tab, "hops, strides, faces front, bows")
  hand_in(tab)
  expect tab.attribute(css("[aria-label=Horace] .genome"), "aria-label")
    == "One chromosome: never hops, strides, faces front and stands tall."
      + " The other: never hops, shuffles, swivels and bows."
  expect label == ["2+ gene hybrid, brood 2"]
}

const founders: List<Text> = ["Agatha", "Basil", "Clement", "Dotty", "Enid", "Fergus"]

fn names(tab: BrowserTab) -> List<Text> { tab.texts(css(".candidate strong")) }

fn picked(tab: BrowserTab) -> List<Text> { tab.texts(css(".candidate[aria-pressed=true] strong")) }

fn coat(tab: BrowserTab, name: Str) -> Text {
  tab.attribute(css("[aria-label={name}] .walker"), "class") else panic("it isn't drawn")
}

// Gladys, Horace and Ida are kept from Basil × Clement, in study number 314.
fn keep_three() -> BrowserTab {
  tab = practical_314.with_test_crosses(0)
  tab.click("Gladys")
  for _ in 0..2 { tab.click(keep_hybrid) }
  tab
}

test "once the names run out, they're used again with a number" {
  tab = practical_314.with_test_crosses(0)
  for _ in 0..15 { tab.click(keep_hybrid) }
  expect names(tab)[18..] == ["Sybil", "Tarquin", "Agatha 2", "Basil 2"]
}

test "sending a creature back takes just that one out of the paddock, and outlasts a reload" {
  tab = keep_three()
  expect tab.texts(css(".stall:has(.send-back) strong")) == ["Gladys", "Horace", "Ida"]
  expect tab.texts(css(".send-back")) == List.filled(3, "Send back")
  expect picked(tab) == ["Gladys", "Ida"]
  tab.click("Send Horace back")
  expect names(tab) == founders + ["Gladys", "Ida"] and picked(tab) == ["Gladys", "Ida"]
  expect tab.is_visible("4 broods left") and tab.is_visible("Horace has gone back to its pen.")
  wait(10s)
  expect not tab.is_visible("Horace has gone back to its pen.")
  tab.reload()
  expect names(tab) == founders + ["Gladys", "Ida"]
  tab.click(keep_hybrid)
  expect names(tab) == founders + ["Gladys", "Horace", "Ida"]
}

test "those that were sent back come out first, in their old order and their old coats" {
  tab = keep_three()
  coats = ["Horace", "Ida"].map(name => coat(tab, name))
  for name in ["Ida", "Horace"] { tab.click("Send {name} back") }
  expect picked(tab) == ["Gladys"]
  for name in ["Horace", "Ida", "Jasper"] {
    tab.click(keep_hybrid)
    expect names(tab).last() == name and picked(tab) == ["Gladys", name]
    expect tab.is_visible("{name} has joined the paddock.")
  }

  expect names(tab) == founders + ["Gladys", "Horace", "Ida", "Jasper"]
  expect ["Horace", "Ida"].map(name => coat(tab, name)) == coats and coats[0] != coats[1]
}

test "the others still breed as themselves, and a new creature never takes an absent one's name" {
  set_time_limit(120s)
  tab = keep_three()
  tab.click("Send Gladys back")
  expect picked(tab) == ["Ida"]
  for target in ["Agatha", "Cross Ida × Agatha", "Sort the rest for me"] { tab.click(target) }
  expect tab.texts(css(".pen .count")) == ["15", "4", "6", "15", "5", "2", "1", "1", "1"]

  keep_jasper = "Keep one that hops, strides, swivels and bows"
  tab.click(keep_jasper)
  expect names(tab).last() == "Jasper" and tab.is_disabled(keep_jasper)
  tab.click("Send Jasper back")
  expect tab.is_enabled(keep_jasper)
  tab.click("Keep one that never hops, strides, faces front and bows")
  expect names(tab) == founders + ["Horace", "Ida", "Kitty"]
  tab.click(keep_jasper)
  expect names(tab) == founders + ["Horace", "Ida", "Jasper", "Kitty"]
  expect tab.is_disabled(keep_jasper) and tab.is_enabled("Cross Kitty × Jasper")
}

test "after handing in, those in the paddock show their chromosomes, and nobody comes or goes" {
  tab = keep_three()
  tab.click("Send Horace back")
  name_dominant(tab, "hops, strides, faces front, bows")
  hand_in(tab)
  expect names(tab) == founders + ["Gladys", "Ida"]
  for name in ["Gladys", "Ida"] { expect tab.count(css("[aria-label={name}] .genome")) == 1 }
  expect tab.count(css(".send-back")) == 0 and tab.is_disabled(keep_hybrid)
}

test "a parent that's sent back keeps its broods, and the adviser asks for it to be kept again" {
  tab = practical_314.with_test_crosses(2)
  counts = css(".pen, .sum, .tally, .arc, .gap-check")
  before = tab.texts(counts)
  tab.click("Send Gladys back")
  expect names(tab) == founders and tab.texts(counts) == before
  expect tab.texts(css(".hint strong")) == ["Keep one of brood 1 from the pens below."]
  for target in ["Brood 1", keep_hybrid] { tab.click(target) }
  expect tab.has_text(css(".hint"), "I'd cross Gladys × Agatha next.")
}

test "the focus goes to the creature that takes its place, or else to the last one" {
  tab = keep_three()
  for (name, neighbor) in [("Horace", "Ida"), ("Ida", "Gladys"), ("Gladys", "Fergus")] {
    tab.press_in("Send {name} back", "enter")
    expect tab.is_focused(neighbor)
  }

  expect picked(tab).is_empty()
}

test "a creature that another tab sends back is let go, and stays so if that tab keeps it again" {
  first = keep_three()
  second = open_tab("/")
  first.focus("Send Ida back")
  second.click("Send Ida back")
  expect picked(first) == ["Gladys"] and first.is_focused(css(".paddock"))
  second.click(keep_hybrid)
  expect names(first) == founders + ["Gladys", "Horace", "Ida"] and picked(first) == ["Gladys"]
}

test "a tab that hasn't heard that a creature was sent back can't breed it, or lose another" {
  tab = keep_three()
  ida = 8
  edit_save(tab, it => it.study.stock[ida].is_sent_back = true, is_heard: false)
  target = each("Send Ida back", "Cross Gladys × Ida", keep_hybrid)
  tab.click(target)
  if target == keep_hybrid { expect picked(tab) == ["Gladys", "Ida"] }
  tab.reload()
  expect names(tab)[6..8] == ["Gladys", "Horace"] and tab.is_visible("4 broods left")
  expect names(tab).size == if target == keep_hybrid { 9 } else { 8 }
}

// Opens the study that's in this tab on a phone, where nobody is picked.
fn on_phone(desktop: BrowserTab) -> BrowserTab {
  tab = open_blank_tab(browser: "phone")
  tab.add_touch_screen()
  tab.resize(390, 800)
  tab.visit("/")
  tab.store(:local, "progress", desktop.stored(:local, "progress"))
  tab
}

test "on a phone, the button is large enough to tap, and clear of every creature" {
  set_time_limit(120s)
  tab = on_phone(keep_three())
  for _ in 0..2 { tab.tap(keep_hybrid) }
  buttons = tab.bounding_boxes(css(".send-back"))
  expect buttons.size == 5 and not tab.overflows_horizontally(css("html"))
  for box in buttons {
    expect box.width >= 44.0 and box.height >= 44.0
    padded = BoundingBox {
      x: box.x - 7.5,
      y: box.y - 7.5,
      width: box.width + 15.0,
      height: box.height + 15.0,
    }

    expect not tab.bounding_boxes(css(".candidate")).any(it => it.overlaps(padded))
  }

  tab.tap("Send Horace back")
  expect names(tab)[6..] == ["Gladys", "Ida", "Jasper", "Kitty"]
  expect picked(tab) == ["Jasper", "Kitty"]
}

// A place on the screen, in pixels from its top left corner.
type Spot { x: F64, y: F64 }

fn middle_of(tab: BrowserTab, target: Str) -> Spot {
  box = tab.bounding_box(target)
  Spot { x: box.x + box.width / 2.0, y: box.y + box.height / 2.0 }
}

// Brings the target's middle as near to that height as the page allows.
fn scroll_to(tab: BrowserTab, target: Str, y: F64) -> Spot {
  tab.scroll_by(css(".hint"), 0.0, middle_of(tab, target).y - y)
  wait(1s)
  middle_of(tab, target)
}

// Taps whatever is there by now.
fn tap_at(tab: BrowserTab, spot: Spot) {
  page = tab.bounding_box(css("body"))
  tab.finger_down(css("body"), spot.x - page.x, spot.y - page.y)
  tab.finger_up()
}

test "a second tap on Send back doesn't spend a brood on the cross that slides under it" {
  set_time_limit(120s)
  tab = on_phone(keep_three())
  for name in ["Gladys", "Agatha"] { tab.tap(name) }
  spot = scroll_to(tab, "Send Ida back", 400.0)
  tap_at(tab, spot)
  wait(600ms)
  button = tab.bounding_box("Cross Gladys × Agatha")
  expect button.y < spot.y < button.y + button.height
  tap_at(tab, spot)
  expect tab.is_visible("4 broods left") and names(tab) == founders + ["Gladys", "Horace"]
  wait(2s)
  tab.tap("Cross Gladys × Agatha")
  expect tab.is_visible("3 broods left")
}

test "a second tap on Send back doesn't send back the neighbor, until a second has passed" {
  set_time_limit(120s)
  tab = on_phone(keep_three())
  tab.tap(keep_hybrid)
  spot = scroll_to(tab, "Send Horace back", 400.0)
  tap_at(tab, spot)
  wait(600ms)
  tap_at(tab, spot)
  expect names(tab) == founders + ["Gladys", "Ida", "Jasper"]
  wait(450ms)
  tap_at(tab, spot)
  expect names(tab) == founders + ["Gladys", "Jasper"]
}

// The finger comes down again and again, a little off each time.
test "whatever slides under the finger, tapping on for a second only sends back that one" {
  set_time_limit(120s)
  var rng = random.new(each(0..10))
  desktop = practical_314.with_test_crosses(0)
  for _ in 0..1 + rng.below(6) { desktop.click(keep_hybrid) }
  tab = on_phone(desktop)
  for name in ["Agatha", "Basil"] { tab.tap(name) }

  everyone = names(tab)
  leaver = everyone[rng.between(6, everyone.size - 1)]
  spot = scroll_to(tab, "Send {leaver} back", F64(rng.between(150, 550)))
  tap_at(tab, spot)
  for _ in 0..3 {
    wait(300ms)
    tap_at(tab, Spot {
      x: spot.x + F64(rng.between(-15, 15)),
      y: spot.y + F64(rng.between(-15, 15)),
    })

    expect tab.is_visible("4 broods left") and names(tab) == everyone.filter(it => it != leaver)
  }
}

test "a tap somewhere else needn't wait, and doesn't free the first spot" {
  set_time_limit(120s)
  tab = on_phone(keep_three())
  for _ in 0..3 { tab.tap(keep_hybrid) }
  spot = scroll_to(tab, "Send Horace back", 400.0)
  tap_at(tab, spot)
  tap_at(tab, middle_of(tab, "Send Gladys back"))
  wait(600ms)
  tap_at(tab, spot)
  expect names(tab) == founders + ["Ida", "Jasper", "Kitty", "Lionel"]
  tab.press_in("Send Jasper back", "enter")
  expect names(tab) == founders + ["Ida", "Kitty", "Lionel"]
}
