import test_tabs { BoundingBox, BrowserTab, css, open_tab, wait }
import ../player { edit_save, founders, hand_in, name_dominant, names, on_phone }
import ../puzzles/practical_1
import ../puzzles/practical_314 { keep_hybrid }

with test_tabs

// Clement's dominant shuffle hides which form of that gene Gladys gave their young.
test "a hybrid's label allows for the genes that its walk may hide" {
  set_time_limit(120s)
  tab = practical_1.with_hybrid()
  for target in ["Clement", "Cross Gladys × Clement", "Sort the rest for me"] { tab.click(target) }
  tab.click("Keep one that never hops, shuffles, faces front and stands tall")
  label = tab.texts(css("[aria-label=Horace] small"))

  name_dominant(tab, "hops, strides, faces front, bows")
  hand_in(tab)
  expect tab.attribute(css("[aria-label=Horace] .genome"), "aria-label")
    == "One chromosome: never hops, strides, faces front and stands tall."
      + " The other: never hops, shuffles, swivels and bows."
  expect label == ["2+ gene hybrid, brood 2"]
}

fn picked(tab: BrowserTab) -> List<Text> { tab.texts(css(".candidate[aria-pressed=true] strong")) }

fn coat(tab: BrowserTab, name: Str) -> Text {
  tab.attribute(css("[aria-label={name}] .walker"), "class") else panic("it isn't drawn")
}

test "once the names run out, they're used again with a number" {
  tab = practical_314.with_test_crosses(0)
  for _ in 0..15 { tab.click(keep_hybrid) }
  expect names(tab)[18..] == ["Sybil", "Tarquin", "Agatha 2", "Basil 2"]
}

test "sending a creature back takes just that one out of the paddock, and outlasts a reload" {
  tab = practical_314.with_three_hybrids()
  expect tab.texts(css(".stall:has(.send-back) strong")) == ["Gladys", "Horace", "Ida"]
  expect tab.texts(css(".send-back")) == List.filled(3, "Send back")
  expect picked(tab) == ["Gladys", "Ida"]
  tab.click("Send Horace back")
  expect names(tab) == founders + ["Gladys", "Ida"] and picked(tab) == ["Gladys", "Ida"]
  expect tab.is_visible("4 broods left") and tab.is_visible("Horace has gone back to its pen.")
  wait(10s)
  expect not tab.is_visible("Horace has gone back to its pen.")
  tab.reload()
  expect names(tab) == founders + ["Gladys", "Ida"]
  tab.click(keep_hybrid)
  expect names(tab) == founders + ["Gladys", "Horace", "Ida"]
}

test "those that were sent back come out first, in their old order and their old coats" {
  tab = practical_314.with_three_hybrids()
  coats = ["Horace", "Ida"].map(name => coat(tab, name))
  for name in ["Ida", "Horace"] { tab.click("Send {name} back") }
  expect picked(tab) == ["Gladys"]
  for name in ["Horace", "Ida", "Jasper"] {
    tab.click(keep_hybrid)
    expect names(tab).last() == name and picked(tab) == ["Gladys", name]
    expect tab.is_visible("{name} has joined the paddock.")
  }

  expect names(tab) == founders + ["Gladys", "Horace", "Ida", "Jasper"]
  expect ["Horace", "Ida"].map(name => coat(tab, name)) == coats and coats[0] != coats[1]
}

test "the others still breed as themselves, and a new creature never takes an absent one's name" {
  set_time_limit(120s)
  tab = practical_314.with_three_hybrids()
  tab.click("Send Gladys back")
  expect picked(tab) == ["Ida"]
  for target in ["Agatha", "Cross Ida × Agatha", "Sort the rest for me"] { tab.click(target) }
  expect tab.texts(css(".pen .count")) == ["15", "4", "6", "15", "5", "2", "1", "1", "1"]

  keep_jasper = "Keep one that hops, strides, swivels and bows"
  tab.click(keep_jasper)
  expect names(tab).last() == "Jasper" and tab.is_disabled(keep_jasper)
  tab.click("Send Jasper back")
  expect tab.is_enabled(keep_jasper)
  tab.click("Keep one that never hops, strides, faces front and bows")
  expect names(tab) == founders + ["Horace", "Ida", "Kitty"]
  tab.click(keep_jasper)
  expect names(tab) == founders + ["Horace", "Ida", "Jasper", "Kitty"]
  expect tab.is_disabled(keep_jasper) and tab.is_enabled("Cross Kitty × Jasper")
}

test "after handing in, those in the paddock show their chromosomes, and nobody comes or goes" {
  tab = practical_314.with_three_hybrids()
  tab.click("Send Horace back")
  name_dominant(tab, "hops, strides, faces front, bows")
  hand_in(tab)
  expect names(tab) == founders + ["Gladys", "Ida"]
  for name in ["Gladys", "Ida"] { expect tab.count(css("[aria-label={name}] .genome")) == 1 }
  expect tab.count(css(".send-back")) == 0 and tab.is_disabled(keep_hybrid)
}

test "a parent that's sent back keeps its broods, and the adviser asks for it to be kept again" {
  tab = practical_314.with_test_crosses(2)
  counts = css(".pen, .sum, .tally, .arc, .gap-check")
  before = tab.texts(counts)
  tab.click("Send Gladys back")
  expect names(tab) == founders and tab.texts(counts) == before
  expect tab.texts(css(".hint strong")) == ["Keep one of brood 1 from the pens below."]
  for target in ["Brood 1", keep_hybrid] { tab.click(target) }
  expect tab.has_text(css(".hint"), "I'd cross Gladys × Agatha next.")
}

test "the focus goes to the creature that takes its place, or else to the last one" {
  tab = practical_314.with_three_hybrids()
  for (name, neighbor) in [("Horace", "Ida"), ("Ida", "Gladys"), ("Gladys", "Fergus")] {
    tab.press_in("Send {name} back", "enter")
    expect tab.is_focused(neighbor)
  }

  expect picked(tab).is_empty()
}

test "a creature that another tab sends back is let go, and stays so if that tab keeps it again" {
  first = practical_314.with_three_hybrids()
  second = open_tab("/")
  first.focus("Send Ida back")
  second.click("Send Ida back")
  expect picked(first) == ["Gladys"] and first.is_focused(css(".paddock"))
  second.click(keep_hybrid)
  expect names(first) == founders + ["Gladys", "Horace", "Ida"] and picked(first) == ["Gladys"]
}

test "a tab that hasn't heard that a creature was sent back can't breed it, or lose another" {
  tab = practical_314.with_three_hybrids()
  ida = 8
  edit_save(tab, it => it.study.stock[ida].is_sent_back = true, is_heard: false)
  target = each("Send Ida back", "Cross Gladys × Ida", keep_hybrid)
  tab.click(target)
  if target == keep_hybrid { expect picked(tab) == ["Gladys", "Ida"] }
  tab.reload()
  expect names(tab)[6..8] == ["Gladys", "Horace"] and tab.is_visible("4 broods left")
  expect names(tab).size == if target == keep_hybrid { 9 } else { 8 }
}

test "on a phone, the button is large enough to tap, and clear of every creature" {
  set_time_limit(120s)
  tab = on_phone(practical_314.with_three_hybrids())
  for _ in 0..2 { tab.tap(keep_hybrid) }
  buttons = tab.bounding_boxes(css(".send-back"))
  expect buttons.size == 5 and not tab.overflows_horizontally(css("html"))
  for box in buttons {
    expect box.width >= 44.0 and box.height >= 44.0
    padded = BoundingBox {
      x: box.x - 7.5,
      y: box.y - 7.5,
      width: box.width + 15.0,
      height: box.height + 15.0,
    }

    expect not tab.bounding_boxes(css(".candidate")).any(it => it.overlaps(padded))
  }

  tab.tap("Send Horace back")
  expect names(tab)[6..] == ["Gladys", "Ida", "Jasper", "Kitty"]
  expect picked(tab) == ["Jasper", "Kitty"]
}
