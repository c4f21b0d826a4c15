import random
import test_tabs { BrowserTab, css, wait }
import ../player { founders, names, on_phone }
import ../puzzles/practical_314 { keep_hybrid }

with test_tabs

// A place on the screen, in pixels from its top left corner.
type Spot { x: F64, y: F64 }

fn middle_of(tab: BrowserTab, target: Str) -> Spot {
  box = tab.bounding_box(target)
  Spot { x: box.x + box.width / 2.0, y: box.y + box.height / 2.0 }
}

// Brings the target's middle as near to that height as the page allows.
fn scroll_to(tab: BrowserTab, target: Str, y: F64) -> Spot {
  tab.scroll_by(css(".hint"), 0.0, middle_of(tab, target).y - y)
  wait(1s)
  middle_of(tab, target)
}

// Taps whatever is there by now.
fn tap_at(tab: BrowserTab, spot: Spot) {
  page = tab.bounding_box(css("body"))
  tab.finger_down(css("body"), spot.x - page.x, spot.y - page.y)
  tab.finger_up()
}

test "a second tap on Send back doesn't spend a brood on the cross that slides under it" {
  set_time_limit(120s)
  tab = on_phone(practical_314.with_three_hybrids())
  for name in ["Gladys", "Agatha"] { tab.tap(name) }
  spot = scroll_to(tab, "Send Ida back", 400.0)
  tap_at(tab, spot)
  wait(600ms)
  button = tab.bounding_box("Cross Gladys × Agatha")
  expect button.y < spot.y < button.y + button.height
  tap_at(tab, spot)
  expect tab.is_visible("4 broods left") and names(tab) == founders + ["Gladys", "Horace"]
  wait(2s)
  tab.tap("Cross Gladys × Agatha")
  expect tab.is_visible("3 broods left")
}

test "a second tap on Send back doesn't send back the neighbor, until a second has passed" {
  set_time_limit(120s)
  tab = on_phone(practical_314.with_three_hybrids())
  tab.tap(keep_hybrid)
  spot = scroll_to(tab, "Send Horace back", 400.0)
  tap_at(tab, spot)
  wait(600ms)
  tap_at(tab, spot)
  expect names(tab) == founders + ["Gladys", "Ida", "Jasper"]
  wait(450ms)
  tap_at(tab, spot)
  expect names(tab) == founders + ["Gladys", "Jasper"]
}

// The finger comes down again and again, a little off each time.
test "whatever slides under the finger, tapping on for a second only sends back that one" {
  set_time_limit(120s)
  var rng = random.new(each(0..10))
  desktop = practical_314.with_test_crosses(0)
  for _ in 0..1 + rng.below(6) { desktop.click(keep_hybrid) }
  tab = on_phone(desktop)
  for name in ["Agatha", "Basil"] { tab.tap(name) }

  everyone = names(tab)
  leaver = everyone[rng.between(6, everyone.size - 1)]
  spot = scroll_to(tab, "Send {leaver} back", F64(rng.between(150, 550)))
  tap_at(tab, spot)
  for _ in 0..3 {
    wait(300ms)
    tap_at(tab, Spot {
      x: spot.x + F64(rng.between(-15, 15)),
      y: spot.y + F64(rng.between(-15, 15)),
    })

    expect tab.is_visible("4 broods left") and names(tab) == everyone.filter(it => it != leaver)
  }
}

test "a tap somewhere else needn't wait, and doesn't free the first spot" {
  set_time_limit(120s)
  tab = on_phone(practical_314.with_three_hybrids())
  for _ in 0..3 { tab.tap(keep_hybrid) }
  spot = scroll_to(tab, "Send Horace back", 400.0)
  tap_at(tab, spot)
  tap_at(tab, middle_of(tab, "Send Gladys back"))
  wait(600ms)
  tap_at(tab, spot)
  expect names(tab) == founders + ["Ida", "Jasper", "Kitty", "Lionel"]
  tab.press_in("Send Jasper back", "enter")
  expect names(tab) == founders + ["Ida", "Kitty", "Lionel"]
}
