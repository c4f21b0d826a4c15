import test_tabs { BoundingBox, BrowserTab, css }
import ../puzzles/practical_314

with test_tabs

fn limbs(tab: BrowserTab) -> List<BoundingBox> { tab.bounding_boxes(css(".walker *")) }

fn bodies(tab: BrowserTab) -> List<BoundingBox> { tab.bounding_boxes(css(".walker .hips")) }

// A test's clock doesn't run CSS animations, so a moving creature stays at the first frame of its
// walk. That differs from its pose under reduced motion, where it has no animation at all.
test "Hold still stops every creature, until it's pressed again" {
  set_time_limit(120s)
  tab = practical_314.with_test_crosses(0)
  tab.set_reduced_motion(true)
  (posed, posed_bodies) = (limbs(tab), bodies(tab))
  tab.set_reduced_motion(false)
  moving = limbs(tab)
  expect posed_bodies.size == 8 and tab.attribute("Hold still", "aria-pressed") == "false"
  for i, body in bodies(tab) { expect body != posed_bodies[i] }

  tab.click("Hold still")
  expect tab.attribute("Hold still", "aria-pressed") == "true" and limbs(tab) == posed
  tab.click("Hold still")
  expect tab.attribute("Hold still", "aria-pressed") == "false" and limbs(tab) == moving
}
