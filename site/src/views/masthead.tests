import test_tabs { BoundingBox, BrowserTab, css }
import ../puzzles/practical_314

with test_tabs

fn limbs(tab: BrowserTab) -> List<BoundingBox> { tab.bounding_boxes(css(".walker *")) }

fn bodies(tab: BrowserTab) -> List<BoundingBox> { tab.bounding_boxes(css(".walker .hips")) }

// The classes and the styles that choose the creatures' animations.
fn choreography(tab: BrowserTab) -> List<Text?> {
  gladys = css("[aria-label=Gladys] .walker")
  [
    tab.attribute(css("main"), "class"),
    tab.attribute(gladys, "class"),
    tab.attribute(gladys, "style"),
  ]
}

// A test's browser freezes each animation soon after it starts, at no fixed frame. So a creature is
// known to be moving by being out of the pose that it has under reduced motion, with no animation.
test "Hold still stops every creature, until it's pressed again" {
  set_time_limit(120s)
  tab = practical_314.with_test_crosses(0)
  tab.set_reduced_motion(true)
  (posed_limbs, posed_bodies) = (limbs(tab), bodies(tab))
  tab.set_reduced_motion(false)
  before = choreography(tab)
  expect posed_bodies.size == 8 and tab.attribute("Hold still", "aria-pressed") == "false"
  for i, body in bodies(tab) { expect body != posed_bodies[i] }

  tab.click("Hold still")
  expect tab.attribute("Hold still", "aria-pressed") == "true" and limbs(tab) == posed_limbs

  tab.click("Hold still")
  expect tab.attribute("Hold still", "aria-pressed") == "false" and choreography(tab) == before
  for i, body in bodies(tab) { expect body != posed_bodies[i] }
}
