import test_tabs { BrowserTab, css }
import ../player { move_gene }
import ../puzzles/practical_1

with test_tabs

fn drawn_at(tab: BrowserTab, gene: Str) -> F64 {
  tab.attribute(css(".gene-{gene} .locus"), "x")?.to_float() else panic("the gene isn't drawn")
}

test "the chromosome is drawn in the student's order and to scale, and outlasts a reload" {
  tab = practical_1.open()
  move_gene(tab, "Bow", "left left")
  tab.type("Gap from hop to bow", "30")
  tab.type("Gap from bow to shuffle", "10")
  tab.reload()
  expect tab.attribute(css(".chromosome"), "aria-label")
    == "Hop, 30 units to bow, 10 units to shuffle, 15 units to swivel"
  offsets = ["bow", "shuffle", "swivel"].map(gene => drawn_at(tab, gene) - drawn_at(tab, "hop"))
  expect offsets == [30.0 * 6.5, 40.0 * 6.5, 55.0 * 6.5]
}

test "a gene can be dragged, and a move that's given up changes nothing" {
  tab = practical_1.open()
  tab.drag("Move Bow", "Move Hop")
  expect tab.texts(css(".tile")) == ["Bow", "Hop", "Shuffle", "Swivel"]
  tab.focus("Move Hop")
  for key in ["space", "right", "escape"] { tab.press(key) }
  expect tab.texts(css(".tile")) == ["Bow", "Hop", "Shuffle", "Swivel"]
}

test "each arc joins two genes, and says how often they were parted" {
  tab = practical_1.with_test_crosses(3)
  expect tab.texts(css(".arc text")) == ["33%", "41%", "18%", "23%", "12%", "27%"]
  arc = tab.attribute(css("[aria-label='shuffle and bow parted in 18 of 150'] path"), "d") else ""
  expect arc.starts_with("M {drawn_at(tab, "shuffle") + 6.0} ")
  expect arc.ends_with(" {drawn_at(tab, "bow") + 6.0} -16")
}

test "there are no arcs before a test cross" {
  expect practical_1.with_test_crosses(0).count(css(".arc")) == 0
}

test "neither form is dominant until the student says, and they can change their mind" {
  tab = practical_1.open()
  expect tab.count(css(".choice :checked")) == 0
  tab.click("bows is dominant")
  tab.click("stands tall is dominant")
  expect tab.count(css(".choice :checked")) == 1 and tab.is_checked("stands tall is dominant")
}
