import test_tabs { BrowserTab, css }
import ../player { breed_hybrid, move_gene, open_study, run_test_crosses }

with test_tabs

fn rows(tab: BrowserTab) -> List<Text> { tab.texts(css(".ratings li")) }

test "the adviser learns nothing from a brood that has hatched but hasn't been sorted" {
  tab = breed_hybrid()
  for target in ["Rate this order", "Agatha", "Cross Gladys × Agatha"] { tab.click(target) }
  expect rows(tab) == ["hop shuffle swivel bow 8%", "11 other orders 92%"]
  expect tab.has_text(css(".offer"), "the 50 offspring")
  expect tab.attribute(css(".drawn .gauge span"), "style")?.contains("8.33") == true
  tab.click("Sort the rest for me")
  expect rows(tab) == ["hop shuffle swivel bow <1%", "11 other orders >99%"]
  expect tab.has_text(css(".offer"), "the 100 offspring")
}

test "rivals are listed best first, and one can be drawn again" {
  set_time_limit(120s)
  tab = run_test_crosses(3)
  tab.click("Rate this order")
  move_gene(tab, "Bow", "left left")
  tab.click("Rate this order")
  expect rows(tab)
    == ["hop bow shuffle swivel >99%", "hop shuffle swivel bow <1%", "10 other orders <1%"]
  tab.click("Draw hop, shuffle, swivel, bow")
  expect tab.texts(css(".tile")) == ["Hop", "Shuffle", "Swivel", "Bow"]
}

test "a map's reverse isn't its rival" {
  tab = open_study()
  tab.click("Rate this order")
  move_gene(tab, "Hop", "right right right")
  expect tab.is_visible("Rate this order")
  move_gene(tab, "Shuffle", "right right")
  move_gene(tab, "Swivel", "right")
  expect tab.is_visible("This order is rated") and rows(tab).size == 2
}
