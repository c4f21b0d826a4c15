import test_tabs { css }
import ../player { breed_hybrid, hand_in, name_dominant }

with test_tabs

// Clement's dominant shuffle hides which form of that gene Gladys gave their young.
test "a hybrid's label allows for the genes that its walk may hide" {
  set_time_limit(120s)
  tab = breed_hybrid()
  for target in ["Clement", "Cross Gladys × Clement", "Sort the rest for me"] { tab.click(target) }
  tab.click("Keep one that never hops, shuffles, faces front and stands tall")
  label = tab.texts(css("[aria-label=Horace] small"))

  name_dominant(tab, "hops, strides, faces front, bows")
  hand_in(tab)
  expect tab.attribute(css("[aria-label=Horace] .genome"), "aria-label")
    == "One chromosome: never hops, strides, faces front and stands tall."
      + " The other: never hops, shuffles, swivels and bows."
  expect label == ["2+ gene hybrid, brood 2"]
}
