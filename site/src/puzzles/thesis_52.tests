// Doctoral thesis no. 52, in which no founder is the very opposite of the first hybrid.
import test_tabs { BrowserTab }
import ../player { breed_and_keep, open_new }

// Gladys, who's left picked, hops, strides, swivels and bows. She's a hybrid for all four genes.
pub fn with_hybrid() -> BrowserTab {
  tab = open_new(:thesis, 52)
  breed_and_keep(tab, "Agatha", "Enid")
  tab
}
