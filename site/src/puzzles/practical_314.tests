// First practical no. 314. Basil and Clement's young are all hybrids for all four genes, and Agatha
// is fully recessive.
import test_tabs { BrowserTab }
import ../player { open_saved }
import ../rules/studies { gladys_and_agatha }

// The button at the pen of Basil and Clement's young.
pub const keep_hybrid = "Keep one that never hops, shuffles, faces front and bows"

// Gladys has been kept from Basil × Clement, and crossed with Agatha this many times. The last
// brood has `waiting` still at the gate, and nobody is picked.
pub fn with_test_crosses(broods: Int, waiting: Int = 0) -> BrowserTab {
  open_saved(gladys_and_agatha(314, (1, 2), broods, waiting: waiting))
}

// Gladys, Horace and Ida have been kept from Basil × Clement, and Gladys and Ida are picked.
pub fn with_three_hybrids() -> BrowserTab {
  tab = with_test_crosses(0)
  tab.click("Gladys")
  for _ in 0..2 { tab.click(keep_hybrid) }
  tab
}
