// First practical no. 1. Hopping, shuffling, facing front and standing tall are dominant in it, and
// its map is hop, 24, bow, 11, shuffle, 18, swivel. Agatha is fully recessive, and Dotty, who makes
// all four moves, is the opposite of Enid.
import test_tabs { BrowserTab }
import ../player { breed, breed_and_keep, open_saved, start_parade }
import ../rules/study { Study }

pub fn open() -> BrowserTab { open_saved(Study(:practical, 1)) }

pub fn in_first_parade() -> BrowserTab {
  tab = open()
  start_parade(tab, "Dotty", "Enid")
  tab
}

// Gladys, who's left picked, is a hybrid for all four genes.
pub fn with_hybrid() -> BrowserTab {
  tab = open()
  breed_and_keep(tab, "Dotty", "Enid")
  tab
}

// Gladys has been crossed with Agatha this many times, and nobody is picked.
pub fn with_test_crosses(broods: Int) -> BrowserTab {
  tab = with_hybrid()
  tab.click("Gladys")
  breed(tab, "Gladys", "Agatha", broods: broods)
  tab
}

// Here Gladys is a hybrid for hop and shuffle, and Horace for swivel and bow. Each is recessive in
// the other's genes, so a cross between them tests them both.
pub fn with_two_hybrids() -> BrowserTab {
  tab = open()
  for (mate, hybrid) in [("Dotty", "Gladys"), ("Enid", "Horace")] {
    breed_and_keep(tab, "Agatha", mate)
    tab.click(hybrid)
  }

  tab
}

pub fn with_two_hybrids_crossed() -> BrowserTab {
  tab = with_two_hybrids()
  breed(tab, "Gladys", "Horace", broods: 2)
  tab
}
