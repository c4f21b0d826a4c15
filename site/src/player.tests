// Steps that the page's tests share.
import json
import test_tabs { BrowserTab, open_tab }
import ./rules/study { Study }

// Opens the page at the start of the first practical's study number 1.
pub fn open_study() -> BrowserTab {
  tab = open_tab("/")
  tab.store(:local, "progress", "\{\"study\":{json.encode(Study(:practical, 1))}}")
  tab
}
