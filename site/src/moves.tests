// Each kind of move that a student can make, for the tests in which two tabs share a study.
import test_tabs { BrowserTab, css }
import ./player { begin_study, draw, start_parade }

pub table Move | needs_parade: Bool | begins_study: Bool {
  hurry        | true               | false
  sort_rest    | true               | false
  keep         | false              | false
  send_back    | false              | false
  cross        | false              | false
  rename       | false              | false
  reorder      | false              | false
  respace      | false              | false
  rate         | false              | false
  other_number | false              | true
  other_level  | false              | true
  restart      | false              | true
}

// The tab has First practical no. 314, with Gladys kept, nobody picked and the map untouched.
pub fn make_move(tab: BrowserTab, move: Move) {
  // The paddock is out of sight until the parade is over.
  if move is :send_back | :cross { end_any_parade(tab) }
  match move {
    :hurry => tab.click("Hurry")
    :sort_rest => tab.click("Sort the rest for me")
    :keep => tab.click(css(".pen:first-child button"))
    :send_back => tab.click("Send Gladys back")
    :cross => start_parade(tab, "Basil", "Enid")
    :rename => tab.click("stands tall is dominant")
    :reorder => {
      draw(tab, "hop 15 shuffle 15 bow 15 swivel")
      expect tab.texts(css(".tile")) == ["Hop", "Shuffle", "Bow", "Swivel"]
    }
    :respace => tab.type("Gap from hop to shuffle", "30")
    :rate => tab.click("Rate this order")
    :other_number => begin_study(tab, :practical, 2)
    :other_level => begin_study(tab, :field_trip, 314)
    :restart => begin_study(tab, :practical, 314)
  }
}

pub fn end_any_parade(tab: BrowserTab) {
  if tab.is_visible("Sort the rest for me") { tab.click("Sort the rest for me") }
}
