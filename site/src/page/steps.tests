// Steps and readings that the page tests share.
import test_tabs { BrowserTab, css, open_tab }

pub fn open_sample() -> BrowserTab {
  tab = open_tab("/")
  tab.click("Try a sample episode")
  tab
}

// Each open issue's number, time and faults.
pub fn queue(tab: BrowserTab) -> List<Text> {
  places = tab.texts(css("#open-issues .place"))
  faults = tab.texts(css("#open-issues .faults"))
  List.filled_by(places.size, i => "{places[i]} {faults[i]}")
}

pub fn selected(tab: BrowserTab) -> Text { tab.name_of(css(".queue [aria-current=true]")) }
