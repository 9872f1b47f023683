// Steps and readings that the page tests share.
import test_tabs { BrowserTab, css, open_tab }

pub fn open_sample() -> BrowserTab {
  tab = open_tab("/")
  tab.click("Try a sample episode")
  tab
}

// Each cue has its start and end in seconds, as in "09.500", and its text.
pub fn paste(tab: BrowserTab, cues: [(Str, Str, Str)]) {
  blocks = cues.map(((start, end, text)) => "00:00:{start} --> 00:00:{end}\n{text}")
  tab.type("Subtitles", blocks.join("\n\n"))
}

pub fn open_episode(cues: [(Str, Str, Str)]) -> BrowserTab {
  tab = open_tab("/")
  paste(tab, cues)
  tab.click("Find the faults")
  tab
}

// The corrected file, with a slash for each line's end.
pub fn delivered(tab: BrowserTab) -> Text {
  tab.click("Deliver")
  tab.click("Download .srt")
  tab.click("Review")
  (tab.downloads().last() else panic("nothing was downloaded")).text().trim().replace("\n", "/")
}

pub fn titles(tab: BrowserTab) -> List<Text> { tab.texts(css(".offer h3")) }

// The number of the repair that has this title.
pub fn number_of(tab: BrowserTab, title: Str) -> Int {
  1 + (titles(tab).find(title) else panic("{title} isn't offered"))
}

// Each open issue's number, time and faults.
pub fn queue(tab: BrowserTab) -> List<Text> {
  places = tab.texts(css("#open-issues .place"))
  faults = tab.texts(css("#open-issues .faults"))
  List.filled_by(places.size, i => "{places[i]} {faults[i]}")
}

pub fn selected(tab: BrowserTab) -> Text { tab.name_of(css(".queue [aria-current=true]")) }
