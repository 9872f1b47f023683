// Steps and readings that the page tests share.
import test_tabs { BrowserTab, css, open_tab }

pub fn open_sample() -> BrowserTab {
  tab = open_tab("/")
  tab.click("Try a sample episode")
  tab
}

// Each cue has its start and end in seconds, as in "09.500", and its text.
pub fn paste(tab: BrowserTab, cues: [(Str, Str, Str)]) {
  blocks = cues.map(((start, end, text)) => "00:00:{start} --> 00:00:{end}\n{text}")
  tab.type("Subtitles", blocks.join("\n\n"))
}

pub fn open_episode(cues: [(Str, Str, Str)], cuts: Str = "") -> BrowserTab {
  tab = open_tab("/")
  paste(tab, cues)
  if cuts != "" { tab.type("Picture cuts", cuts) }
  tab.click("Find the faults")
  tab
}

// The same, for the whole text of a subtitle file.
pub fn open_pasted(file: Str) -> BrowserTab {
  tab = open_tab("/")
  tab.type("Subtitles", file)
  tab.click("Find the faults")
  tab
}

pub fn drop_file(tab: BrowserTab, box: Str, name: Str, contents: [u8]) {
  tab.add_file(name, "text/plain", contents)
  tab.drop_files(box, [name])
}

pub fn close_episode(tab: BrowserTab) {
  tab.click("New episode")
  tab.click("Close it")
}

// Waives the selected subtitle, for one of the usual reasons.
pub fn waive(tab: BrowserTab, reason: Str = "Held to the picture") {
  tab.click("Waive")
  tab.click(reason)
  tab.click("Add to exceptions")
}

// Types a new wording for the selected subtitle, and leaves it unsaved.
pub fn type_wording(tab: BrowserTab, text: Str) {
  tab.click("Shorten the wording")
  tab.type("Wording", text)
}

pub fn set_limit(tab: BrowserTab, name: Str, figure: Int) {
  tab.click("Limits and cuts")
  tab.type(name, "{figure}")
  tab.click("Check again")
}

// It's copied, since a browser stops a page after ten quick downloads. delivery.tests checks that
// a download has the same text.
pub fn corrected_file(tab: BrowserTab) -> Text {
  tab.click("Deliver")
  tab.click("Copy subtitles")
  tab.click("Review")
  tab.copied() else panic("nothing was copied")
}

// The corrected file that each of the selected subtitle's offers would give.
pub fn outcomes(tab: BrowserTab) -> List<Text> {
  var found = List<Text>()
  for number in 1..=titles(tab).size {
    tab.click("Apply repair {number}")
    found.push(corrected_file(tab))
    tab.click("Undo")
  }

  found
}

// The corrected file, with a slash for each line's end.
pub fn delivered(tab: BrowserTab) -> Text { corrected_file(tab).trim().replace("\n", "/") }

// A SubRip file's times in seconds, as in "10.000–12.000 12.080–14.000".
pub fn times_in(file: Str) -> Text {
  file.lines()
    .filter(line => line.contains(" --> "))
    .map(line => line.replace("00:00:", "").replace(" --> ", "–").replace(",", "."))
    .join(" ")
}

// The text of each subtitle in a SubRip file, with a slash between its lines.
pub fn texts_in(file: Str) -> List<Text> {
  file.trim().split_text("\n\n").map(block => block.split_n('\n', 3)[2].replace("\n", "/"))
}

pub fn titles(tab: BrowserTab) -> List<Text> { tab.texts(css(".offer h3")) }

// The number of the repair that has this title.
pub fn number_of(tab: BrowserTab, title: Str) -> Int {
  1 + (titles(tab).find(title) else panic("{title} isn't offered"))
}

// Each open issue's number, time and faults.
pub fn queue(tab: BrowserTab) -> List<Text> {
  places = tab.texts(css("#open-issues .place"))
  faults = tab.texts(css("#open-issues .faults"))
  List.filled_by(places.size, i => "{places[i]} {faults[i]}")
}

pub fn selected(tab: BrowserTab) -> Text { tab.name_of(css(".queue [aria-current=true]")) }
