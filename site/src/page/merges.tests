// A merge that has to guess who speaks, and the editor's say in it.
import test_tabs { BrowserTab, css, wait }
import ./steps { delivered, number_of, open_episode, set_limit, titles }

with test_tabs

fn open_interruption(early: Str = "If you go,", late: Str = "No!") -> BrowserTab {
  open_episode([("10.000", "11.400", early), ("11.480", "11.880", late)])
}

fn chosen(tab: BrowserTab) -> List<Text> { tab.texts(css(".speakers [aria-pressed=true]")) }
fn new_lines(tab: BrowserTab) -> List<Text> { tab.texts(css(".new-lines p")) }
fn cautions(tab: BrowserTab) -> List<Text> { tab.texts(css(".effects .warning")) }

test "a guess of one speaker can be switched to two, and one Undo takes the merge back" {
  tab = open_interruption()
  number = number_of(tab, "Merge with #1")
  figures = css(".offer:nth-child({number}) .effects .own")
  expect chosen(tab) == ["One speaker"] and new_lines(tab) == ["If you go, No!"]
  expect cautions(tab) == ["The file doesn't say who speaks, so one speaker is a guess."]
  expect tab.texts(figures) == ["#1+2 shows for 47 frames (7.5 cps)"]

  tab.click("Two speakers")
  expect chosen(tab) == ["Two speakers"] and new_lines(tab) == ["- If you go, - No!"]
  expect cautions(tab) == [
    "The file doesn't say who speaks. The guess was one speaker, and you've chosen two speakers.",
  ]
  expect tab.texts(figures) == ["#1+2 shows for 47 frames (9.1 cps)"]
  expect tab.texts(css(".offer:nth-child({number}) .words")) == ["- If you go, - No!"]
  tab.click("Play repair {number}")
  wait(1s)
  expect tab.texts(css(".screen p")) == ["- If you go,", "- No!"]

  tab.click("Apply repair {number}")
  expect delivered(tab) == "1/00:00:10,000 --> 00:00:11,880/- If you go,/- No!"
  tab.click("Undo")
  expect delivered(tab)
    == "1/00:00:10,000 --> 00:00:11,400/If you go,//2/00:00:11,480 --> 00:00:11,880/No!"
  expect tab.is_disabled("Undo") and chosen(tab) == ["One speaker"]
}

test "a guess of two speakers can be switched to one, which holds after a reload" {
  tab = open_episode([
    ("10.000", "10.600", "He told me that"), ("10.680", "12.400", "I had to go."),
  ])
  expect chosen(tab) == ["Two speakers"]
  expect cautions(tab) == ["The file doesn't say who speaks, so two speakers is a guess."]
  tab.click("One speaker")
  tab.click("Apply repair {number_of(tab, "Merge with #2")}")
  expect delivered(tab) == "1/00:00:10,000 --> 00:00:12,400/He told me that I had to go."

  tab.reload()
  set_limit(tab, "Line length", 20)
  tab.click("Apply repair {number_of(tab, "Break the lines afresh")}")
  expect delivered(tab) == "1/00:00:10,000 --> 00:00:12,400/He told me/that I had to go."
}

test "a reading that doesn't fit can't be chosen, and the offer says so" {
  tab = open_episode([
    ("10.000", "13.400", "We found the car this morning,\ndown by the old brickworks,"),
    ("13.480", "14.080", "Tom."),
  ])
  expect cautions(tab) == ["The file doesn't say who speaks, so one speaker is a guess."]
  expect tab.is_visible("As two speakers, this merge doesn't fit.")
    and tab.is_disabled("Two speakers")
  tab.press("b")
  expect chosen(tab) == ["One speaker"]
  tab.click("Apply repair {number_of(tab, "Merge with #1")}")
  expect delivered(tab)
    == "1/00:00:10,000 --> 00:00:14,080/We found the car this morning,/down by the old brickworks, Tom."
}

test "voice tags leave nothing to guess or to choose" {
  tab = open_interruption(early: "<v Mara>If you go,", late: "<v Tom>No!")
  expect titles(tab).has("Merge with #1") and new_lines(tab) == ["- If you go, - No!"]
  expect cautions(tab).is_empty() and chosen(tab).is_empty()
}

test "each of two merges is switched by a key of its own, until the editor moves on" {
  tab = open_episode([
    ("10.000", "11.400", "If you go,"),
    ("11.480", "11.880", "No!"),
    ("11.960", "13.400", "Stay."),
    ("20.000", "20.400", "Why?"),
  ])
  expect titles(tab).last_items(2) == ["Merge with #1", "Merge with #3"]
  expect chosen(tab) == ["One speaker", "Two speakers"]
  tab.press("b")
  expect chosen(tab) == ["Two speakers", "Two speakers"]
  tab.press("n")
  tab.press("b")
  expect chosen(tab) == ["One speaker", "One speaker"]
  for key in ["j", "k"] { tab.press(key) }
  expect chosen(tab) == ["One speaker", "Two speakers"]

  tab.press("n")
  tab.press("{titles(tab).size}")
  expect delivered(tab).contains("/00:00:11,480 --> 00:00:13,400/No! Stay./")
}

test "the timeline and the figures show the extra time that the other reading takes" {
  tab = open_episode([
    ("10.000", "10.600", "If you go,"),
    ("10.680", "11.000", "No, no"),
    ("11.080", "14.000", "<v Tom>Fine."),
  ])
  number = number_of(tab, "Merge with #2")
  tab.click("Two speakers")
  expect tab.texts(css(".offer:nth-child({number}) .effects .own"))
    == ["#1+2 shows for 30 frames (16.7 cps)"]
  expect tab.count(css(".offer:nth-child({number}) .gained")) == 1
}

test "a switched merge stays switched while she types times of her own" {
  tab = open_interruption()
  tab.click("Two speakers")
  tab.click("Set the times")
  tab.press_in("End", "up")
  expect titles(tab)[0] == "Your timing" and chosen(tab) == ["Two speakers"]
  tab.click("Apply your timing")
  expect delivered(tab)
    == "1/00:00:10,000 --> 00:00:11,400/If you go,//2/00:00:11,480 --> 00:00:11,920/No!"
}

test "a sound in round brackets is no speaker's mark, so its merge is a guess" {
  tab = open_interruption(late: "(Sighs) No!")
  expect cautions(tab) == ["The file doesn't say who speaks, so one speaker is a guess."]
  tab.click("Apply repair {number_of(tab, "Merge with #1")}")
  expect delivered(tab) == "1/00:00:10,000 --> 00:00:11,880/If you go, (Sighs) No!"
}
