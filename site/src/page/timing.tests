// Typing a subtitle's times, as the editor sees it.
import test_tabs { BrowserTab, css, open_tab, wait }
import ./steps {
  corrected_file, delivered, open_episode, open_sample, queue, times_in, titles, waive,
}

with test_tabs

const question = "Where were you on Tuesday night?"
const apply = "Apply your timing"

fn open_fields() -> BrowserTab {
  tab = open_episode([("10.000", "11.600", question), ("20.000", "22.000", "Home.")])
  tab.press("t")
  tab
}

// The second of those subtitles, as it's delivered.
const second = "2/00:00:20,000 --> 00:00:22,000/Home."

fn fields(tab: BrowserTab) -> List<Text> { [tab.value("Start"), tab.value("End")] }

// What Your timing says that it does.
fn effects(tab: BrowserTab) -> List<Text> {
  expect titles(tab)[0] == "Your timing"
  tab.texts(css(".offer:first-child .effects li"))
}

test "a new end is offered, applied, and taken back by one Undo" {
  tab = open_fields()
  expect fields(tab) == ["00:00:10:00", "00:00:11:15"] and not tab.is_visible(apply)
  tab.type("End", each("00:00:12:10", "12.41", "00:00:12,400"))

  // This is 13.33, and the page rounds every speed up.
  expect effects(tab) == ["#1 ends 20 frames later (20.0 → 13.4 cps)"]
  tab.click(apply)
  expect queue(tab).is_empty()
  expect delivered(tab) == "1/00:00:10,000 --> 00:00:12,400/{question}//{second}"
  tab.click("Undo")
  expect delivered(tab) == "1/00:00:10,000 --> 00:00:11,600/{question}//{second}"
  expect tab.is_disabled("Undo")
}

test "a new start and end outlast a reload" {
  tab = open_fields()
  tab.type("Start", "00:00:09:20")
  tab.type("End", "00:00:11:20")
  expect effects(tab) == ["#1 starts 5 frames earlier, ends 5 frames later (20.0 → 16.0 cps)"]
  tab.click(apply)
  tab.reload()
  expect delivered(tab) == "1/00:00:09,800 --> 00:00:11,800/{question}//{second}"
  expect queue(tab).is_empty() and tab.browser_messages().is_empty()
}

test "the up arrow moves a time by a frame, and a timing that leaves a fault says so" {
  tab = open_fields()
  for _ in 0..4 { tab.press_in("End", "up") }
  expect fields(tab) == ["00:00:10:00", "00:00:11:19"]
  expect effects(tab)
    == ["#1 ends 4 frames later (20.0 → 18.2 cps)", "Stays in the queue: too fast."]
  tab.click(apply)
  expect not tab.is_visible("End") and tab.has_text(css(".findings"), "It needs 4 more frames.")
  expect delivered(tab) == "1/00:00:10,000 --> 00:00:11,760/{question}//{second}"
}

test "an end that can't be used gets a sentence, and Escape or Cancel forgets it" {
  set_time_limit(120s)
  (text, sentence) = each(
    ("soon", "End isn't a time at 25 fps."),
    ("00:00:11:25", "End isn't a time at 25 fps."),
    ("00:00:10:00", "End has to be after Start."),
    ("00:00:09:00", "End has to be after Start."),
    ("", "End needs a time."),
    ("20.5", "It would overlap #2, which starts at 00:00:20:00."),
  )
  tab = open_fields()
  tab.type("End", text)
  expect tab.texts(css(".times [role=status]")) == [sentence] and not tab.is_visible(apply)
  tab.press("enter")
  if each(true, false) { tab.press("escape") } else { tab.click("Cancel") }
  expect not tab.is_visible("End") and tab.is_disabled("Undo")
  expect tab.texts(css(".inspector h2")) == ["Subtitle 1 00:00:10:00 → 00:00:11:15"]
  tab.press("t")
  expect fields(tab) == ["00:00:10:00", "00:00:11:15"]
}

test "the arrows pass over the numbers that drop-frame skips" {
  tab = open_tab("/")
  tab.type("Subtitles", "00:01:00,060 --> 00:01:01,662\n{question}")
  tab.type("Frames a second", "29.97 drop-frame")
  tab.click("Find the faults")
  tab.click("Set the times")
  expect fields(tab) == ["00:01:00;02", "00:01:01;20"]
  tab.press_in("Start", "down")
  expect tab.value("Start") == "00:00:59;29" and tab.is_visible(apply)
  tab.press_in("Start", "up")
  expect tab.value("Start") == "00:01:00;02" and not tab.is_visible(apply)
  tab.type("End", "00:01:02;02")
  tab.click(apply)
  expect queue(tab).is_empty()
  expect delivered(tab) == "1/00:01:00,060 --> 00:01:02,062/{question}"
}

test "a long line, its code and its tags stay as they were" {
  line = `{\an8}<i>I did, twice, and she gave me the same answer.</i>`
  tab = open_episode([("10.000", "12.000", line)])
  expect queue(tab) == ["#1 · 00:00:10:00 Too fast · Long line"]
  tab.press("t")
  tab.type("End", "00:00:13:00")
  tab.click(apply)
  expect delivered(tab) == "1/00:00:10,000 --> 00:00:13,000/{line}"
  expect queue(tab) == ["#1 · 00:00:10:00 Long line"]
}

test "the down arrow stops at zero, and neither arrow changes what isn't a time" {
  tab = open_episode([("00.040", "01.600", question)])
  tab.press("t")
  for _ in 0..3 { tab.press("down") }
  tab.type("End", "soon")
  tab.press(each("up", "down"))
  expect fields(tab) == ["00:00:00:00", "soon"]
}

test "Your timing plays with her times, until she types others" {
  tab = open_fields()
  tab.type("End", "13")

  // Play starts at 9.52, so this is 12.8, which is after the end that any other repair gives it.
  tab.click("Play your timing")
  wait(3280ms)
  expect tab.texts(css(".screen p")) == [question]
    and tab.has_text(css("figcaption"), "Your timing")
  expect tab.count(css(`[aria-label="After your timing"] .playhead`)) == 1
  tab.press_in("End", "up")
  wait(100ms)
  expect tab.count(css(".playhead")) == 0
}

test "Enter applies it, and it's counted and compared as any repair is" {
  tab = open_fields()
  tab.type("End", "12.4")
  tab.press("enter")
  expect tab.is_visible("#1: Your timing.")
  tab.click("Deliver")
  expect tab.texts(css(".stats dd")) == ["2", "1", "0", "0", "0"]
  tab.click("What changed")
  expect tab.has_text(css(".delivery"), "00:00:10:00 → 00:00:12:10")
}

test "a subtitle with no offers can be timed, but a waived one can't" {
  tab = open_sample()
  tab.click("Subtitle 16")
  tab.click("Set the times")
  expect titles(tab).is_empty()
  tab.type("End", "00:00:53:15")
  expect effects(tab)
    == ["#16 ends 10 frames earlier (23.7 → 27.4 cps)", "Stays in the queue: too fast."]
  waive(tab)
  tab.click("Subtitle 16")
  tab.press("t")
  expect not tab.is_visible("Set the times") and not tab.is_visible("End")
}

test "the other offers keep their numbers and their keys, but not while she's in a field" {
  tab = open_fields()
  others = titles(tab)
  tab.press("1")
  expect tab.is_disabled("Undo")
  tab.type("Start", "10")
  tab.type("End", "13")
  expect titles(tab)[1..] == others
  tab.press_in("Set the times", "t")
  expect fields(tab) == ["10", "13"] and tab.is_focused("Start")
  tab.press_in("Cancel", "1")
  expect delivered(tab) == "1/00:00:10,000 --> 00:00:11,920/{question}//{second}"
}

test "what she typed is forgotten when she moves on, or the episode changes" {
  tab = open_sample()
  tab.press("t")
  tab.type("End", "00:00:09:19")
  expect tab.is_visible(apply)
  steps: List<Text> =
    each(["Subtitle 4", "Subtitle 3"], ["Deliver", "Review"], ["Apply repair 1", "Undo"])
  for step in steps {
    tab.click(step)
    expect not tab.is_visible("End") and not tab.is_visible(apply)
  }

  tab.press("t")
  expect fields(tab) == ["00:00:08:14", "00:00:10:04"]
}

test "the fields close if another tab saves, even with the same number still selected" {
  tab = open_fields()
  tab.type("End", "12.4")
  other = open_tab("/")
  other.press("t")
  other.type("End", "11.76")
  other.click(apply)
  expect not tab.is_visible("End") and not tab.is_visible(apply)
  tab.press("t")
  expect fields(tab) == ["00:00:10:00", "00:00:11:19"]
}

test "the fields come into sight when the repairs have been scrolled" {
  tab = open_sample()
  tab.resize(1360, 800)
  tab.scroll_by(css(".inspector"), 0, each(150, 2000))
  wait(500ms)
  tab.press("t")
  wait(500ms)
  above = tab.bounding_box(css(".present"))
  expect tab.bounding_box("Start").y >= above.y + above.height
}

test "Your timing comes above a full five offers, and doesn't take the place of the fifth" {
  tab = open_episode(
    [
      ("08.000", "09.720", "Who is it?"), ("09.800", "11.200", "Me."),
      ("11.280", "13.000", "Come in."),
    ],
    cuts: "10",
  )
  tab.click("Subtitle 2")
  others = titles(tab)
  expect others.size == 5 and others[4] == "Extend, borrowing from #1"
  tab.click("Set the times")
  tab.type("End", "10.8")
  expect titles(tab)[0] == "Your timing" and titles(tab)[1..] == others
  expect tab.texts(css(".offer header kbd")) == ["1", "2", "3", "4", "5"]
  expect tab.count(css(".offer:first-child kbd")) == 0

  repaired = "08.000–09.440 09.520–11.200 11.280–13.000"
  if each(true, false) { tab.click("Apply repair 5") } else { tab.press_in("Cancel", "5") }
  expect times_in(corrected_file(tab)) == repaired
  tab.press("ctrl+z")
  expect times_in(corrected_file(tab)) == "08.000–09.720 09.800–11.200 11.280–13.000"
  tab.press("ctrl+shift+z")
  expect times_in(corrected_file(tab)) == repaired
}
