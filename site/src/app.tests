// The first screen, and the queue that it leads to.
import test_tabs { css, open_tab }
import ./page/steps { close_episode, drop_file, open_sample, queue, selected }

with test_tabs

const two_subtitles = """
  1
  00:00:04,000 --> 00:00:05,600
  This one has thirty-four in total.

  2
  00:00:09,840 --> 00:00:12,000
  Hello.
  """

test "the sample's faults are queued in order" {
  tab = open_sample()
  expect queue(tab) == [
    "#3 · 00:00:08:14 Too fast",
    "#4 · 00:00:10:06 Ends just before a cut",
    "#5 · 00:00:13:05 Long line · Starts just after a cut",
    "#7 · 00:00:19:21 Hangs over a cut",
    "#8 · 00:00:23:00 Too brief",
    "#11 · 00:00:32:00 Starts just after a cut",
    "#12 · 00:00:34:18 Overlap",
    "#13 · 00:00:37:03 Flickers",
    "#14 · 00:00:40:00 Long line · Ends just before a cut",
    "#15 · 00:00:47:15 Starts just after a cut",
    "#16 · 00:00:51:00 Too fast",
    "#19 · 00:01:02:00 Ends just before a cut · Flickers",
    "#20 · 00:01:05:00 Too fast",
    "#23 · 00:01:11:15 Too many lines · Starts just after a cut",
    "#24 · 00:01:16:00 Ends just before a cut",
    "#25 · 00:01:19:00 Starts just after a cut · Flickers",
    "#27 · 00:01:25:00 Too fast · Ends just before a cut",
    "#28 · 00:01:30:00 Stays too long",
    "#29 · 00:01:39:05 Starts just after a cut",
  ]
  expect tab.is_visible("29 subtitles · 17 cuts · 25 fps")
}

test "pasted subtitles are judged by the pasted cuts and the chosen limits" {
  tab = open_tab("/")
  expect tab.is_disabled("Find the faults")
  tab.type("Subtitles", two_subtitles)
  tab.type("Picture cuts", "10")
  expect tab.texts(css(".reading"))
    == ["2 subtitles, from 00:00:04:00 to 00:00:12:00.", "1 cut, from 00:00:10:00 to 00:00:10:00."]
  tab.type("Reading speed", "21.5")
  tab.type("Line length", "30")
  tab.click("Find the faults")
  expect queue(tab) == ["#1 · 00:00:04:00 Long line", "#2 · 00:00:09:21 Hangs over a cut"]
}

test "the frame rate decides where times fall" {
  tab = open_tab("/")
  tab.type("Subtitles", two_subtitles)
  tab.type("Picture cuts", "00:00:10:00")
  tab.type("Frames a second", "50")
  tab.click("Find the faults")
  expect queue(tab) == ["#1 · 00:00:04:00 Too fast", "#2 · 00:00:09:42 Hangs over a cut"]
}

test "a mistake in either box is pointed out, and stops the check" {
  tab = open_tab("/")
  tab.type("Subtitles", two_subtitles.replace("12,000", "08,000"))
  expect tab.is_visible("Line 6: This subtitle ends before it starts.")
  expect tab.is_disabled("Find the faults")
  tab.type("Subtitles", two_subtitles)
  tab.type("Picture cuts", "5\n00:00:06:29")
  expect tab.is_visible("Line 2: “00:00:06:29” isn't a time at 25 fps.")
  expect tab.is_disabled("Find the faults")
}

test "cuts that count from another start get a warning, and can be lined up" {
  tab = open_tab("/")
  tab.type("Subtitles", two_subtitles)
  tab.type("Picture cuts", "10:00:10:00")
  expect tab.has_text(css(".reading .warning"), "None falls among the subtitles.")
  tab.click("Line up the hours")
  expect tab.value("Picture cuts") == "00:00:10:00" and tab.count(css(".reading .warning")) == 0
}

test "cuts from 01:00:00:00 are noticed in an episode of over an hour" {
  tab = open_tab("/")
  tab.type("Subtitles", two_subtitles + "\n\n3\n01:02:00,000 --> 01:02:02,000\nGoodbye.")
  tab.type("Picture cuts", "01:00:10:00\n01:30:00:00\n02:01:00:00")
  expect tab.count(css(".reading .warning")) == 1
  tab.click("Line up the hours")
  expect tab.value("Picture cuts") == "00:00:10:00\n00:30:00:00\n01:01:00:00"
  expect tab.count(css(".reading .warning")) == 0
}

test "a limit that's blank or out of range stops the check" {
  tab = open_tab("/")
  tab.type("Subtitles", two_subtitles)
  tab.type("Line length", each("", "5", "many"))
  tab.click("Find the faults")
  expect tab.count(css(".queue")) == 0
}

test "a file can be opened in place of pasting, and names the episode" {
  tab = open_tab("/")
  drop_file(tab, "Subtitles", "latin.srt", [0xe9, 0x20])
  expect tab.has_text(css(".reading .danger"), "isn't UTF-8")
  drop_file(tab, "Subtitles", "Ep 4.srt", two_subtitles.bytes)
  tab.click("Find the faults")
  expect tab.texts(css("h1")) == ["Ep 4"]
}

test "an episode outlasts a reload, and is only closed after asking" {
  tab = open_sample()
  tab.reload()
  tab.click("New episode")
  tab.click("Cancel")
  expect queue(tab).size == 19
  close_episode(tab)
  tab.reload()
  expect tab.is_visible("Try a sample episode")
}

test "a question that was left open doesn't close the episode that another tab began" {
  first = open_sample()
  first.click("New episode")
  second = open_tab("/")
  close_episode(second)
  second.type("Subtitles", two_subtitles)
  second.click("Find the faults")
  first.click("Close it")
  expect queue(second) == ["#1 · 00:00:04:00 Too fast"]
}

test "a damaged save is owned up to, and doesn't stop a new start" {
  tab = open_tab("/")
  expect tab.count(css(".alert")) == 0
  tab.store(:unsent, "job", `{"job":{"title":7}}`)
  tab.reload()
  expect tab.has_text(css(".alert"), "can't be read")
  tab.click("Try a sample episode")
  expect queue(tab).size == 19
}

test "a new episode starts at the top of its queue, with nothing to undo" {
  tab = open_sample()
  tab.click("Subtitle 20")
  tab.click("Apply repair 1")
  tab.click("Deliver")
  close_episode(tab)
  tab.click("Try a sample episode")
  expect selected(tab) == "Subtitle 3" and tab.is_disabled("Undo")
}
