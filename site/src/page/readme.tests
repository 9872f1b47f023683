// The example in README.md, step by step. If either changes, change the other too.
import test_tabs { open_tab }
import ./steps { queue, titles, waive }

with test_tabs

const pasted = """
  1
  00:00:01,000 --> 00:00:02,600
  Where were you on Tuesday night?

  2
  00:00:02,680 --> 00:00:05,000
  At my sister's.

  3
  00:00:06,200 --> 00:00:08,000
  All evening?

  4
  00:00:10,000 --> 00:00:19,000
  HARBOUR OFFICE
  """

const corrected = """
  1
  00:00:01,000 --> 00:00:02,920
  Where were you on Tuesday night?

  2
  00:00:03,000 --> 00:00:05,000
  At my sister's.

  3
  00:00:06,000 --> 00:00:08,000
  All evening?

  4
  00:00:10,000 --> 00:00:19,000
  HARBOUR OFFICE

  """

test "README.md's example gives the file that it shows" {
  tab = open_tab("/")
  tab.type("Subtitles", pasted)
  tab.type("Picture cuts", "00:00:01:00\n00:00:06:00")
  tab.click("Find the faults")
  expect queue(tab) == [
    "#1 · 00:00:01:00 Too fast",
    "#3 · 00:00:06:05 Starts just after a cut",
    "#4 · 00:00:10:00 Stays too long",
  ]
  expect titles(tab)[0] == "Extend, borrowing from #2"
  tab.click("Apply repair 1")
  tab.click("Fix the easy ones")
  waive(tab, reason: "Held to the picture")
  tab.click("Go to delivery")
  tab.click("Download .srt")
  tab.click("Download exceptions")
  [subtitles, report] = tab.downloads() else panic("expected two downloads")
  expect subtitles.name == "Untitled episode corrected.srt" and subtitles.text() == corrected
  expect report.text().contains("1 exception in 4 subtitles.\n\n#4 ")
  expect report.text().ends_with("Reason: Held to the picture\n")
}
