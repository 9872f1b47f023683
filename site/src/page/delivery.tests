import test_tabs { BrowserTab, css, open_tab }
import ./steps { corrected_file, open_episode, open_sample, type_wording }

with test_tabs

// The first is too fast, the second is too brief, and the last two are boxed in by cuts.
const episode = """
  1
  00:00:04,010 --> 00:00:05,600
  <i>This one has thirty-four in total.</i>

  2
  00:00:09,000 --> 00:00:09,400
  Who?

  3
  00:00:09,480 --> 00:00:11,000
  Only me.

  4
  00:00:20,000 --> 00:00:21,000
  This one has thirty-four in total.

  5
  00:00:30,000 --> 00:00:31,000
  This one has thirty-four as well.
  """

fn worked_episode() -> BrowserTab {
  tab = open_tab("/")
  tab.type("Title", "Ep 4/6")
  tab.type("Subtitles", episode)
  tab.type("Picture cuts", "20 21 30 31")
  tab.click("Find the faults")
  tab.click("Apply repair 1")
  expect tab.texts(css(".offer h3")) == ["Extend into free time", "Merge with #3"]
  tab.click("Apply repair 2")
  tab.click("Waive")
  tab.type("Reason", "A legal notice")
  tab.press("enter")
  tab
}

test "the downloads have the repairs, the waivers and what nobody reviewed" {
  tab = worked_episode()
  tab.click("Deliver")
  expect tab.is_visible("Not ready yet")
  expect tab.texts(css(".stats dd")) == ["4", "2", "0", "1", "1"]
  tab.click("Download .srt")
  tab.click("Download exceptions")
  [subtitles, report] = tab.downloads() else panic("expected two downloads")
  expect (subtitles.name, report.name) == ("Ep 4-6 corrected.srt", "Ep 4-6 exceptions.txt")
  expect subtitles.text() == """
    1
    00:00:04,000 --> 00:00:06,000
    <i>This one has thirty-four in total.</i>

    2
    00:00:09,000 --> 00:00:11,000
    - Who?
    - Only me.

    3
    00:00:20,000 --> 00:00:21,000
    This one has thirty-four in total.

    4
    00:00:30,000 --> 00:00:31,000
    This one has thirty-four as well.

    """
  expect report.text() == """
    Ep 4/6: exceptions

    Frame rate: 25
    Reading speed: 17 characters a second
    Lines: 2 of 37 characters
    On screen: 20 frames to 7 seconds
    Gap: 2 frames
    Across a cut: 12 frames on each side (4 cuts given)
    Near a cut: 12 frames
    Shortest pause: 12 frames

    2 exceptions in 4 subtitles.

    #3  00:00:20:00
      This one has thirty-four in total.
      Too fast. 34.0 characters a second, against a limit of 17. It needs 25 more frames.
      Reason: A legal notice

    #4  00:00:30:00
      This one has thirty-four as well.
      Too fast. 33.0 characters a second, against a limit of 17. It needs 24 more frames.
      Reason: Not reviewed

    """
  expect corrected_file(tab) == subtitles.text()
}

test "an empty queue leads to delivery, which shows the exceptions and the changes" {
  tab = worked_episode()
  type_wording(tab, "So has this.")
  tab.click("Save wording")
  expect tab.is_visible("The queue is empty")
  tab.click("Go to delivery")
  expect tab.is_visible("Ready to deliver")
  expect tab.texts(css(".stats dd")) == ["4", "2", "1", "1", "0"]
  expect tab.texts(css("tbody .prose")) == [
    "This one has thirty-four in total.",
    "Too fast. 34.0 characters a second, against a limit of 17. It needs 25 more frames.",
    "A legal notice",
  ]

  tab.click("What changed")
  expect tab.has_text(css("main"), "00:00:04:00 → 00:00:05:15")
    and tab.has_text(css("main"), "00:00:04:00 → 00:00:06:00")
  tab.click("Corrected file")
  expect tab.has_text(css("main"), "So has this.")
}

test "WebVTT is delivered as WebVTT, with each word's voice" {
  tab = open_sample()
  tab.click("Deliver")
  tab.click("What changed")
  expect tab.is_visible("Nothing has been changed.")
  tab.click("Review")
  tab.click("Apply repair 3")
  tab.click("Deliver")
  tab.click("Download .vtt")
  expect tab.downloads()[0]
    .text()
    .contains(
      "00:00:06.000 --> 00:00:10.160\n<v Mara>- How long has he been out there?</v>\n<v Tom>- Since the tide turned. Six hours.</v>\n"
    )
  expect corrected_file(tab) == tab.downloads()[0].text()
}

test "an episode with no title and no exceptions still has both of its downloads" {
  tab = open_episode([("01.000", "03.000", "Hello.")])
  tab.click("Deliver")
  expect tab.is_visible("There are no exceptions.")
  tab.click("Download .srt")
  tab.click("Download exceptions")
  [subtitles, report] = tab.downloads() else panic("expected two downloads")
  expect subtitles.name == "Untitled episode corrected.srt"
  expect report.name == "Untitled episode exceptions.txt"
  expect report.text().ends_with("\n0 exceptions in 1 subtitle.\n")
}
