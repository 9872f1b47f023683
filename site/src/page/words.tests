// Words and numbers that could be taken for something else, from the paste to the delivered file.
import test_tabs { css, open_tab }
import ./steps {
  corrected_file, delivered, number_of, open_episode, open_pasted, queue, type_wording,
}

with test_tabs

test "words in angle brackets are delivered just as they were pasted" {
  tab = open_episode([
    ("01.000", "03.000", "What did she say?"),
    ("05.000", "07.000", "<I never loved him.>"),
    ("09.000", "12.000", "<He is lying.>\n<I saw him there.>"),
    ("14.000", "16.000", "<U.S. Embassy, Moscow>"),
  ])
  expect queue(tab).is_empty()
  expect delivered(tab).split_text("//") == [
    "1/00:00:01,000 --> 00:00:03,000/What did she say?",
    "2/00:00:05,000 --> 00:00:07,000/<I never loved him.>",
    "3/00:00:09,000 --> 00:00:12,000/<He is lying.>/<I saw him there.>",
    "4/00:00:14,000 --> 00:00:16,000/<U.S. Embassy, Moscow>",
  ]
}

test "words in angle brackets take time to read" {
  tab = open_episode([("01.000", "02.000", "<I never loved him.>")])
  expect tab.texts(css(".findings li"))
    == ["Too fast. 20.0 characters a second, against a limit of 17. It needs 5 more frames."]
}

test "words that she types in angle brackets are counted and delivered" {
  tab = open_episode([("01.000", "03.000", "He said that he had never loved her.")])
  type_wording(tab, "He said:\n<I never loved her>")
  expect tab.texts(css(".figure"))[0] == "27 of 34 characters"
  tab.click("Save wording")
  expect delivered(tab) == "1/00:00:01,000 --> 00:00:03,000/He said:/<I never loved her>"
}

test "real tags still count as no characters" {
  (header, text) = each(
    ("", `<I>Hello</I> <font color="red">there</font>.`),
    ("WEBVTT\n\n", "<v Mara><c.yellow>Hello there.</c>"),
  )
  tab = open_pasted("{header}00:01.000 --> 00:03.000\nHe said that he had never loved her.")
  type_wording(tab, text)
  expect tab.texts(css(".figure"))[0] == "12 of 34 characters"
}

const webvtt_opening = "WEBVTT\n\n00:00:10.000 --> 00:00:11.600\n"

test "in WebVTT, a < that she types is one character, and is delivered as an escape" {
  tab = open_pasted("{webvtt_opening}I can be there in under five minutes.")
  type_wording(tab, "Be there in <5 minutes.")
  expect tab.texts(css(".figure"))[0] == "23 of 27 characters"
  tab.click("Save wording")
  file = corrected_file(tab)
  expect file == "{webvtt_opening}Be there in &lt;5 minutes.\n"

  other = open_tab("/", browser: "another")
  other.type("Subtitles", file)
  other.click("Find the faults")
  expect corrected_file(other) == file
}

test "in WebVTT, a pasted < is escaped too, but not a tag's" {
  tab = open_pasted("{webvtt_opening}<i><I never loved him.></i>")
  expect corrected_file(tab) == "{webvtt_opening}<i>&lt;I never loved him.></i>\n"
}

test "a split keeps the minus of a sum or a fraction, and no offer adds a dash" {
  number = each("-$500", "-£500", "-.5")
  tab = open_episode([
    ("01.000", "09.000", "The balance of your account is now\n{number}, I'm afraid."),
  ])
  for offer in 1..=tab.count(css(".offer")) {
    shown = tab.texts(css(".offer:nth-child({offer}) .new-lines p")).join(" ")
    expect shown.is_empty() or shown == "The balance of your account is now {number}, I'm afraid."
  }

  tab.click("Apply repair {number_of(tab, "Split after “now”")}")
  expect delivered(tab).ends_with("/{number}, I'm afraid.")
}

test "the easy repairs don't restyle a minus as a speaker's dash" {
  tab = open_episode([
    ("01.000", "04.000", "- Ready?\n- Yes."),
    ("06.000", "11.000", "-$500 is what the account showed this morning."),
  ])
  tab.click("Fix the easy ones")
  expect delivered(tab).ends_with("11,000/-$500 is what the account/showed this morning.")
}

const year = "00:00:01,000 --> 00:00:04,000\nThe year was\n1984\n"
const rain = "00:00:05,000 --> 00:00:07,000\nAnd it rained."

test "a number just above the times is refused, unless it's the next subtitle's" {
  tab = open_tab("/")
  tab.type("Subtitles", year + rain)
  expect tab.texts(css(".reading .danger")) == [
    "Line 3: “1984” may be words or a subtitle's number. Add a blank line between the two subtitles.",
  ]
  expect tab.is_disabled("Find the faults")
  tab.type("Subtitles", each("1\n{year}2\n{rain}", "{year}\n{rain}"))
  tab.click("Find the faults")
  expect delivered(tab) == "1\n{year}\n2\n{rain}".replace("\n", "/")
}

test "words on the same line as their times are refused" {
  tab = open_tab("/")
  tab.type("Subtitles", "{year}\n{rain.replace("\n", " ")}")
  expect tab.texts(css(".reading .danger"))
    == ["Line 5: “And” comes after the times. A subtitle's words go on the line below them."]
}

test "a WebVTT header with nothing after it is refused" {
  tab = open_tab("/")
  tab.type("Subtitles", "WEBVTT")
  expect tab.texts(css(".reading .danger")) == ["There are no subtitles in this."]
  expect tab.is_disabled("Find the faults")
}

test "WebVTT's regions and ruby text are delivered just as they were pasted" {
  file = """
    WEBVTT

    REGION
    id:top

    00:00:01.000 --> 00:00:03.000 region:top
    <ruby>Tokyo<rt>east</rt></ruby> at last.

    """
  tab = open_pasted(file)
  expect tab.is_visible("The queue is empty") and corrected_file(tab) == file
}
