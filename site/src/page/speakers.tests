// Repairs of a subtitle that has two speakers, or may have.
import test_tabs { css }
import ./steps {
  corrected_file, delivered, number_of, open_episode, outcomes, queue, texts_in, titles,
  type_wording,
}

with test_tabs

const question = "Where on earth were you on Tuesday night?"

test "a label with small letters in round brackets stays with its words, off the other's line" {
  tab = open_episode([
    (
      "01.000",
      "07.000",
      "MARA: Where were you?\nTOM (on phone): I was at my mother's house all evening long.",
    ),
  ])
  found = outcomes(tab).map(file => texts_in(file))
  expect found[number_of(tab, "Split after “you?”") - 1]
    == ["MARA: Where were you?", "TOM (on phone): I was at my mother's/house all evening long."]
  for subtitles in found {
    expect subtitles.join("/").contains("MARA: Where were you?/TOM (on phone): I")
  }
}

test "a small name in square brackets, a long label and U+2010 each mark a reply" {
  (first, reply) = each(
    (question, "[man] At home."),
    (question, "MAN ON THE RADIO: At home."),
    ("\u{2010} {question}", "\u{2010} At home."),
  )
  tab = open_episode([("01.000", "06.000", "{first}\n{reply}")])
  expect titles(tab).has("Split after “night?”")
  for file in outcomes(tab) {
    expect [reply, "At home."].has(texts_in(file).join("/").cut_text("night?/").1 else "")
  }

  tab.click("Fix the easy ones")
  expect queue(tab) == ["#1 · 00:00:01:00 Long line"]
}

const caution = "This joins two lines at the end of a sentence, and these may be two speakers."

test "running a line on after a sentence has a caution, and isn't easy" {
  tab = open_episode([("01.000", "06.000", "{question}\nAt home.")])
  expect texts_in(outcomes(tab)[0]) == ["Where on earth were you/on Tuesday night? At home."]
  expect tab.texts(css(".offer:nth-child(1) .warning")) == [caution]
  tab.click("Fix the easy ones")
  expect queue(tab) == ["#1 · 00:00:01:00 Long line"]
}

test "running a line on within a sentence has no caution, and is easy" {
  tab = open_episode([("01.000", "06.000", "Where on earth were you on Tuesday night,\nMr Hale?")])
  expect not titles(tab).is_empty() and tab.count(css(".offer .warning")) == 0
  tab.click("Fix the easy ones")
  expect delivered(tab)
    == "1/00:00:01,000 --> 00:00:06,000/Where on earth were you/on Tuesday night, Mr Hale?"
}

test "a label that she types keeps a line of its own in a merge" {
  reply = each("Tom: Out.", "[man] Out.", ">> Out.")
  tab = open_episode([
    ("01.000", "03.000", "MARA: And you were,"),
    ("03.080", "03.500", "out all the evening with her."),
  ])
  type_wording(tab, reply)
  tab.click("Save wording")
  expect texts_in(outcomes(tab)[number_of(tab, "Merge with #1") - 1])
    == ["MARA: And you were,/{reply}"]
}

test "small letters in square brackets after a sentence start a line, as a speaker's label would" {
  tab = open_episode([
    ("01.000", "06.000", "I told you. [sighs] I was at my mother's house all evening."),
  ])
  expect titles(tab) == ["Split after “you.”", "Split after “was”"]
  tab.click("Fix the easy ones")
  expect queue(tab) == ["#1 · 00:00:01:00 Long line"]
}

test "a plain word in the same place doesn't, so its new line breaks are easy" {
  tab = open_episode([
    ("01.000", "06.000", "I told you. Sighing, I was at my mother's house all evening."),
  ])
  tab.click("Fix the easy ones")
  expect texts_in(corrected_file(tab))
    == ["I told you. Sighing, I was/at my mother's house all evening."]
}
