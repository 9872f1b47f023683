import test_tabs { BrowserTab, css, open_tab }
import ./steps { open_sample, queue, selected, type_wording }

with test_tabs

fn reword(number: Int, text: Str) -> BrowserTab {
  tab = open_sample()
  tab.click("Subtitle {number}")
  type_wording(tab, text)
  tab
}

test "the gauges follow the wording, and a subtitle that fits leaves the queue" {
  tab = reword(16, "I suppose what I'm trying to say\nis that he was really frightened.")
  expect tab.texts(css(".figure"))
    == ["65 of 51 characters", "32 of 37 characters", "33 of 37 characters"]
  expect tab.texts(css(".over .figure")) == ["65 of 51 characters"]
  expect tab.texts(css(".verdict"))
    == ["21.7 characters a second. Not there yet (too fast), and no repair clears it."]
  tab.type("Wording", "I suppose he was really frightened.")
  expect tab.texts(css(".verdict")) == ["11.7 characters a second. Within the limits."]
  tab.click("Save wording")
  expect selected(tab) == "Subtitle 19" and queue(tab).size == 18
}

test "a wording that needs a repair too stays selected, and gets the promised repair" {
  tab = reword(27, "It's the last time anyone\ncould walk to the island.")
  expect tab.has_text(css(".verdict"), "but a repair can do the rest.")
  tab.press_in("Wording", "ctrl+enter")
  expect selected(tab) == "Subtitle 27"
  tab.click("Apply repair 1")
  expect selected(tab) == "Subtitle 28"
}

test "wording that's empty, unwritable or unchanged can't be saved" {
  tab = reword(3, each(" ", "a --> b", "Since the tide  turned. Six hours. "))
  expect tab.is_disabled("Save wording")
  tab.press_in("Wording", "ctrl+enter")
  tab.click("Cancel")
  expect tab.is_disabled("Undo")
}

test "a canceled wording is forgotten" {
  tab = reword(3, "Six hours.")
  tab.press("escape")
  tab.click("Shorten the wording")
  expect tab.value("Wording") == "Since the tide turned. Six hours."
}

test "a dialog closes if another tab renumbers the subtitles under it" {
  tab = reword(16, "He was frightened.")
  other = open_tab("/")
  other.click("Apply repair 3")
  expect tab.count(css("dialog")) == 0
}

test "a position code can't be saved as if it were wording" {
  tab = reword(3, `{\an8}Six hours.`)
  expect tab.is_disabled("Save wording")
  expect tab.has_text(css(".verdict"), "whole subtitle")
}

test "wording that's blank, or has the arrow of a file's times, is told why it won't do" {
  (text, sentence) = each(
    ("", "A subtitle needs at least one word."),
    ("Go --> there", "A subtitle file can't have “-->” in its text."),
  )
  expect reword(3, text).texts(css(".verdict")) == [sentence]
}
