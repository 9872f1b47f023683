import test_tabs { css }
import ./steps { open_sample, queue, set_limit, waive }

with test_tabs

test "looser limits and fewer cuts shorten the queue, and Undo restores it" {
  tab = open_sample()
  tab.click("Limits and cuts")
  tab.click("Streaming")
  expect (tab.value("Reading speed"), tab.value("Line length")) == ("20.0", "42")
  tab.type("Reading speed", "24")
  tab.type("Picture cuts", "")
  tab.click("Check again")
  expect tab.texts(css(".faults")) == [
    "Long line", "Too brief", "Overlap", "Flickers", "Long line", "Flickers", "Too many lines",
    "Flickers", "Stays too long",
  ]
  tab.click("Undo")
  expect queue(tab).size == 19 and tab.is_visible("29 subtitles · 17 cuts · 25 fps")
}

test "a canceled or empty change leaves nothing to undo" {
  tab = open_sample()
  tab.click("Limits and cuts")
  tab.type("Line length", "20")
  tab.type("Picture cuts", "soon")
  expect tab.is_disabled("Check again")
  tab.click("Cancel")
  tab.click("Limits and cuts")
  expect tab.value("Line length") == "37"
  tab.click("Check again")
  expect tab.count(css("dialog")) == 0 and tab.is_disabled("Undo")
}

test "tighter limits bring a waived subtitle back" {
  tab = open_sample()
  waive(tab, reason: "Must be verbatim")
  set_limit(tab, "Reading speed", 16)
  expect queue(tab).has("#3 · 00:00:08:14 Too fast")
}

test "a phone's keypad has a decimal point for the reading speed, which alone may need one" {
  tab = open_sample()
  tab.click("Limits and cuts")
  expect tab.attribute("Reading speed", "inputmode") == "decimal"
  expect tab.count(css(".limit-grid input[inputmode=numeric]")) == 9
}
