import test_tabs { css, wait }
import ./steps { open_sample, queue, selected }

with test_tabs

test "the queue can be worked from the keyboard" {
  tab = open_sample()
  tab.press("k")
  expect selected(tab) == "Subtitle 29"
  for key in ["j", "j", "j"] { tab.press(key) }
  expect selected(tab) == "Subtitle 5"
  tab.press("2")
  expect tab.is_visible("30 subtitles · 17 cuts · 25 fps") and selected(tab) == "Subtitle 8"
  tab.press("ctrl+z")
  expect tab.is_visible("29 subtitles · 17 cuts · 25 fps") and selected(tab) == "Subtitle 5"
  tab.press("p")
  wait(100ms)
  expect tab.count(css(".playhead")) == 1
  tab.click("Subtitle 27")
  tab.press("?")
  expect tab.has_text(css("dialog"), "Apply repair 2")
    and not tab.has_text(css("dialog"), "Apply repair 3")
}

test "a key that's held down applies one repair" {
  tab = open_sample()
  tab.key_down("1")
  for _ in 0..3 { tab.key_repeat("1") }
  tab.key_up("1")
  expect queue(tab).size == 18
}

test "nothing is repaired from a dialog or from the delivery screen" {
  tab = open_sample()
  tab.press("s")
  expect tab.value("Wording") == "Since the tide turned. Six hours."
  tab.press("1")
  tab.press("escape")
  tab.press("w")
  tab.press_in("Cancel", "1")
  tab.press("escape")
  tab.click("Deliver")
  tab.press("1")
  expect tab.is_disabled("Undo")
}
