import test_tabs { BrowserTab, css, wait }
import ./steps { open_sample }

with test_tabs

fn on_screen(tab: BrowserTab) -> List<Text> { tab.texts(css(".screen p")) }

test "each timeline plays in real time, with its own subtitles" {
  tab = open_sample()
  expect on_screen(tab) == ["Since the tide turned. Six hours."]

  // Play starts at frame 138, so this is frame 259, which the first repair gives to the offender.
  tab.click("Play it as it is")
  wait(4850ms)
  expect on_screen(tab) == ["And nobody called me?"]
  tab.click("Play repair 1")
  wait(4850ms)
  expect on_screen(tab) == ["Since the tide turned. Six hours."]
  expect tab.has_text(css("figcaption"), "Repair 1") and tab.count(css(".playhead")) == 1

  wait(7s)
  expect tab.is_visible("Play repair 1") and tab.count(css(".playhead")) == 0
}

test "the backdrop changes at a cut, and the screen is blank between subtitles" {
  tab = open_sample()
  tab.click("Play it as it is")
  wait(400ms)
  expect tab.attribute(css(".monitor"), "data-backdrop") == "1" and on_screen(tab).is_empty()
  wait(200ms)
  expect tab.attribute(css(".monitor"), "data-backdrop") == "2"
  expect on_screen(tab) == ["How long has he been out there?"]
}

test "playing stops when it's told to, or when the editor moves on" {
  tab = open_sample()
  tab.click("Play repair 4")
  wait(1s)
  tab.click(each("Stop repair 4", "Subtitle 5", "Apply repair 1"))
  wait(100ms)
  expect tab.count(css(".playhead")) == 0
}
