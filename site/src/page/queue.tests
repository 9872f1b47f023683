import test_tabs { css }
import ./steps { open_sample, queue }

with test_tabs

test "the easy faults are fixed in one step, which leaves those that need a decision" {
  tab = open_sample()
  tab.click("Fix the easy ones")
  expect tab.is_visible("Repaired 11 subtitles, moving at most a neighbor's nearer start or end.")
  expect queue(tab).map(entry => Text(entry.cut(' ').0))
    == ["#3", "#8", "#14", "#16", "#20", "#23", "#27", "#28"]

  tab.click("Fix the easy ones")
  expect tab.is_visible("There are no easy ones. The rest need your decision.")
  tab.click("Undo")
  expect queue(tab).size == 19 and tab.is_disabled("Undo")
}

test "with the near misses turned off, the easy repairs move no neighbor" {
  tab = open_sample()
  tab.click("Limits and cuts")
  for limit in ["Near a cut", "Shortest pause"] { tab.type(limit, "0") }
  tab.click("Check again")
  expect queue(tab).size == 11
  tab.click("Fix the easy ones")
  expect tab.is_visible("Repaired 4 subtitles without moving a neighbor.")
  expect queue(tab).map(entry => Text(entry.cut(' ').0))
    == ["#3", "#14", "#16", "#20", "#23", "#27", "#28"]
}

test "the queue scrolls to keep the selected subtitle in sight" {
  tab = open_sample()
  tab.resize(1200, 500)
  tab.press("k")
  entry = tab.bounding_box(css(".queue [aria-current=true]"))
  expect entry.y + entry.height <= 501.0
}
