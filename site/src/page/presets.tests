// The typical limits, at each frame rate.
import test_tabs { open_tab }
import ./steps { paste, queue }

with test_tabs

test "a subtitle that's too brief at 25 frames a second is too brief at 50" {
  tab = open_tab("/")
  tab.type("Frames a second", "50")
  paste(tab, [("10.000", "10.600", "No!")])
  tab.click("Find the faults")
  expect queue(tab) == ["#1 · 00:00:10:00 Too brief"]
}
