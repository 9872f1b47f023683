import test_tabs { css }
import ./steps { open_sample, selected, waive }

with test_tabs

test "each subtitle has a bar, whose height is its speed and whose color is its state" {
  tab = open_sample()
  waive(tab, reason: "Song lyric")
  expect ["sound", "open", "waived"].map(state => tab.count(css(".overview .{state}")))
    == [10, 18, 1]

  // The third subtitle runs at 20.7, and the limit of 17 is at 60.
  expect tab.attribute(css(".overview .waived"), "x") == "2.1"
  expect tab.attribute(css(".overview .waived"), "height") == "73"
  expect tab.attribute(css(".overview .here"), "x") == "3"
}

test "a click goes to the nearest offender" {
  tab = open_sample()
  tab.point_at(css(".overview svg"), 16.5, 20.0)
  tab.pointer_down()
  tab.pointer_up()
  expect selected(tab) == "Subtitle 16"
}
