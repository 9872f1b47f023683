// The typical limits, at each frame rate.
import test_tabs { BrowserTab, open_tab }
import ../time/frames { Rate }
import ./steps { paste, queue }

with test_tabs

test "a subtitle that's too brief at 25 frames a second is too brief at 50" {
  tab = open_tab("/")
  tab.type("Frames a second", "50")
  paste(tab, [("10.000", "10.600", "No!")])
  tab.click("Find the faults")
  expect queue(tab) == ["#1 · 00:00:10:00 Too brief"]
}

fn figures(tab: BrowserTab) -> List<Int> {
  ["Gap", "Shortest", "Across a cut", "Repairs may move", "Near a cut", "Shortest pause"].map(
    name => tab.value(name).to_int() else panic("{name} isn't a number")
  )
}

table Typical | label: Str   | milliseconds: List<Int> {
  broadcast   | "Broadcast"  | [80, 800, 480, 480, 480, 480]
  streaming   | "Streaming"  | [80, 800, 480, 480, 480, 480]
  children    | "Children's" | [80, 1200, 480, 480, 480, 480]
}

fn expect_same_times(tab: BrowserTab, preset: Typical, rate: Rate) {
  frame = 1000.0 * F64(rate.seconds) / F64(rate.frames)
  for at, figure in figures(tab) {
    expect (F64(figure) * frame - F64(preset.milliseconds[at])).abs() <= frame / 2.0
  }

  expect tab.attribute(preset.label, "aria-pressed") == "true"
}

test "on the first screen, a preset stands for the same times at every rate" {
  tab = open_tab("/")
  for preset in Typical.all {
    tab.click(preset.label)
    for rate in Rate.all {
      tab.type("Frames a second", rate.label)
      expect_same_times(tab, preset, rate)
    }
  }
}

test "in “Limits and cuts”, a preset stands for the same times at every rate" {
  rate = each(Rate.all)
  tab = open_tab("/")
  tab.type("Frames a second", rate.label)
  paste(tab, [("10.000", "10.600", "No!")])
  tab.click("Find the faults")
  tab.click("Limits and cuts")
  for preset in Typical.all {
    tab.click(preset.label)
    expect_same_times(tab, preset, rate)
  }
}

test "the starting figures follow the rate, and aren't taken for typing" {
  (rate, expected) = each(
    ("50", [4, 40, 24, 24, 24, 24]),
    ("29.97 drop-frame", [2, 24, 14, 14, 14, 14]),
    ("29.97 non-drop", [2, 24, 14, 14, 14, 14]),
    ("24", [2, 19, 12, 12, 12, 12]),
  )
  tab = open_tab("/")
  tab.type("Frames a second", rate)
  expect figures(tab) == expected
  tab.reload()
  expect tab.browser_messages().is_empty()
}

test "a preset that's chosen after the rate has that rate's figures" {
  tab = open_tab("/")
  tab.type("Frames a second", "50")
  tab.click("Children's")
  expect figures(tab) == [4, 60, 24, 24, 24, 24] and tab.value("Reading speed") == "13.0"
}

test "limits that match no preset stay as they were typed, and a saved episode keeps them" {
  tab = open_tab("/")
  tab.type("Shortest", "25")
  tab.type("Frames a second", "50")
  expect figures(tab) == [2, 25, 12, 12, 12, 12]
  paste(tab, [("10.000", "10.600", "No!")])
  tab.click("Find the faults")
  tab.reload()
  tab.click("Limits and cuts")
  expect figures(tab) == [2, 25, 12, 12, 12, 12]
}
