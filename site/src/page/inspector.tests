import test_tabs { BrowserTab, css, open_tab }
import ./steps { open_episode, open_sample, outcomes, queue, selected, texts_in, times_in, titles }

with test_tabs

test "the first offender is explained, with each repair's effect on its neighbors" {
  tab = open_sample()
  expect tab.texts(css(".inspector h2")) == ["Subtitle 3 00:00:08:14 → 00:00:10:04"]
  expect tab.texts(css(".findings li"))
    == ["Too fast. 20.7 characters a second, against a limit of 17. It needs 9 more frames."]
  expect titles(tab) == [
    "Extend, borrowing from #4",
    "Extend, borrowing from #2",
    "Merge with #2",
    "Merge with #4, borrowing from #5",
  ]
  expect tab.texts(css(".offer:nth-child(1) .effects li"))
    == ["#3 ends 9 frames later (20.7 → 16.9 cps)", "#4 starts 9 frames later (8.8 → 10.3 cps)"]
}

// Where each of a lane's boxes begins and ends, in frames, on an axis from 138 to 432.
fn drawn(tab: BrowserTab, lane: Str, part: Str) -> List<(Int, Int)> {
  whole = tab.bounding_box(css(lane))
  tab.bounding_boxes(css("{lane} {part}")).map(box => {
    [start, end] = [box.x, box.x + box.width].map(
      x => (138.0 + (x - whole.x) / whole.width * 294.0).round().to_int_clamped(0, 999)
    ) else panic("there are two")
    (Int(start), Int(end))
  })
}

test "the timelines put subtitles, cuts and borrowed time on their frames" {
  tab = open_sample()
  tab.resize(1360, 900)
  now = `[aria-label="As it is"]`
  expect drawn(tab, now, ".tile") == [(150, 212), (214, 254), (256, 316), (330, 420)]
  expect drawn(tab, now, ".trouble") == [(254, 263)]
  expect drawn(tab, now, ".cut") == [(150, 150), (325, 325)]
  expect drawn(tab, ".ruler", ".tick")[0].0 == 150 and tab.texts(css(".tick"))[0] == "00:00:06:00"

  repaired = `[aria-label="After repair 1"]`
  expect drawn(tab, repaired, ".tile") == [(150, 212), (214, 263), (265, 316), (330, 420)]
  expect drawn(tab, repaired, ".gained") == [(254, 263)]
  expect drawn(tab, repaired, ".given") == [(256, 265)]
  expect tab.texts(css("{now} .faulty b")) == ["#3", "#4", "#5"]
  expect tab.texts(css("{repaired} .faulty b")) == ["#4", "#5"]
  expect tab.texts(css("{repaired} .heading b")) == ["#2", "#3", "#4", "#5"]
}

test "a repair moves on to the next offender, and Undo comes back" {
  tab = open_sample()
  expect tab.is_disabled("Undo")
  tab.click("Subtitle 7")
  tab.click("Apply repair 1")
  expect selected(tab) == "Subtitle 8" and queue(tab).size == 18
  tab.click("Undo")
  expect selected(tab) == "Subtitle 7" and queue(tab).size == 19
  tab.click("Redo")
  expect selected(tab) == "Subtitle 8" and queue(tab).size == 18
}

test "after the last offender, the queue goes round to the first" {
  tab = open_sample()
  tab.click("Subtitle 29")
  tab.click("Apply repair 1")
  expect selected(tab) == "Subtitle 3"
}

test "a double click applies one repair" {
  tab = open_sample()
  tab.double_click("Apply repair 1")
  expect queue(tab).size == 18
}

test "a subtitle that's boxed in by cuts is offered nothing, and says why" {
  tab = open_sample()
  expect tab.count(css(".no-offers")) == 0
  tab.click("Subtitle 16")
  expect titles(tab).is_empty() and tab.has_text(css(".no-offers"), "No repair fits.")
}

test "two tabs share the work, and neither can undo the other's" {
  first = open_sample()
  first.click("Apply repair 1")
  second = open_tab("/")
  second.click("Apply repair 1")
  expect queue(first).size == 17 and queue(second) == queue(first)
  expect first.is_disabled("Undo")
}

test "a repair that changes the lines shows them in full" {
  tab = open_sample()
  expect tab.count(css(".offer:nth-child(1) .new-lines")) == 0
  tab.click("Subtitle 14")
  expect titles(tab) == ["Split after “off.”"]
  expect tab.texts(css(".new-lines p")) == [
    "He sat at the back and wouldn't take his coat off.",
    "Then he left before the second hymn had started.",
  ]
  expect tab.texts(css(".effects li"))
    == ["#14a shows for 88 frames (14.0 cps)", "#14b shows for 88 frames (13.4 cps)"]
}

test "each tile has the speed and the speakers that its timeline gives it" {
  tab = open_sample()
  expect tab.texts(css(".track .heading span"))
    == ["12.5 cps", "Mara", "20.7 cps", "Tom", "8.8 cps", "Mara", "13.4 cps", "Tom"]
  expect tab.texts(css(".offer:nth-child(1) .heading span"))
    == ["12.5 cps", "Mara", "16.9 cps", "Tom", "10.3 cps", "Mara", "13.4 cps", "Tom"]
  expect tab.texts(css(".offer:nth-child(3) .heading span"))
    == ["16.4 cps", "Mara, Tom", "8.8 cps", "Mara", "13.4 cps", "Tom"]
}

test "an overlap can be trimmed, delayed, shifted or merged away, in that order" {
  tab = open_episode([
    ("10.000", "12.200", "Where were you?"),
    ("12.000", "14.000", "At my sister's."),
  ])
  expect titles(tab) == ["Trim", "Delay #2", "Shift earlier", "Merge with #2"]
  expect outcomes(tab).map(file => times_in(file)) == [
    "10.000–11.920 12.000–14.000",
    "10.000–12.200 12.280–14.000",
    "09.720–11.920 12.000–14.000",
    "10.000–14.000",
  ]
}

test "a long line that hangs over a cut gets new line breaks with each of its retimings" {
  tab = open_episode(
    [("09.800", "13.000", "If he comes, tell him that the boat has gone.")],
    cuts: "10",
  )
  expect titles(tab) == [
    "Trim, with new line breaks",
    "Extend into free time, with new line breaks",
    "Shift later, with new line breaks",
  ]

  files = outcomes(tab)
  expect files.map(file => times_in(file)) == ["10.000–13.000", "09.520–13.000", "10.000–13.200"]
  for file in files {
    expect texts_in(file) == ["If he comes,/tell him that the boat has gone."]
  }
}
