test "cuts can be in any notation and any order" {
  expect read("00:00:04:05\n\n2.48, 00:00:01,000;\n4.2", :pal) == [25, 62, 105]
  expect read(" \n", :pal).is_empty()
}

test "an entry that isn't a time is refused, with its line" {
  expect read("1\n2 scene", :pal) fails NotATime { line_number: 2, text: "scene" }
}

test "a drop-frame list isn't counted as if it had every number" {
  expect read("00:50:00;00", :ntsc_drop) == [89_910]
  expect read("00:50:00;00", each(Rate.ntsc, Rate.thirty, Rate.pal)) fails NotATime { .. }
}

test "cuts read back as they were written" (rate: Rate) {
  expect read(write([0, 1800, 99_999], rate), rate) == [0, 1800, 99_999]
}

test "cuts can be moved by whole hours, if they're written with hours" {
  expect moved_by(-10, "10:59:59:24 11:00:02,500") == "00:59:59:24\n01:00:02,500"
  expect moved_by(10, "00:00:05:00") == "10:00:05:00"
  expect moved_by(-10, "10:00:05:00 36010") is none
  expect moved_by(-10, "10:05") is none
  expect moved_by(-10, "10:00:05:00 09:59:00:00") == "00:00:05:00"
}

test "a time by itself can take any form that it could in a list" {
  text = each("00:00:12:10", "00:00:12,400", "00:12.4", "12.41", "12,39", " 12.4, ", "12.4;")
  expect read_one(text, :pal) == 310 and read(text, :pal) == [310]
}

test "a blank, or two times, isn't one time" {
  expect read_one(each("", " ", ",", "12 12", "12, 13"), :pal) is none
}

test "a nudge moves a time in any form by a frame, and writes it as a timecode" {
  expect nudged("00:00:11:24", 1, :pal) == "00:00:12:00"
  expect nudged("12.41", -1, :pal) == "00:00:12:09"
  expect nudged("00:01:00;02", -1, :ntsc_drop) == "00:00:59;29"
  expect nudged("00:00:59;29", 1, :ntsc_drop) == "00:01:00;02"
}

test "a nudge stops at zero and at the last timecode, and can't move what isn't a time" {
  expect nudged("00:00:00:01", -1, :pal) == "00:00:00:00"
  expect nudged("00:00:00:00", -1, :pal) is none
  expect nudged("99:59:59:24", 1, :pal) is none
  expect nudged(each("", "soon"), 1, :pal) is none
}
