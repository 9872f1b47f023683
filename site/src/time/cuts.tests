test "cuts can be in any notation and any order" {
  expect read("00:00:04:05\n\n2.48, 00:00:01,000;\n4.2", :pal) == [25, 62, 105]
  expect read(" \n", :pal).is_empty()
}

test "an entry that isn't a time is refused, with its line" {
  expect read("1\n2 scene", :pal) fails NotATime { line_number: 2, text: "scene" }
}

test "a drop-frame list isn't counted as if it had every number" {
  expect read("00:50:00;00", :ntsc_drop) == [89_910]
  expect read("00:50:00;00", each(Rate.ntsc, Rate.thirty, Rate.pal)) fails NotATime { .. }
}

test "cuts read back as they were written" (rate: Rate) {
  expect read(write([0, 1800, 99_999], rate), rate) == [0, 1800, 99_999]
}

test "cuts can be moved by whole hours, if they're written with hours" {
  expect moved_by(-10, "10:59:59:24 11:00:02,500") == "00:59:59:24\n01:00:02,500"
  expect moved_by(10, "00:00:05:00") == "10:00:05:00"
  expect moved_by(-10, "10:00:05:00 36010") is none
  expect moved_by(-10, "10:05") is none
  expect moved_by(-10, "10:00:05:00 09:59:00:00") == "00:00:05:00"
}
