test "cuts can be in any notation and any order" {
  expect read("00:00:04:05\n\n2.48, 00:00:01,000;\n4.2", :pal) == [25, 62, 105]
  expect read(" \n", :pal).is_empty()
}

test "an entry that isn't a time is refused, with its line" {
  expect read("1\n2 scene", :pal) fails NotATime { line_number: 2, text: "scene" }
}

test "cuts read back as they were written" (rate: Rate) {
  expect read(write([0, 1800, 99_999], rate), rate) == [0, 1800, 99_999]
}
