import ./markup { read }

test "a dash marks a speaker unless it's part of a word" {
  lines = read("- Yes\n-No\n– Maybe\n-5 degrees\n--and then\n-")
  expect lines.map(line => line.dash?.text else "") == ["- ", "-", "– ", "", "", ""]
  expect lines.map(line => line.words[0].shown()) == ["Yes", "No", "Maybe", "-5", "--and", "-"]
}

test "a dash is a minus if only a currency sign or a decimal point comes before the digit" {
  lines = read("-$5\n-.5\n-€.5\n-...5\n-$ 5\n-.\n- $5")
  expect lines.map(line => line.dash is none) == [true, true, true, false, false, false, false]
}
