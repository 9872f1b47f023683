import ../rules/fixtures { script, two_seconds, with_near_misses }

fn told(rows: [(Int, Int, Str)], rules: Rules = Rules {}) -> List<Text> {
  episode = script(rows)
  faults.findings(episode, 0, rules)
    .map(it => "{headline(it, rules)}: {detail(it, episode, 0, rules)}")
}

test "each fault is told with its figures" {
  expect told([(0, 49, two_seconds)])
    == ["Too fast: 17.4 characters a second, against a limit of 17. It needs 1 more frame."]
  expect told([(0, 100, "{two_seconds} Yes.")])
    == ["Long line: A line has 39 characters, against a limit of 37."]
  expect told([(0, 100, "A\nB\nC")]) == ["Too many lines: It has 3 lines, against a limit of 2."]
  expect told([(0, 12, "No.")]) == ["Too brief: It shows for 12 frames, and has to show for 20."]
  expect told([(0, 180, "No.")])
    == ["Stays too long: It shows for 5 frames more than the limit of 7 seconds."]
}

test "each cut that's hung over is named" {
  expect told([(96, 153, "No.")], Rules { cuts: [100, 125, 150] }) == [
    "Hangs over a cut: It starts 4 frames before the cut at 00:00:04:00. It ends 3 frames after the cut at 00:00:06:00.",
  ]
}

test "subtitles that only touch have no gap, but don't overlap" {
  expect told([(0, 50, "A."), (50, 90, "B.")])
    == ["No gap: It leaves 0 frames before the next subtitle, and has to leave 2."]
  expect told([(0, 51, "A."), (50, 90, "B.")])
    == ["Overlap: It runs 1 frame into the next subtitle."]
}

test "a near miss is told with its frames, from the nearest cut" {
  expect told([(255, 293, "A."), (302, 350, "B.")], with_near_misses(cuts: [246, 250, 300, 302]))
    == [
      "Starts just after a cut: It starts 5 frames after the cut at 00:00:10:00, and has to start on it or at least 12 after.",
      "Ends just before a cut: It ends 7 frames before the cut at 00:00:12:00, and has to end on it or at least 12 before.",
      "Flickers: It leaves 9 frames before the next subtitle, and has to leave 2 or at least 12.",
    ]
}
