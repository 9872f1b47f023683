import ../rules/fixtures { one_second, script, two_seconds, with_near_misses }
import ../search/crowded { Row, build }

// What's said of these times, which are in seconds.
fn said(
  episode: [Subtitle],
  index: Size,
  start: Str,
  end: Str,
  rules: Rules = with_near_misses(),
) -> Text {
  match typed.judge(episode, index, start, end, rules) {
    :mistaken(it) => mistake(it, rules.rate)
    :refused(span, why) => objection(why, span, episode, index, rules)
    else => ""
  }
}

test "a field that's wrong is named" {
  episode = script([(100, 140, two_seconds)])
  expect said(episode, 0, "", "6") == "Start needs a time."
  expect said(episode, 0, "4", "00:00:05:25") == "End isn't a time at 25 fps."
  expect said(episode, 0, "4", "3") == "End has to be after Start."
}

test "a neighbor that's in the way is named, with its nearer edge" {
  episode = script([(50, 95, "One."), (100, 140, two_seconds), (160, 200, "Three.")])
  expect said(episode, 1, "3.76", "5.6") == "It would overlap #1, which ends at 00:00:03:20."
  expect said(episode, 1, "3.8", "5.6")
    == "It would leave 0 frames after #1, which ends at 00:00:03:20, and has to leave 2."
  expect said(episode, 1, "4", "6.44") == "It would overlap #3, which starts at 00:00:06:10."
  expect said(episode, 1, "4", "6.36")
    == "It would leave 1 frame before #3, which starts at 00:00:06:10, and has to leave 2."
  expect said(episode, 1, "3.92", "5.6")
    == "It would leave a flicker of 3 frames after #1, and has to leave 2 or at least 12."
  expect said(episode, 1, "4", "6")
    == "It would leave a flicker of 10 frames before #3, and has to leave 2 or at least 12."

  tangle = script([(100, 200, "One."), (105, 140, two_seconds)])
  expect said(tangle, 0, "4.4", "8")
    == "It would start after #2, and the subtitles have to stay in order."
  expect said(tangle, 1, "4.2", "6") == "It can't stay any longer, since #1 is still showing."
}

test "a cut that's in the way is given by its time" {
  episode = script([(100, 140, two_seconds)])
  rules = with_near_misses(cuts: [88, 120, 160])
  expect said(episode, 0, "4", "7", rules: rules) == "It would cross the cut at 00:00:06:10."
  expect said(episode, 0, "4", "5.2", rules: rules)
    == "It would hang over the cut at 00:00:04:20, and has to show for 12 frames on each side."
  expect said(episode, 0, "3.6", "5.6", rules: rules)
    == "It would start 2 frames after the cut at 00:00:03:13, and has to start on it or at least 12 after."
  expect said(episode, 0, "4", "6.2", rules: rules)
    == "It would end 5 frames before the cut at 00:00:06:10, and has to end on it or at least 12 before."
}

test "times that leave the speech are told how far they can go" {
  episode = script([(100, 140, two_seconds)])
  expect said(episode, 0, "3", "5.6")
    == "It has to start within 12 frames of its speech, which starts at 00:00:04:00."
  expect said(episode, 0, "4", "8")
    == "It would stay too long after its speech, and has to end by 00:00:07:02."
  expect said(episode, 0, "4", "5")
    == "It would go too long before its speech ends, and has to stay until 00:00:05:03."
  expect said(episode, 0, "10:00:04:00", "10:00:06:00")
    == "It has to keep some of its present time, to stay with its speech."
}

test "a new fault is given with its limit" {
  expect said(script([(100, 130, one_second)]), 0, "4", "4.8")
    == "It would become too fast, at 21.3 characters a second against a limit of 17."
  expect said(script([(100, 130, two_seconds)]), 0, "4", "4.76")
    == "It would show for 19 frames, and has to show for 20."
  expect said(script([(100, 270, one_second)]), 0, "4", "11.2")
    == "It would show for more than the limit of 7 seconds."
}

type Move = Int where -40 <= it <= 40

test "whatever is refused gets one sentence" (
  rows: List<Row>,
  near_misses_on: Bool,
  moves: List<(Move, Move)>,
) {
  (episode, rules) = build(rows, near_misses_on: near_misses_on)
  for index, it in episode {
    for (start, end) in moves.first_items(10) {
      times = [it.span.start + start / 3, it.span.end + end].map(
        frame => timecode.write(max(frame, 0), rules.rate)
      )
      words = said(episode, index, times[0], times[1], rules: rules)
      expect words.is_empty() or words.ends_with(".") and not words.contains(". ")
    }
  }
}
