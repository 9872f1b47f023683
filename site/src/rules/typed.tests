import ../search/crowded { Row, build_with_waivers }
import ../time/timecode
import ./fixtures { add_waiver, listing, one_second, script, two_seconds, with_near_misses }

fn judge_frames(
  episode: [Subtitle],
  index: Size,
  start: Frame,
  end: Frame,
  rules: Rules,
) -> Verdict {
  judge(episode, index, timecode.write(start, rules.rate), timecode.write(end, rules.rate), rules)
}

// The rule that these times break, or none if they're offered.
fn broken(episode: [Subtitle], index: Size, start: Frame, end: Frame, rules: Rules) -> Objection? {
  match judge_frames(episode, index, start, end, rules) {
    :refused(_, why) => why
    :offered(_) => none
    else => panic("they aren't new times")
  }
}

test "her times are offered as they are, with the faults that they leave" {
  episode = script([(100, 140, two_seconds), (200, 250, "Next.")])
  :offered(partial) =
    judge(episode, 0, "3.9", "00:00:05:20", with_near_misses()) else panic("refused")
  expect listing(partial.repair.applied_to(episode)) == ["98-145 {two_seconds}", "200-250 Next."]
  expect partial.leaves == [:too_fast]
  expect judge(episode, 0, "4", "6", with_near_misses()) is :offered(full)
    and full.leaves.is_empty()
}

test "the present times are no repair, however they're written" {
  episode = script([(100, 140, two_seconds)])
  expect judge(episode, 0, "4.01", "00:00:05:15", with_near_misses()) == :unchanged
}

test "both fields need a time, and the end has to be the later" {
  episode = script([(100, 140, two_seconds)])
  expect judge(episode, 0, " ", "soon", with_near_misses()) == :mistaken(:blank(:start))
  expect judge(episode, 0, "4", "soon", with_near_misses()) == :mistaken(:not_a_time(:end))
  expect judge(episode, 0, "4", each("4", "4.01", "3"), with_near_misses()) == :mistaken(:backward)
}

test "her times can close the gap to a neighbor or leave a pause, but nothing in between" {
  episode = script([(50, 92, "One."), (104, 140, two_seconds), (160, 200, "Three.")])
  expect broken(episode, 1, 93, 140, with_near_misses()) == :crowds(0)
  expect broken(episode, 1, 94, 158, with_near_misses()) is none
  expect broken(episode, 1, each(95, 103), 140, with_near_misses()) == :flickers(0)
  expect broken(episode, 1, 104, 148, with_near_misses()) is none
  expect broken(episode, 1, 104, each(149, 157), with_near_misses()) == :flickers(2)
  expect broken(episode, 1, 104, each(159, 170), with_near_misses()) == :crowds(2)
}

test "an overlap can be left or lessened, but not added to" {
  episode = script([(100, 200, "One."), (105, 140, two_seconds), (110, 210, "Three.")])
  expect broken(episode, 0, 100, 195, with_near_misses()) is none
  expect broken(episode, 0, 100, 201, with_near_misses()) == :crowds(1)
  expect broken(episode, 0, 106, 200, with_near_misses()) == :passes_next
  expect broken(episode, 1, 105, 141, with_near_misses()) == :outlasted(0)

  // The first outlasts the second, so it's the third's neighbor too.
  nested = script([(100, 200, "One."), (105, 140, "Two."), (202, 240, two_seconds)])
  expect broken(nested, 2, 201, 240, with_near_misses()) == :crowds(0)
}

test "her times respect the cuts, and an edge that she moves lands clear of them" {
  episode = script([(100, 140, two_seconds)])
  rules = with_near_misses(cuts: [88, 160])
  expect broken(episode, 0, 88, each(148, 158, 160), rules) is none
  expect broken(episode, 0, 100, 175, rules) == :crosses(160)
  expect broken(episode, 0, 99, 140, rules) == :after_cut
  expect broken(episode, 0, 100, each(149, 157), rules) == :before_cut
  expect broken(episode, 0, 100, 131, with_near_misses(cuts: [120])) == :hangs(120)
  expect broken(episode, 0, 100, 150, with_near_misses(cuts: [95])) is none
}

test "her times stay with the speech, however many times she sets them" {
  var episode = script([(100, 140, two_seconds)])
  if each(false, true) { episode[0].span = Span { start: 105, end: 150 } }
  expect broken(episode, 0, 88, 177, with_near_misses()) is none
  expect broken(episode, 0, 100, 128, with_near_misses()) is none
  expect broken(episode, 0, each(87, 113), 140, with_near_misses()) == :drifts(12)
  expect broken(episode, 0, 100, 178, with_near_misses()) == :lingers(177)
  expect broken(episode, 0, 100, 127, with_near_misses()) == :cut_short(128)
  expect broken(episode, 0, 500, 600, with_near_misses()) == :elsewhere
}

test "one that stays too long can be cut short, as far as a repair could" {
  episode = script([(100, 400, "Hello.")])
  expect broken(episode, 0, 100, 263, with_near_misses()) is none
  expect broken(episode, 0, 100, 262, with_near_misses()) == :cut_short(263)
}

test "her times can worsen a fault, but not add one" {
  expect broken(script([(100, 130, two_seconds)]), 0, 100, 120, with_near_misses()) is none
  expect broken(script([(100, 130, two_seconds)]), 0, 100, 119, with_near_misses())
    == :gains(:too_brief)
  expect broken(script([(100, 130, one_second)]), 0, 100, 124, with_near_misses())
    == :gains(:too_fast)
  expect broken(script([(100, 270, one_second)]), 0, 100, 276, with_near_misses())
    == :gains(:too_long)
}

test "a waived subtitle is left alone" {
  var episode = script([(100, 140, two_seconds)])
  add_waiver(edit episode, 0, with_near_misses())
  expect broken(episode, 0, 100, 150, with_near_misses()) == :waived
}

type Move = Int where -14 <= it <= 14

test "her times are offered just when they pass the check on a repair" (
  rows: List<Row>,
  waived: List<u8>,
  near_misses_on: Bool,
  start_move: Move,
) {
  (episode, rules) = build_with_waivers(rows, waived, near_misses_on)
  for index, it in episode {
    for start in [Int(it.span.start), max(it.span.start + start_move, 0)] {
      for end in max(it.span.end - 40, start + 1)..=it.span.end + 40 by 3 {
        span = Span { start, end }
        expect (objection(episode, index, span, rules) is none)
          == retiming(episode, index, span).is_safe(episode, rules)
      }
    }
  }
}
