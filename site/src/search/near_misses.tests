// The offers when near misses are faults, in the order that the editor sees them.
import ../rules/fixtures { add_waiver, offered, script, two_seconds, with_near_misses }
import ../rules/limits { Limits, Rules }
import ./offers { offers }

// Two of these have too many speakers to be merged.
const pair = "- A.\n- B."

test "a start moves onto the cut before it backs away, however near it is to being clear" {
  start = each(251..=261)
  expect offered([(start, 300, pair)], 0, with_near_misses(cuts: [250]))
    == ["extend 250-300", "trim 262-300", "shift 262-{562 - start}"]
}

test "an end moves onto the cut before it backs away, however near it is to being clear" {
  end = each(289..=297)
  expect offered([(250, end, pair)], 0, with_near_misses(cuts: [300]))
    == ["extend 250-298", "trim 250-288", "shift {538 - end}-288"]
}

test "a gap is closed by the earlier subtitle, then by the later one, and only then opened" {
  start = each(303..=311)
  expect offered([(250, 300, pair), (start, 350, pair)], 0, with_near_misses())[..2]
    == ["extend 250-{start - 2}", "advance_next 250-300 302-350"]
  expect offered([(250, 300, pair), (311, 350, pair)], 0, with_near_misses())[2..]
    == ["trim 250-299", "shift 249-299", "delay_next 250-300 312-350"]
}

test "the earlier subtitle is kept up even where the later one would move fewer frames" {
  // Its end can't stop short of the cut, so the next has to start there.
  expect offered([(250, 286, pair), (291, 350, pair)], 0, with_near_misses(cuts: [300]))[..2]
    == ["extend 250-298 300-350", "advance_next 250-286 288-350"]
}

test "moving onto the cut comes first, even where a neighbor has to back away for it" {
  // The first is as long as it may be, so it can't be drawn up to the cut.
  expect offered([(117, 292, pair), (311, 350, pair)], 1, with_near_misses(cuts: [300]))[0]
    == "extend 117-288 300-350"
}

test "a merge doesn't come ahead of closing a gap" {
  found =
    offered([(200, 248, "Who?"), (250, 300, "Me."), (306, 350, "You?")], 1, with_near_misses())
  expect found[..2] == ["extend 250-304", "advance_next 250-300 302-350"]
}

test "two subtitles move onto a cut together, for either one's sake" {
  rows = [(250, 305, pair), (307, 350, pair)]
  expect offered(rows, 0, with_near_misses(cuts: [300]))[0] == "trim 250-298 300-350"
  expect offered(rows, 1, with_near_misses(cuts: [300]))[0] == "extend 250-298 300-350"
}

test "an earlier neighbor's end is drawn along too" {
  expect offered([(200, 293, pair), (295, 350, pair)], 1, with_near_misses(cuts: [300]))[0]
    == "trim 200-298 300-350"
}

test "a neighbor isn't drawn over a cut, from its speech, or into staying too long" {
  (rows, rules) = each(
    ([(250, 298, pair), (307, 350, pair)], with_near_misses(cuts: [300, 304])),
    ([(250, 298, pair), (307, 482, pair)], with_near_misses(cuts: [300])),
    (
      [(250, 298, pair), (307, 350, pair)],
      Rules { limits: Limits { ..with_near_misses().limits, drift: 6 }, cuts: [300] },
    ),
  )
  found = offered(rows, 0, rules)
  expect not found.is_empty() and not found.any(it => it.contains(" 300-"))
}

test "an end only leaves its cut to open a gap if the next subtitle can't move" {
  expect offered([(250, 298, pair), (307, 350, pair)], 0, with_near_misses(cuts: [300]))
    == ["advance_next 250-298 300-350", "delay_next 250-298 312-350"]

  var episode = script([(250, 298, pair), (307, 350, pair)])
  rules = with_near_misses(cuts: [300])
  add_waiver(edit episode, 1, rules)
  expect offers(episode, 0, rules).map(it => Int(it.repair.subject().span.end)) == [288, 288]
}

test "an extension goes further than reading needs, to land clear" {
  expect offered([(100, 140, two_seconds)], 0, with_near_misses(cuts: [100, 157]))
    == ["extend 100-155"]
  expect offered([(100, 140, two_seconds), (157, 200, pair)], 0, with_near_misses(cuts: [100]))
    == ["extend 100-155"]
}

test "a partial repair lands clear too, and leaves a near miss only where it was" {
  expect offered([(105, 125, two_seconds)], 0, with_near_misses(cuts: [100, 127]))
    == ["extend 100-125, leaves too_fast"]
}

test "a split doesn't fall just off a cut" {
  text =
    "He left the harbour just after six last night.\nNobody has seen him or his boat since then."
  rules = Rules { limits: Limits { near_cut: 12, cut_clearance: 0 }, cuts: [each(175..=190)] }
  expect offered([(100, 260, text)], 0, rules)[0].starts_with("split")
}
