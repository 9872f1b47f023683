import ./fixtures { listing, one_second, script, two_seconds, with_near_misses }
import ../text/subtitle { Position }
import ../time/frames

// The middle subtitle needs 50 frames, and has 40.
fn episode() -> List<Subtitle> {
  script([(0, 60, one_second), (70, 110, two_seconds), (120, 150, one_second)])
}

// Gives the three subtitles new times.
fn retiming(times: [(frames.Frame, frames.Frame)]) -> Repair {
  before = episode()
  subtitles =
    List.filled_by(3, i => before[i].retimed(frames.Span { start: times[i].0, end: times[i].1 }))
  Repair { from: 0, at: 1, shape: :whole, subtitles }
}

test "a repair may borrow what a neighbor can spare, and no more" {
  expect retiming([(0, 60), (70, 123), (125, 150)]).is_safe(episode(), Rules {})
  expect not retiming([(0, 60), (70, 124), (126, 150)]).is_safe(episode(), Rules {})
}

test "a repair has to leave a gap" {
  expect retiming([(0, 60), (62, 118), (120, 150)]).is_safe(episode(), Rules {})
  expect not retiming([(0, 60), (61, 118), (120, 150)]).is_safe(episode(), Rules {})
  expect not retiming([(0, 60), (62, 119), (120, 150)]).is_safe(episode(), Rules {})
}

test "a repair may reach a cut, but not cross it" {
  repair = retiming([(0, 60), (66, 116), (120, 150)])
  expect repair.is_safe(episode(), Rules { cuts: [66, 116] })
  expect not repair.is_safe(episode(), Rules { cuts: [67] })
  expect not repair.is_safe(episode(), Rules { cuts: [115] })
}

test "a neighbor that hangs over a cut can't be left with fewer frames there" {
  before = script([(50, 87, two_seconds), (89, 140, one_second)])
  rules = Rules { cuts: [100, 139] }
  (start, end, is_safe) =
    each((89, 140, true), (90, 140, false), (99, 140, false), (100, 140, true), (90, 151, false))
  subtitles = [copy before[0], before[1].retimed(frames.Span { start, end })].list()
  expect Repair { from: 0, at: 0, shape: :whole, subtitles }.is_safe(before, rules) == is_safe
}

test "a start or an end that's moved can't land beside a gap that flickers" {
  // Both gaps flicker already, which is only allowed while neither side of them moves.
  expect retiming([(0, 60), (70, 118), (120, 150)]).is_safe(episode(), with_near_misses())
  expect retiming([(0, 58), (70, 110), (122, 150)]).is_safe(episode(), with_near_misses())
  expect not retiming([(0, 60), (70, 117), (120, 150)]).is_safe(episode(), with_near_misses())
  expect not retiming([(0, 60), (63, 118), (120, 150)]).is_safe(episode(), with_near_misses())
  expect not retiming([(0, 59), (70, 118), (120, 150)]).is_safe(episode(), with_near_misses())
  expect not retiming([(0, 60), (70, 110), (121, 150)]).is_safe(episode(), with_near_misses())
}

test "a repair can't open a flicker beside a neighbor that it doesn't move" {
  before = script([(0, 50, "One."), (62, 110, "Two."), (122, 150, "Three.")])
  (start, end, is_safe) = each((52, 120, true), (61, 110, false), (62, 111, false))
  moved = before[1].retimed(frames.Span { start, end })
  expect Repair { from: 1, at: 1, shape: :whole, subtitles: [moved] }.is_safe(
    before,
    with_near_misses(),
  ) == is_safe
}

test "a neighbor that's just off a cut stays there, or lands clear" {
  before = script([(0, 47, "One."), (60, 80, "Two."), (105, 145, "Three.")])
  (first_end, last_start, is_safe) =
    each((47, 105, true), (38, 112, true), (46, 105, false), (47, 106, false))
  var subtitles = copy before
  subtitles[0].span.end = first_end
  subtitles[2].span.start = last_start
  expect Repair { from: 0, at: 1, shape: :whole, subtitles }.is_safe(
    before,
    with_near_misses(cuts: [50, 100]),
  ) == is_safe
}

test "a split can't be made just off a cut, and a merge can't flicker" {
  whole = script([(0, 200, "Only\nthe ferryman.")])
  (cut, is_safe) = each((100, true), (99, false), (105, false))
  rules = Rules { limits: limits.Limits { near_cut: 12, cut_clearance: 0 }, cuts: [cut] }
  expect split_at(whole[0], 100).is_safe(whole, rules) == is_safe

  parts = script([(0, 15, "Only"), (17, 60, "the ferryman."), (65, 99, "Who?")])
  merge = merge_of(parts[0], parts[1])
  expect merge.is_safe(parts, Rules {}) and not merge.is_safe(parts, with_near_misses())
}

test "a repair can't carry a subtitle away from its speech" {
  expect retiming([(0, 50), (58, 110), (120, 150)]).is_safe(episode(), Rules {})
  expect not retiming([(0, 50), (57, 110), (120, 150)]).is_safe(episode(), Rules {})
}

test "a neighbor can't be cut off before its speech ends, or be held long after it" {
  expect retiming([(0, 48), (70, 110), (120, 187)]).is_safe(episode(), Rules {})
  expect not retiming([(0, 47), (70, 110), (120, 150)]).is_safe(episode(), Rules {})
  expect not retiming([(0, 60), (70, 110), (120, 188)]).is_safe(episode(), Rules {})
}

test "a repair can't move the speech to suit itself" {
  var repair = retiming([(0, 60), (70, 118), (120, 150)])
  repair.subtitles[1].spoken =
    each(frames.Span { start: 70, end: 118 }, frames.Span { start: 69, end: 110 })
  expect not repair.is_safe(episode(), Rules {})
}

// Whether the first subtitle may be given a new end.
fn may_end_at(end: frames.Frame, rows: [(Int, Int, Str)]) -> Bool {
  before = script(rows)
  trimmed = before[0].retimed(frames.Span { ..before[0].span, end })
  Repair { from: 0, at: 0, shape: :whole, subtitles: [trimmed] }.is_safe(before, Rules {})
}

test "a subtitle is only cut short as far as its fault calls for" {
  expect may_end_at(88, [(0, 100, "Fine.")]) and not may_end_at(87, [(0, 100, "Fine.")])
  expect may_end_at(163, [(0, 300, "Long.")]) and not may_end_at(162, [(0, 300, "Long.")])
  overlap = [(0, 100, "One."), (60, 140, "Two.")]
  expect may_end_at(46, overlap) and not may_end_at(45, overlap)
}

test "a split leaves no more than a gap between its halves" {
  before = script([(0, 200, "Only\nthe ferryman.")])
  var split = split_at(before[0], 100)
  expect split.is_safe(before, Rules {})
  split.subtitles[0].span.end -= 1
  expect not split.is_safe(before, Rules {})
}

test "a split can't lose a word or change its speaker" {
  before = script([(0, 200, "- Who?\n- Me.")])
  var split = split_at(before[0], 100)
  for edit half in split.subtitles { half.lines[0].dash = none }
  expect split.is_safe(before, Rules {})
  expect listing(split.applied_to(before)) == ["0-98 Who?", "100-200 Me."]

  split.subtitles[1].lines[0].words[0].speaker = copy before[0].lines[0].words[0].speaker
  expect not split.is_safe(before, Rules {})
  split.subtitles[1].lines = []
  expect not split.is_safe(before, Rules {})
}

test "a merge has to mark its second speaker" {
  before = script([(0, 15, "Who?"), (17, 60, "Me.")])
  var merge = merge_of(before[0], before[1])
  expect not merge.is_safe(before, Rules {})
  merge.subtitles[0].lines[1].dash = subtitle.Run { text: "- " }
  expect merge.is_safe(before, Rules {})
}

test "a subtitle that lies within another can't be extended further into it" {
  before = script([(0, 100, "A sign."), (10, 40, two_seconds)])
  longer = before[1].retimed(frames.Span { start: 10, end: 60 })
  expect not Repair { from: 1, at: 1, shape: :whole, subtitles: [longer] }.is_safe(before, Rules {})
}

// Splits a subtitle of two lines between them, at `middle`.
fn split_at(whole: Subtitle, middle: frames.Frame) -> Repair {
  early = frames.Span { start: whole.span.start, end: middle - 2 }
  late = frames.Span { start: middle, end: whole.span.end }
  subtitles = [
    Subtitle {
      ..whole,
      span: early,
      spoken: frames.Span { ..early, end: middle },
      lines: [whole.lines[0]],
    },
    Subtitle { ..whole, span: late, spoken: late, lines: [whole.lines[1]] },
  ].list()
  Repair { from: 0, at: 0, shape: :split, subtitles }
}

// Merges two subtitles, each keeping its own lines.
fn merge_of(early: Subtitle, late: Subtitle) -> Repair {
  span = frames.Span { start: early.span.start, end: late.span.end }
  both = Subtitle { ..early, span, spoken: span, lines: early.lines + late.lines }
  Repair { from: 0, at: 0, shape: :merged, subtitles: [both] }
}

test "neither half of a split can leave its place on the screen" {
  var before = script([(0, 100, "Only\nthe ferryman.")])
  before[0].position = each(Position { code: `{\an8}` }, Position { settings: "line:0" })
  var split = split_at(before[0], 40)
  expect split.is_safe(before, Rules {})
  split.subtitles[each(0, 1)].position = Position {}
  expect not split.is_safe(before, Rules {})
}

test "a merge can't move either of its parts on the screen" {
  var before = script([(0, 15, "Only"), (17, 60, "the ferryman.")])
  for edit it in before { it.position.code = `{\an8}` }
  merge = merge_of(before[0], before[1])
  expect merge.is_safe(before, Rules {})
  before[each(0, 1)].position = Position {}
  expect not merge.is_safe(before, Rules {})
}

test "a line can't be empty, or hold two speakers" {
  before = script([(0, 100, "- Who?\n- Me.")])
  var it = copy before[0]
  it.lines =
    each([subtitle.Line { words: it.words() }].list(), it.lines + [subtitle.Line { words: [] }])
  repair = Repair { from: 0, at: 0, shape: :whole, subtitles: [it] }
  expect not repair.is_safe(before, Rules { limits: limits.Limits { line_count: 3 } })
}
