// Finds the best places to split a subtitle in two. The time at which the second half is spoken is
// estimated from its share of the characters.
import ../rules/faults { Fault, is_just_after_cut, is_just_before_cut }
import ../text/layout
import ../text/subtitle { Line, Subtitle, Word }
import ../time/frames { Frame, Span }
import ./offers { Offer, dash_style }
import ./slot { Edge, Slot, demand }

const most_splits = 2

// A split changes more than a retiming does, so it starts with a handicap.
const base_cost = 20

// It's best for the second half to start on a cut, and worst for either half to cross one.
const cost_of_missing_cut = 4
const cost_of_crossing = 25

pub fn propose(slot: Slot) -> List<Offer> {
  if slot.subject.has_code() or not is_called_for(slot) { return [] }
  words = slot.subject.words()
  dash = dash_style(slot.episode)
  var found = List<Offer>()
  limits = slot.rules.limits

  // The first half can't have more words than it has room for characters.
  for at in 1..min(words.size, limits.line_count * limits.line_length) {
    if words[at - 1].is_hyphenated and words[at - 1].speaker == words[at].speaker { continue }
    first = layout.relay(slot.subject, words[..at], limits, dash) else continue
    awkwardness = layout.awkwardness(words, at) else continue
    rest = lines_of_rest(slot, words, at, dash) else continue
    (early, late) = halves(slot.subject, first, rest) else continue
    offer = best_timing(slot, early, late) else continue
    imbalance = (early.characters() - late.characters()).abs() / 4
    found.push(Offer { ..offer, cost: offer.cost + base_cost + 6 * awkwardness + imbalance })
  }

  found.sort_by(it => it.order())
  found.first_items(most_splits).list()
}

// Splitting makes no more time to read, so it's only tried for what it can cure. It may leave the
// second half too large only if the subtitle needs more than one split.
fn is_called_for(slot: Slot) -> Bool {
  (it, rules) = (slot.subject, slot.rules)
  of_size = [Fault.long_line, Fault.many_lines, Fault.too_long]
  if of_size.any(fault => slot.allowed.has(fault)) { return needs_several_splits(slot) }
  has = [Fault.long_line, Fault.many_lines, Fault.hanging].any(
    fault => faults.own_excess(it, fault, rules) > 0 and not slot.allowed.has(fault)
  )
  lasts = max(it.span.duration(), rules.frames_to_read(it.characters()))
  has or lasts > rules.longest_frames() and it.characters() > rules.limits.line_length
}

// Lines are seldom more than four fifths full.
fn needs_several_splits(slot: Slot) -> Bool {
  limits = slot.rules.limits
  slot.subject.characters() * 5 > 2 * limits.line_count * limits.line_length * 4
    or slot.subject.speakers().size > 2 * limits.line_count
}

// If the rest is still too large for one subtitle, it keeps the lines that it had, and only breaks
// them where the speaker changes.
fn lines_of_rest(slot: Slot, words: [Word], at: Int, dash: Str) -> List<Line>? {
  if layout.arrange(words[at..], slot.rules.limits, dash) is some(lines) { return lines }
  if not (slot.allowed.has(:long_line) or slot.allowed.has(:many_lines)) { return none }
  var lines = List<Line>(), to_skip = at
  for line in slot.subject.lines {
    kept = line.words[to_skip.clamp(0, line.words.size)..]
    for index, turn in kept.chunks_by(word => copy word.speaker) {
      mark = if index == 0 and to_skip <= 0 { copy line.dash } else { none }
      lines.push(Line { words: turn.list(), dash: mark })
    }

    to_skip -= line.words.size
  }

  lines
}

fn halves(whole: Subtitle, first: [Line], rest: [Line]) -> (Subtitle, Subtitle)? {
  var early = Subtitle { ..whole, lines: first.list() }
  var late = Subtitle { ..whole, lines: rest.list() }
  spoken = whole.spoken
  total = max(early.characters() + late.characters(), 1)
  middle = spoken.start + spoken.duration() * early.characters() / total
  if not spoken.start < middle < spoken.end { return none }
  early.spoken = Span { start: spoken.start, end: middle }
  late.spoken = Span { start: middle, end: spoken.end }
  (early, late)
}

// Once the second half's start is chosen, the two outer edges don't depend on each other.
fn best_timing(slot: Slot, early: Subtitle, late: Subtitle) -> Offer? {
  limits = slot.rules.limits
  first_wants = demand(early, slot.allowed.filter(fault => fault == :too_fast), slot.rules)
  rest_wants = demand(late, slot.allowed, slot.rules)
  var best: Offer? = none
  for middle in late.spoken.start - limits.drift..=late.spoken.start + limits.drift {
    pause = middle - limits.gap
    start = best_edge(slot.starts, it => slot.suits(it.frame, pause, first_wants)) else continue
    end = best_edge(slot.ends, it => slot.suits(middle, it.frame, rest_wants)) else continue
    if is_just_before_cut(pause, slot.rules) or is_just_after_cut(middle, slot.rules) { continue }
    spans = [Span { start: start.frame, end: pause }, Span { start: middle, end: end.frame }]
    cost = start.cost
      + end.cost
      + (middle - late.spoken.start).abs()
      + cost_of_cuts(spans, slot.rules.cuts)
    rank = start.rank + end.rank
    if best is some(it) and it.order() <= (rank, cost) { continue }
    filling = [early.retimed(spans[0]), late.retimed(spans[1])]
    best = Offer { kind: :split, rank, cost, repair: slot.repair(start, filling, end) }
  }

  best
}

fn cost_of_cuts(spans: [Span], cuts: [Frame]) -> Int {
  crossings = cuts.count(cut => spans.any(span => span.crosses(cut)))
  cost_of_crossing * crossings + (if cuts.has(spans[1].start) { 0 } else { cost_of_missing_cut })
}

fn best_edge(edges: [Edge], is_usable: fn(Edge) -> Bool) -> read Edge? {
  edge = try edges.min_by(it => (not is_usable(it), it.rank, it.cost))
  if is_usable(edge) { edge } else { none }
}
