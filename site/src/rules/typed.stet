// The repair that the editor makes by typing a subtitle's times. It has to pass the same check as
// any other, and this says what stands in its way when it doesn't.
import ../search/offers { Offer }
import ../text/subtitle { Subtitle }
import ../time/cuts
import ../time/frames { Frame, Span }
import ./faults {
  Fault, flickers, hangs_over, is_just_after_cut, is_just_before_cut, is_listed_as_waived,
  own_excess,
}
import ./limits { Rules }
import ./promises
import ./repair { Repair, must_end_by }

pub table Field | label: Str {
  start         | "Start"
  end           | "End"
}

// Why two fields don't make a start and an end.
pub type Mistake = blank(Field) | not_a_time(Field) | backward

// The rule that her times would break. A neighbor is given by its index.
pub type Objection =
  | waived
  | elsewhere
  | passes_next
  | crowds(neighbor: Size)
  | outlasted(neighbor: Size)
  | crosses(cut: Frame)
  | hangs(cut: Frame)
  | drifts(most: Int)
  | lingers(latest: Int)
  | cut_short(earliest: Int)
  | after_cut
  | before_cut
  | flickers(neighbor: Size)
  | gains(Fault)

pub type Verdict = unchanged | mistaken(Mistake) | refused(Span, Objection) | offered(Offer)

// What comes of the text in the two fields, for the subtitle at `index`.
pub fn judge(episode: [Subtitle], index: Size, start: Str, end: Str, rules: Rules) -> Verdict {
  require index < episode.size

  // A new start and end are offered just when they pass the check on a repair.
  claim (result is :offered(_))
    == (cuts.read_one(start, rules.rate) is some(from)
      and cuts.read_one(end, rules.rate) is some(to)
      and from < to
      and Span { start: from, end: to } != episode[index].span
      and retiming(episode, index, Span { start: from, end: to }).is_safe(episode, rules))
  claim if result is :offered(it) {
    it.repair.is_safe(episode, rules)
      and it.leaves == it.repair.faults_left(episode, rules)
      and not it.is_switched
  }

  first = cuts.read_one(start, rules.rate) else return unreadable(:start, start)
  last = cuts.read_one(end, rules.rate) else return unreadable(:end, end)
  if last <= first { return :mistaken(:backward) }
  span = Span { start: first, end: last }
  if span == episode[index].span { return :unchanged }

  repair = retiming(episode, index, span)
  if not repair.is_safe(episode, rules) {
    return :refused(
      span,
      objection(episode, index, span, rules) else panic("the check has a reason"),
    )
  }

  :offered(Offer {
    kind: :typed,
    repair,
    rank: 0,
    cost: 0,
    leaves: repair.faults_left(episode, rules),
  })
}

// Your timing gives the subtitle the very frames that she typed, and changes nothing else that a
// viewer sees. Since it's a safe repair, it keeps all that promises.stet proves too.
pub proof fn sets_just_what_she_typed(
  before: [Subtitle],
  after: [Subtitle],
  rules: Rules,
  index: Size,
  start: Str,
  end: Str,
) {
  require index < before.size
  require judge(before, index, start, end, rules) is :offered(offer)
    and promises.repairs(offer.repair, before, after, rules)
  claim after.size == before.size
  claim cuts.read_one(start, rules.rate) == some(after[index].span.start)
  claim cuts.read_one(end, rules.rate) == some(after[index].span.end)
  claim after[index].lines == before[index].lines
    and after[index].position == before[index].position
  claim every other in 0..before.size { other == index or after[other] == before[other] }

  // The next repair is measured from the same speech, so her timings can't add up to more than one.
  claim after[index].spoken == before[index].spoken
}

fn unreadable(field: Field, text: Str) -> Verdict {
  :mistaken(if text.is_blank() { :blank(field) } else { :not_a_time(field) })
}

fn retiming(episode: [Subtitle], index: Size, span: Span) -> Repair {
  Repair { from: index, at: index, shape: :whole, subtitles: [episode[index].retimed(span)] }
}

// Times can break several rules at once, so the plainest comes first.
fn objection(episode: [Subtitle], index: Size, span: Span, rules: Rules) -> Objection? {
  require index < episode.size
  claim if retiming(episode, index, span).is_safe(episode, rules) returns is_safe {
    (result is none) == is_safe
  }

  // Any other fault that new times could bring has an objection of its own.
  claim if result is some(:gains(fault)) { fault is :too_fast | :too_brief | :too_long }

  it = episode[index]
  if is_listed_as_waived(episode, index, rules) { return :waived }
  if not span.overlaps(it.span) { return :elsewhere }
  from_neighbors(episode, index, span, rules)
    else from_cuts(it.span, span, rules)
    else from_speech(episode, index, span, rules)
    else from_near_misses(episode, index, span, rules)
    else from_new_faults(it, span, rules)
}

fn from_neighbors(episode: [Subtitle], index: Size, span: Span, rules: Rules) -> Objection? {
  require index < episode.size
  spec now = episode[index].span
  claim (result is none)
    == ((every other in episode[..index] {
      other.span.end + rules.limits.gap <= span.start
        or span.start >= now.start and min(span.end, other.span.end) <= now.end
    })
      and if episode.get(index + 1) is some(other) {
        span.start <= other.span.start
          and (span.end <= now.end or span.end + rules.limits.gap <= other.span.start)
      })

  claim result is none | some(:crowds(_) | :outlasted(_) | :passes_next)

  (was, gap) = (episode[index].span, rules.limits.gap)
  for earlier in reverse 0..index {
    end = episode[earlier].span.end
    if end + gap <= span.start { continue }
    if span.start < was.start { return :crowds(earlier) }
    if min(span.end, end) > was.end { return :outlasted(earlier) }
  }

  next = episode.get(index + 1) else return none
  if span.start > next.span.start { return :passes_next }
  if span.end > was.end and span.end + gap > next.span.start { :crowds(index + 1) } else { none }
}

fn from_cuts(was: Span, span: Span, rules: Rules) -> Objection? {
  claim (result is none) == every cut in rules.cuts {
    (was.crosses(cut) or not span.crosses(cut))
      and (hangs_over(was, cut, rules.limits.cut_clearance)
        or not hangs_over(span, cut, rules.limits.cut_clearance))
  }

  claim result is none | some(:crosses(_) | :hangs(_))

  clearance = rules.limits.cut_clearance
  for cut in rules.cuts {
    if span.crosses(cut) and not was.crosses(cut) { return :crosses(cut) }
    if hangs_over(span, cut, clearance) and not hangs_over(was, cut, clearance) {
      return :hangs(cut)
    }
  }

  none
}

fn from_speech(episode: [Subtitle], index: Size, span: Span, rules: Rules) -> Objection? {
  it = episode[index]
  most = max(rules.limits.drift, (it.span.start - it.spoken.start).abs())
  if (span.start - it.spoken.start).abs() > most { return :drifts(most) }

  latest = max(it.span.end, it.spoken.end + rules.lingering_frames())
  if span.end > latest { return :lingers(latest) }

  // One that stays too long or crowds the next may give way by as much as that takes.
  var earliest = min(it.span.end, it.spoken.end - rules.limits.drift)
  deadline = must_end_by(it, episode.get(index + 1), rules)
  if deadline < it.span.end {
    earliest = min(earliest, deadline - rules.limits.cut_clearance)
  }

  if span.end < earliest { :cut_short(earliest) } else { none }
}

// Only an edge that she has moved has to land clear.
fn from_near_misses(episode: [Subtitle], index: Size, span: Span, rules: Rules) -> Objection? {
  was = episode[index].span
  if span.start != was.start {
    if is_just_after_cut(span.start, rules) { return :after_cut }
    if index > 0 and flickers(span.start - episode[index - 1].span.end, rules) {
      return :flickers(index - 1)
    }
  }

  if span.end == was.end { return none }
  if is_just_before_cut(span.end, rules) { return :before_cut }
  next = episode.get(index + 1) else return none
  if flickers(next.span.start - span.end, rules) { :flickers(index + 1) } else { none }
}

fn from_new_faults(it: Subtitle, span: Span, rules: Rules) -> Objection? {
  new = it.retimed(span)
  :gains(
    try Fault.all.first_where(
      fault => own_excess(new, fault, rules) > 0 and own_excess(it, fault, rules) == 0
    )
  )
}
