// Ranks the ways to deal with a near miss. Moving onto the cut, or closing a gap by keeping the
// earlier subtitle up, ranks 0. So does an edge that has no near miss to deal with.
import ../rules/faults { ends_on_cut, flickers, is_just_after_cut, is_just_before_cut }
import ../rules/limits { Rules }
import ../text/subtitle { Subtitle }
import ../time/frames { Frame, Span }

// A repair's ranks are added up, and each of these is more than the lesser ones can come to.
const bringing_forward = 1
const neighbor_backing_away = 2
pub const backing_away = 6

// `moved` has the new times of the subtitle before, if that moves.
pub fn of_start(
  it: Subtitle,
  start: Frame,
  previous: read Subtitle?,
  moved: Span?,
  rules: Rules,
) -> Int {
  own = if start_backs_away(it.span.start, start, rules) { backing_away } else { 0 }
  (from, to) = (previous?.span.end else return own, moved?.end else return own)
  is_backing = end_backs_away(from, to, rules) or opens(start - from, start - to, rules)
  if is_backing { own + neighbor_backing_away } else { own }
}

pub fn of_end(it: Subtitle, end: Frame, next: read Subtitle?, moved: Span?, rules: Rules) -> Int {
  own = if end_backs_away(it.span.end, end, rules) { backing_away } else { 0 }
  from = next?.span.start else return own
  to = moved?.start else from
  if opens(from - it.span.end, to - end, rules) {
    own + backing_away
  } else if start_backs_away(from, to, rules) or opens(from - end, to - end, rules) {
    own + neighbor_backing_away
  } else if to < from and flickers(from - it.span.end, rules) {
    own + bringing_forward
  } else {
    own
  }
}

// Whether it opens a flicker into a pause by taking its end off a cut.
pub fn leaves_cut(it: Subtitle, end: Frame, next: read Subtitle?, rules: Rules) -> Bool {
  start = next?.span.start else return false
  opens(start - it.span.end, start - end, rules)
    and ends_on_cut(it.span.end, rules)
    and not ends_on_cut(end, rules)
}

fn start_backs_away(from: Frame, to: Frame, rules: Rules) -> Bool {
  to != from and is_just_after_cut(from, rules) and not rules.cuts.has(to)
}

fn end_backs_away(from: Frame, to: Frame, rules: Rules) -> Bool {
  to != from and is_just_before_cut(from, rules) and not ends_on_cut(to, rules)
}

// Whether a blank that flickers becomes a pause.
fn opens(from: Int, to: Int, rules: Rules) -> Bool {
  flickers(from, rules) and to >= rules.limits.shortest_pause
}
