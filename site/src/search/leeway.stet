// How far a subtitle's start and end may go, while it still belongs with its speech. That bounds
// the subtitle under repair and its lenders alike.
import ../rules/limits { Rules }
import ../text/subtitle { Subtitle }
import ../time/frames { Frame, last_frame }

pub data Leeway {
  earliest_start: Frame,
  latest_start: Frame,
  earliest_end: Frame,
  latest_end: Frame,
}

pub fn Leeway.of(it: Subtitle, rules: Rules) -> Leeway {
  (drift, lingering) = (rules.limits.drift, rules.lingering_frames())
  Leeway {
    earliest_start: min(max(it.spoken.start - drift, 0), it.span.start),
    latest_start: max(min(it.spoken.start + drift, last_frame), it.span.start),
    earliest_end: min(max(it.spoken.end - drift, 0), it.span.end),
    latest_end: max(min(it.spoken.end + lingering, last_frame), it.span.end),
  }
}
