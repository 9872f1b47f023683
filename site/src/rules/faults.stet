// The ways in which a subtitle can break the broadcaster's limits.
import json { Json }
import ../text/subtitle { Subtitle }
import ../time/frames { Frame, Span }
import ./limits { Rules }

// Crowding is an overlap or too small a gap. It's counted against the earlier subtitle of the two.
pub type Fault = too_fast | long_line | many_lines | too_brief | too_long | on_cut | crowding
pub Fault is Json

// A fault that a subtitle has, and how far it's over the limit, in frames, characters or lines.
pub data Finding { fault: Fault, excess: Int }
pub Finding is Json

// The editor's acceptance of a subtitle's faults, as they were at the time.
pub data Waiver { reason: Text, findings: List<Finding> }
pub Waiver is Json

// A waiver doesn't stretch to a fault that's new or worse, as after the limits are tightened.
pub fn Waiver.covers(self, now: [Finding]) -> Bool {
  now.all(it => @findings.any(waived => waived.fault == it.fault and it.excess <= waived.excess))
}

pub fn findings(subtitles: [Subtitle], index: Int, rules: Rules) -> List<Finding> {
  Fault.all
    .map(fault => Finding { fault, excess: excess_at(subtitles, index, fault, rules) })
    .filter(finding => finding.excess > 0)
}

pub fn excess_at(subtitles: [Subtitle], index: Int, fault: Fault, rules: Rules) -> Int {
  claim if fault == :crowding {
    (result > 0)
      == (subtitles.get(index + 1) is some(next)
        and next.span.start - subtitles[index].span.end < rules.limits.gap)
  } else {
    result == own_excess(subtitles[index], fault, rules)
  }

  if fault == :crowding and index + 1 < subtitles.size {
    max(subtitles[index].span.end + rules.limits.gap - subtitles[index + 1].span.start, 0)
  } else {
    own_excess(subtitles[index], fault, rules)
  }
}

// How far a subtitle is over a limit when it's taken by itself, or 0 if it's within it.
pub fn own_excess(it: Subtitle, fault: Fault, rules: Rules) -> Int {
  // A subtitle is too fast just when its characters a second are over the limit.
  claim if fault == :too_fast {
    (result > 0)
      == (it.characters() * 10 * rules.rate.frames
        > rules.limits.reading_speed.units * it.span.duration() * rules.rate.seconds)
  }

  claim if fault == :long_line {
    (result > 0) == any line in it.lines { line.length() > rules.limits.line_length }
  }

  claim if fault == :many_lines { (result > 0) == (it.lines.size > rules.limits.line_count) }
  claim if fault == :too_brief {
    (result > 0) == (it.span.end - it.span.start < rules.limits.shortest_frames)
  }

  claim if fault == :too_long {
    (result > 0)
      == ((it.span.end - it.span.start) * rules.rate.seconds
        > rules.limits.longest_seconds * rules.rate.frames)
  }

  claim if fault == :on_cut {
    (result > 0) == any cut in rules.cuts {
      0 < min(cut - it.span.start, it.span.end - cut) < rules.limits.cut_clearance
    }
  }

  over = match fault {
    :too_fast => rules.frames_to_read(it.characters()) - it.span.duration()
    :long_line => it.longest_line() - rules.limits.line_length
    :many_lines => it.lines.size - rules.limits.line_count
    :too_brief => rules.limits.shortest_frames - it.span.duration()
    :too_long => it.span.duration() - rules.longest_frames()
    :on_cut => rules.cuts.sum(cut => frames_lacking(it.span, cut, rules.limits.cut_clearance))
    :crowding => 0
  }

  max(over, 0)
}

// A subtitle that shows only briefly on one side of a cut makes the viewer read it again.
pub fn hangs_over(span: Span, cut: Int, clearance: Int) -> Bool {
  claim result
    == (span.start < cut < span.end
      and (cut < span.start + clearance or span.end < cut + clearance))

  span.crosses(cut) and min(cut - span.start, span.end - cut) < clearance
}

// How many more frames a subtitle needs, on the two sides together, to cross a cut cleanly.
fn frames_lacking(span: Span, cut: Frame, clearance: Int) -> Int {
  if not span.crosses(cut) { return 0 }
  max(clearance - (cut - span.start), 0) + max(clearance - (span.end - cut), 0)
}

// Whether new times are no worse for a cut than the old ones. They can't cross it afresh, or take a
// frame from a side that's then short of its clearance.
pub fn spares_cut(new: Span, was: Span, cut: Frame, clearance: Int) -> Bool {
  not new.crosses(cut)
    or was.crosses(cut)
      and new.start <= max(was.start, cut - clearance)
      and new.end >= min(was.end, cut + clearance)
}
