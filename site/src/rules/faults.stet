// The ways in which a subtitle can break the broadcaster's limits.
import json { Json }
import ../text/subtitle { Subtitle }
import ../time/frames { Frame, Span }
import ./limits { Rules }

// Crowding is an overlap or too small a gap. Like a flicker, it's counted against the earlier
// subtitle of the two.
pub type Fault =
  | too_fast
  | long_line
  | many_lines
  | too_brief
  | too_long
  | hanging
  | crowding
  | after_cut
  | before_cut
  | flicker

// Saved waivers know a hang over a cut by its old name.
pub Fault is Json { hanging as "on_cut" }

// These just miss a cut or the next subtitle, and are no worse at one distance than at another.
pub const near_misses: List<Fault> = [:after_cut, :before_cut, :flicker]

// A fault that a subtitle has, and how far it's over the limit, in frames, characters or lines.
// For a near miss, that's always 1.
pub data Finding { fault: Fault, excess: Int }
pub Finding is Json

// The frames that a subtitle lacks before the cuts that it crosses, and those that it lacks after.
pub data Hang { at_start: Int, at_end: Int }
pub Hang is Json

// The editor's acceptance of a subtitle's faults, as they were at the time. One that an earlier
// version saved has no `hang`, and goes by its findings alone.
pub data Waiver { reason: Text, findings: List<Finding>, hang: Hang? = none }
pub Waiver is Json

// A waiver doesn't stretch to a fault that's new or worse, as after the limits are tightened.
pub fn Waiver.covers(self, now: [Finding], hang: Hang) -> Bool {
  if @hang is some(was) and (hang.at_start > was.at_start or hang.at_end > was.at_end) {
    return false
  }

  now.all(it => @findings.any(waived => waived.fault == it.fault and it.excess <= waived.excess))
}

// Whether the subtitle is on the list of waived ones: it has faults, and a waiver that covers them.
pub fn is_listed_as_waived(subtitles: [Subtitle], index: Size, rules: Rules) -> Bool {
  claim result
    == (is_covered_by_waiver(subtitles, index, rules)
      and any fault: Fault { excess_at(subtitles, index, fault, rules) > 0 })

  it = subtitles[index]
  waiver = it.waiver else return false
  found = findings(subtitles, index, rules)
  not found.is_empty() and waiver.covers(found, hang_of(it.span, rules))
}

// The editor accepted each of this subtitle's faults when that was at least as bad as it is now.
// A hang at one end can't be set against one that has gone from the other. This also holds once
// every fault has gone, when the subtitle is no longer listed as waived.
pub spec fn is_covered_by_waiver(episode: [Subtitle], index: Size, rules: Rules) -> Bool {
  spec hang = hang_of(episode[index].span, rules)
  episode[index].waiver is some(given)
    and (if given.hang is some(then) {
      hang.at_start <= then.at_start and hang.at_end <= then.at_end
    })
    and every fault: Fault {
      spec excess = excess_at(episode, index, fault, rules)
      excess == 0 or any then in given.findings { then.fault == fault and then.excess >= excess }
    }
}

pub fn findings(subtitles: [Subtitle], index: Int, rules: Rules) -> List<Finding> {
  Fault.all
    .map(fault => Finding { fault, excess: excess_at(subtitles, index, fault, rules) })
    .filter(finding => finding.excess > 0)
}

pub fn has_near_miss(subtitles: [Subtitle], index: Int, rules: Rules) -> Bool {
  near_misses.any(fault => excess_at(subtitles, index, fault, rules) > 0)
}

pub fn excess_at(subtitles: [Subtitle], index: Int, fault: Fault, rules: Rules) -> Int {
  claim if fault is not :crowding | :flicker {
    result == own_excess(subtitles[index], fault, rules)
  } else if subtitles.get(index + 1) is some(next) {
    spec blank = next.span.start - subtitles[index].span.end
    if fault == :crowding {
      is_shortfall(result, blank, rules.limits.gap)
    } else {
      result == if rules.limits.gap < blank < rules.limits.shortest_pause { 1 } else { 0 }
    }
  } else {
    result == 0
  }

  it = subtitles[index]
  next = subtitles.get(index + 1) else return own_excess(it, fault, rules)
  match fault {
    :crowding => max(it.span.end + rules.limits.gap - next.span.start, 0)
    :flicker => if flickers(next.span.start - it.span.end, rules) { 1 } else { 0 }
    else => own_excess(it, fault, rules)
  }
}

// `excess` is the least that has to be added to `has`, for that to reach `needs`.
spec fn is_shortfall(excess: Int, has: Int, needs: Int) -> Bool {
  excess >= 0 and has + excess >= needs and (excess == 0 or has + excess - 1 < needs)
}

pub spec fn can_be_read(it: Subtitle, frames: Int, rules: Rules) -> Bool {
  it.characters() * 10 * rules.rate.frames
    <= rules.limits.reading_speed.units * frames * rules.rate.seconds
}

spec fn is_within_longest(frames: Int, rules: Rules) -> Bool {
  frames * rules.rate.seconds <= rules.limits.longest_seconds * rules.rate.frames
}

// How far a subtitle is over a limit when it's taken by itself, or 0 if it's within it. "No worse"
// goes by this, for neighbors and for waivers, so each claim says that it's just enough to clear
// the fault.
pub fn own_excess(it: Subtitle, fault: Fault, rules: Rules) -> Int {
  spec limits = rules.limits
  spec frames = it.span.end - it.span.start
  claim result >= 0
  claim if fault == :too_fast {
    can_be_read(it, frames + result, rules)
      and (result == 0 or not can_be_read(it, frames + result - 1, rules))
  }

  claim if fault == :long_line {
    (every line in it.lines { line.length() - result <= limits.line_length })
      and (result == 0 or any line in it.lines { line.length() - result == limits.line_length })
  }

  claim if fault == :many_lines { is_shortfall(result, limits.line_count, it.lines.size) }
  claim if fault == :too_brief { is_shortfall(result, frames, limits.shortest_frames) }
  claim if fault == :too_long {
    is_within_longest(frames - result, rules)
      and (result == 0 or not is_within_longest(frames - result + 1, rules))
  }

  // This one adds up several cuts, and its size is only tested.
  claim if fault == :hanging {
    (result > 0) == any cut in rules.cuts {
      0 < min(cut - it.span.start, it.span.end - cut) < limits.cut_clearance
    }
  }

  claim if fault == :after_cut {
    result == if is_just_after_cut_spec(it.span.start, rules) { 1 } else { 0 }
  }

  claim if fault == :before_cut {
    result == if is_just_before_cut_spec(it.span.end, rules) { 1 } else { 0 }
  }

  over = match fault {
    :too_fast => rules.frames_to_read(it.characters()) - it.span.duration()
    :long_line => it.longest_line() - rules.limits.line_length
    :many_lines => it.lines.size - rules.limits.line_count
    :too_brief => rules.limits.shortest_frames - it.span.duration()
    :too_long => it.span.duration() - rules.longest_frames()
    :hanging => rules.cuts.sum(cut => frames_lacking(it.span, cut, rules.limits.cut_clearance))
    :after_cut => if is_just_after_cut(it.span.start, rules) { 1 } else { 0 }
    :before_cut => if is_just_before_cut(it.span.end, rules) { 1 } else { 0 }
    :crowding | :flicker => 0
  }

  max(over, 0)
}

// A subtitle that comes up a few frames after a cut makes the picture seem to jump twice.
pub fn is_just_after_cut(start: Frame, rules: Rules) -> Bool {
  near = rules.limits.near_cut
  near > 0 and rules.cuts.any(cut => 0 < start - cut < near) and not rules.cuts.has(start)
}

// The claims say the same in words of their own, so that a slip in the code can't change them too.
pub spec fn is_just_after_cut_spec(start: Frame, rules: Rules) -> Bool {
  (any cut in rules.cuts { cut + 1 <= start and start < cut + rules.limits.near_cut })
    and every cut in rules.cuts { start != cut }
}

pub fn is_just_before_cut(end: Frame, rules: Rules) -> Bool {
  near = rules.limits.near_cut
  near > 0 and rules.cuts.any(cut => 0 < cut - end < near) and not ends_on_cut(end, rules)
}

pub spec fn is_just_before_cut_spec(end: Frame, rules: Rules) -> Bool {
  (any cut in rules.cuts {
    end + rules.limits.gap < cut and cut < end + rules.limits.near_cut
  }) and every cut in rules.cuts { cut < end or end + rules.limits.gap < cut }
}

// It may leave room for the gap before a subtitle that starts on the cut.
pub fn ends_on_cut(end: Frame, rules: Rules) -> Bool {
  rules.cuts.any(cut => 0 <= cut - end <= rules.limits.gap)
}

// Whether this many blank frames between two subtitles make them blink.
pub fn flickers(blank: Int, rules: Rules) -> Bool {
  rules.limits.gap < blank < rules.limits.shortest_pause
}

// The frames by which a subtitle that has this near miss is off the nearest cut, or the next
// subtitle.
pub fn missed_frames(subtitles: [Subtitle], index: Int, fault: Fault, rules: Rules) -> Span {
  span = subtitles[index].span
  match fault {
    :after_cut => {
      cut = rules.cuts.filter(it => it < span.start).max() else panic("it follows a cut")
      Span { start: cut, end: span.start }
    }
    :before_cut => {
      cut = rules.cuts.filter(it => it > span.end).min() else panic("a cut follows it")
      Span { start: span.end, end: cut }
    }
    :flicker => Span { start: span.end, end: subtitles[index + 1].span.start }
    else => panic("it isn't a near miss")
  }
}

// A subtitle that shows only briefly on one side of a cut makes the viewer read it again.
pub fn hangs_over(span: Span, cut: Int, clearance: Int) -> Bool {
  claim result
    == (span.start < cut < span.end
      and (cut < span.start + clearance or span.end < cut + clearance))

  span.crosses(cut) and min(cut - span.start, span.end - cut) < clearance
}

// How many more frames a subtitle needs, on the two sides together, to cross a cut cleanly.
fn frames_lacking(span: Span, cut: Frame, clearance: Int) -> Int {
  lacks = hang_at(span, cut, clearance)
  lacks.at_start + lacks.at_end
}

fn hang_at(span: Span, cut: Frame, clearance: Int) -> Hang {
  if not span.crosses(cut) { return Hang { at_start: 0, at_end: 0 } }
  Hang {
    at_start: max(clearance - (cut - span.start), 0),
    at_end: max(clearance - (span.end - cut), 0),
  }
}

pub fn hang_of(span: Span, rules: Rules) -> Hang {
  clearance = rules.limits.cut_clearance
  Hang {
    at_start: rules.cuts.sum(cut => hang_at(span, cut, clearance).at_start),
    at_end: rules.cuts.sum(cut => hang_at(span, cut, clearance).at_end),
  }
}

// Whether new times are no worse for a cut than the old ones. They can't cross it afresh, or take a
// frame from a side that's then short of its clearance.
pub fn spares_cut(new: Span, was: Span, cut: Frame, clearance: Int) -> Bool {
  not new.crosses(cut)
    or was.crosses(cut)
      and new.start <= max(was.start, cut - clearance)
      and new.end >= min(was.end, cut + clearance)
}
