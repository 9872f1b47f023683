// Says what's wrong with a subtitle, in the editor's terms.
import ../rules/faults { Fault, Finding, hangs_over, missed_frames }
import ../rules/limits { Rules, Speed }
import ../text/subtitle { Subtitle }
import ../time/timecode

table name(fault: Fault) -> Str {
  :too_fast   => "Too fast"
  :long_line  => "Long line"
  :many_lines => "Too many lines"
  :too_brief  => "Too brief"
  :too_long   => "Stays too long"
  :hanging    => "Hangs over a cut"
  :crowding   => "No gap"
  :after_cut  => "Starts just after a cut"
  :before_cut => "Ends just before a cut"
  :flicker    => "Flickers"
}

// Crowding by more than the whole gap is an overlap.
pub fn headline(finding: Finding, rules: Rules) -> Str {
  is_overlap = finding.fault == :crowding and finding.excess > rules.limits.gap
  if is_overlap { "Overlap" } else { name(finding.fault) }
}

pub fn detail(finding: Finding, episode: [Subtitle], index: Size, rules: Rules) -> Text {
  (it, limits) = (episode[index], rules.limits)
  match finding.fault {
    :too_fast => "{speed_of(it, rules)} characters a second, against a limit of {speed_limit(rules)}. It needs {frames(finding.excess, "more ")}."
    :long_line =>
      "A line has {it.longest_line()} characters, against a limit of {limits.line_length}."
    :many_lines => "It has {it.lines.size} lines, against a limit of {limits.line_count}."
    :too_brief =>
      "It shows for {frames(it.span.duration())}, and has to show for {limits.shortest_frames}."
    :too_long => "It shows for {frames(finding.excess)} more than the limit of {limits.longest_seconds} seconds."
    :hanging => hanging(it, rules)
    :crowding => crowding(limits.gap - finding.excess, limits.gap)
    :after_cut => {
      missed = missed_frames(episode, index, :after_cut, rules)
      "It starts {frames(missed.duration())} after the cut at {timecode.write(missed.start, rules.rate)}, and has to start on it or at least {limits.near_cut} after."
    }
    :before_cut => {
      missed = missed_frames(episode, index, :before_cut, rules)
      "It ends {frames(missed.duration())} before the cut at {timecode.write(missed.end, rules.rate)}, and has to end on it or at least {limits.near_cut} before."
    }
    :flicker => {
      missed = missed_frames(episode, index, :flicker, rules)
      "It leaves {frames(missed.duration())} before the next subtitle, and has to leave {limits.gap} or at least {limits.shortest_pause}."
    }
  }
}

fn hanging(it: Subtitle, rules: Rules) -> Text {
  sentences = rules.cuts
    .filter(cut => hangs_over(it.span, cut, rules.limits.cut_clearance))
    .map(cut => {
      (before, after) = (cut - it.span.start, it.span.end - cut)
      where_it_is = if before <= after {
        "starts {frames(before)} before"
      } else {
        "ends {frames(after)} after"
      }

      "It {where_it_is} the cut at {timecode.write(cut, rules.rate)}."
    })

  sentences.join(" ")
}

fn crowding(gap: Int, least: Int) -> Text {
  if gap < 0 {
    "It runs {frames(-gap)} into the next subtitle."
  } else {
    "It leaves {frames(gap)} before the next subtitle, and has to leave {least}."
  }
}

pub fn frames(count: Int, adjective: Str = "") -> Text {
  count.with_noun("{adjective}frame", "{adjective}frames")
}

pub fn speed_of(it: Subtitle, rules: Rules) -> Speed {
  rules.speed(it.characters(), it.span.duration())
}

pub fn speed_limit(rules: Rules) -> Text { "{rules.limits.reading_speed}".without_trailing_zeros() }
