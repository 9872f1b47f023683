// Says in one sentence why the times that the editor has typed can't be used.
import ../rules/faults { Fault, missed_frames }
import ../rules/limits { Rules }
import ../rules/typed { Mistake, Objection }
import ../text/subtitle { Subtitle }
import ../time/frames as time { Rate, Span }
import ../time/timecode
import ./faults_in_words { frames, speed_limit, speed_of }

pub fn mistake(it: Mistake, rate: Rate) -> Text {
  match it {
    :blank(field) => "{field.label} needs a time."
    :not_a_time(field) => "{field.label} isn't a time at {rate.label} fps."
    :backward => "End has to be after Start."
  }
}

// `span` is the times that she has typed for the subtitle at `index`.
pub fn objection(
  why: Objection,
  span: Span,
  episode: [Subtitle],
  index: Size,
  rules: Rules,
) -> Text {
  (new, limits, rate) = (episode[index].retimed(span), rules.limits, rules.rate)
  match why {
    :waived => "It's waived, so it has to stay as it is."
    :elsewhere => "It has to keep some of its present time, to stay with its speech."
    :passes_next => "It would start after #{index + 2}, and the subtitles have to stay in order."
    :crowds(neighbor) => {
      (blank, place) = gap_to(neighbor, span, episode, index, rate)
      if blank < 0 {
        "It would overlap {place}."
      } else {
        "It would leave {frames(blank)} {side(neighbor, index)} {place}, and has to leave {limits.gap}."
      }
    }
    :outlasted(neighbor) => "It can't stay any longer, since #{neighbor + 1} is still showing."
    :crosses(cut) => "It would cross the cut at {timecode.write(cut, rate)}."
    :hangs(cut) => "It would hang over the cut at {timecode.write(cut, rate)}, and has to show for {frames(limits.cut_clearance)} on each side."
    :drifts(most) => "It has to start within {frames(most)} of its speech, which starts at {timecode.write(new.spoken.start, rate)}."
    :lingers(latest) =>
      "It would stay too long after its speech, and has to end by {timecode.write(latest, rate)}."
    :cut_short(earliest) => "It would go too long before its speech ends, and has to stay until {timecode.write(earliest, rate)}."
    :after_cut => {
      missed = missed_frames([new], 0, :after_cut, rules)
      "It would start {frames(missed.duration())} after the cut at {timecode.write(missed.start, rate)}, and has to start on it or at least {limits.near_cut} after."
    }
    :before_cut => {
      missed = missed_frames([new], 0, :before_cut, rules)
      "It would end {frames(missed.duration())} before the cut at {timecode.write(missed.end, rate)}, and has to end on it or at least {limits.near_cut} before."
    }
    :flickers(neighbor) => {
      (blank, _) = gap_to(neighbor, span, episode, index, rate)
      "It would leave a flicker of {frames(blank)} {side(neighbor, index)} #{neighbor + 1}, and has to leave {limits.gap} or at least {limits.shortest_pause}."
    }
    :gains(fault) => new_fault(fault, new, rules)
  }
}

fn side(neighbor: Size, index: Size) -> Str {
  if neighbor < index { "after" } else { "before" }
}

// The blank frames between her times and a neighbor, and the neighbor's number and nearer edge.
fn gap_to(neighbor: Size, span: Span, episode: [Subtitle], index: Size, rate: Rate) -> (Int, Text) {
  other = episode[neighbor].span
  if neighbor < index {
    (span.start - other.end, "#{neighbor + 1}, which ends at {timecode.write(other.end, rate)}")
  } else {
    (other.start - span.end, "#{neighbor + 1}, which starts at {timecode.write(other.start, rate)}")
  }
}

fn new_fault(fault: Fault, new: Subtitle, rules: Rules) -> Text {
  match fault {
    :too_fast => "It would become too fast, at {speed_of(new, rules)} characters a second against a limit of {speed_limit(rules)}."
    :too_brief => "It would show for {frames(new.span.duration())}, and has to show for {rules.limits.shortest_frames}."
    :too_long => "It would show for more than the limit of {rules.limits.longest_seconds} seconds."
    else => panic("other faults don't come of new times, or have an objection of their own")
  }
}
