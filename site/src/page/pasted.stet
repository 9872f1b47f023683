// Reads what the editor has pasted, and tells her what was made of it.
import ../text/subtitle { Subtitle }
import ../text/subtitle_file { SubtitleFile }
import ../time/cuts
import ../time/frames { Frame, Rate }
import ../time/timecode
import ./fields { Reading }

// `value` is none if the text can't be used.
pub data Pasted<T> { value: T?, reading: Reading }

pub fn read_subtitles(text: Str, rate: Rate) -> Pasted<SubtitleFile> {
  if text.is_blank() {
    return Pasted {
      value: none,
      reading: :hint("SubRip (.srt) or WebVTT (.vtt). Paste it, or drop a file."),
    }
  }

  file = subtitle_file.read(text, rate) catch problem {
    return Pasted { value: none, reading: :refused("Line {problem.line_number}: {problem.reason}") }
  }

  last = file.subtitles.last()
    else return Pasted { value: none, reading: :refused("There are no subtitles in this.") }
  count = file.subtitles.size.with_noun("subtitle", "subtitles")
  summary = "{count}, {between(file.subtitles[0].span.start, last.span.end, rate)}"
  Pasted { value: file, reading: :understood(summary) }
}

pub fn read_cuts(text: Str, rate: Rate, subtitles: [Subtitle]) -> Pasted<List<Frame>> {
  frames = cuts.read(text, rate) catch problem {
    reason = "Line {problem.line_number}: “{problem.text}” isn't a time at {rate.label} fps."
    return Pasted { value: none, reading: :refused(reason) }
  }

  last = frames.last() else return Pasted {
    value: frames,
    reading: :hint("Timecodes or seconds, one to a line. Optional."),
  }

  summary = "{frames.size.with_noun("cut", "cuts")}, {between(frames[0], last, rate)}"

  reading: Reading = if are_apart(frames, subtitles) {
    :doubtful(
      words: "{summary} None falls among the subtitles.",
      remedy: lined_up(text, rate, subtitles),
    )
  } else {
    :understood(summary)
  }

  Pasted { value: frames, reading }
}

fn are_apart(frames: [Frame], subtitles: [Subtitle]) -> Bool {
  last = subtitles.last() else return false
  not frames.any(cut => subtitles[0].span.start <= cut <= last.span.end)
}

// The same cuts, counted from the hour in which the subtitles start, if that brings them together.
fn lined_up(text: Str, rate: Rate, subtitles: [Subtitle]) -> Text? {
  hour = try timecode.write(subtitles[0].span.start, rate).cut(':').0.to_int()
  moved = try cuts.starting_in_hour(text, hour)
  frames = cuts.read(moved, rate) catch _ { return none }
  if are_apart(frames, subtitles) { none } else { moved }
}

fn between(first: Frame, last: Frame, rate: Rate) -> Text {
  "from {timecode.write(first, rate)} to {timecode.write(last, rate)}."
}
