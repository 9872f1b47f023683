// Reads what the editor has pasted, and tells her what was made of it.
import ../text/subtitle { Subtitle }
import ../text/subtitle_file { SubtitleFile }
import ../time/cuts
import ../time/frames { Frame, Rate }
import ../time/timecode
import ./fields { Remark, Remedy }

// `value` is none if the text can't be used.
pub data Pasted<T> { value: T?, remark: Remark }

pub fn read_subtitles(text: Str, rate: Rate) -> Pasted<SubtitleFile> {
  if text.is_blank() {
    return Pasted {
      value: none,
      remark: :hint("SubRip (.srt) or WebVTT (.vtt). Paste it, or drop a file."),
    }
  }

  file = subtitle_file.read(text, rate) catch problem {
    return Pasted { value: none, remark: :refused("Line {problem.line_number}: {problem.reason}") }
  }

  last = file.subtitles.last()
    else return Pasted { value: none, remark: :refused("There are no subtitles in this.") }
  count = file.subtitles.size.with_noun("subtitle", "subtitles")
  summary = "{count}, {between(file.subtitles[0].span.start, last.span.end, rate)}"
  Pasted { value: file, remark: :understood(summary) }
}

pub fn read_cuts(text: Str, rate: Rate, subtitles: [Subtitle]) -> Pasted<List<Frame>> {
  frames = cuts.read(text, rate) catch problem {
    reason = "Line {problem.line_number}: “{problem.text}” isn't a time at {rate.label} fps."
    return Pasted { value: none, remark: :refused(reason) }
  }

  last = frames.last() else return Pasted {
    value: frames,
    remark: :hint("Timecodes or seconds, one to a line. Optional."),
  }

  summary = "{frames.size.with_noun("cut", "cuts")}, {between(frames[0], last, rate)}"
  Pasted { value: frames, remark: compare(text, frames, subtitles, rate, summary) }
}

// Says whether the cuts seem to belong with the subtitles.
fn compare(text: Str, frames: [Frame], subtitles: [Subtitle], rate: Rate, summary: Str) -> Remark {
  last = subtitles.last()?.span else return :understood(summary)
  first = subtitles[0].span
  hours = cuts.hours_to_add(frames, first.start, last.start, rate)
  remedy: Remedy? = if hours is some(more) and cuts.moved_by(more, text) is some(moved) {
    Remedy { label: "Line up the hours", text: moved }
  } else {
    none
  }

  if not frames.any(cut => first.start <= cut <= last.end) {
    :doubtful(words: "{summary} None falls among the subtitles.", remedy: remedy)
  } else if hours is not none {
    :doubtful(words: "{summary} They seem to count from another hour.", remedy: remedy)
  } else {
    :understood(summary)
  }
}

fn between(first: Frame, last: Frame, rate: Rate) -> Text {
  "from {timecode.write(first, rate)} to {timecode.write(last, rate)}."
}
