// Reads and writes SubRip (.srt) and WebVTT (.vtt) files.
import json { Json }
import ../time/frames { Rate, Span }
import ../time/timecode
import ./codes
import ./markup
import ./speakers { Dialogue }
import ./subtitle { Position, Subtitle }

// A WebVTT file's header is all that comes before its first subtitle, and may hold its styles.
pub type Format = subrip | webvtt(header: Text)
pub Format is Json

pub data SubtitleFile { format: Format, subtitles: List<Subtitle> }

pub data Unreadable { line_number: Int, reason: Text }

// Lines that have no blank one between them, and that hold at most one subtitle.
data Block { line_number: Int, lines: List<Str> }

pub fn Format.extension(self) -> Str {
  if self is :subrip { "srt" } else { "vtt" }
}

// Reads the subtitles in order of time, on their nearest frames. Text that belongs to no subtitle
// is refused, since to skip it could lose someone's words.
pub fn read(text: Str, rate: Rate) -> SubtitleFile {
  source = text.trim_prefix("\u{feff}").replace("\r\n", "\n").replace("\r", "\n")
  is_webvtt = source.trim_start().starts_with("WEBVTT")
  var header = List<Text>(), subtitles = List<Subtitle>()
  for block in blocks(source) {
    first_word = block.lines[0].cut_in(ascii_set(" \t")).0
    if block.lines.any(is_timing) {
      subtitles.push(read_subtitle(block, rate, is_webvtt))
    } else if is_webvtt and ["WEBVTT", "STYLE", "REGION", "NOTE"].has(first_word) {
      if subtitles.is_empty() { header.push(block.lines.map(line => Text(line)).join("\n")) }
    } else {
      fail Unreadable { line_number: block.line_number, reason: "This text has no times above it." }
    }
  }

  subtitles.retain(it => not it.lines.is_empty())
  subtitles.sort_by(it => it.span.start)
  var dialogue = Dialogue {}
  for edit it in subtitles { dialogue.assign_speakers(edit it.lines) }
  format: Format = if not is_webvtt {
    :subrip
  } else {
    :webvtt(if header.is_empty() { "WEBVTT" } else { header.join("\n\n") })
  }

  SubtitleFile { format, subtitles }
}

pub fn is_timing(line: Str) -> Bool { line.contains("-->") }

// A subtitle also starts a block where the blank line before it has been lost.
fn blocks(source: Str) -> List<Block> {
  lines = source.lines().map(line => line.trim())
  var found = List<Block>(), is_open = false, has_times = false
  for index, line in lines {
    if line.is_empty() {
      is_open = false
      continue
    }

    is_number = is_whole_number(line) and lines.get(index + 1) is some(next) and is_timing(next)
    if is_open and has_times and is_number and not is_next_number(line, found[found.size - 1]) {
      reason =
        "“{line}” may be words or a subtitle's number. Add a blank line between the two subtitles."
      fail Unreadable { line_number: index + 1, reason }
    }

    if not is_open or has_times and (is_number or is_timing(line)) {
      found.push(Block { line_number: index + 1, lines: [] })
      (is_open, has_times) = (true, false)
    }

    found[found.size - 1].lines.push(line)
    has_times = has_times or is_timing(line)
  }

  found
}

fn is_whole_number(line: Str) -> Bool {
  digits = line.trim_start_chars(ascii_set("+-"))
  not digits.is_empty() and digits.bytes.all(byte => byte.is_digit())
}

// Any other number may be the last line of that subtitle, as a year could be.
fn is_next_number(line: Str, last: Block) -> Bool {
  line.parse_digits(10) is some(number) and last.lines[0].to_int() == number - 1
}

fn read_subtitle(block: Block, rate: Rate, is_webvtt: Bool) -> Subtitle {
  at = block.lines.find_where(is_timing) else panic("the block has no times")

  // One line may come before the times. In SubRip that's a number, and in WebVTT any name.
  is_named = at == 1 and (is_webvtt or block.lines[0].to_int() is not none)
  if at > 0 and not is_named {
    fail Unreadable { line_number: block.line_number, reason: "This text has no times above it." }
  }

  (span, settings) = read_timing(block.lines[at], block.line_number + at, rate)
  text = block.lines[at + 1..].map(line => Text(line)).join("\n")
  parts = codes.separate(text)
  position = Position { code: parts.position, settings }
  Subtitle { span, spoken: span, lines: markup.read(parts.text), position }
}

fn read_timing(line: Str, line_number: Int, rate: Rate) -> (Span, Text) {
  (before, after) = line.cut_text("-->")
  (end_text, settings) = (after else "").trim().cut_in(ascii_set(" \t"))
  start = read_time(before.trim(), line_number, rate)
  end = read_time(end_text, line_number, rate)
  if end < start {
    fail Unreadable { line_number, reason: "This subtitle ends before it starts." }
  }

  if (settings else "").words().list().first_where(it => not is_setting(it)) is some(word) {
    reason = "“{word}” comes after the times. A subtitle's words go on the line below them."
    fail Unreadable { line_number, reason }
  }

  // One that's shorter than a frame is given one, and turns up in the queue as too brief.
  (Span { start, end: max(end, start + 1) }, (settings else "").trim())
}

// Whether it's like "line:0" or "X1:40".
fn is_setting(word: Str) -> Bool {
  word[0] is 'a'..='z' | 'A'..='Z' and word.cut(':').1 is some(value) and not value.is_empty()
}

fn read_time(text: Str, line_number: Int, rate: Rate) -> frames.Frame {
  timecode.read(text, rate)
    else fail Unreadable { line_number, reason: "“{text}” isn't a time at {rate.label} fps." }
}

pub fn write(subtitles: [Subtitle], format: Format, rate: Rate) -> Text {
  var parts = List<Text>()
  if format is :webvtt(header) { parts.push(header + "\n") }
  for index, it in subtitles {
    number = if format is :subrip { "{index + 1}\n" } else { "" }
    parts.push(number + write_subtitle(it, format, rate))
  }

  parts.join("\n")
}

// A player of WebVTT takes any "<" for the start of a tag, and SubRip has no escapes.
fn write_subtitle(it: Subtitle, format: Format, rate: Rate) -> Text {
  (decimal_mark, less_than) = if format is :subrip { (",", "<") } else { (".", "&lt;") }
  start = timecode.write_clock(it.span.start, rate, decimal_mark)
  end = timecode.write_clock(it.span.end, rate, decimal_mark)
  timing = "{start} --> {end} {it.position.settings}"
  "{timing.trim_end()}\n{it.position.code}{markup.write(it.lines, less_than: less_than)}\n"
}
