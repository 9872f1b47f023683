// Times as people and files write them: timecodes such as 00:01:02:12, and clock times such as
// 00:01:02,480.
import ./frames { Frame, Milliseconds, Rate, Span }

// Drop-frame timecode keeps up with the clock by skipping the numbers 00 and 01 at the start of
// each minute, except for every tenth minute.
const frames_in_short_minute = 60 * 30 - 2
const frames_in_ten_minutes = 10 * frames_in_short_minute + 2

// Writes a frame as hours, minutes, seconds and frames.
pub fn write(frame: Frame, rate: Rate) -> Text {
  is_drop_frame = rate == :ntsc_drop
  count = if is_drop_frame { frame + numbers_skipped_before(frame) } else { frame }
  separator = if is_drop_frame { ";" } else { ":" }
  "{clock_face(count / rate.nominal)}{separator}{(count % rate.nominal).zero_pad(2)}"
}

pub fn write_span(span: Span, rate: Rate) -> Text {
  "{write(span.start, rate)} → {write(span.end, rate)}"
}

// Writes a frame as a subtitle file does, with `mark` before the milliseconds.
pub fn write_clock(frame: Frame, rate: Rate, mark: Str) -> Text {
  ms = rate.milliseconds(frame)
  "{clock_face(ms / 1000)}{mark}{(ms % 1000).zero_pad(3)}"
}

fn clock_face(seconds: Int) -> Text {
  [seconds / 3600, seconds / 60 % 60, seconds % 60].map(part => part.zero_pad(2)).join(":")
}

fn numbers_skipped_before(frame: Frame) -> Int {
  short_minutes = max(frame % frames_in_ten_minutes - 2, 0) / frames_in_short_minute
  2 * (9 * (frame / frames_in_ten_minutes) + short_minutes)
}

// Reads a timecode, a clock time or a number of seconds, and gives the nearest frame.
pub fn read(text: Str, rate: Rate) -> Frame? {
  fields = text.split_in(ascii_set(":;"))

  // A semicolon marks a drop-frame timecode, which would be another moment at any other rate.
  if text.has(';') and (fields.size != 4 or rate != :ntsc_drop) { return none }
  if fields.size == 4 { return read_timecode(fields, rate) }
  Frame.of(rate.nearest_frame(try read_clock(text)))
}

fn read_timecode(fields: [Str], rate: Rate) -> Frame? {
  seconds = try read_seconds(fields[..3])
  frames = try read_number(fields[3])
  if frames >= rate.nominal { return none }
  count = seconds * rate.nominal + frames
  if rate != :ntsc_drop { return Frame.of(count) }

  minutes = seconds / 60
  is_skipped_number = minutes % 10 != 0 and seconds % 60 == 0 and frames < 2
  if is_skipped_number { return none }
  Frame.of(count - 2 * (minutes - minutes / 10))
}

fn read_clock(text: Str) -> Milliseconds? {
  (whole, fraction) = text.cut_in(ascii_set(".,"))
  seconds = try read_seconds(whole.split_text(":"))
  digits = fraction else "0"
  if digits.is_empty() or not digits.bytes.all(byte => byte.is_digit()) { return none }
  Milliseconds.of(seconds * 1000 + try read_number(digits.pad_end(3, '0').first_bytes(3)))
}

// Reads seconds, with up to two fields of minutes and hours before them.
fn read_seconds(fields: [Str]) -> Int? {
  if fields.size > 3 { return none }
  var seconds = 0
  for index, field in fields {
    number = try read_number(field)
    if index > 0 and number >= 60 { return none }
    seconds = seconds * 60 + number
  }

  if seconds < 100 * 3600 { seconds } else { none }
}

fn read_number(digits: Str) -> Int? {
  if digits.size > 6 { return none }
  digits.parse_digits(10)
}
