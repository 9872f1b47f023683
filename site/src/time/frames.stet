// The page counts time in whole frames. Milliseconds exist only in the files that come and go.
import json { Json }

// This is over 100 hours at any rate, which is more than a two-digit hour can say.
pub const last_frame = 25_000_000

pub type Frame = Int where 0 <= it <= last_frame
pub type Milliseconds = Int where 0 <= it <= 1_100_000_000

// A rate shows `frames` pictures every `seconds`, and its timecodes count `nominal` to a second.
pub table Rate | label: Str         | frames: Int | seconds: Int | nominal: Int {
  ntsc_film    | "23.976"           | 24_000      | 1001         | 24
  film         | "24"               | 24          | 1            | 24
  pal          | "25"               | 25          | 1            | 25
  ntsc_drop    | "29.97 drop-frame" | 30_000      | 1001         | 30
  ntsc         | "29.97 non-drop"   | 30_000      | 1001         | 30
  thirty       | "30"               | 30          | 1            | 30
  fifty        | "50"               | 50          | 1            | 50
}

pub Rate is Json

pub fn Rate.nearest_frame(self, ms: Milliseconds) -> Int {
  // The frame is at most half a frame away.
  claim (result * 1000 * @seconds - ms * @frames).abs() <= 500 * @seconds

  (ms * @frames + 500 * @seconds) / (1000 * @seconds)
}

pub fn Rate.milliseconds(self, frame: Frame) -> Milliseconds {
  // The time is within half a millisecond of the frame's own.
  claim (result * @frames - frame * 1000 * @seconds).abs() * 2 <= @frames

  (frame * 2000 * @seconds + @frames) / (2 * @frames)
}

// A time that the page writes is read back as the very same frame.
pub proof fn frames_survive_milliseconds(rate: Rate, frame: Frame) {
  claim rate.nearest_frame(rate.milliseconds(frame)) == frame
}

// The frames from `start` up to `end`, which is the first one that's left out.
pub data Span { start: Frame, end: Frame } where start < end
pub Span is Json

pub fn Span.duration(self) -> Int { @end - @start }

// A cut is known by the first frame of its new shot, so a span that starts or ends on it stays
// within one shot.
pub fn Span.crosses(self, cut: Int) -> Bool { @start < cut < @end }

pub fn Span.overlaps(self, other: Span) -> Bool { @start < other.end and other.start < @end }
