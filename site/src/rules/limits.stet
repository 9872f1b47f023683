// What the broadcaster asks for.
import json { Json }
import ../time/frames { Frame, Rate }

pub type Speed = Decimal(1)
pub type SpeedLimit = Speed where 5.0 <= it <= 40.0, "Give a speed from 5 to 40."
pub type LineLength = Int where 10 <= it <= 80, "Give a length from 10 to 80."
pub type LineCount = Int where 1 <= it <= 3, "Give 1, 2 or 3."
pub type Shortest = Int where 1 <= it <= 70, "Give 1 to 70 frames."
pub type Longest = Int where 3 <= it <= 30, "Give 3 to 30 seconds."
pub type Margin = Int where 0 <= it <= 50, "Give 0 to 50 frames."

pub data Limits {
  // This is in characters a second.
  reading_speed: SpeedLimit = 17.0,
  line_length: LineLength = 37,
  line_count: LineCount = 2,
  shortest_frames: Shortest = 20,
  longest_seconds: Longest = 7,
  // The blank frames between one subtitle and the next.
  gap: Margin = 2,
  // A subtitle that crosses a cut has to show for this many frames on each side of it.
  cut_clearance: Margin = 12,
  // A repair may move a subtitle's start this many frames from the speech.
  drift: Margin = 12,
  // A start this many frames after a cut, or an end this many before one, is clear of it. This
  // limit and the next are off at 0, which is how an episode that was saved without them opens.
  near_cut: Margin = 0,
  // Blank frames that are more than the gap, but fewer than this, flicker.
  shortest_pause: Margin = 0,
}

pub Limits is Json

// All that a subtitle is judged by.
pub data Rules { rate: Rate = :pal, limits: Limits = Limits {}, cuts: List<Frame> = [] }
pub Rules is Json

// The fewest frames in which this many characters can be read.
pub fn Rules.frames_to_read(self, characters: Int) -> Int {
  (characters * 10 * @rate.frames).ceil_div(@limits.reading_speed.units * @rate.seconds)
}

// The most characters that can be read in this many frames.
pub fn Rules.characters_read_in(self, duration: Int) -> Int {
  duration * @limits.reading_speed.units * @rate.seconds / (10 * @rate.frames)
}

// Characters a second. It's rounded up, so a speed that breaks the limit never looks equal to it.
pub fn Rules.speed(self, characters: Int, duration: Int) -> Speed {
  Speed.units((characters * 10 * @rate.frames).ceil_div(duration * @rate.seconds))
}

pub fn Rules.longest_frames(self) -> Int { @limits.longest_seconds * @rate.frames / @rate.seconds }

// Viewers don't mind a subtitle that stays for a second and a half after its speech.
pub fn Rules.lingering_frames(self) -> Int { 3 * @rate.frames / (2 * @rate.seconds) }
