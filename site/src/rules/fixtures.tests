// Short ways to write subtitles in a test.
import ../text/markup
import ../text/speakers { Dialogue }
import ../text/subtitle { Subtitle }
import ../time/frames { Frame, Span }
import ./limits { Limits, Rules }

pub fn script(rows: [(Int, Int, Str)]) -> List<Subtitle> {
  var dialogue = Dialogue {}, subtitles = List<Subtitle>()
  for (start, end, text) in rows {
    var lines = markup.read(text)
    dialogue.assign_speakers(edit lines)
    subtitles.push(Subtitle { span: Span { start, end }, spoken: Span { start, end }, lines })
  }

  subtitles
}

// Writes each subtitle as in "10-50 First line/second line".
pub fn listing(subtitles: [Subtitle]) -> List<Text> {
  subtitles.map(it => "{it.span.start}-{it.span.end} {it.shown(line_break: "/")}")
}

// At 17 characters a second and 25 frames a second, these take 25 and 50 frames to read.
pub const one_second = "Seventeen letters"
pub const two_seconds = "This one has thirty-four in total."

// The usual limits at 25 frames a second, with the near misses turned on.
pub fn strict(cuts: List<Frame> = []) -> Rules {
  Rules { limits: Limits { near_cut: 12, shortest_pause: 12 }, cuts }
}
