// The list of picture cuts, as the editor pastes it.
import ./frames { Frame, Rate }
import ./timecode

pub data NotATime { line_number: Int, text: Text }

// Reads times that have spaces or line ends between them, and gives each frame once, in order.
pub fn read(text: Str, rate: Rate) -> List<Frame> {
  var cuts = Set<Frame>()
  for index, line in text.lines() {
    for entry in line.words() {
      time = entry.trim_end_chars(ascii_set(",;"))
      cut = timecode.read(time, rate) else fail NotATime { line_number: index + 1, text: entry }
      cuts.add(cut)
    }
  }

  cuts.keys().sorted()
}

pub fn write(cuts: [Frame], rate: Rate) -> Text {
  cuts.map(cut => timecode.write(cut, rate)).join("\n")
}
