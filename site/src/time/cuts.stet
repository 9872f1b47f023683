// The list of picture cuts, as the editor pastes it.
import ./frames { Frame, Rate }
import ./timecode

pub data NotATime { line_number: Int, text: Text }

// Reads times that have spaces or line ends between them, and gives each frame once, in order.
pub fn read(text: Str, rate: Rate) -> List<Frame> {
  var cuts = Set<Frame>()
  for index, line in text.lines() {
    for entry in line.words() {
      time = entry.trim_end_chars(ascii_set(",;"))
      cut = timecode.read(time, rate) else fail NotATime { line_number: index + 1, text: entry }
      cuts.add(cut)
    }
  }

  cuts.keys().sorted()
}

pub fn write(cuts: [Frame], rate: Rate) -> Text {
  cuts.map(cut => timecode.write(cut, rate)).join("\n")
}

// A picture's timecode often starts at 01:00:00:00 or 10:00:00:00, while a subtitle file starts at
// zero. This gives the list with its first cut moved into `hour`, if every cut has an hour to
// change.
pub fn starting_in_hour(text: Str, hour: Int) -> Text? {
  first_hour = try text.trim().cut(':').0.to_int()
  var moved = List<Text>()
  for entry in text.words() {
    (hours_text, some(rest)) = entry.cut(':') else return none
    if not rest.has(':') { return none }
    new_hours = (try hours_text.to_int()) - first_hour + hour
    if new_hours < 0 { return none }
    moved.push("{new_hours.zero_pad(2)}:{rest}")
  }

  moved.join("\n")
}
