// The list of picture cuts, as the editor pastes it.
import ./frames { Frame, Rate }
import ./timecode

// A time's hours have two digits.
const most_hours = 99

pub data NotATime { line_number: Int, text: Text }

// Reads times that have spaces or line ends between them, and gives each frame once, in order.
pub fn read(text: Str, rate: Rate) -> List<Frame> {
  var cuts = Set<Frame>()
  for index, line in text.lines() {
    for entry in line.words() {
      cut = read_one(entry, rate) else fail NotATime { line_number: index + 1, text: entry }
      cuts.add(cut)
    }
  }

  cuts.keys().sorted()
}

// One time, with any spaces around it, and any comma or semicolon that parted it from the next.
pub fn read_one(text: Str, rate: Rate) -> Frame? {
  timecode.read(text.trim().trim_end_chars(ascii_set(",;")), rate)
}

// The timecode that's some frames on from a typed time. It's none if either of them isn't a time,
// as before zero.
pub fn nudged(text: Str, by_frames: Int, rate: Rate) -> Text? {
  moved = timecode.write(try Frame.of(try read_one(text, rate) + by_frames), rate)
  if read_one(moved, rate) is none { none } else { moved }
}

pub fn write(cuts: [Frame], rate: Rate) -> Text {
  cuts.map(cut => timecode.write(cut, rate)).join("\n")
}

// A picture's timecode often starts at 01:00:00:00 or 10:00:00:00, while a subtitle file starts at
// zero. This gives the hours to add to the cuts, if that plainly suits speech from `first` to
// `last` better.
pub fn hours_to_add(cuts: [Frame], first: Frame, last: Frame, rate: Rate) -> Int? {
  opening = try cuts.first()
  hour = timecode.read("01:00:00:00", rate) else panic("every rate has an hour")

  // The leader, the titles and the credits have cuts, but no speech.
  margin = hour / 12
  counts = List.filled_by(2 * most_hours + 1, index => {
    hours = index - most_hours
    (hours, cuts.count(cut => first - margin <= cut + hours * hour <= last + margin))
  })

  (hours, count) = try counts.min_by(it => (-it.1, (opening + it.0 * hour - first).abs()))
  as_given = counts[most_hours].1

  // If a tenth would still be left out, the subtitles may be for only a part of the programme.
  is_better = count > as_given and (as_given == 0 or 10 * count >= 9 * cuts.size)
  if is_better { hours } else { none }
}

// The list with hours added to each cut, if they all have an hour to change. A cut that would come
// before zero is in the leader, and is left out.
pub fn moved_by(hours: Int, text: Str) -> Text? {
  var moved = List<Text>()
  for entry in text.words() {
    (hours_text, some(rest)) = entry.cut(':') else return none
    if not rest.has(':') { return none }
    new_hours = try (try hours_text.to_int()).checked_add(hours)
    if new_hours >= 0 { moved.push("{new_hours.zero_pad(2)}:{rest}") }
  }

  moved.join("\n")
}
