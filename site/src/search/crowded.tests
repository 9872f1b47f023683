// Builds episodes that are crowded and full of faults, out of generated rows.
import ../rules/fixtures { add_waiver, script, with_near_misses }
import ../rules/limits { Rules }
import ../text/subtitle { Position, Subtitle }
import ../time/frames { Frame }

pub const texts: List<Text> = [
  "No.",
  "Where were you on Monday night?",
  "and then the lights went out,",
  "- Is he alive?\n- We don't know.",
  "<i>Harbour control to all boats. Come in, please.</i>",
  "MARA: Tell me about the key.\nTOM: What key?",
  "He took the boat out after dark - with no lights,\nand nobody has seen him or heard from him since.",
  "One,\ntwo,\nthree.",
  `Where were you {\fs20}on the night that the boat went out?`,
]

// A pause below zero is an overlap.
pub type Pause = Int where -8 <= it <= 30
pub type Length = Int where 10 <= it <= 200
pub data Row { pause: Pause, length: Length, text: u8, cut_after: u8?, place: u8 }

pub fn build(rows: [Row], near_misses_on: Bool = false) -> (List<Subtitle>, Rules) {
  var timed = List<(Int, Int, Str)>(), cuts = List<Frame>(), time = 10
  for row in rows.first_items(8) {
    start = time + row.pause
    time = start + row.length
    timed.push((start, time, texts[row.text % texts.size]))
    if row.cut_after is some(frames) { cuts.push(start + frames) }
  }

  var episode = script(timed)
  for index, edit it in episode { it.position = position(rows[index].place) }
  cuts = Set.of(cuts).keys().sorted()
  (episode, if near_misses_on { with_near_misses(cuts: cuts) } else { Rules { cuts } })
}

// The same, with the faults of the chosen subtitles waived.
pub fn build_with_waivers(
  rows: [Row],
  chosen: [u8],
  near_misses_on: Bool,
) -> (List<Subtitle>, Rules) {
  (built, rules) = build(rows, near_misses_on: near_misses_on)
  var episode = copy built
  for index in 0..built.size {
    if chosen.first_items(3).any(pick => pick % built.size == index) {
      add_waiver(edit episode, index, rules)
    }
  }

  (episode, rules)
}

// Most are in the usual place, so that neighbors can often be merged.
table position(place: u8) -> Position {
  1..=3 => Position { code: `{\an8}` }
  4     => Position { settings: "X1:40 X2:600" }
  else  => Position {}
}
