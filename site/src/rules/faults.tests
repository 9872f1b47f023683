import ./fixtures { one_second, script, two_seconds }
import ./limits { Limits }

fn found(rows: [(Int, Int, Str)], rules: Rules = Rules {}) -> List<(Fault, Int)> {
  findings(script(rows), 0, rules).map(it => (it.fault, it.excess))
}

test "a subtitle that's exactly on the speed limit passes, and one frame less doesn't" {
  expect found([(0, 50, two_seconds)]).is_empty()
  expect found([(0, 49, two_seconds)]) == [(:too_fast, 1)]
  expect Rules {}.speed(34, 50) == 17.0
  expect Rules {}.speed(34, 49) == 17.4
}

test "speed goes by the true frame rate" {
  expect found([(0, 60, two_seconds)], Rules { rate: :ntsc }).is_empty()
  expect found([(0, 60, two_seconds)], Rules { rate: :fifty }) == [(:too_fast, 40)]
}

test "the budget of characters is the most that isn't too fast" (duration: u8, rules: Rules) {
  budget = rules.characters_read_in(duration)
  expect rules.frames_to_read(budget) <= duration < rules.frames_to_read(budget + 1)
}

test "lines are limited in length and in number" {
  rules = Rules { limits: Limits { line_length: 30 } }
  expect found([(0, 100, "Short\n{two_seconds}")], rules) == [(:long_line, 4)]
  expect found([(0, 100, "One\ntwo\nthree")]) == [(:many_lines, 1)]
}

test "a subtitle can be too brief or stay too long" {
  expect found([(0, 19, "No.")]) == [(:too_brief, 1)]
  expect found([(0, 20, "No.")]).is_empty()
  expect found([(0, 175, "No.")]).is_empty()
  expect found([(0, 176, "No.")]) == [(:too_long, 1)]
}

test "a cut has to be clear of both ends, or not be crossed at all" {
  hung = [100, 101, 111, 112, 138, 139, 149, 150].filter(
    cut => not found([(100, 150, one_second)], Rules { cuts: [cut] }).is_empty()
  )
  expect hung == [101, 111, 139, 149]
}

test "hanging over a cut is measured in the frames that each side lacks" {
  expect found([(100, 150, "No.")], Rules { cuts: [111] }) == [(:on_cut, 1)]
  expect found([(100, 150, "No.")], Rules { cuts: [101] }) == [(:on_cut, 11)]
  expect found([(100, 120, "No.")], Rules { cuts: [109] }) == [(:on_cut, 3 + 1)]
  expect found([(100, 150, "No.")], Rules { cuts: [105, 125, 148] }) == [(:on_cut, 7 + 10)]
}

test "a small gap or an overlap counts against the earlier subtitle" {
  expect found([(0, 50, "One."), (52, 90, "Two.")]).is_empty()
  expect found([(0, 50, "One."), (51, 90, "Two.")]) == [(:crowding, 1)]
  expect found([(0, 50, "One."), (45, 90, "Two.")]) == [(:crowding, 7)]
  expect findings(script([(0, 50, "One."), (45, 90, "Two.")]), 1, Rules {}).is_empty()
}
