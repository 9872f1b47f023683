import ./fixtures { one_second, script, two_seconds, with_near_misses }
import ./limits { Limits }

fn found(rows: [(Int, Int, Str)], rules: Rules = Rules {}) -> List<(Fault, Int)> {
  findings(script(rows), 0, rules).map(it => (it.fault, it.excess))
}

test "a subtitle that's exactly on the speed limit passes, and one frame less doesn't" {
  expect found([(0, 50, two_seconds)]).is_empty()
  expect found([(0, 49, two_seconds)]) == [(:too_fast, 1)]
  expect Rules {}.speed(34, 50) == 17.0
  expect Rules {}.speed(34, 49) == 17.4
}

test "speed goes by the true frame rate" {
  expect found([(0, 60, two_seconds)], Rules { rate: :ntsc }).is_empty()
  expect found([(0, 60, two_seconds)], Rules { rate: :fifty }) == [(:too_fast, 40)]
}

test "the budget of characters is the most that isn't too fast" (duration: u8, rules: Rules) {
  budget = rules.characters_read_in(duration)
  expect rules.frames_to_read(budget) <= duration < rules.frames_to_read(budget + 1)
}

test "lines are limited in length and in number" {
  rules = Rules { limits: Limits { line_length: 30 } }
  expect found([(0, 100, "Short\n{two_seconds}")], rules) == [(:long_line, 4)]
  expect found([(0, 100, "One\ntwo\nthree")]) == [(:many_lines, 1)]
}

test "a subtitle can be too brief or stay too long" {
  expect found([(0, 19, "No.")]) == [(:too_brief, 1)]
  expect found([(0, 20, "No.")]).is_empty()
  expect found([(0, 175, "No.")]).is_empty()
  expect found([(0, 176, "No.")]) == [(:too_long, 1)]
}

test "a cut has to be clear of both ends, or not be crossed at all" {
  hung = [100, 101, 111, 112, 138, 139, 149, 150].filter(
    cut => not found([(100, 150, one_second)], Rules { cuts: [cut] }).is_empty()
  )
  expect hung == [101, 111, 139, 149]
}

test "hanging over a cut is measured in the frames that each side lacks" {
  expect found([(100, 150, "No.")], Rules { cuts: [111] }) == [(:hanging, 1)]
  expect found([(100, 150, "No.")], Rules { cuts: [101] }) == [(:hanging, 11)]
  expect found([(100, 120, "No.")], Rules { cuts: [109] }) == [(:hanging, 3 + 1)]
  expect found([(100, 150, "No.")], Rules { cuts: [105, 125, 148] }) == [(:hanging, 7 + 10)]
}

test "a small gap or an overlap counts against the earlier subtitle" {
  expect found([(0, 50, "One."), (52, 90, "Two.")]).is_empty()
  expect found([(0, 50, "One."), (51, 90, "Two.")]) == [(:crowding, 1)]
  expect found([(0, 50, "One."), (45, 90, "Two.")]) == [(:crowding, 7)]
  expect findings(script([(0, 50, "One."), (45, 90, "Two.")]), 1, Rules {}).is_empty()
}

test "a start is on a cut, or clear of the one before it" {
  start = each(250..=263)
  expected: List<(Fault, Int)> = if 251 <= start <= 261 { [(:after_cut, 1)] } else { [] }
  expect found([(start, 300, "No.")], with_near_misses(cuts: [250])) == expected
}

test "an end is on a cut, up to a gap before it, or clear of it" {
  end = each(287..=300)
  expected: List<(Fault, Int)> = if 289 <= end <= 297 { [(:before_cut, 1)] } else { [] }
  expect found([(250, end, "No.")], with_near_misses(cuts: [300])) == expected
}

test "a start or an end that's on one cut is fine, however near another is" {
  expect found([(250, 298, "No.")], with_near_misses(cuts: [245, 250, 300, 305])).is_empty()
  expect found([(251, 297, "No.")], with_near_misses(cuts: [245, 250, 300, 305]))
    == [(:after_cut, 1), (:before_cut, 1)]
}

test "a gap between the least and a pause flickers, which counts against the earlier subtitle" {
  start = each(302..=313)
  rows = [(250, 300, "One."), (start, 350, "Two.")]
  expected: List<(Fault, Int)> = if 303 <= start <= 311 { [(:flicker, 1)] } else { [] }
  expect found(rows, with_near_misses()) == expected
    and findings(script(rows), 1, with_near_misses()).is_empty()
}

test "each limit turns off its own near misses at 0" {
  rows = [(255, 293, "One."), (300, 350, "Two.")]
  expect found(rows, Rules { cuts: [250, 300] }).is_empty()
  expect found(rows, Rules { limits: Limits { near_cut: 12 }, cuts: [250, 300] })
    == [(:after_cut, 1), (:before_cut, 1)]
  expect found(rows, Rules { limits: Limits { shortest_pause: 12 }, cuts: [250, 300] })
    == [(:flicker, 1)]
}
