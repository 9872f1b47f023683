import ../rules/fixtures { one_second, script, with_near_misses }

// What the others do so that the first subtitle can end at `edge`.
fn pushed(rows: [(Int, Int, Str)], edge: Frame, cuts: List<Frame> = []) -> List<(Int, Int)>? {
  moves = try Lenders.after(script(rows), 0, Rules { cuts }).make_room(edge)
  moves.map(it => (Int(it.start), Int(it.end)))
}

test "nobody moves while there's free time" {
  expect pushed([(0, 90, "First."), (100, 130, one_second)], 98) == some([])
  expect pushed([(0, 90, "First.")], 120) == some([])
}

test "a neighbor gives up its spare frames, and only then moves its end" {
  rows = [(0, 90, "First."), (100, 130, one_second)]
  expect pushed(rows, 103) == some([(105, 130)])
  expect pushed(rows, 106) == some([(108, 133)])
}

test "a neighbor won't go further from its speech than the limit" {
  rows = [(0, 90, "First."), (100, 200, one_second)]
  expect pushed(rows, 110) == some([(112, 200)])
  expect pushed(rows, 111) is none
}

test "a neighbor that's already too fast moves without losing a frame" {
  expect pushed([(0, 90, "First."), (100, 122, one_second)], 101) == some([(103, 125)])
}

test "a loan is passed along, through three neighbors at most" {
  rows = [
    (0, 90, "First."),
    (100, 125, one_second),
    (127, 152, one_second),
    (154, 180, one_second),
    (182, 300, one_second),
  ]
  expect pushed(rows, 99) == some([(101, 126), (128, 153), (155, 180)])
  expect pushed(rows, 100) is none
}

test "a neighbor isn't pushed over a cut" {
  rows = [(0, 90, "First."), (100, 125, one_second)]
  expect pushed(rows, 100, cuts: [127]) == some([(102, 127)])
  expect pushed(rows, 101, cuts: [127]) is none
}

test "a neighbor that would be left hanging over a cut starts on it instead" {
  expect pushed([(0, 90, "First."), (100, 160, one_second)], 99, cuts: [112]) == some([(112, 160)])
}

test "a neighbor that already hangs over a cut is moved clear of it, or not at all" {
  rows = [(0, 90, "First."), (100, 160, one_second)]
  expect pushed(rows, 108, cuts: [111]) == some([(111, 160)])
  expect pushed([(0, 90, "First."), (100, 125, one_second)], 99, cuts: [111, 130]) is none
}

test "earlier neighbors lend in the same way, but can't start before the programme" {
  lenders = Lenders.before(
    script([(2, 27, one_second), (29, 56, one_second), (58, 99, "Last.")]),
    2,
    Rules {},
  )
  expect lenders.make_room(54) == some([Span { start: 27, end: 52 }, Span { start: 0, end: 25 }])
  expect lenders.make_room(53) is none
}

test "a neighbor's start isn't left just after a cut, or a flicker away" {
  episode = script([(0, 90, "First."), (100, 200, one_second)])
  expect Lenders.after(episode, 0, with_near_misses(cuts: [100])).make_room(100)
    == some([Span { start: 112, end: 200 }])
  expect Lenders.after(episode, 0, with_near_misses(cuts: [100])).make_room(101) is none
  expect Lenders.after(episode, 0, with_near_misses()).make_room(93)
    == some([Span { start: 105, end: 200 }])
}

test "a neighbor's end that has to move goes on to the cut, or closes the gap" {
  rows = [(0, 90, "First."), (100, 125, one_second), (137, 200, "Last.")]
  expect Lenders.after(script(rows), 0, with_near_misses()).make_room(99)
    == some([Span { start: 101, end: 135 }])
  expect Lenders.after(script(rows[..2]), 0, with_near_misses(cuts: [137])).make_room(99)
    == some([Span { start: 101, end: 135 }])
}
