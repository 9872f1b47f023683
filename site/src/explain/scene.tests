import ../rules/fixtures { script, two_seconds, with_near_misses }
import ../rules/limits { Limits }

fn marks(rows: [(Int, Int, Str)], cuts: List<Frame> = []) -> List<(Int, Int)> {
  trouble(script(rows), 0, Rules { cuts }).map(it => (Int(it.start), Int(it.end)))
}

test "each fault of timing is marked where it is" {
  expect marks([(100, 140, two_seconds)]) == [(140, 150)]
  expect marks([(100, 300, "Hello.")]) == [(275, 300)]
  expect marks([(100, 150, "One."), (145, 190, "Two.")]) == [(143, 150)]
  expect marks([(96, 153, "No.")], cuts: [100, 125, 150]) == [(96, 100), (150, 153)]
}

test "the axis takes in near neighbors, but not far ones or all of a mistyped hour" {
  episode =
    script([(0, 50, "Far."), (200, 240, two_seconds), (260, 300, "Near."), (400, 90_000, "Oops.")])
  expect axis(episode, 1, [], Rules {}) == Span { start: 188, end: 312 }
  expect axis(episode, 3, [], Rules {}) == Span { start: 388, end: 1275 }
}

test "a neighbor's own faults show, even one with a subtitle beyond the edge" {
  episode =
    script([(0, 50, "Fine."), (60, 100, two_seconds), (110, 150, "Tight."), (151, 190, "Unseen.")])
  blocks = as_it_is(episode, 1, Span { start: 40, end: 140 }, Rules {})
  expect blocks.map(it => (it.label[..], it.role, it.is_faulty))
    == [("1", :bystander, false), ("2", :subject, true), ("3", :bystander, true)]
}

test "a near miss is marked over the frames that it misses by" {
  episode = script([(255, 293, "One."), (302, 350, "Two.")])
  expect trouble(episode, 0, with_near_misses(cuts: [250, 300]))
      .map(it => (Int(it.start), Int(it.end)))
    == [(250, 255), (293, 300), (293, 302)]
}

test "the axis takes in a cut that's just missed, however wide the limit is" {
  rules = Rules { limits: Limits { near_cut: 50 }, cuts: [60, 190] }
  expect axis(script([(100, 150, "One.")]), 0, [], rules) == Span { start: 48, end: 202 }
}
