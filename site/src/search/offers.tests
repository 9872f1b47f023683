import ../rules/fixtures { listing, one_second, script, two_seconds }
import ../time/frames { Frame }

// Writes each offer as its kind, and then the new times of all that it touches.
fn offered(rows: [(Int, Int, Str)], index: Size, cuts: List<Frame> = []) -> List<Text> {
  offers(script(rows), index, Rules { cuts }).map(it => {
    times = it.repair.subtitles.map(each => "{each.span.start}-{each.span.end}").join(" ")
    "{it.kind.name} {times}" + it.leaves.map(fault => ", leaves {fault.name}").join("")
  })
}

test "a sound subtitle is offered nothing" {
  expect offered([(100, 150, two_seconds)], 0).is_empty()
}

test "free time after a subtitle is used first, and then free time before it" {
  expect offered([(100, 140, two_seconds)], 0) == ["extend 100-150"]
  expect offered([(100, 140, two_seconds), (148, 300, "Next.")], 0) == ["extend 96-146"]
}

test "with no free time, either neighbor can lend" {
  rows = [(20, 98, "- A.\n- B."), (100, 144, two_seconds), (146, 250, "- C.\n- D.")]
  expect offered(rows, 1) == ["extend 100-150 152-250", "extend 20-92 94-144"]
}

test "both neighbors lend when neither has enough" {
  rows = [(20, 98, "- A.\n- B."), (100, 130, two_seconds), (132, 250, "- C.\n- D.")]
  expect offered(rows, 1) == ["extend 20-90 92-142 144-250"]
}

test "an extension stops at a cut" {
  expect offered([(100, 140, two_seconds)], 0, cuts: [145]) == ["extend 95-145"]
  expect offered([(100, 140, two_seconds)], 0, cuts: [96, 145]).is_empty()
}

test "a subtitle that hangs over a cut can be trimmed, shifted or extended clear of it" {
  expect offered([(96, 150, "Hello.")], 0, cuts: [100])
    == ["trim 100-150", "shift 100-154", "extend 88-150"]
}

test "a subtitle that needs its whole length is never trimmed" {
  expect offered([(96, 146, two_seconds)], 0, cuts: [100]) == ["shift 100-150", "extend 88-146"]
}

test "one that hangs over a cut and is too fast is refitted" {
  expect offered([(96, 136, two_seconds)], 0, cuts: [95, 100]) == ["refit 100-150"]
}

test "either subtitle can give way in an overlap" {
  rows = [(100, 153, "- A.\n- B."), (150, 250, "- C.\n- D.")]
  expect offered(rows, 0) == ["trim 100-148", "delay_next 100-153 155-250", "shift 95-148"]
}

test "a subtitle that stays too long is trimmed" {
  expect offered([(100, 90_000, "Hello.")], 0) == ["trim 100-275"]
}

test "a long line is broken, and keeps its times and its lone dash" {
  [offer] = offers(
    script([(0, 100, "- If he comes, tell him that the boat has gone.")]),
    0,
    Rules {},
  ) else panic("expected one offer")
  expect offer.kind == :rebreak
  expect listing(offer.repair.subtitles)
    == ["0-100 - If he comes,/tell him that the boat has gone."]
}

test "a repair that clears only some faults is a last resort, and says what it leaves" {
  rows = [(100, 130, "If he comes, tell him that the boat has gone.")]
  expect offered(rows, 0, cuts: [100, 130]) == ["rebreak 100-130, leaves too_fast"]
}
