import ../rules/fixtures { listing, offered, one_second, script, two_seconds, with_near_misses }
import ../text/subtitle { Position }
import ../time/frames { Frame, Rate }
import ./crowded { Row, build_with_waivers }

test "a sound subtitle is offered nothing" {
  expect offered([(100, 150, two_seconds)], 0, Rules {}).is_empty()
}

test "free time after a subtitle is used first, and then free time before it" {
  expect offered([(100, 140, two_seconds)], 0, Rules {}) == ["extend 100-150"]
  expect offered([(100, 140, two_seconds), (148, 300, "Next.")], 0, Rules {}) == ["extend 96-146"]
}

test "with no free time, either neighbor can lend" {
  rows = [(20, 98, "- A.\n- B."), (100, 144, two_seconds), (146, 250, "- C.\n- D.")]
  expect offered(rows, 1, Rules {}) == ["extend 100-150 152-250", "extend 20-92 94-144"]
}

test "both neighbors lend when neither has enough" {
  rows = [(20, 98, "- A.\n- B."), (100, 130, two_seconds), (132, 250, "- C.\n- D.")]
  expect offered(rows, 1, Rules {}) == ["extend 20-90 92-142 144-250"]
}

test "an extension stops at a cut" {
  expect offered([(100, 140, two_seconds)], 0, Rules { cuts: [145] }) == ["extend 95-145"]
  expect offered([(100, 140, two_seconds)], 0, Rules { cuts: [96, 145] }).is_empty()
}

test "an extension stops a second and a half after the speech, at the true frame rate" {
  (rate, most) =
    each((Rate.pal, 37), (Rate.film, 36), (Rate.ntsc_film, 35), (Rate.ntsc, 44), (Rate.fifty, 75))
  rules = Rules { rate, cuts: [100] }
  end = 100 + rules.frames_to_read(34)
  expect offers(script([(100, end - most, two_seconds)]), 0, rules)
      .map(it => Int(it.repair.subject().span.end))
    == [end]
  expect not offers(script([(100, end - most - 1, two_seconds)]), 0, rules)
    .any(it => it.leaves.is_empty())
}

test "a subtitle that hangs over a cut can be trimmed, shifted or extended clear of it" {
  expect offered([(96, 150, "Hello.")], 0, Rules { cuts: [100] })
    == ["trim 100-150", "shift 100-154", "extend 88-150"]
}

test "a subtitle that needs its whole length is never trimmed" {
  expect offered([(96, 146, two_seconds)], 0, Rules { cuts: [100] })
    == ["shift 100-150", "extend 88-146"]
}

test "one that hangs over a cut and is too fast is refitted" {
  expect offered([(96, 136, two_seconds)], 0, Rules { cuts: [95, 100] }) == ["refit 100-150"]
}

test "either subtitle can give way in an overlap" {
  rows = [(100, 153, "- A.\n- B."), (150, 250, "- C.\n- D.")]
  expect offered(rows, 0, Rules {})
    == ["trim 100-148", "delay_next 100-153 155-250", "shift 95-148"]
}

test "a subtitle that stays too long is trimmed" {
  expect offered([(100, 90_000, "Hello.")], 0, Rules {}) == ["trim 100-275"]
}

test "a long line can be broken or split, and keeps its lone dash" {
  rows = [(0, 100, "- If he comes, tell him that the boat has gone.")]
  expect offered(rows, 0, Rules {}) == ["rebreak 0-100", "split 0-28 30-100"]
  expect made_by(:rebreak, rows, 0) == [["0-100 - If he comes,/tell him that the boat has gone."]]
  expect made_by(:split, rows, 0)
    == [["0-28 - If he comes,", "30-100 tell him that the boat has gone."]]
}

test "a repair that clears only some faults is a last resort, and says what it leaves" {
  rows = [(100, 130, "If he comes, tell him that the boat has gone.")]
  expect offered(rows, 0, Rules { cuts: [100, 130] }) == ["rebreak 100-130, leaves too_fast"]
}

// Writes out the subtitles that each offer of one kind would make.
fn made_by(
  kind: Kind,
  rows: [(Int, Int, Str)],
  index: Size,
  cuts: List<Frame> = [],
) -> List<List<Text>> {
  offers(script(rows), index, Rules { cuts })
    .filter(it => it.kind == kind)
    .map(it => listing(it.repair.subtitles))
}

test "too much text is split at a sentence's end, when that's about to be spoken" {
  text =
    "He left the harbour just after six last night.\nNobody has seen him or his boat since then."
  expect made_by(:split, [(100, 260, text)], 0)[0] == [
    "100-180 He left the harbour/just after six last night.",
    "182-260 Nobody has seen him/or his boat since then.",
  ]
}

test "a split falls on a cut that's near, and gives each speaker their own subtitle" {
  rows = [(100, 200, "- Where were you last night?\n- At home.\n- With me.")]
  expect made_by(:split, rows, 0, cuts: [150])[0]
    == ["100-148 Where were you last night?", "150-200 - At home./- With me."]
}

test "a reply stays with its speaker's mark, and off the other speaker's line" {
  (mark, reply) = each(
    ("-", "\n-<i>At home.</i>"),
    ("–", "\n–At home."),
    ("-", "\n-20 miles off."),
    ("&lrm;-", "\n&lrm;-At home."),
    ("-", " -At home."),
    ("", " - At home."),
    ("<v Mara>- ", "\n- At home."),
    ("MARA: ", " TOM: At home."),
    ("Mara: ", "\nTom: At home."),
    ("[Mara] ", "\n[Tom] At home."),
    (">> ", "\n>> At home."),
  )
  episode = script([(100, 250, "{mark}Where were you on the Monday night, then?{reply}")])
  found = offers(episode, 0, Rules {})
  expect found.any(it => it.leaves.is_empty())
  for line in found.flat_map(it => it.repair.subtitles.flat_map(part => copy part.lines)) {
    expect not line.shown().contains("then? ")
  }
}

test "a word that's hyphenated at a line's end stays in one piece" {
  rows = [(100, 250, "It was a very well-\nknown fact, in all of the harbour towns.")]
  expect made_by(:rebreak, rows, 0).is_empty()
  expect made_by(:split, rows, 0)[0].map(it => Text(it.cut(' ').1 else ""))
    == ["It was a very well-/known fact,", "in all of the harbour towns."]
}

test "text for three subtitles is split a piece at a time" {
  var episode = script([(0, 500, "The tide came in at four. ".repeat(8))])
  while episode.find_where(it => it.longest_line() > 37) is some(index) {
    episode = offers(episode, index, Rules {})[0].repair.applied_to(episode)
  }

  expect 3 <= episode.size <= 4
  for index in 0..episode.size { expect findings(episode, index, Rules {}).is_empty() }
}

test "a very long line can be split a piece at a time, even if it has two speakers" {
  speech = "The tide came in at four. ".repeat(4)
  episode = script([(0, 500, "MARA: {speech}{each("TOM:", "-", "[Tom]")} {speech}")])
  expect offers(episode, 0, Rules {}).any(it => it.kind == :split)
}

test "a sentence that runs on is merged as one speaker's, and others get a dash each" {
  rows = [(50, 98, "Who's there?"), (100, 112, "Only"), (114, 160, "the ferryman.")]
  expect made_by(:merge, rows, 1)
    == [["50-112 - Who's there?/- Only"], ["100-160 Only the ferryman."]]
}

test "a reply to an unfinished sentence isn't merged into it" {
  (question, reply) = each(("Tell me", "“No.”"), ("어디 가", "집에 가"))
  expect made_by(:merge, [(100, 110, question), (112, 160, reply)], 0)
    == [["100-160 - {question}/- {reply}"]]
}

test "nothing is merged across a cut or a long pause" {
  rows = [(20, 74, "Who's there?"), (100, 112, "Only"), (114, 160, "the ferryman.")]
  expect made_by(:merge, rows, 1, cuts: [114]).is_empty()
}

test "a merge can span a pause of a second, at the true frame rate" {
  (rate, most) = each((Rate.pal, 25), (Rate.film, 24), (Rate.ntsc_film, 23), (Rate.ntsc, 29))
  pause = each(most, most + 1)
  episode = script([(100, 112, "Only"), (112 + pause, 200, "the ferryman.")])
  expect offers(episode, 0, Rules { rate }).any(it => it.kind == :merge) == (pause == most)
}

test "a sign at the top of the screen isn't merged with dialogue" {
  var episode = script([(50, 98, "HARBOUR OFFICE"), (100, 112, "Hello?")])
  expect offers(episode, 1, Rules {}).any(it => it.kind == :merge)
  episode[0].position.code = `{\an8}`
  expect not offers(episode, 1, Rules {}).any(it => it.kind == :merge)
}

test "subtitles at the top of the screen are split and merged there" {
  top = each(Position { code: `{\an8}` }, Position { settings: "line:0" })
  var episode = script([
    (100, 112, "Only"),
    (114, 160, "the ferryman."),
    (300, 400, "If he comes, tell him that the boat has gone."),
  ])
  for edit it in episode { it.position = copy top }
  made = (offers(episode, 0, Rules {}) + offers(episode, 2, Rules {}))
    .filter(it => it.repair.shape != :whole)
    .map(it => (it.kind, it.repair.subtitles.map(part => copy part.position)))
  expect made == [(:merge, [top]), (:split, [top, top])]
}

// The check would hide a slip in the search, and the editor would just be offered less.
test "the check passes what the search proposes" (
  rows: List<Row>,
  waived: List<u8>,
  near_misses_on: Bool,
) {
  (episode, rules) = build_with_waivers(rows, waived, near_misses_on)
  for index in 0..episode.size {
    present = findings(episode, index, rules).map(it => it.fault)
    if present.is_empty() or episode[index].waiver is not none { continue }
    for allowed in subsets(present) {
      for it in propose(episode, index, allowed, rules) {
        expect it.repair.is_safe(episode, rules) == not jumps_the_next(it.repair, episode)
      }
    }
  }
}

test "the next subtitle isn't drawn up against an earlier one that outlasts the offender" {
  episode = script([(10, 20, "No."), (18, 28, two_seconds), (28, 38, "No.")])
  rules = with_near_misses(cuts: [31])
  found = propose(episode, 1, [:too_fast, :too_brief], rules)
  expect not found.is_empty() and found.all(it => it.repair.is_safe(episode, rules))
}

// When a repair leaves an overlap, the search relies on the check to keep the subtitles in order.
fn jumps_the_next(repair: Repair, episode: [Subtitle]) -> Bool {
  next = episode.get(repair.old_end()) else return false
  repair.subtitles.any(it => it.span.start > next.span.start)
}
