import ../rules/faults { findings }
import ../rules/fixtures { one_second, script, two_seconds, with_near_misses }
import ../search/crowded { Row, build }
import ../time/frames { Frame }

// Each offer's title, effects and cautions.
fn told(
  rows: [(Int, Int, Str)],
  index: Size,
  cuts: List<Frame> = [],
  near_misses_on: Bool = false,
) -> List<List<Text>> {
  (episode, rules) =
    (script(rows), if near_misses_on { with_near_misses(cuts: cuts) } else { Rules { cuts } })
  found = offers.offers(episode, index, rules)
  axis = scene.axis(episode, index, found, rules)
  found.map(offer => {
    blocks = scene.after(offer.repair, episode, axis, rules)
    lines = effects(offer, blocks, episode, rules).map(it => "{it.label} {it.change}, {it.speed}")
    [title(offer, episode, index)].list() + lines + cautions(offer, episode, rules)
  })
}

test "a loan that's passed along tells of each neighbor" {
  rows = [(100, 146, two_seconds), (148, 173, one_second), (175, 225, one_second)]
  expect told(rows, 0, cuts: [100])[0] == [
    "Extend, borrowing from #2 and #3",
    "1 ends 4 frames later, 18.5 → 17.0 cps",
    "2 moves 4 frames later, 17.0 cps",
    "3 starts 4 frames later, 8.5 → 9.3 cps",
  ]
}

test "a neighbor that's drawn along is told of as a lender is" {
  expect told([(250, 305, "One."), (307, 350, "Two.")], 0, cuts: [300], near_misses_on: true)[0]
    == [
      "Trim, borrowing from #2",
      "1 ends 7 frames earlier, 1.9 → 2.1 cps",
      "2 starts 7 frames earlier, 2.4 → 2.0 cps",
    ]
  expect told([(250, 298, "One."), (307, 350, "Two.")], 0, cuts: [300], near_misses_on: true)[0]
    == [
      "Bring #2 forward",
      "1 keeps its times, 2.1 cps",
      "2 starts 7 frames earlier, 2.4 → 2.0 cps",
    ]
}

test "a merge owns up to not knowing the speakers" {
  merges = told([(100, 150, "Who's there?"), (152, 162, "Me.")], 1)
    .filter(it => it[0].starts_with("Merge"))
  expect merges == [
    [
      "Merge with #1",
      "1+2 shows for 62 frames, 7.7 cps",
      "The file doesn't say who speaks, so two speakers is a guess.",
    ],
  ]
}

test "a deep trim and a partial repair each carry a caution" {
  expect told([(0, 300, "Hello.")], 0)[0][2] == "Check that nobody is still speaking when it goes."
  expect told([(100, 130, "If he comes, tell him that the boat has gone.")], 0, cuts: [100, 130])
    == [
      [
        "Break the lines afresh",
        "1 keeps its times, 37.5 → 36.7 cps",
        "Stays in the queue: too fast.",
      ],
    ]
}

test "a repair that leaves an overlap calls it that" {
  rows = [(100, 200, "Where were you on Monday night, then, Tom?"), (110, 250, "Home.")]
  expect told(rows, 0)[0][2] == "Stays in the queue: overlap."
}

test "an offer names what it leaves just as the queue then will" (
  rows: List<Row>,
  inset: u8,
  near_misses_on: Bool,
) {
  (built, rules) = build(rows, near_misses_on: near_misses_on)
  var episode = built

  // The second subtitle may start so early that no repair can clear it.
  if episode.size > 1 {
    episode[1].span.start = min(episode[1].span.start, episode[0].span.start + inset)
  }

  for index in 0..episode.size {
    for offer in offers.offers(episode, index, rules) {
      (at, after) = (offer.repair.at, offer.repair.applied_to(episode))
      last = if offer.kind == :split { at + 1 } else { at }
      queued = (findings(after, at, rules) + findings(after, last, rules))
        .sorted_by(it => Int(it.fault))
        .map(it => faults_in_words.headline(it, rules).lower_ascii())
      names = listed(Set.of(queued).keys())
      expect cautions(offer, episode, rules).filter(it => it.starts_with("Stays in"))
        == if queued.is_empty() { [] } else { ["Stays in the queue: {names}."] }
    }
  }
}

test "a reply that interrupts at a comma isn't merged into the sentence without a word" {
  merges =
    told([(250, 285, "If you go,"), (287, 297, "No!")], 1).filter(it => it[0] == "Merge with #1")
  expect merges.map(it => it[2..].list())
    == [["The file doesn't say who speaks, so one speaker is a guess."]]
}

test "a name after a comma keeps a line of its own" {
  reply = each("Tom: No!", "[Tom] No!", ">> No!")
  episode = script([(250, 285, "If you go,"), (287, 297, reply)])
  merges = offers.offers(episode, 1, Rules {}).filter(it => it.kind == :merge)
  expect merges.map(it => it.repair.subject().shown("/")) == ["If you go,/{reply}"]
}
