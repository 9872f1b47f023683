// Tries the search on generated episodes that are crowded and full of faults. The promises of
// safety are proved, so this asks what a proof of the check can't: that repairs are found, that
// they help, and that the written file says the same as the episode.
import ../explain/scene
import ../rules/faults { findings }
import ../rules/fixtures { apply_drawn_offer, job_of, script }
import ../rules/limits { Limits, Rules }
import ../text/subtitle { Subtitle }
import ../text/subtitle_file
import ../time/frames { Frame, Rate, Span }
import ./crowded { Row, build, texts }
import ./offers { offers }

test "an offer leaves just the faults that it says, and always helps" (
  rows: List<Row>,
  near_misses_on: Bool,
) {
  (episode, rules) = build(rows, near_misses_on: near_misses_on)
  for index in 0..episode.size {
    had = findings(episode, index, rules).size
    for offer in offers(episode, index, rules) {
      (at, after) = (offer.repair.at, offer.repair.applied_to(episode))
      last = if offer.kind == :split { at + 1 } else { at }
      left = findings(after, at, rules) + findings(after, last, rules)
      expect Set.of(left.map(it => it.fault)) == Set.of(offer.leaves)
      expect offer.leaves.size < had or after[at].characters() < episode[at].characters()
    }
  }
}

test "if free time alone can clear a subtitle's faults, a full repair is offered" (
  rows: List<Row>,
  near_misses_on: Bool,
) {
  (episode, rules) = build(rows, near_misses_on: near_misses_on)
  for index, it in episode {
    if findings(episode, index, rules).is_empty() { continue }
    if not can_use_free_time(episode, index, rules) { continue }
    expect offers(episode, index, rules).any(offer => offer.leaves.is_empty())
  }
}

// Tries every start and end within the default leeway, the slow way.
fn can_use_free_time(episode: [Subtitle], index: Int, rules: Rules) -> Bool {
  was = episode[index].span
  free_from = episode[..index].map(it => it.span.end + 2).max() else 0
  var trial = episode.list()
  for start in max(was.start - 12, min(free_from, was.start))..=min(was.start + 12, was.end - 1) {
    for end in max(was.end - 12, max(start, was.start) + 1)..=was.end + 37 {
      if rules.cuts.any(cut => start < cut < end and not was.crosses(cut)) { continue }
      if start != was.start
          and index > 0
          and 2 < start - episode[index - 1].span.end < rules.limits.shortest_pause {
        continue
      }

      trial[index].span = Span { start, end }
      if findings(trial, index, rules).is_empty() { return true }
    }
  }

  false
}

test "after any run of repairs, the file has the same words and the same times" (
  rows: List<Row>,
  near_misses_on: Bool,
  picks: List<(u8, u8)>,
) {
  (original, rules) = build(rows, near_misses_on: near_misses_on)
  if original.is_empty() { return }
  var job = job_of(original, rules)
  for (index, choice) in picks.first_items(10) { apply_drawn_offer(edit job, index, choice) }

  episode = job.subtitles
  read_back = subtitle_file.read(job.corrected_file(), rules.rate).subtitles
  expect read_back.map(it => (it.span, it.shown("/")))
    == episode.map(it => (it.span, it.shown("/")))
  expect styled_words(read_back) == styled_words(original)

  // A viewer can still tell where the speaker changes within each subtitle.
  expect read_back.map(it => turn_sizes(it)) == episode.map(it => turn_sizes(it))
}

// Each word's text and tags, with its place on the screen.
fn styled_words(episode: [Subtitle]) -> List<(List<subtitle.Run>, subtitle.Position)> {
  episode.flat_map(it => it.words().map(word => (copy word.runs, copy it.position)))
}

fn turn_sizes(it: Subtitle) -> List<Int> {
  it.words().chunks_by(word => copy word.speaker).map(turn => Int(turn.size))
}

// Here subtitles may start together or lie within each other, under any limits and at any rate.
test "in a tangle, no repair puts two subtitles on screen together for the first time" (
  rows: List<(u8, u8, u8)>,
  cuts: List<u8>,
  limits: Limits,
  rate: Rate,
) {
  timed = rows.first_items(5)
    .sorted()
    .map(
      ((start, length, text)) => (Int(start), Int(start) + length + 1, texts[text % texts.size][..])
    )
  episode = script(timed)
  rules = Rules { rate, limits, cuts: Set.of(cuts.map(cut => Frame(cut))).keys().sorted() }
  for index in 0..episode.size {
    found = offers(episode, index, rules)
    axis = scene.axis(episode, index, found, rules)
    _ = scene.trouble(episode, index, rules)
    for offer in found {
      _ = scene.after(offer.repair, episode, axis, rules)
      after = offer.repair.applied_to(episode)
      for frame in 0..700 {
        expect showing(after, frame) <= max(showing(episode, frame), 1)
      }
    }
  }
}

fn showing(episode: [Subtitle], frame: Int) -> Int {
  episode.count(it => it.span.start <= frame < it.span.end)
}

test "a whole transcript in one subtitle doesn't stall the search" {
  episode = script([(0, 60_000, "The tide came in at four. ".repeat(1500))])
  expect offers(episode, 0, Rules {})[0].kind == :split
}
