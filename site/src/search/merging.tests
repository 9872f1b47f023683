import ../rules/fixtures { job_of, listing, script }
import ../rules/limits { Limits }
import ./crowded { Row, build }

// The episode after the first two subtitles are merged against the guess, if they can be.
fn against_the_guess(rows: [(Int, Int, Str)], rules: Rules = Rules {}) -> List<Subtitle>? {
  var job = job_of(script(rows), rules)
  guessed = merge(job.subtitles, 0, rules) else panic("the guess doesn't fit")
  other = try other_reading(guessed, job.subtitles, rules)
  job.switch_join(0)
  expect job.apply(other.repair)
  copy job.subtitles
}

fn merged(early: Str, late: Str, line_count: limits.LineCount = 2) -> Text? {
  rules = Rules { limits: Limits { line_count } }
  (try against_the_guess([(100, 150, early), (152, 250, late)], rules))[0].shown("/")
}

test merged {
  "If you go,", "No!"                 => some("- If you go,/- No!")
  "<v Mara>If you go,", "[SIGHS] No!" => some("- If you go,/- [SIGHS] No!")
  "He told me that", "I had to go."   => some("He told me that I had to go.")
  "MARA: He said", "I had to go."     => some("MARA: He said I had to go.")
  "If you go,", "- No!"               => none
  "<v Mara>If you go,", "<v Tom>No!"  => none
}

test "other changes of speaker within the two subtitles stay" {
  expect merged("- Why?\n- He said", "I had to.", line_count: 3) == "- Why?/- He said I had to."
  expect merged("He said", "I had to.\n- Why?", line_count: 3) == "- He said I had to./- Why?"
  expect merged("If you go,", "No!\n- Yes.", line_count: 3) == "- If you go,/- No!/- Yes."
  expect merged("If you go,", "No!\n- Yes.") is none
  expect merged("TOM: He said", "I go.\nTOM: Why?", line_count: 3) == "TOM: He said I go./TOM: Why?"
  expect merged("<v Tom>He said", "I go.\n<v Tom>Why?", line_count: 3) is none
}

test "the other reading borrows what its dashes need, or else doesn't fit" {
  // The guess has 17 characters and takes 25 frames, and the other has 20 and takes 30.
  rows = [(100, 115, "If you go,"), (117, 125, "No, no"), (127, 200, "- Fine.")]
  expect against_the_guess(rows, Rules { cuts: [100] }).map(it => listing(it))
    == some(["100-130 - If you go,/- No, no", "132-200 - Fine."])
  expect against_the_guess(rows, Rules { cuts: [100, 127] }) is none
}

test "a sentence that runs on from the later subtitle goes with it, up to the next mark" {
  opening = each("<v Mara>If you go,", "<v Mara>He said")
  rows = [
    (100, 150, opening),
    (152, 200, "I will,"),
    (202, 250, "and then,"),
    (252, 300, "<v Mara>no."),
  ]
  after = against_the_guess(rows) else panic("it fits")
  expect joins.between(after[0], after[1]) == :one_speaker
  expect after[2].speakers() == [:named("Mara")]
}

test "the other reading of a merge changes the join, and no other change of speaker" (
  rows: List<Row>,
  line_count: limits.LineCount,
) {
  (episode, usual) = build(rows)
  rules = Rules { ..usual, limits: Limits { line_count } }
  for first in 0..episode.size - 1 {
    guessed = merge(episode, first, rules) else continue
    other = other_reading(guessed, episode, rules) else continue
    var job = job_of(episode, rules)
    job.switch_join(first)
    expect job.apply(other.repair)

    var expected = changes_of_speaker(episode)
    join = episode[..=first].sum(it => it.words().size) - 1
    expected[join] = not expected[join]
    expect changes_of_speaker(job.subtitles) == expected
  }
}

// Whether somebody else speaks after each word.
fn changes_of_speaker(episode: [Subtitle]) -> List<Bool> {
  words = episode.flat_map(it => it.words())
  List.filled_by(words.size - 1, at => words[at].speaker != words[at + 1].speaker)
}
