// The proofs take the ends of sentences on trust. Here the test knows which lines end one, and it
// judges a repair by the lines that a viewer would see and the cautions that the editor would.
import ../rules/fixtures { job_of, script }
import ../rules/limits { Limits, Rules }
import ../search/offers { offers }
import ../text/subtitle { Subtitle }
import ./offers_in_words { cautions }

table Ending | source: Str      | is_sentence: Bool {
  nothing    | ""               | false
  comma      | ","              | false
  title      | " Mr."           | false
  stop       | "."              | true
  question   | "?"              | true
  dots       | "…"              | true
  italic     | "!</i>"          | true
  quote      | ".”"             | true
  bracket    | ".>"             | true
  german     | "?“"             | true
  french     | " ? »"           | true
  unbroken   | "&nbsp;?&nbsp;»" | true
  japanese   | "。」"           | true
  hindi      | "।"              | true
}

type WordCount = Int where 0 <= it <= 7
data Row { words: WordCount, ending: Ending }

// Each line opens with a word of its own, by which it can be found after a repair.
const openings = ["Xx", "Yy", "Zz"]

fn runs_on(rows: [Row], repaired: [Subtitle]) -> Bool {
  lines = repaired.flat_map(it => it.lines.map(line => line.shown()))
  for number in 1..rows.size {
    is_kept = lines.any(line => line.trim_prefix("- ").starts_with(openings[number]))
    if rows[number - 1].ending.is_sentence and not is_kept { return true }
  }

  false
}

test "a repair has a caution just if it runs a line on after a sentence, and no easy one does" (
  first: Row,
  second: Row,
  third: Row?,
  is_followed: Bool,
  limits: Limits,
) {
  rows = [some(first), some(second), third].filter_map(it => it)
  text = List
    .filled_by(
      rows.size,
      at => openings[at] + " harbour".repeat(rows[at].words) + rows[at].ending.source,
    )
    .join("\n")

  // The next subtitle is too brief, so it may be merged.
  episode =
    script([(100, 250, text[..]), (252, 260, "Oh.")].first_items(if is_followed { 2 } else { 1 }))
  rules = Rules {
    limits: Limits { line_length: limits.line_length, line_count: limits.line_count },
  }

  for index in 0..episode.size {
    for offer in offers(episode, index, rules) {
      expect cautions(offer, episode, rules).any(it => it.contains("may be two speakers"))
        == runs_on(rows, offer.repair.applied_to(episode))
    }
  }

  var job = job_of(episode, rules)
  _ = job.apply_easy_repairs()
  expect not runs_on(rows, job.subtitles)
}

test "a closing quote that's left on a line by itself isn't a line run on" {
  episode = script([(100, 250, "Xx ? »\nYy harbour ? »")])
  rules = Rules { limits: Limits { line_length: 10, line_count: 1 } }
  split = copy offers(episode, 0, rules)[0]
  expect split.repair.subtitles.map(it => it.shown("/")) == ["Xx ?", "»/Yy harbour ? »"]
  expect not cautions(split, episode, rules).any(it => it.contains("two speakers"))
}
