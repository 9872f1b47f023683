// Here the test knows which subtitles open with a speaker's mark, and it judges a merge by the
// lines that a viewer would see and the cautions that the editor would.
import ../rules/fixtures { script }
import ../rules/limits { Limits, Rules }
import ../search/offers { offers }
import ../text/wording
import ./offers_in_words { cautions }

table Opening | source: Str        | is_mark: Bool {
  nothing     | ""                 | false
  small       | "and "             | false
  quote       | "“"                | false
  italic      | "<i>"              | false
  minus       | "-5 "              | false
  sound       | "[SIGHS] "         | false
  voice       | "<v Tom>"          | true
  label       | "TOM: "            | true
  name        | "Tom: "            | true
  bracket     | "[Tom] "           | true
  dash        | "- "               | true
  bare_dash   | "–"                | true
  chevrons    | ">> "              | true
  aside       | "TOM (on phone): " | true
  small_name  | "[man] "           | true
  true_hyphen | "\u{2010} "        | true
}

table Ending | source: Str {
  comma      | ","
  nothing    | ""
  stop       | "."
  dots       | "..."
}

data Cue { opening: Opening, ending: Ending }

// Each subtitle has a word of its own, by which it can be found after a merge.
const own_words = ["Xx", "Yy", "Zz"]

test "a merge follows the later subtitle's mark, or else says what it guessed" (
  cues: (Cue, Cue, Cue),
  merges_the_last_two_first: Bool,
  line_count: limits.LineCount,
) {
  var texts = List<Text>()
  for index, cue in [cues.0, cues.1, cues.2] {
    opening = cue.opening.source.replace("Tom", "Tom{index}").replace("TOM", "TOM{index}")
    texts.push(opening + own_words[index] + cue.ending.source)
  }

  // The first and the last are too brief.
  var episode = script([(100, 110, texts[0]), (112, 180, texts[1]), (182, 192, texts[2])])

  // With lines this long, only a change of speaker starts a new one.
  rules = Rules { limits: Limits { line_count, line_length: 80 } }
  if merges_the_last_two_first {
    merge = copy offers(episode, 2, rules).first_where(it => it.kind == :merge) else return
    episode = merge.repair.applied_to(episode)
  }

  for offer in offers(episode, 0, rules).filter(it => it.kind == :merge) {
    is_one = offer.repair.subject().lines[0].shown().contains("Yy")
    said = cautions(offer, episode, rules).join(" ")
    if cues.1.opening.is_mark {
      expect not is_one and not said.contains("guess")
    } else if not is_one and episode[1].lines[0].dash is not none {
      // The dash came from the first merge, and can't be told from one of the file's own.
      expect said.contains("marked as different speakers")
    } else {
      expect said.contains(
        if is_one { "one speaker is a guess" } else { "two speakers is a guess" }
      )
    }
  }
}

test "a merge follows a mark that she types, whatever the subtitle opened with before" (
  early: Cue,
  was: Opening,
  typed: Opening,
) {
  if not typed.is_mark { return }
  first =
    early.opening.source.replace("Tom", "Ann").replace("TOM", "ANN") + "Xx" + early.ending.source
  var episode = script([(100, 110, first[..]), (112, 180, "{was.source}yy and so on.")])
  episode[1].lines = wording.reworded(episode, 1, "{typed.source}Yy.")
  merge =
    copy offers(episode, 0, Rules {}).first_where(it => it.kind == :merge) else panic("no merge")
  expect merge.repair.subject().lines.map(line => line.shown().contains("Yy")) == [false, true]
  expect merge.guess(episode) is none
}
