// The proofs take each word's speaker on trust. Here the test knows who speaks, since each
// speaker's words are made of one letter, and it judges just the lines that a viewer would see.
import ../rules/fixtures { script }
import ../rules/limits { Limits, Rules }
import ../text/subtitle { Subtitle }
import ./offers { offers }

const letters = ["x", "y", "z"]
const names = ["Tom", "Ann", "Bob"]

table Mark         | source: Str {
  hyphen           | "- "
  bare             | "-"
  en_dash          | "– "
  bare_en          | "–"
  bare_em          | "—"
  directed         | "&lrm;-"
  label            | "TOM: "
  title            | "DR. TOM: "
  name             | "Tom: "
  full_name        | "Tom Roe: "
  bracket          | "[Tom] "
  dash_label       | "- TOM: "
  chevrons         | ">> "
  true_hyphen      | "\u{2010} "
  bare_true_hyphen | "\u{2010}"
  aside            | "TOM (on phone): "
  asides           | "TOM (V.O.) (on phone): "
  long_label       | "TOM ON THE OLD SEA WALL: "
  long_title       | "DET. SGT. TOM (on the phone): "
  dash_long_label  | "- TOM ON THE OLD SEA WALL: "
  sound_label      | "[phone rings] TOM: "
  small_bracket    | "[tom] "
  long_bracket     | "[tom on the old sea wall] "
}

type Style = plain | italic_words | italic_mark | number_first
type WordCount = Int where 1 <= it <= 6
data Turn { words: WordCount, style: Style, shares_line: Bool, adds_sentence: Bool }

fn spoken(turn: Turn, mark: Mark, speaker: Int) -> Text {
  (letter, name) = (letters[speaker], names[speaker])
  opening = mark.source
    .replace("Tom", name)
    .replace("TOM", name.upper_ascii())
    .replace("tom", name.lower_ascii())
  first_word = letter.upper_ascii() + letter
  sentence = first_word + " {letter.repeat(5)}".repeat(turn.words - 1) + "."
  words = if turn.adds_sentence { "{sentence} {first_word}?" } else { sentence }
  match turn.style {
    :plain => opening + words
    :italic_words => "{opening}<i>{words}</i>"
    :italic_mark => "<i>{opening}{words}</i>"
    :number_first => "{opening}20{words}"
  }
}

fn speakers_in(text: Str) -> List<Str> {
  letters.filter(letter => text.lower_ascii().contains(letter))
}

fn expect_plain_who_speaks(it: Subtitle) {
  lines = it.shown(line_break: "\n").lines().map(line => Text(line))
  for index, line in lines {
    // A line is one speaker's, and no mark is left at its end.
    expect speakers_in(line).size == 1
    expect speakers_in(line.cut_last(' ').1 else line).size == 1

    // After the first, a line has a mark just when the speaker changes.
    if index > 0 {
      has_mark = not line.lower_ascii().trim_prefix("20").starts_with(speakers_in(line)[0])
      expect has_mark == (speakers_in(line) != speakers_in(lines[index - 1]))
    }
  }
}

test "however a file marks its speakers, no repair mixes them or parts one from their mark" (
  mark: Mark,
  first: Turn,
  second: Turn,
  third: Turn?,
  limits: Limits,
) {
  var text = spoken(first, mark, 0)
  for index, turn in [some(second), third].filter_map(it => it) {
    text.add((if turn.shares_line { " " } else { "\n" }) + spoken(turn, mark, index + 1))
  }

  episode = script([(100, 250, text)])
  rules = Rules {
    limits: Limits { line_length: limits.line_length, line_count: limits.line_count },
  }

  for offer in offers(episode, 0, rules).filter(it => it.rearranges(episode)) {
    for it in offer.repair.subtitles { expect_plain_who_speaks(it) }
  }
}
