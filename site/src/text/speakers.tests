// Gives each subtitle's speakers, with a number for each one that has no name.
fn speakers_in(texts: [Str]) -> List<Text> {
  var dialogue = Dialogue {}, numbers = Map<Int, Int>(), found = List<Text>()
  for text in texts {
    var lines = markup.read(text), names = List<Text>()
    dialogue.assign_speakers(edit lines)
    for word in lines.flat_map(line => copy line.words) {
      name = match word.speaker {
        :named(it) => copy it
        :unnamed(turn) => "{numbers.get_or_insert(turn, numbers.size + 1)}"
      }

      if names.last() != name { names.push(name) }
    }

    found.push(names.join(" "))
  }

  found
}

test "each dash starts a turn" {
  expect speakers_in(["- Ready?\n- Yes.", "Now?\n-No.", "- Why? - Rain."]) == ["1 2", "3 4", "5 6"]
}

test "a dash in the middle of a sentence is only punctuation" {
  expect speakers_in(["- Wait - what?", "Fine... - really."]) == ["1", "2"]
}

test "a dash between two sentences brings in a reply, even if the first has no dash" {
  expect speakers_in(["Fine. - Really."]) == ["1 2"]
}

test "a name or a number in the course of one speaker's words isn't a mark" {
  texts = ["I saw Dr. Ash: he lied.", "-5 degrees.", "[SIGHS] Fine.", "<v Tom>No. Listen: go."]
  expect speakers_in(texts) == ["1", "2", "3", "Tom"]
}

test "labels and voice tags give names" {
  texts = ["MARA: Stop.\nDR. ASH: Why?", "<v Tom>- Go.\n<v.loud Ines Roe>- No!", "Listen: go."]
  expect speakers_in(texts) == ["MARA DR. ASH", "Tom Ines Roe", "1"]
}

test "a dash that has a code marks a speaker as any other does" {
  expect speakers_in(["Go\n" + `{\fs20}-Yes- - harbour`]) == ["1 2 3"]
  expect speakers_in(["Go\n" + `{\fs20}-Yes<v Tom> Nobody`]) == ["1 2 Tom"]
}

test "a speaker carries on only while the sentence does" {
  texts = ["MARA: If you see him,", "Tom, you tell", "him to wait.", "he won't", "Will he?"]
  expect speakers_in(texts) == ["MARA", "MARA", "MARA", "1", "2"]
}

table Opening | source: Str {
  nothing     | ""
  quote       | "“"
  apostrophe  | "'"
  question    | "¿"
  dots        | "..."
  number      | "20 "
  italic      | "<i>"
}

table Sequel | source: Str | shows_it_runs_on: Bool {
  small      | "home"      | true
  accented   | "été"       | true
  cyrillic   | "домой"     | true
  capital    | "Home"      | false
  greek      | "Σπίτι"     | false
  korean     | "집에"      | false
  arabic     | "البيت"     | false
  figures    | "1984"      | false
}

test "with no punctuation to go by, one speaker is only assumed if the next words show it" (
  openings: List<Opening>,
  sequel: Sequel,
) {
  text = openings.map(it => Text(it.source)).join("") + sequel.source
  expect (speakers_in(["Where are you going", text]) == ["1", "1"]) == sequel.shows_it_runs_on
}

test "a label in capitals has up to six words, and small letters only just before its colon" {
  (label, found) = each(
    ("ONE TWO THREE FOUR FIVE SIX:", "1 ONE TWO THREE FOUR FIVE SIX"),
    ("ONE TWO THREE FOUR FIVE SIX SEVEN:", "1"),
    ("U.S. NAVY RADIO OPERATOR:", "1 U.S. NAVY RADIO OPERATOR"),
    ("TOM(on phone):", "1 TOM(on phone)"),
    ("TOM on the phone:", "1"),
    ("I told him (twice):", "1"),
    ("Here is what I know:", "1"),
  )
  expect speakers_in(["Who's there?\n{label} Me."]) == [found]
}

test "a sentence in capitals is no part of the label after it" {
  sentence = each("I WAS AT HOME.", "SO DO I.", "AND WHERE WERE YOU?", "BUT I WAS -")
  expect speakers_in(["{sentence} TOM: NO."]) == ["1 TOM"]
}
