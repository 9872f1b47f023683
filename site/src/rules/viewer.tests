// The proofs take the reading of a file on trust. Here the test knows what is words and what is
// tags, and it plays the delivered file to see that a viewer gets all of the words.
import ../text/wording
import ./fixtures { apply_drawn_offer, pasted_job }

table Tag | opening: Str                               | closing: Str {
  italic  | "<i>"                                      | "</i>"
  capital | "<I>"                                      | "</I>"
  color   | `<font color="red">`                       | "</font>"
  face    | `<FONT face='Times New Roman' size = 20 >` | "</FONT>"
  span    | `<span style="color: red">`                | "</span>"
  voice   | "<v.loud Ines Roe>"                        | "</v>"
  class   | "<c.yellow.bg_blue>"                       | "</c.yellow.bg_blue>"
  french  | "<lang fr-CA>"                             | "</lang>"
  ruby    | "<ruby>"                                   | "</ruby>"
}

// Words in brackets open with one of these, nearly all of which spell a tag's name.
type FirstWord = Int where 0 <= it < first_words.size

const first_words: List<Text> = [
  "I", "i", "B", "b", "U", "S", "C", "c", "V", "Font", "span", "Lang", "Ruby", "RT", "He",
]

table Sequel | source: Str {
  sentence   | " never loved him."
  word       | " again"
  initials   | ".S. Embassy, Moscow"
  stop       | "."
  dots       | "..."
  year       | ".1984"
  formula    | " said x=3"
  pun        | " love=hate him"
}

table Plain  | source: Str {
  word       | "harbour"
  phrase     | "Nobody has seen him since."
  line_break | "boat\n"
  name       | "<Ruby>"
  under      | "<5"
  sign       | "<"
  lap_time   | "<1:02.500>"
}

type Piece = plain(Plain) | bracketed(FirstWord, Sequel)

fn words_of(piece: Piece) -> Text {
  match piece {
    :plain(it) => it.source
    :bracketed(first, sequel) => "<{first_words[first]}{sequel.source}>"
  }
}

fn source_of(piece: Piece, tag: Tag?) -> Text {
  "{tag?.opening else ""}{words_of(piece)}{tag?.closing else ""}"
}

// All of a file's text, without its tags.
fn play(file: Str) -> Text {
  texts = file.split_text("\n\n")
    .map(block => Text((block.cut_text(" --> ").1 else "").cut('\n').1 else ""))
  texts
    .map(text => if file.starts_with("WEBVTT") { play_webvtt(text) } else { play_subrip(text) })
    .join("\n")
}

fn play_subrip(text: Str) -> Text {
  var seen = Text(text)
  for tag in Tag.all { seen = seen.replace(tag.opening, "") }
  for name in ["i", "font", "span", "v", "c", "lang", "ruby"] {
    seen = seen.replace("</{name}>", "")
  }

  seen
}

// A browser takes every < for the start of a tag, which lasts to the next > or else to the end.
fn play_webvtt(text: Str) -> Text {
  (seen, some(tag)) = text.cut('<') else return text.replace("&lt;", "<")
  seen.replace("&lt;", "<") + play_webvtt(tag.cut('>').1 else "")
}

// Repairs move the line breaks, and add a dash where the voice changes.
fn without_layout(text: Str) -> Text {
  text.words().filter(word => word != "-").map(word => Text(word)).join(" ")
}

test "whatever she pastes or types is counted and reaches the viewer, after any repairs" (
  pieces: List<(Piece, Tag?)>,
  is_typed: Bool,
  is_webvtt: Bool,
  choices: List<u8>,
) {
  drawn = pieces.first_items(6)
  text = drawn.map(((piece, tag)) => source_of(piece, tag) + " ").join("") + "Go."
  words = without_layout(drawn.map(it => words_of(it.0) + " ").join("") + "Go.")
  header = if is_webvtt { "WEBVTT\n\n" } else { "" }
  file = "{header}00:04.000 --> 00:14.000\n{if is_typed { "Hello." } else { text[..] }}"
  var job = pasted_job(file)
  if is_typed { job.reword(0, wording.reworded(job.subtitles, 0, text)) }
  expect job.subtitles[0].shown() == words

  for choice in choices.first_items(3) {
    apply_drawn_offer(edit job, job.subtitles.size - 1, choice)
  }

  delivered = job.corrected_file()
  expect without_layout(play(delivered)) == words
  expect pasted_job(delivered).corrected_file() == delivered
}
