// Reads and writes a subtitle's text, with the tags that SubRip and WebVTT allow in it. Each word
// carries its own tags, so italics and colors follow it wherever a repair puts it.
import ./codes
import ./dashes
import ./subtitle { Line, Run, Word }

const html_tags: List<Text> = ["i", "b", "u", "s", "font", "span"]
const blanks = ascii_set(" \t")

// Reads the lines that have any words. Their speakers are still to be worked out.
pub fn read(text: Str) -> List<Line> {
  var open_tags = List<Text>(), lines = List<Line>(), lone_codes = List<Run>()
  for source in text.lines() {
    words = into_words(replace(edit lone_codes, []) + read_runs(source, edit open_tags))

    // The codes on a line with no words go to the next word, or else to the last.
    if words.all(is_only_codes) {
      lone_codes = words.flat_map(word => copy word.runs)
      continue
    }

    line = dashes.into_line(with_lone_codes_attached(words))
    if line.dash is none
        and edit lines.last() is some(above)
        and edit above.words.last() is some(last) {
      last.is_hyphenated = dashes.ends_in_hyphen(last)
    }

    lines.push(line)
  }

  if edit lines.last() is some(line) { line.words[line.words.size - 1].runs.append(lone_codes) }
  lines
}

fn read_runs(line: Str, edit open_tags: List<Text>) -> List<Run> {
  var runs = List<Run>()
  for index, piece in line.split_text("<") {
    var text = if index == 0 { Text(piece) } else { "<{piece}" }
    if index > 0
        and piece.cut('>') is (inside, some(after))
        and follow_tag(inside, edit open_tags) {
      text = after
    }

    runs.push(Run { text, tags: copy open_tags })
  }

  runs
}

// Opens or closes a tag. Returns false if what's inside the brackets isn't one.
fn follow_tag(inside: Str, edit open_tags: List<Text>) -> Bool {
  // A time for a single word would be wrong after a repair, so it's left out.
  if is_word_timing(inside) { return true }

  if not is_tag(inside.trim_prefix("/")) { return false }
  name = tag_name(inside)
  is_closing = inside.starts_with("/")

  // A voice needn't be closed before the next one opens.
  if is_closing or name == "v" {
    if open_tags.find_last_where(tag => tag_name(tag) == name) is some(at) {
      _ = open_tags.remove(at)
    }
  }

  if not is_closing { open_tags.push("<{inside}>") }
  true
}

// Words that are taken for a tag are lost, so all of it has to be written as a tag is. WebVTT's own
// tags are only in small letters, as is any that has classes, such as <i.loud>.
fn is_tag(inside: Str) -> Bool {
  (head, rest) = inside.cut(' ')
  (name, classes) = head.cut('.')
  if classes is some(it) and not it.split_text(".").all(is_class) { return false }
  more = (rest else "").trim()
  match name {
    "v" => true
    "lang" => more.cut('-').0.size <= 3 and not more.has(' ')
    "c" | "ruby" | "rt" => more.is_empty()
    else => html_tags.has(if classes is none { name.lower_ascii() } else { Text(name) })
      and are_settings(more)
  }
}

fn is_class(text: Str) -> Bool { text.get(0) is some(first) and not first.is_digit() }

// Whether it's nothing but settings, as in: color="red" size=20
fn are_settings(text: Str) -> Bool {
  var rest = text
  while not rest.is_empty() {
    (name, some(after)) = rest.cut('=') else return false
    if name.words().list().size != 1 { return false }
    value = after.trim_start()
    others = match value.get(0) {
      some('"') => value[1..].cut('"').1
      some('\'') => value[1..].cut('\'').1
      else => value.cut(' ').1
    }

    rest = (others else "").trim_start()
  }

  true
}

// WebVTT always gives two digits for the minutes, and the milliseconds, as in <01:02.500>.
fn is_word_timing(inside: Str) -> Bool {
  (clock, some(fraction)) = inside.cut('.') else return false
  [.., minutes, seconds] = clock.split_text(":") else return false
  (minutes.size, seconds.size, fraction.size) == (2, 2, 3)
    and inside.trim_chars(ascii_set("0123456789:.")).is_empty()
}

pub fn tag_name(tag: Str) -> Text {
  tag.trim_start_chars(ascii_set("</")).cut_in(ascii_set(" .>")).0.lower_ascii()
}

fn into_words(runs: [Run]) -> List<Word> {
  var words = [Word { runs: [] }].list()
  for run in runs {
    for piece in codes.pieces(run.text) {
      texts: List<Str> = if piece.is_code { [piece.text[..]] } else { piece.text.split_in(blanks) }
      for index, text in texts {
        if index > 0 { words.push(Word { runs: [] }) }
        if text.is_empty() { continue }
        edit word = words[words.size - 1]
        if edit word.runs.last() is some(last) and last.tags == run.tags {
          last.text.add(text)
        } else {
          word.runs.push(Run { text, tags: copy run.tags })
        }
      }
    }
  }

  words.filter(word => not word.runs.is_empty())
}

fn is_only_codes(word: Word) -> Bool { word.runs.all(run => run.is_only_codes()) }

// A code that stands alone is no word. It goes with the next one, or at a line's end with the last,
// and holds the space between them.
fn with_lone_codes_attached(take words: List<Word>) -> List<Word> {
  var attached = List<Word>(), waiting = List<Run>()
  for word in take words {
    if is_only_codes(word) {
      waiting.extend(word.runs)
      waiting[waiting.size - 1].text.add(" ")
    } else {
      attached.push(Word { runs: replace(edit waiting, []) + word.runs })
    }
  }

  if edit waiting.last() is some(last) {
    last.text = last.text.trim_end()
    waiting[0].text = " {waiting[0].text}"
    attached[attached.size - 1].runs.append(waiting)
  }

  attached
}

// Each line closes its own tags, since some players forget them at a line's end. `less_than` is how
// to write a "<" that's text.
pub fn write(lines: [Line], less_than: Str = "<") -> Text {
  lines.map(line => write_line(line, less_than)).join("\n")
}

fn write_line(line: Line, less_than: Str) -> Text {
  var text = "", open_tags = List<Text>()
  for run in runs_of(line) + [Run { text: "" }] {
    kept = open_tags.common_prefix(run.tags).size
    for tag in reverse open_tags[kept..] { text.add("</{tag_name(tag)}>") }
    text.add(run.tags[kept..].join("") + run.text.replace("<", less_than))
    open_tags = copy run.tags
  }

  text
}

// All of a line's runs, with its dash and its spaces. A space has the tags that are on both sides.
pub fn runs_of(line: Line) -> List<Run> {
  var runs = List<Run>()
  if line.dash is some(dash) { runs.push(dash) }
  for index, word in line.words {
    if index > 0 {
      tags = runs[runs.size - 1].tags.common_prefix(word.runs[0].tags).list()
      runs.push(Run { text: " ", tags })
    }

    runs.extend(word.runs)
  }

  runs
}
