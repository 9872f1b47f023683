// Reads and writes a subtitle's text, with the tags that SubRip and WebVTT allow in it. Each word
// carries its own tags, so italics and colors follow it wherever a repair puts it.
import unicode
import ./codes
import ./subtitle { Line, Run, Word }

const html_tags: List<Text> = ["i", "b", "u", "s", "font", "span"]

const hyphens: List<Text> = ["-", "\u{2010}"]
const dashes: List<Text> = hyphens + ["–", "—"]
const blanks = ascii_set(" \t")

// Reads the lines that have any words. Their speakers are still to be worked out.
pub fn read(text: Str) -> List<Line> {
  var open_tags = List<Text>(), lines = List<Line>(), lone_codes = List<Run>()
  for source in text.lines() {
    words = into_words(replace(edit lone_codes, []) + read_runs(source, edit open_tags))

    // The codes on a line with no words go to the next word, or else to the last.
    if words.all(is_only_codes) {
      lone_codes = words.flat_map(word => copy word.runs)
      continue
    }

    line = with_dash_set_apart(with_lone_codes_attached(words))
    if line.dash is none
        and edit lines.last() is some(above)
        and edit above.words.last() is some(last) {
      last.is_hyphenated = ends_in_hyphen(last)
    }

    lines.push(line)
  }

  if edit lines.last() is some(line) { line.words[line.words.size - 1].runs.append(lone_codes) }
  lines
}

fn ends_in_hyphen(word: Word) -> Bool {
  word.shown().char_list() is [.., letter, last]
    and unicode.is_word_char(letter)
    and is_hyphen(last)
}

fn is_hyphen(character: Char) -> Bool { hyphens.has("{character}") }

fn read_runs(line: Str, edit open_tags: List<Text>) -> List<Run> {
  var runs = List<Run>()
  for index, piece in line.split_text("<") {
    var text = if index == 0 { Text(piece) } else { "<{piece}" }
    if index > 0
        and piece.cut('>') is (inside, some(after))
        and follow_tag(inside, edit open_tags) {
      text = after
    }

    runs.push(Run { text, tags: copy open_tags })
  }

  runs
}

// Opens or closes a tag. Returns false if what's inside the brackets isn't one.
fn follow_tag(inside: Str, edit open_tags: List<Text>) -> Bool {
  // A time for a single word would be wrong after a repair, so it's left out.
  if is_word_timing(inside) { return true }

  if not is_tag(inside.trim_prefix("/")) { return false }
  name = tag_name(inside)
  is_closing = inside.starts_with("/")

  // A voice needn't be closed before the next one opens.
  if is_closing or name == "v" {
    if open_tags.find_last_where(tag => tag_name(tag) == name) is some(at) {
      _ = open_tags.remove(at)
    }
  }

  if not is_closing { open_tags.push("<{inside}>") }
  true
}

// Words that are taken for a tag are lost, so all of it has to be written as a tag is. WebVTT's own
// tags are only in small letters, as is any that has classes, such as <i.loud>.
fn is_tag(inside: Str) -> Bool {
  (head, rest) = inside.cut(' ')
  (name, classes) = head.cut('.')
  if classes is some(it) and not it.split_text(".").all(is_class) { return false }
  more = (rest else "").trim()
  match name {
    "v" => true
    "lang" => more.cut('-').0.size <= 3 and not more.has(' ')
    "c" | "ruby" | "rt" => more.is_empty()
    else => html_tags.has(if classes is none { name.lower_ascii() } else { Text(name) })
      and are_settings(more)
  }
}

fn is_class(text: Str) -> Bool { text.get(0) is some(first) and not first.is_digit() }

// Whether it's nothing but settings, as in: color="red" size=20
fn are_settings(text: Str) -> Bool {
  var rest = text
  while not rest.is_empty() {
    (name, some(after)) = rest.cut('=') else return false
    if name.words().list().size != 1 { return false }
    value = after.trim_start()
    others = match value.get(0) {
      some('"') => value[1..].cut('"').1
      some('\'') => value[1..].cut('\'').1
      else => value.cut(' ').1
    }

    rest = (others else "").trim_start()
  }

  true
}

// WebVTT always gives two digits for the minutes, and the milliseconds, as in <01:02.500>.
fn is_word_timing(inside: Str) -> Bool {
  (clock, some(fraction)) = inside.cut('.') else return false
  [.., minutes, seconds] = clock.split_text(":") else return false
  (minutes.size, seconds.size, fraction.size) == (2, 2, 3)
    and inside.trim_chars(ascii_set("0123456789:.")).is_empty()
}

pub fn tag_name(tag: Str) -> Text {
  tag.trim_start_chars(ascii_set("</")).cut_in(ascii_set(" .>")).0.lower_ascii()
}

fn into_words(runs: [Run]) -> List<Word> {
  var words = [Word { runs: [] }].list()
  for run in runs {
    for piece in codes.pieces(run.text) {
      texts: List<Str> = if piece.is_code { [piece.text[..]] } else { piece.text.split_in(blanks) }
      for index, text in texts {
        if index > 0 { words.push(Word { runs: [] }) }
        if text.is_empty() { continue }
        edit word = words[words.size - 1]
        if edit word.runs.last() is some(last) and last.tags == run.tags {
          last.text.add(text)
        } else {
          word.runs.push(Run { text, tags: copy run.tags })
        }
      }
    }
  }

  words.filter(word => not word.runs.is_empty())
}

fn is_only_codes(word: Word) -> Bool { word.runs.all(run => run.is_only_codes()) }

// A code that stands alone is no word. It goes with the next one, or at a line's end with the last,
// and holds the space between them.
fn with_lone_codes_attached(take words: List<Word>) -> List<Word> {
  var attached = List<Word>(), waiting = List<Run>()
  for word in take words {
    if is_only_codes(word) {
      waiting.extend(word.runs)
      waiting[waiting.size - 1].text.add(" ")
    } else {
      attached.push(Word { runs: replace(edit waiting, []) + word.runs })
    }
  }

  if edit waiting.last() is some(last) {
    last.text = last.text.trim_end()
    waiting[0].text = " {waiting[0].text}"
    attached[attached.size - 1].runs.append(waiting)
  }

  attached
}

// A dash may be dropped when the lines are broken afresh, so one that has a code stays a word.
fn with_dash_set_apart(take words: List<Word>) -> Line {
  first = copy words[0].runs[0]
  if is_dash(words[0]) and not words[0].has_code() and words.size > 1 {
    text = words[0].runs.map(run => copy run.text).join("") + " "
    return Line { dash: Run { ..first, text }, words: words[1..].list() }
  }

  // A mark of direction may come before a bare dash, and a tag after it.
  for dash in dashes {
    (before, some(rest)) = first.text.cut_text(dash) else continue
    if codes.has_code(before) { continue }
    speech = words[0].shown().trim_prefix(dash)
    if (Run { text: before }).shown() != "" or not can_follow_bare_dash(dash, speech) { continue }
    words[0].runs[0].text = rest
    words[0].runs.retain(run => not run.text.is_empty())
    return Line { dash: Run { ..first, text: before + dash }, words }
  }

  Line { words }
}

pub fn is_dash(word: Word) -> Bool { dashes.has(word.shown()) }

pub fn starts_with_dash(word: Word) -> Bool { dashes.any(dash => word.shown().starts_with(dash)) }

// Whether it's like "-Yes" or "-20", which may open a speaker's turn.
pub fn has_bare_dash(word: Word) -> Bool {
  starts_with_dash(word)
    and not is_dash(word)
    and not word.shown().char_list().first_items(2).all(is_hyphen)
}

// In "-5 degrees", "-$500", "--and then" and "—and then", the dash belongs to the word.
pub fn can_follow_bare_dash(dash: Str, text: Str) -> Bool {
  text.char_list().first() is some(first)
    and not (opens_with_number(text) or is_hyphen(first))
    and (hyphens.any(it => dash.ends_with(it)) or not unicode.is_lower(first))
}

// A minus, a currency sign and a decimal point may come before the first digit, in that order.
fn opens_with_number(text: Str) -> Bool {
  var rest = text.char_list()
  for sign in [unicode.Category.dash_punctuation, :currency_symbol] {
    if rest.first() is some(first) and unicode.category(first) == sign { _ = rest.remove(0) }
  }

  rest is ['.', digit, ..] | [digit, ..] and unicode.is_digit(digit)
}

// Each line closes its own tags, since some players forget them at a line's end. `less_than` is how
// to write a "<" that's text.
pub fn write(lines: [Line], less_than: Str = "<") -> Text {
  lines.map(line => write_line(line, less_than)).join("\n")
}

fn write_line(line: Line, less_than: Str) -> Text {
  var text = "", open_tags = List<Text>()
  for run in runs_of(line) + [Run { text: "" }] {
    kept = open_tags.common_prefix(run.tags).size
    for tag in reverse open_tags[kept..] { text.add("</{tag_name(tag)}>") }
    text.add(run.tags[kept..].join("") + run.text.replace("<", less_than))
    open_tags = copy run.tags
  }

  text
}

// All of a line's runs, with its dash and its spaces. A space has the tags that are on both sides.
pub fn runs_of(line: Line) -> List<Run> {
  var runs = List<Run>()
  if line.dash is some(dash) { runs.push(dash) }
  for index, word in line.words {
    if index > 0 {
      tags = runs[runs.size - 1].tags.common_prefix(word.runs[0].tags).list()
      runs.push(Run { text: " ", tags })
    }

    runs.extend(word.runs)
  }

  runs
}
