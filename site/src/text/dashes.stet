// Tells what a dash is doing: marking a speaker, standing as a minus, or hyphenating a word. A
// speaker's dash is bare if no space follows it, as in "-Yes."
import unicode
import ./codes
import ./subtitle { Line, Run, Word }

const hyphens: List<Text> = ["-", "\u{2010}"]
const dashes: List<Text> = hyphens + ["–", "—"]
const dash_characters = dashes.join("").char_list()

pub fn is_dash_character(character: Char) -> Bool { dash_characters.has(character) }

fn is_hyphen(character: Char) -> Bool { hyphens.has("{character}") }

pub fn is_dash(word: Word) -> Bool { dashes.has(word.shown()) }

pub fn starts_with_dash(word: Word) -> Bool { dashes.any(dash => word.shown().starts_with(dash)) }

// Whether it's like "-Yes" or "-20", which may open a speaker's turn.
pub fn has_bare_dash(word: Word) -> Bool {
  starts_with_dash(word)
    and not is_dash(word)
    and not word.shown().char_list().first_items(2).all(is_hyphen)
}

pub fn ends_in_hyphen(word: Word) -> Bool {
  word.shown().char_list() is [.., letter, last]
    and unicode.is_word_char(letter)
    and is_hyphen(last)
}

// Makes a line of these words, with any speaker's dash set apart from them. That may be dropped
// when the lines are broken afresh, so one that has a code stays a word.
pub fn into_line(take words: List<Word>) -> Line {
  first = copy words[0].runs[0]
  if is_dash(words[0]) and not words[0].has_code() and words.size > 1 {
    text = words[0].runs.map(run => copy run.text).join("") + " "
    return Line { dash: Run { ..first, text }, words: words[1..].list() }
  }

  // A character that sets the text's direction may come before a bare dash, and a tag after it.
  for dash in dashes {
    (before, some(rest)) = first.text.cut_text(dash) else continue
    if codes.has_code(before) { continue }
    speech = words[0].shown().trim_prefix(dash)
    if (Run { text: before }).shown() != "" or not can_follow_bare_dash(dash, speech) { continue }
    words[0].runs[0].text = rest
    words[0].runs.retain(run => not run.text.is_empty())
    return Line { dash: Run { ..first, text: before + dash }, words }
  }

  Line { words }
}

// Whether it has a speaker's dash, be that set apart or left among its words with a code.
pub fn opens_with_dash(line: Line) -> Bool {
  line.dash is not none or line.words[0].has_code() and starts_with_dash(line.words[0])
}

// In "-5 degrees", "-$500", "--and then" and "—and then", the dash belongs to the word.
pub fn can_follow_bare_dash(dash: Str, text: Str) -> Bool {
  text.char_list().first() is some(first)
    and not (opens_with_number(text) or is_hyphen(first))
    and (hyphens.any(it => dash.ends_with(it)) or not unicode.is_lower(first))
}

// A minus, a currency sign and a decimal point may come before the first digit, in that order.
fn opens_with_number(text: Str) -> Bool {
  var rest = text.char_list()
  for sign in [unicode.Category.dash_punctuation, :currency_symbol] {
    if rest.first() is some(first) and unicode.category(first) == sign { _ = rest.remove(0) }
  }

  rest is ['.', digit, ..] | [digit, ..] and unicode.is_digit(digit)
}
