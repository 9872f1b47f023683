// Tells where a sentence ends. Another speaker can only come in there, and a line breaks best
// there.
import unicode
import ./dashes
import ./subtitle { Line, Word }

// These end no sentence, in any letters.
const titles: List<Text> = ["mr.", "mrs.", "ms.", "dr."]

// These are only known for abbreviations within a speaker's label.
const ranks: List<Text> = [
  "CAPT.", "COL.", "CPL.", "DET.", "GEN.", "INSP.", "LT.", "MAJ.", "PROF.", "REV.", "SGT.", "ST.",
  "SUPT.",
]

// The end of a sound's description, a song's line or an interruption counts too.
pub fn ends_sentence(word: Word) -> Bool {
  last_character(word) is some(last)
    and (dashes.is_dash_character(last)
      or last is '.' | '?' | '!' | '…' | ']' | ')' | '♪' | '。' | '？' | '！' | '؟' | '۔' | '।')
    and not titles.has(word.shown().lower_ascii())
}

// A closing quote may stand apart from the last word, as it does in French, and so can be left on a
// line by itself.
pub fn line_ends_sentence(line: Line) -> Bool {
  ends_sentence(line.words.last_where(word => last_character(word) is not none) else return true)
}

// What it takes for a full stop to pass for an abbreviation's.
pub type Evidence = capitals | initials_or_rank

pub fn is_abbreviation(word: Word, evidence: Evidence) -> Bool {
  text = word.shown()
  match evidence {
    :capitals => last_character(word) == '.' and not text.char_list().any(unicode.is_lower)
    :initials_or_rank => text.ends_with(".") and (are_initials(text) or ranks.has(text))
  }
}

fn are_initials(text: Str) -> Bool {
  text.split_text(".").all(part => part.char_count() <= 1) and text != "I."
}

// Whether `next` goes on with the sentence that `last` is in. It takes a comma, or else a small
// letter after an unfinished sentence.
pub fn runs_on(last: Word, next: [Word]) -> Bool {
  if last_character(last) is some(',' | '،' | '、' | '，') { return true }
  is_sound = next[0].shown().char_list().first() is some('[' | '(' | '♪')
  opening = next.first_where(word => first_letter(word) is not none) else return false
  starts_small(opening) and not is_sound and not ends_sentence(last)
}

pub fn starts_small(word: Word) -> Bool {
  first_letter(word) is some(first) and unicode.is_lower(first)
}

pub fn first_letter(word: Word) -> Char? {
  copy word.shown().char_list().first_where(unicode.is_letter)
}

// It leaves out any closing quotes, and the unbreakable spaces beside them.
pub fn last_character(word: Word) -> Char? {
  copy word.shown()
    .char_list()
    .last_where(
      c => c is not '"' | '\'' | '”' | '’' | '“' | '»' | '«' | '>' | '」' | '』' | '\u{a0}'
        | '\u{202f}'
    )
}
