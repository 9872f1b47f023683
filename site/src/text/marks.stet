// Recognizes the words that may bring in a speaker. The code keeps three terms apart:
//
// - A mark is any such opening: a dash, the ">>" of American captions, or a label.
// - A label is a mark that's made of words, such as "MARA:", "Tom:" or "[man]".
// - A name is who's speaking. Only a label in capitals gives one, since any other may really be
//   speech or a sound, as "Listen:" and "[sighs]" are.
import unicode
import ./dashes
import ./sentences { ends_sentence, first_letter, is_abbreviation, starts_small }
import ./subtitle { Word }

// Capitals or square brackets set a label apart from speech, so then it can be longer.
const most_words_in_plain_label = 3
const most_words_in_label = 6

// `size` is how many words it takes up. A bare dash takes the word that it's joined to.
pub data Mark { size: Int, is_label: Bool, name: Text? }

// The mark that these words open with. speakers.stet decides whether to believe it.
pub fn opening(words: [Word]) -> Mark? {
  label = label_size(words)
  if label > 0 {
    return Mark { size: label, is_label: true, name: name_in(words[..label]) }
  }

  is_sign = dashes.has_bare_dash(words[0]) or is_lone_sign(words[0]) and words.size > 1
  if is_sign { Mark { size: 1, is_label: false, name: name_in(words[..1]) } } else { none }
}

// The opening mark's text, if it's like "Tom:", "[Tom]" or ">>", and so is enough by itself to
// introduce a speaker. "[SIGHS]" and "(Sighs)" are likelier sounds, and "-5" a number.
pub fn introduction(words: [Word]) -> Text? {
  text = words[..(try opening(words)).size].map(word => word.shown()).join(" ")
  is_enough = text == ">>"
    or text.ends_with(":")
    or text.ends_with("]") and text.char_list().any(unicode.is_lower)
  if is_enough { text } else { none }
}

fn is_lone_sign(word: Word) -> Bool { dashes.is_dash(word) or word.shown() == ">>" }

// How many of these words make up a label. That has a letter in it, and ends at a colon or at the
// close of the bracket that it opens with. It's in one of three forms:
//
// - in square brackets, as "[man on the quay]" is
// - plain, as "Tom Roe:" and "(Sighs)" are
// - in capitals, as "DET. SGT. ROE (on phone):" is
fn label_size(words: [Word]) -> Int {
  ending = match words[0].shown().get(0) {
    some('[') => "]"
    some('(') => ")"
    else => ":"
  }

  label = up_to(ending, words) else return 0
  is_label = label.any(word => first_letter(word) is not none)
    and (ending == "]" or is_plain(label) or is_in_capitals(label))
  if not is_label { return 0 }
  if ending == ":" { return label.size }

  // With no words after it, "[SIGHS]" is a sound. "[sighs] TOM:" is all one label.
  rest = words[label.size..]
  if rest.is_empty() { return 0 }
  label.size + (if up_to(":", rest) is some(more) and is_in_capitals(more) { more.size } else { 0 })
}

// The words up to the first that has this ending, if they're few enough for a label.
fn up_to(ending: Str, words: [Word]) -> [Word]? {
  most = if is_lone_sign(words[0]) { 1 + most_words_in_label } else { most_words_in_label }
  words[..=try words.first_items(most).find_where(word => word.shown().ends_with(ending))]
}

// It's short, and no word starts small. The "Why?" in "Why? TOM:" is no part of it, but the "SGT."
// in "SGT. ROE:" is.
fn is_plain(label: [Word]) -> Bool {
  label.size <= most_words_in_plain_label
    and not label.any(starts_small)
    and label[..label.size - 1].all(
      word => not ends_sentence(word) or is_abbreviation(word, :capitals) or dashes.is_dash(word)
    )
}

// There's room here for a sentence in capitals, as in "I WAS AT HOME. TOM:", so it takes more to
// pass for an abbreviation.
fn is_in_capitals(label: [Word]) -> Bool {
  words = if is_lone_sign(label[0]) { label[1..] } else { label }
  if name_in(words) is none { return false }
  text = words.map(word => word.shown()).join(" ")
  size = without_asides(text.trim_suffix(":")).words().list().size
  words[..size - 1].all(word => not ends_sentence(word) or is_abbreviation(word, :initials_or_rank))
}

// All that's before the colon, if that's in capitals apart from its asides.
fn name_in(mark: [Word]) -> Text? {
  text = mark.filter(word => not dashes.is_dash(word)).map(word => word.shown()).join(" ")
  name = try text.strip_suffix(":")
  letters = without_asides(name).char_list()
  if letters.any(unicode.is_upper) and not letters.any(unicode.is_lower) { name } else { none }
}

// "TOM (V.O.) (on phone)" becomes "TOM".
fn without_asides(name: Str) -> Str {
  var rest = name.trim_end()
  while rest.ends_with(")") and rest.cut_last('(') is (before, some(_)) { rest = before.trim_end() }
  rest
}
