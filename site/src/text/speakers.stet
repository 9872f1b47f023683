// Works out who says each word. A file can show that by a voice tag (<v Mara>), a label (MARA:) or
// a dash. Where it doesn't, words are only taken for one speaker's while a sentence runs on.
import unicode
import ./dashes
import ./markup
import ./sentences { ends_sentence, first_letter, is_abbreviation, runs_on, starts_small }
import ./subtitle { Line, Speaker, Subtitle, Word }

// Capitals or square brackets set a label apart from speech, so it can be longer than a plain name.
const most_words_in_name = 3
const most_words_in_label = 6

// Follows the dialogue from one subtitle to the next.
pub data Dialogue { turns: Int = 0, last_word: Word? = none }

// Who's talking at some point in a subtitle, and whether somebody else could come in there.
data Turn { speaker: Speaker, voice: Text? = none, may_end: Bool }

pub fn Dialogue.assign_speakers(edit self, edit lines: [Line]) {
  first_line = lines.first() else return
  (speaker, is_interrupted) = if @last_word is some(last) and runs_on(last, first_line.words) {
    (copy last.speaker, opens_with_name(first_line.words))
  } else {
    (@new_turn(), false)
  }

  // An opening such as "Listen:" or "-5" is only a speaker's mark if another speaker follows, or if
  // a merge would otherwise put a name in the middle of somebody else's sentence.
  var turn = Turn { speaker, may_end: is_interrupted or is_exchange(lines) }
  for edit line in lines {
    @assign_line(edit line, edit turn)
    turn.may_end = true
  }

  @last_word = copy lines[lines.size - 1].words.last()
}

fn Dialogue.assign_line(edit self, edit line: Line, edit turn: Turn) {
  var label_end = 0
  for at in 0..line.words.size {
    if at >= label_end {
      label_end = at + label_size(line, at, turn)
      label = line.words[at..label_end]

      // The voice is that of the first spoken word, which in "-Yes." is the label itself.
      spoken = if dashes.has_bare_dash(line.words[at]) and label.size == 1 { at } else { label_end }
      voice = voice_of(line.words[min(spoken, line.words.size - 1)])

      // A voice that was never closed doesn't hide the next speaker's dash or label.
      if voice is some(name) and voice != turn.voice {
        turn.speaker = :named(copy name)
      } else if name_in_capitals(label) is some(name) {
        turn.speaker = :named(name)
      } else if not label.is_empty() or at == 0 and line.dash is not none {
        turn.speaker = @new_turn()
      }

      turn.voice = voice
    }

    edit word = line.words[at]
    word.speaker = copy turn.speaker
    word.is_label = at < label_end
    turn.may_end = ends_sentence(word) and (not word.is_label or dashes.has_bare_dash(word))
  }
}

fn Dialogue.new_turn(edit self) -> Speaker {
  @turns += 1
  :unnamed(@turns)
}

// The highest number that any unnamed speaker has.
pub fn last_turn(episode: [Subtitle]) -> Int {
  var last = 0
  for it in episode {
    for line in it.lines {
      for word in line.words {
        if word.speaker is :unnamed(turn) { last = max(last, turn) }
      }
    }
  }

  last
}

fn is_exchange(lines: [Line]) -> Bool {
  words = lines.flat_map(line => copy line.words)
  for at in 1..words.size {
    if ends_sentence(words[at - 1]) and mark_size(words[at..]) > 0 { return true }
  }

  lines.any(dashes.opens_with_dash)
}

// Whether the word is a speaker's mark, or has a voice tag.
pub fn is_announced(word: Word) -> Bool { word.is_label or voice_of(word) is not none }

pub fn opens_with_name(words: [Word]) -> Bool { opening_name(words) is not none }

// The "Tom:", "[Tom]" or ">>" that the words open with. "[SIGHS]" and "(Sighs)" are likelier
// sounds.
pub fn opening_name(words: [Word]) -> Text? {
  mark = words[..mark_size(words)].map(word => word.shown()).join(" ")
  is_name = mark == ">>"
    or mark.ends_with(":")
    or mark.ends_with("]") and mark.char_list().any(unicode.is_lower)
  if is_name { mark } else { none }
}

// How many words announce a speaker at `at`. A mark that's mistaken does little harm, since it only
// keeps a line of its own, but one that's missed gives words to the wrong speaker.
fn label_size(line: Line, at: Int, turn: Turn) -> Int {
  if at > 0 and not turn.may_end { return 0 }
  words = line.words[at..]
  name = name_size(words)
  if name_in_capitals(words[..name]) is not none { return name }
  if not turn.may_end or at == 0 and line.dash is not none { return 0 }

  // In "Wait... - what?" the dash is punctuation, and where a voice is named, "Listen:" is speech.
  is_doubtful = if dashes.is_dash(words[0]) {
    not dashes.opens_with_dash(line) and words.get(1) is some(next) and starts_small(next)
  } else {
    name > 0 and voice_of(words[0]) is not none
  }

  if is_doubtful { 0 } else { mark_size(words) }
}

// How many of these words make up a name, a dash or the ">>" of American captions.
fn mark_size(words: [Word]) -> Int {
  name = name_size(words)
  if name > 0 { return name }
  if dashes.has_bare_dash(words[0]) or is_lone_mark(words[0]) and words.size > 1 { 1 } else { 0 }
}

fn is_lone_mark(word: Word) -> Bool { dashes.is_dash(word) or word.shown() == ">>" }

// How many of these words make up a name such as "DR. ASH (on phone):", "Tom:" or "[man]".
fn name_size(words: [Word]) -> Int {
  ending = match words[0].shown().get(0) {
    some('[') => "]"
    some('(') => ")"
    else => ":"
  }

  name = up_to(ending, words) else return 0
  is_name = name.any(word => first_letter(word) is not none)
    and (ending == "]" or is_plain_name(name) or is_label_in_capitals(name))
  if not is_name { return 0 }
  if ending == ":" { return name.size }

  // With no words after it, "[SIGHS]" is a sound. In "[sighs] TOM:" it goes with the label.
  rest = words[name.size..]
  if rest.is_empty() { return 0 }
  name.size
    + (if up_to(":", rest) is some(label) and is_label_in_capitals(label) { label.size } else { 0 })
}

// The words up to the first that has this ending, if they're few enough for a label.
fn up_to(ending: Str, words: [Word]) -> [Word]? {
  most = if is_lone_mark(words[0]) { 1 + most_words_in_label } else { most_words_in_label }
  words[..=try words.first_items(most).find_where(word => word.shown().ends_with(ending))]
}

// The "Why?" in "Why? TOM:" is no part of the name, but the "SGT." in "SGT. ROE:" is.
fn is_plain_name(name: [Word]) -> Bool {
  name.size <= most_words_in_name
    and not name.any(starts_small)
    and not name[..name.size - 1].any(
      word => ends_sentence(word)
        and not is_abbreviation(word, :capitals)
        and not dashes.is_dash(word)
    )
}

// There's room here for a sentence in capitals, as in "I WAS AT HOME. TOM:", so a full stop has to
// be one that's known to shorten a word.
fn is_label_in_capitals(label: [Word]) -> Bool {
  words = if is_lone_mark(label[0]) { label[1..] } else { label }
  if name_in_capitals(words) is none { return false }
  text = words.map(word => word.shown()).join(" ")
  size = without_asides(text.trim_suffix(":")).words().list().size
  words[..size - 1].all(word => not ends_sentence(word) or is_abbreviation(word, :initials_or_rank))
}

// Only a label such as "MARA:" or "MARA (on phone):" is surely a name.
fn name_in_capitals(label: [Word]) -> Text? {
  text = label.filter(word => not dashes.is_dash(word)).map(word => word.shown()).join(" ")
  name = try text.strip_suffix(":")
  letters = without_asides(name).char_list()
  if letters.any(unicode.is_upper) and not letters.any(unicode.is_lower) { name } else { none }
}

// "TOM (V.O.) (on phone)" becomes "TOM".
fn without_asides(name: Str) -> Str {
  var rest = name.trim_end()
  while rest.ends_with(")") and rest.cut_last('(') is (before, some(_)) { rest = before.trim_end() }
  rest
}

fn voice_of(word: Word) -> Text? {
  run = try word.runs.first_where(it => not it.is_only_codes())
  tag = try run.tags.first_where(it => markup.tag_name(it) == "v")
  name = (try tag.trim_suffix(">").cut(' ').1).trim()
  if name.is_empty() { none } else { name }
}
