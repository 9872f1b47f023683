// Works out who says each word. A file can show that by a voice tag (<v Mara>), a label (MARA:) or
// a dash. Where it doesn't, words are only taken for one speaker's while a sentence runs on.
import unicode
import ./markup
import ./subtitle { Line, Speaker, Word }

const most_words_in_label = 3

// Follows the dialogue from one subtitle to the next.
pub data Dialogue { turns: Int = 0, last_word: Word? = none }

pub fn Dialogue.assign_speakers(edit self, edit lines: [Line]) {
  first_line = lines.first() else return
  var speaker = if @last_word is some(last) and runs_on(last, first_line.words[0]) {
    copy last.speaker
  } else {
    @new_turn()
  }

  for edit line in lines { @assign_line(edit line, edit speaker) }
  @last_word = copy lines[lines.size - 1].words.last()
}

fn Dialogue.assign_line(edit self, edit line: Line, edit speaker: Speaker) {
  label = label_size(line.words)
  if label > 0 {
    speaker = :named(line.words[..label].map(word => word.shown()).join(" ").trim_suffix(":"))
  } else if line.dash is not none {
    speaker = @new_turn()
  }

  for index in 0..line.words.size {
    is_reply = starts_reply(line, index)
    if is_reply { speaker = @new_turn() }
    if voice_of(line.words[index]) is some(name) { speaker = :named(name) }
    line.words[index].speaker = copy speaker
    line.words[index].is_label = index < label or is_reply
  }
}

fn Dialogue.new_turn(edit self) -> Speaker {
  @turns += 1
  :unnamed(@turns)
}

// Whether a dash brings in a second speaker partway along a line, as in "- Ready? - Yes."
fn starts_reply(line: Line, index: Int) -> Bool {
  line.dash is not none
    and 0 < index < line.words.size - 1
    and markup.is_dash(line.words[index])
    and ends_sentence(line.words[index - 1])
}

// How many of a line's first words make up a label such as "DR. ASH:".
fn label_size(words: [Word]) -> Int {
  opening = words.first_items(most_words_in_label).map(word => word.shown())
  last = opening.find_where(word => word.ends_with(":")) else return 0
  letters = opening[..=last].join("").char_list()
  if letters.any(unicode.is_upper) and not letters.any(unicode.is_lower) { last + 1 } else { 0 }
}

fn voice_of(word: Word) -> Text? {
  tag = try word.runs[0].tags.first_where(it => markup.tag_name(it) == "v")
  name = (try tag.trim_suffix(">").cut(' ').1).trim()
  if name.is_empty() { none } else { name }
}

fn runs_on(last: Word, next: Word) -> Bool {
  starts_afresh = next.shown().char_list().first() is some(first)
    and (unicode.is_upper(first) or first is '[' | '(' | '♪')
  last_mark(last) == ',' or not (ends_sentence(last) or starts_afresh)
}

// The end of a sound's description, a song's line or an interruption counts too.
pub fn ends_sentence(word: Word) -> Bool {
  last_mark(word) is some(mark)
    and mark is '.' | '?' | '!' | '…' | ']' | ')' | '♪' | '-' | '–' | '—' | '。' | '？' | '！' | '؟'
}

// A word's last character, apart from any closing quotes.
pub fn last_mark(word: Word) -> Char? {
  copy word.shown().char_list().last_where(c => c is not '"' | '\'' | '”' | '’' | '»')
}
