// Works out who says each word, by following the turns in the dialogue. A file can show them by a
// voice tag (<v Mara>) or by a mark, which marks.stet recognizes. Where it doesn't, words are only
// taken for one speaker's while a sentence runs on.
import ./dashes
import ./marks { Mark }
import ./markup
import ./sentences { ends_sentence, runs_on, starts_small }
import ./subtitle { Line, Speaker, Subtitle, Word }

// Follows the dialogue from one subtitle to the next.
pub data Dialogue { turns: Int = 0, last_word: Word? = none }

// Who's talking at some point in a subtitle, and whether somebody else could come in there.
data Turn { speaker: Speaker, voice: Text? = none, may_end: Bool }

pub fn Dialogue.assign_speakers(edit self, edit lines: [Line]) {
  first_line = lines.first() else return
  (speaker, is_interrupted) = if @last_word is some(last) and runs_on(last, first_line.words) {
    (copy last.speaker, marks.introduction(first_line.words) is not none)
  } else {
    (@new_turn(), false)
  }

  // An opening such as "Listen:" or "-5" is only a speaker's mark if another speaker follows, or if
  // a merge would otherwise put a label in the middle of somebody else's sentence.
  var turn = Turn { speaker, may_end: is_interrupted or is_exchange(lines) }
  for edit line in lines {
    @assign_line(edit line, edit turn)
    turn.may_end = true
  }

  @last_word = copy lines[lines.size - 1].words.last()
}

fn is_exchange(lines: [Line]) -> Bool {
  words = lines.flat_map(line => copy line.words)
  for at in 1..words.size {
    if ends_sentence(words[at - 1]) and marks.opening(words[at..]) is not none { return true }
  }

  lines.any(dashes.opens_with_dash)
}

fn Dialogue.assign_line(edit self, edit line: Line, edit turn: Turn) {
  var mark_end = 0
  for at in 0..line.words.size {
    if at >= mark_end {
      mark = believed_mark(line, at, turn)
      mark_end = at + (mark?.size else 0)

      // The voice is that of the first spoken word, which in "-Yes." is the mark itself.
      spoken = if dashes.has_bare_dash(line.words[at]) and mark?.size == 1 { at } else { mark_end }
      voice = voice_of(line.words[min(spoken, line.words.size - 1)])

      // A voice that was never closed doesn't hide the next speaker's mark.
      if voice is some(name) and voice != turn.voice {
        turn.speaker = :named(copy name)
      } else if mark?.name is some(name) {
        turn.speaker = :named(copy name)
      } else if mark is not none or at == 0 and line.dash is not none {
        turn.speaker = @new_turn()
      }

      turn.voice = voice
    }

    edit word = line.words[at]
    word.speaker = copy turn.speaker
    word.is_label = at < mark_end
    turn.may_end = ends_sentence(word) and (not word.is_label or dashes.has_bare_dash(word))
  }
}

// The mark that brings in a speaker at `at`, if there's one. A mark that's mistaken does little
// harm, since it only keeps a line of its own, but one that's missed gives words to the wrong
// speaker.
fn believed_mark(line: Line, at: Int, turn: Turn) -> Mark? {
  if at > 0 and not turn.may_end { return none }
  words = line.words[at..]
  mark = try marks.opening(words)
  if mark.is_label and mark.name is not none { return mark }
  if not turn.may_end or at == 0 and line.dash is not none { return none }

  // In "Wait... - what?" the dash is punctuation, and where a voice is named, "Listen:" is speech.
  is_doubtful = if dashes.is_dash(words[0]) {
    not dashes.opens_with_dash(line) and words.get(1) is some(next) and starts_small(next)
  } else {
    mark.is_label and voice_of(words[0]) is not none
  }

  if is_doubtful { none } else { mark }
}

fn Dialogue.new_turn(edit self) -> Speaker {
  @turns += 1
  :unnamed(@turns)
}

// The highest number that any unnamed speaker has.
pub fn last_turn(episode: [Subtitle]) -> Int {
  var last = 0
  for it in episode {
    for line in it.lines {
      for word in line.words {
        if word.speaker is :unnamed(turn) { last = max(last, turn) }
      }
    }
  }

  last
}

// Whether the word is a speaker's mark, or has a voice tag.
pub fn is_announced(word: Word) -> Bool { word.is_label or voice_of(word) is not none }

fn voice_of(word: Word) -> Text? {
  run = try word.runs.first_where(it => not it.is_only_codes())
  tag = try run.tags.first_where(it => markup.tag_name(it) == "v")
  name = (try tag.trim_suffix(">").cut(' ').1).trim()
  if name.is_empty() { none } else { name }
}
