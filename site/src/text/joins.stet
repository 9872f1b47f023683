// Where two subtitles meet, one speaker carries on or another comes in. A merge has to show which,
// and the file often doesn't say.
import ./marks
import ./speakers
import ./subtitle { Line, Speaker, Subtitle, Word }

pub table Join | label: Str {
  one_speaker  | "One speaker"
  two_speakers | "Two speakers"
}

pub fn Join.other(self) -> Join {
  if self == :one_speaker { :two_speakers } else { :one_speaker }
}

pub fn between(early: Subtitle, late: Subtitle) -> Join {
  if early.speakers().last() == late.speakers().first() { :one_speaker } else { :two_speakers }
}

// It's a guess unless the later subtitle opens with its own speaker's mark. A dash that brings in
// nobody new is no such mark, since an earlier merge put it there.
pub fn is_guess(early: Subtitle, late: Subtitle) -> Bool {
  line = late.lines[0]
  if speakers.is_announced(line.words[0]) { return false }
  is_marked = line.dash is not none or marks.introduction(line.words) is not none
  not is_marked or between(early, late) == :one_speaker
}

// The episode as it is if the join after `early` is read the other way.
pub fn switched(episode: [Subtitle], early: Size) -> List<Subtitle> {
  require early + 1 < episode.size
  claim changes_only_speakers(episode, result)
  claim result[..=early] == episode[..=early]

  speaker: Speaker = match between(episode[early], episode[early + 1]) {
    :one_speaker => :unnamed(speakers.last_turn(episode) + 1)
    :two_speakers => copy episode[early].speakers().last() else panic("it has no words")
  }

  // The whole turn changes hands, even where it runs on into later subtitles, so that every other
  // join reads as it did.
  was = episode[early + 1].lines[0].words[0].speaker
  var changed = episode.list()
  for index in early + 1..episode.size {
    if not hand_over(edit changed[index], was, speaker) { break }
  }

  changed
}

// Gives `to` the opening words that were only guessed to be `from`'s, and returns whether that was
// all of them.
fn hand_over(edit it: Subtitle, from: Speaker, to: Speaker) -> Bool {
  claim has_only_new_speakers(it, old it)

  for edit line in it.lines {
    for edit word in line.words {
      if word.speaker != from or speakers.is_announced(word) { return false }
      word.speaker = copy to
    }
  }

  true
}

pub spec fn changes_only_speakers(before: [Subtitle], after: [Subtitle]) -> Bool {
  after.size == before.size
    and every index, was in before { has_only_new_speakers(after[index], was) }
}

spec fn has_only_new_speakers(new: Subtitle, was: Subtitle) -> Bool {
  new == Subtitle { ..was, lines: new.lines }
    and new.lines.size == was.lines.size
    and every number, line in was.lines { has_the_same_words(new.lines[number], line) }
}

// A word that has its own mark keeps its speaker too.
spec fn has_the_same_words(new: Line, was: Line) -> Bool {
  new.dash == was.dash and new.words.size == was.words.size and every at, word in was.words {
    new.words[at] == word
      or new.words[at] == Word { ..word, speaker: new.words[at].speaker }
        and not speakers.is_announced(word)
  }
}

// Whoever speaks, the lines are just as long.
pub proof fn measures_the_same(new: Subtitle, was: Subtitle) {
  require has_only_new_speakers(new, was)
  claim new.characters() == was.characters() and new.longest_line() == was.longest_line()

  prove every number, line in was.lines { new.lines[number].length() == line.length() } by {
    is_as_long(new.lines[number], line)
  }
}

proof fn is_as_long(new: Line, was: Line) {
  require has_the_same_words(new, was)
  claim new.length() == was.length()
}
