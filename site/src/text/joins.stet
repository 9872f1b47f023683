// Where two subtitles meet, one speaker carries on or another comes in. A merge has to show which,
// and the file often doesn't say.
import ./speakers
import ./subtitle { Subtitle }

pub table Join | label: Str {
  one_speaker  | "One speaker"
  two_speakers | "Two speakers"
}

pub fn between(early: Subtitle, late: Subtitle) -> Join {
  if early.speakers().last() == late.speakers().first() { :one_speaker } else { :two_speakers }
}

// It's a guess unless the later subtitle opens with its own speaker's mark. A dash that brings in
// nobody new is no such mark, since an earlier merge put it there.
pub fn is_guess(early: Subtitle, late: Subtitle) -> Bool {
  line = late.lines[0]
  if speakers.is_announced(line.words[0]) { return false }
  is_marked = line.dash is not none or speakers.opens_with_name(line.words)
  not is_marked or between(early, late) == :one_speaker
}
