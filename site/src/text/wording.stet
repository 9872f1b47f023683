// The editor's own changes to a subtitle's words.
import ./codes
import ./marks
import ./markup
import ./speakers { Dialogue }
import ./subtitle { Line, Subtitle }
import ./subtitle_file

pub type Refusal = no_words | has_arrow | has_position

// The text for the editor to work on. Tags that wrap the whole subtitle would only be in her way,
// so they're taken off here, and `reworded` puts them back.
pub fn editable(it: Subtitle) -> Text {
  count = outer_tags(it).size
  markup.write(retagged(it.lines, tags => tags[count..].list()))
}

// The lines that `text` gives the subtitle at `index`.
pub fn reworded(episode: [Subtitle], index: Size, text: Str) -> List<Line> {
  was = episode[index]
  outer = outer_tags(was)
  typed = codes.separate(text)
  var lines =
    retagged(markup.read(typed.text), tags => outer + tags.filter(tag => not outer.has(tag)))
  if lines.is_empty() { fail Refusal.no_words }

  // Without its spare spaces and empty tags, the text may mean something else in a file.
  written = markup.write(lines)
  if subtitle_file.is_timing(written) { fail Refusal.has_arrow }
  if typed.position != "" or codes.separate(written).position != "" { fail Refusal.has_position }

  // A mark that she adds is read as a pasted one is, which goes by the word before it.
  mark = marks.introduction(lines[0].words)
  adds_mark = mark is not none and mark != marks.introduction(was.lines[0].words)
  var dialogue = Dialogue { turns: speakers.last_turn(episode) }
  if adds_mark and index > 0 { dialogue.last_word = copy episode[index - 1].words().last() }
  dialogue.assign_speakers(edit lines)

  // A lone speaker is still the same person, who may go on talking in the next subtitle. A mark
  // that she adds says otherwise.
  adds_dash = lines[0].dash is not none and was.lines[0].dash is none
  if not (adds_mark or adds_dash)
      and was.speakers() is [speaker]
      and (Subtitle { ..was, lines }).speakers() is [:unnamed(_)] {
    for edit line in lines {
      for edit word in line.words { word.speaker = copy speaker }
    }
  }

  lines
}

fn outer_tags(it: Subtitle) -> List<Text> {
  runs = it.lines.flat_map(markup.runs_of)
  var shared = copy runs[0].tags
  for run in runs { shared = shared.common_prefix(run.tags).list() }
  shared
}

fn retagged(lines: [Line], retag: fn([Text]) -> List<Text>) -> List<Line> {
  var changed = lines.list()
  for edit line in changed {
    if edit line.dash is some(dash) { dash.tags = retag(dash.tags) }
    for edit word in line.words {
      for edit run in word.runs { run.tags = retag(run.tags) }
    }
  }

  changed
}
