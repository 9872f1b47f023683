// Says which repairs are easy, and so fit for "Fix the easy ones" to apply unseen. Like the check
// in repair.stet, this judges whatever the search proposes. easy_promises.stet proves what follows.
import ../text/sentences
import ../text/subtitle { Line, Subtitle }
import ./faults { findings, has_near_miss }
import ./limits { Rules }
import ./repair { Repair }

// It's a full repair that splits, merges and cuts short nothing, runs no line on after a
// sentence, and asks little of the neighbors.
pub fn is_easy(repair: Repair, episode: [Subtitle], rules: Rules) -> Bool {
  repair.shape == :whole
    and not cuts_speech_short(repair, rules)
    and not runs_a_line_on(repair, episode)
    and (repair.subtitles.size == 1 or moves_only_nearer_edges(repair, episode, rules))
    and repair.faults_left(episode, rules).is_empty()
}

// Whether it takes the words away well before the time that they came with.
pub fn cuts_speech_short(repair: Repair, rules: Rules) -> Bool {
  it = repair.subject()
  repair.shape == :whole and it.span.end < it.spoken.end - rules.limits.drift
}

// Whether a line that ended a sentence now has the next one after it. That may be a reply whose
// mark the page doesn't know. The join of a merge is left out, since joins.stet deals with that.
pub fn runs_a_line_on(repair: Repair, episode: [Subtitle]) -> Bool {
  (was, new) = (episode[repair.at], repair.subject())
  (had, has) = match repair.shape {
    :whole => (sentence_breaks(was.lines), sentence_breaks(new.lines))
    :split => (
      sentence_breaks(was.lines),
      sentence_breaks(new.lines + repair.subtitles[repair.at + 1 - repair.from].lines),
    )
    :merged => (
      sentence_breaks(was.lines + episode[repair.at + 1].lines),
      sentence_breaks(new.lines) + [Int(was.words().size)],
    )
  }

  had.any(count => not has.has(count))
}

fn sentence_breaks(lines: [Line]) -> List<Int> {
  claim every count: Int { result.has(count) == breaks_after_sentence(lines, count) }

  var found = List<Int>(), words = 0
  for line in lines {
    words += line.words.size
    if sentences.line_ends_sentence(line) { found.push(words) }
  }

  found
}

// A line ends after this many of the words, and a sentence ends with it.
pub spec fn breaks_after_sentence(lines: [Line], count: Int) -> Bool {
  any number in 0..lines.size {
    lines[..=number].sum(line => line.words.size) == count
      and sentences.line_ends_sentence(lines[number])
  }
}

// To clear a near miss, it may move the end of the subtitle before and the start of the one after.
pub fn moves_only_nearer_edges(repair: Repair, episode: [Subtitle], rules: Rules) -> Bool {
  for index in repair.from..repair.new_end() {
    if index == repair.at { continue }
    (new, was) = (repair.subtitles[index - repair.from].span, episode[index].span)
    is_nearer_edge = index == repair.at - 1 and new.start == was.start
      or index == repair.at + 1 and new.end == was.end
    if not is_nearer_edge or had_its_gap_waived(episode, index, rules) { return false }
  }

  has_near_miss(episode, repair.at, rules)
}

// One easy repair can cure a waived gap from the other side. That mustn't free the waived subtitle
// for the next easy repair to move.
fn had_its_gap_waived(episode: [Subtitle], index: Size, rules: Rules) -> Bool {
  waiver = episode[index].waiver else return false
  waiver.findings.any(it => it.fault is :crowding | :flicker)
    and findings(episode, index, rules).is_empty()
}
