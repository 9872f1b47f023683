// Puts words on lines, breaking them where a subtitler would. Each speaker gets a line of their
// own.
import ../rules/limits { Limits }
import ./dashes
import ./sentences
import ./subtitle { Line, Run, Subtitle, Word }

// A break reads well before these, and badly after them.
const joining_words = Set.of(
  """
    and but or so because if when while until unless that which who where before after about with
    without from into for to at in on of by than as
    """.words()
    .map(word => Text(word))
)

// These belong to the word that follows them.
const clinging_words = Set.of(
  """
    a an the my your his its our their i i'm i'll i've we he she they just very mr. mrs. ms. dr. st.
    """.words()
    .map(word => Text(word))
)

// How badly a break before `words[at]` reads, or none if there can't be one.
pub fn awkwardness(words: [Word], at: Int) -> Int? {
  before = words[at - 1]
  after = words[at]
  if starts_turn(words, at) { return 0 }

  // A mark stays with its words, and a dash at the start of a line would look like a new speaker.
  if before.is_label or dashes.starts_with_dash(after) { return none }
  if is_clinging(before) { return 12 }
  if sentences.ends_sentence(before) { return 0 }
  if sentences.last_character(before) is some(',' | ';' | ':') { return 1 }
  is_first_of_sentence =
    at > 1 and sentences.ends_sentence(words[at - 2]) and not is_clinging(words[at - 2])
  if is_first_of_sentence { return 12 }
  if joining_words.has(before.shown().lower_ascii()) { return 9 }
  if joining_words.has(after.shown().lower_ascii()) { 3 } else { 6 }
}

fn is_clinging(word: Word) -> Bool { clinging_words.has(word.shown().lower_ascii()) }

fn starts_turn(words: [Word], at: Int) -> Bool {
  words[at].speaker != words[at - 1].speaker or words[at].is_label and not words[at - 1].is_label
}

// Lays out words within the limits, if they fit. `dash` is how this file marks a speaker, and with
// `keeps_dash` even a lone speaker gets one.
pub fn arrange(words: [Word], limits: Limits, dash: Str, keeps_dash: Bool = false) -> List<Line>? {
  if width(words) > limits.line_count * (limits.line_length + 1) { return none }
  turns = into_turns(words)
  has_dashes = keeps_dash or turns[1..].any(turn => not turn[0].is_label or dashes.is_dash(turn[0]))
  var lines = List<Line>()
  for turn in turns {
    mark = if has_dashes { dash_before(turn[0], dash) } else { none }
    lines.append(try wrap(turn, mark, limits))
  }

  if lines.size <= limits.line_count { lines } else { none }
}

// Lays out words that open as `source` does. Its first dash is kept if a reply still follows, and
// also in files that give a dash to a subtitle's only speaker.
pub fn relay(source: Subtitle, words: [Word], limits: Limits, dash: Str) -> List<Line>? {
  keeps_dash =
    source.lines[0].dash is not none and (source.speakers().size == 1 or into_turns(words).size > 1)
  arrange(words, limits, dash, keeps_dash: keeps_dash)
}

pub fn count_turns(it: Subtitle) -> Int { into_turns(it.words()).size }

fn into_turns(words: [Word]) -> List<[Word]> {
  var turns = List<[Word]>(), from = 0
  for at in 1..=words.size {
    if at == words.size or starts_turn(words, at) {
      turns.push(words[from..at])
      from = at
    }
  }

  turns
}

fn dash_before(word: Word, dash: Str) -> Run? {
  // Such a mark is a dash already, or may not be a speaker's at all.
  if word.is_label and (dashes.starts_with_dash(word) or word.speaker is :unnamed(_)) {
    return none
  }

  fits = dash.ends_with(" ") or dashes.can_follow_bare_dash(dash, word.shown())
  text = if fits { dash } else { "{dash} " }

  Run { text, tags: copy word.runs[0].tags }
}

fn width(words: [Word]) -> Int { words.sum(word => word.length() + 1) - 1 }

// Puts one speaker's words on as few lines as will hold them.
fn wrap(words: [Word], dash: Run?, limits: Limits) -> List<Line>? {
  for count in 1..=limits.line_count {
    if best_lines(words, dash, count, limits.line_length) is some(best) { return best.lines }
  }

  none
}

data Wrapping { lines: List<Line>, cost: Int }

// The best way to make exactly `count` lines. Even lines are better than ragged ones, but a break
// at a natural pause counts for more.
fn best_lines(words: [Word], dash: Run?, count: Int, most: Int) -> Wrapping? {
  if count == 1 {
    line = Line { words: words.list(), dash: copy dash }
    return if can_stand(line, most) { Wrapping { lines: [line], cost: 0 } } else { none }
  }

  var options = List<Wrapping>()
  for at in 1..words.size {
    first = Line { words: words[..at].list(), dash: copy dash }
    if not can_stand(first, most) { break }
    break_cost = awkwardness(words, at) else continue
    rest = best_lines(words[at..], none, count - 1, most) else continue
    raggedness = (first.length() - rest.lines[0].length()).abs()
    cost = rest.cost + 10 * break_cost + raggedness
    options.push(Wrapping { lines: [first] + rest.lines, cost })
  }

  copy options.min_by(option => option.cost)
}

fn can_stand(line: Line, most: Int) -> Bool {
  line.length() <= most and not line.words[..line.words.size - 1].any(word => word.is_hyphenated)
}
