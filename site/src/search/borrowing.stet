// Borrows time from a subtitle's neighbors. Each gives up the frames that it doesn't need, and if
// that isn't enough it moves over, and borrows from the next in turn. The nearest may also be
// drawn along, so that no flicker opens.
import ../rules/faults {
  flickers, is_just_after_cut, is_just_before_cut, is_listed_as_waived, spares_cut,
}
import ../rules/limits { Rules }
import ../text/subtitle { Subtitle }
import ../time/frames { Frame, Span, last_frame }
import ./leeway { Leeway }

// A repair disturbs at most this many subtitles on each side.
pub const most_lenders = 3

pub fn frames_needed(it: Subtitle, rules: Rules) -> Int {
  max(rules.frames_to_read(it.characters()), rules.limits.shortest_frames)
}

// `keeps` is the frames that it can't do without.
data Lender { span: Span, keeps: Int, leeway: Leeway }

// The neighbors on one side, nearest first. Those on the earlier side are held with time running
// backward, so that one search serves for both.
pub type Lenders { row: List<Lender>, rules: Rules, is_backward: Bool }

pub fn Lenders.after(episode: [Subtitle], index: Int, rules: Rules) -> Lenders {
  count = min(episode.size - index - 1, most_lenders + 1)
  row = List.filled_by(count, distance => Lender.at(episode, index + 1 + distance, rules))
  Lenders { row, rules, is_backward: false }
}

pub fn Lenders.before(episode: [Subtitle], index: Int, rules: Rules) -> Lenders {
  count = min(index, most_lenders + 1)
  row = List.filled_by(
    count,
    distance => Lender.at(episode, index - 1 - distance, rules).backward(),
  )
  Lenders { row, rules, is_backward: true }
}

fn Lender.at(episode: [Subtitle], index: Int, rules: Rules) -> Lender {
  it = episode[index]
  Lender { span: it.span, keeps: keeps(it, rules), leeway: leeway_to_lend(episode, index, rules) }
}

// The same lender with time running backward, where its start is its end.
fn Lender.backward(self) -> Lender {
  leeway = Leeway {
    earliest_start: mirrored(@leeway.latest_end),
    latest_start: mirrored(@leeway.earliest_end),
    earliest_end: mirrored(@leeway.latest_start),
    latest_end: mirrored(@leeway.earliest_start),
  }

  Lender { span: mirrored_span(@span), keeps: @keeps, leeway }
}

// A waived subtitle stays just where it is.
fn leeway_to_lend(episode: [Subtitle], index: Int, rules: Rules) -> Leeway {
  if not is_listed_as_waived(episode, index, rules) { return Leeway.of(episode[index], rules) }
  (start, end) = (episode[index].span.start, episode[index].span.end)
  Leeway { earliest_start: start, latest_start: start, earliest_end: end, latest_end: end }
}

// One that's already short of time has nothing to spare, though it may still move.
fn keeps(it: Subtitle, rules: Rules) -> Int { min(frames_needed(it, rules), it.span.duration()) }

fn mirrored(frame: Frame) -> Frame { last_frame - frame }

fn mirrored_span(span: Span) -> Span {
  Span { start: mirrored(span.end), end: mirrored(span.start) }
}

// Turns a true time into one of the row's, or back again.
fn Lenders.turned(self, frame: Frame) -> Frame {
  if @is_backward { mirrored(frame) } else { frame }
}

fn Lenders.turned_span(self, span: Span) -> Span {
  if @is_backward { mirrored_span(span) } else { span }
}

// Whether the blank frames between `edge` and the nearest neighbor would flicker.
pub fn Lenders.flickers_at(self, edge: Frame) -> Bool { @flickers_before(0, @turned(edge)) }

fn Lenders.flickers_before(self, distance: Int, end: Frame) -> Bool {
  @row.get(distance) is some(lender) and flickers(lender.span.start - end, @rules)
}

// Each way in which the neighbors could move to suit `edge`. A flicker can be closed or opened.
pub fn Lenders.ways_to_suit(self, edge: Frame) -> List<List<Span>> {
  var ways = List<List<Span>>()
  if @draw_along(edge) is some(drawn) { ways.push([drawn]) }
  if @make_room(edge) is some(moves) { ways.push(moves) }
  ways
}

// The nearest neighbor's new times, if it can close a flicker by coming to a gap from `edge`.
fn Lenders.draw_along(self, edge: Frame) -> Span? {
  if not @flickers_at(edge) { return none }
  (lender, start) = (@row[0], @turned(edge) + @rules.limits.gap)
  if start < lender.leeway.earliest_start or @start_misses_cut(start) { return none }
  drawn = Span { start, end: lender.span.end }
  if @spares(lender, drawn) { @turned_span(drawn) } else { none }
}

// The neighbors' new times, nearest first, if they can leave a full gap beyond `edge`, and one that
// doesn't flicker.
pub fn Lenders.make_room(self, edge: Frame) -> List<Span>? {
  var moves = List<Span>(), taken_until = @turned(edge)
  for distance, lender in @row {
    has_room = taken_until + @rules.limits.gap <= lender.span.start
    if has_room and not @flickers_before(distance, taken_until) { break }
    if moves.size == most_lenders { return none }
    moved = try @step_aside(distance, taken_until)
    moves.push(@turned_span(moved))
    if moved.end == lender.span.end { break }
    taken_until = moved.end
  }

  moves
}

// The smallest move that gets a neighbor clear of `taken_until`, and does it no harm.
fn Lenders.step_aside(self, distance: Int, taken_until: Frame) -> Span? {
  lender = @row[distance]
  from = max(taken_until + @rules.limits.gap, lender.span.start)
  for start in from..=min(lender.leeway.latest_start, lender.span.end - 1) {
    if flickers(start - taken_until, @rules) or @start_misses_cut(start) { continue }
    moved = Span { start, end: try @first_end(distance, start + lender.keeps) }
    if @spares(lender, moved) { return moved }
  }

  none
}

// A neighbor's end stays if it can. Otherwise it goes on from `least` until it lands clear.
fn Lenders.first_end(self, distance: Int, least: Int) -> Frame? {
  lender = @row[distance]
  if least <= lender.span.end { return lender.span.end }
  for end in least..=lender.leeway.latest_end {
    if not @end_misses_cut(end) and not @flickers_before(distance + 1, end) { return end }
  }

  none
}

// With time running backward, a start in the row is really an end.
fn Lenders.start_misses_cut(self, start: Frame) -> Bool {
  if @is_backward {
    is_just_before_cut(mirrored(start), @rules)
  } else {
    is_just_after_cut(start, @rules)
  }
}

fn Lenders.end_misses_cut(self, end: Frame) -> Bool {
  if @is_backward {
    is_just_after_cut(mirrored(end), @rules)
  } else {
    is_just_before_cut(end, @rules)
  }
}

// Whether new times leave a neighbor no worse off at any cut, and don't keep it up too long.
fn Lenders.spares(self, lender: Lender, moved: Span) -> Bool {
  (new, was) = (@turned_span(moved), @turned_span(lender.span))
  new.duration() <= max(was.duration(), @rules.longest_frames())
    and @rules.cuts.all(cut => spares_cut(new, was, cut, @rules.limits.cut_clearance))
}
