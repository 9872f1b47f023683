// Borrows time from a subtitle's neighbors. Each gives up the frames that it doesn't need, and if
// that isn't enough it moves over, and borrows from the next in turn.
import ../rules/faults { is_listed_as_waived, spares_cut }
import ../rules/limits { Rules }
import ../text/subtitle { Subtitle }
import ../time/frames { Frame, Span, last_frame }

// A repair disturbs at most this many subtitles on each side.
pub const most_lenders = 3

// How far a subtitle's start and end may go, while it still belongs with its speech.
pub data Leeway {
  earliest_start: Frame,
  latest_start: Frame,
  earliest_end: Frame,
  latest_end: Frame,
}

pub fn leeway(it: Subtitle, rules: Rules) -> Leeway {
  (drift, lingering) = (rules.limits.drift, rules.lingering_frames())
  Leeway {
    earliest_start: min(max(it.spoken.start - drift, 0), it.span.start),
    latest_start: max(min(it.spoken.start + drift, last_frame), it.span.start),
    earliest_end: min(max(it.spoken.end - drift, 0), it.span.end),
    latest_end: max(min(it.spoken.end + lingering, last_frame), it.span.end),
  }
}

pub fn frames_needed(it: Subtitle, rules: Rules) -> Int {
  max(rules.frames_to_read(it.characters()), rules.limits.shortest_frames)
}

// `keeps` is the frames that it can't do without.
data Lender { span: Span, keeps: Int, latest_start: Frame, latest_end: Frame }

// The neighbors on one side, nearest first. Those on the earlier side are held with time running
// backward, so that one search serves for both.
pub type Lenders {
  row: List<Lender>,
  cuts: List<Frame>,
  gap: Int,
  clearance: Int,
  is_backward: Bool,
}

pub fn Lenders.after(episode: [Subtitle], index: Int, rules: Rules) -> Lenders {
  row = List.filled_by(min(episode.size - index - 1, most_lenders + 1), distance => {
    it = episode[index + 1 + distance]
    room = room_to_lend(episode, index + 1 + distance, rules)
    Lender {
      span: it.span,
      keeps: keeps(it, rules),
      latest_start: room.latest_start,
      latest_end: room.latest_end,
    }
  })

  limits = rules.limits
  Lenders {
    row,
    cuts: copy rules.cuts,
    gap: limits.gap,
    clearance: limits.cut_clearance,
    is_backward: false,
  }
}

pub fn Lenders.before(episode: [Subtitle], index: Int, rules: Rules) -> Lenders {
  row = List.filled_by(min(index, most_lenders + 1), distance => {
    it = episode[index - 1 - distance]
    room = room_to_lend(episode, index - 1 - distance, rules)
    Lender {
      span: mirrored_span(it.span),
      keeps: keeps(it, rules),
      latest_start: mirrored(room.earliest_end),
      latest_end: mirrored(room.earliest_start),
    }
  })

  limits = rules.limits
  Lenders {
    row,
    cuts: rules.cuts.map(mirrored),
    gap: limits.gap,
    clearance: limits.cut_clearance,
    is_backward: true,
  }
}

// A waived subtitle stays just where it is.
fn room_to_lend(episode: [Subtitle], index: Int, rules: Rules) -> Leeway {
  if not is_listed_as_waived(episode, index, rules) { return leeway(episode[index], rules) }
  (start, end) = (episode[index].span.start, episode[index].span.end)
  Leeway { earliest_start: start, latest_start: start, earliest_end: end, latest_end: end }
}

// One that's already short of time has nothing to spare, though it may still move.
fn keeps(it: Subtitle, rules: Rules) -> Int { min(frames_needed(it, rules), it.span.duration()) }

fn mirrored(frame: Frame) -> Frame { last_frame - frame }

fn mirrored_span(span: Span) -> Span {
  Span { start: mirrored(span.end), end: mirrored(span.start) }
}

// The neighbors' new times, nearest first, if they can leave a full gap beyond `edge`.
pub fn Lenders.make_room(self, edge: Frame) -> List<Span>? {
  if not @is_backward { return @push_from(edge) }
  (try @push_from(mirrored(edge))).map(mirrored_span)
}

fn Lenders.push_from(self, edge: Frame) -> List<Span>? {
  var moves = List<Span>(), taken_until: Int = edge
  for lender in @row {
    if taken_until + @gap <= lender.span.start { break }
    if moves.size == most_lenders { return none }
    moved = try @step_aside(lender, taken_until + @gap)
    moves.push(moved)
    if moved.end == lender.span.end { break }
    taken_until = moved.end
  }

  moves
}

// The smallest move that has a neighbor start at `from` or later, and does it no harm.
fn Lenders.step_aside(self, lender: Lender, from: Int) -> Span? {
  for start in from..=min(lender.latest_start, lender.span.end - 1) {
    end = max(lender.span.end, start + lender.keeps)
    if end > lender.latest_end { return none }
    moved = Span { start, end }
    if @cuts.all(cut => spares_cut(moved, lender.span, cut, @clearance)) { return moved }
  }

  none
}
