// Finds the repairs that keep a subtitle whole: extending, shifting and trimming it.
import ../time/frames { Span }
import ./offers { Kind, Offer }
import ./ranking
import ./slot { Edge, Slot, demand }

data Timing { kind: Kind, start: read Edge, end: read Edge }

fn Timing.cost(self) -> Int { @start.cost + @end.cost }
fn Timing.rank(self) -> Int { @start.rank + @end.rank }

// Whether it borrows from the earlier side, and from the later one.
fn Timing.loans(self) -> (Bool, Bool) { (not @start.moves.is_empty(), not @end.moves.is_empty()) }

fn Timing.is_like(self, other: Timing) -> Bool {
  @kind == other.kind and @rank() == other.rank() and @loans() == other.loans()
}

// The cheapest timing of each kind, rank and choice of lenders, without the pointless ones.
pub fn propose(slot: Slot) -> List<Offer> {
  var timings = cheapest_timings(slot)

  // An end that's on a cut only leaves it to open a gap if nothing else will do.
  if not timings.all(it => leaves_cut(slot, it)) { timings.retain(it => not leaves_cut(slot, it)) }
  timings
    .filter(it => not timings.any(other => makes_pointless(other, it, slot.subject.span)))
    .map(it => {
      retimed = slot.subject.retimed(Span { start: it.start.frame, end: it.end.frame })
      Offer {
        kind: it.kind,
        rank: it.rank(),
        cost: it.cost(),
        repair: slot.repair(it.start, [retimed], it.end),
      }
    })
}

fn leaves_cut(slot: Slot, timing: Timing) -> Bool {
  ranking.leaves_cut(slot.subject, timing.end.frame, slot.episode.get(slot.last + 1), slot.rules)
}

// The best start and end of all.
pub fn best_edges(slot: Slot) -> (Edge, Edge)? {
  timings = cheapest_timings(slot)
  best = try timings.min_by(it => (it.rank(), it.cost()))
  (copy best.start, copy best.end)
}

fn cheapest_timings(slot: Slot) -> List<Timing> {
  wanted = demand(slot.subject, slot.allowed, slot.rules)
  var cheapest = List<Timing>()
  for start in slot.starts {
    for end in slot.ends {
      if not slot.suits(start.frame, end.frame, wanted) { continue }
      timing = Timing { kind: kind_of(slot, start, end), start, end }
      if cheapest.find_where(it => it.is_like(timing)) is some(at) {
        if timing.cost() < cheapest[at].cost() { cheapest[at] = timing }
      } else {
        cheapest.push(timing)
      }
    }
  }

  cheapest
}

fn kind_of(slot: Slot, start: Edge, end: Edge) -> Kind {
  was = slot.subject.span
  start_move = start.frame - was.start
  end_move = end.frame - was.end
  if start_move == 0 and end_move == 0 {
    next = end.moves.first() else return :rebreak
    if next.start > slot.episode[slot.last + 1].span.start { :delay_next } else { :advance_next }
  } else if start_move <= 0 <= end_move {
    :extend
  } else if end_move <= 0 <= start_move {
    :trim
  } else if start_move == end_move {
    :shift
  } else {
    :refit
  }
}

// A timing is pointless if another one ranks as well, troubles no more neighbors, and is either of
// the same kind or stops partway along the same path. A shift is still worth having beside a trim,
// because it keeps all of the reading time.
fn makes_pointless(other: Timing, timing: Timing, was: Span) -> Bool {
  if other.is_like(timing) or other.rank() > timing.rank() { return false }
  if other.loans().0 and not timing.loans().0 or other.loans().1 and not timing.loans().1 {
    return false
  }

  // These back away by going the opposite way to the other.
  is_opposite = (other.kind, timing.kind) is (:shift, :shift) | (:advance_next, :delay_next)
  if is_opposite and other.rank() < timing.rank() { return false }

  if other.kind == timing.kind or timing.kind == :refit { return true }
  if other.kind == :refit or other.kind == :trim and timing.kind == :shift { return false }
  is_between(other.start.frame, was.start, timing.start.frame)
    and is_between(other.end.frame, was.end, timing.end.frame)
}

fn is_between(frame: Int, a: Int, b: Int) -> Bool { min(a, b) <= frame <= max(a, b) }
