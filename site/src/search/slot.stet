// The place in the episode that a repair has to fill: every start and end that it could use, and
// what each would cost the neighbors.
import ../rules/faults { Fault, hangs_over, is_just_after_cut, is_just_before_cut }
import ../rules/limits { Rules }
import ../rules/repair { Repair, Shape, must_end_by }
import ../text/subtitle { Subtitle }
import ../time/frames { Frame, Span }
import ./borrowing { Lenders, most_lenders }
import ./leeway { Leeway }
import ./ranking

// A start or an end, with the neighbors' new times, nearest first. A cost is roughly the frames
// that move, weighted by how much a viewer would notice. A lower rank comes first, whatever it
// costs.
pub data Edge { frame: Frame, moves: List<Span>, cost: Int, rank: Int }

// What a subtitle asks of its times.
pub data Demand { least: Int, most: Int, may_hang: Bool }

// The slot holds the subtitles from `first` to `last`, which are two for a merge. `subject` is what
// they make together, `shape` is what's to become of it, and `allowed` is the faults that it may
// keep.
pub data Slot {
  episode: [Subtitle],
  first: Size,
  last: Size,
  subject: Subtitle,
  shape: Shape,
  allowed: List<Fault>,
  rules: Rules,
  starts: List<Edge> = [],
  ends: List<Edge> = [],
}

pub fn Slot.new(
  episode: [Subtitle],
  first: Size,
  take subject: Subtitle,
  shape: Shape,
  allowed: [Fault],
  rules: Rules,
) -> Slot {
  last = if shape == :merged { first + 1 } else { first }
  nearby = episode[max(first - most_lenders, 0)..min(last + most_lenders + 1, episode.size)]
  var slot = Slot {
    episode,
    first,
    last,
    subject,
    shape,
    allowed: allowed.list(),
    rules: with_cuts_near(nearby, rules),
  }

  slot.starts = slot.find_starts()
  slot.ends = slot.find_ends()
  slot
}

// The search looks at the cuts thousands of times, so it only gets those within reach.
fn with_cuts_near(nearby: [Subtitle], rules: Rules) -> Rules {
  rooms = nearby.map(it => Leeway.of(it, rules))
  from = rooms.map(it => it.earliest_start).min() else 0
  to = rooms.map(it => it.latest_end).max() else 0
  near = rules.limits.near_cut
  Rules {
    rate: rules.rate,
    limits: rules.limits,
    cuts: rules.cuts.filter(cut => from - near <= cut <= to + near),
  }
}

fn Slot.find_starts(self) -> List<Edge> {
  lenders = Lenders.before(@episode, @first, @rules)
  room = Leeway.of(@subject, @rules)
  now = @subject.span.start
  var edges = List<Edge>()
  for frame in room.earliest_start..=room.latest_start {
    if is_just_after_cut(frame, @rules) and not (frame == now and @allowed.has(:after_cut)) {
      continue
    }

    // The gap before it is the earlier subtitle's business, so long as this leaves that no worse.
    is_excused = frame == now or frame > now and not lenders.flickers_at(frame)
    ways: List<List<Span>> = if is_excused { [[]] } else { lenders.ways_to_suit(frame) }
    for moves in take ways {
      cost = 2 * (frame - now).abs() + @cost_of_loan(moves, @first - 1, -1)
      rank = ranking.of_start(@subject, frame, @episode.get(@first - 1), moves.first(), @rules)
      edges.push(Edge { frame, moves, cost, rank })
    }
  }

  edges
}

fn Slot.find_ends(self) -> List<Edge> {
  lenders = Lenders.after(@episode, @last, @rules)
  now = @subject.span.end

  // An earlier subtitle may outlast this one, and the next can't be drawn up against that.
  taken_until = @episode[..@first].map(it => it.span.end + @rules.limits.gap).max() else 0
  var edges = List<Edge>()
  for frame in @end_frames() {
    if is_just_before_cut(frame, @rules) and not (frame == now and @allowed.has(:before_cut)) {
      continue
    }

    is_excused = if lenders.flickers_at(frame) {
      frame == now and @allowed.has(:flicker)
    } else {
      frame <= now and @allowed.has(:crowding)
    }

    ways: List<List<Span>> = if is_excused { [[]] } else { lenders.ways_to_suit(frame) }
    own_cost = if frame >= now { frame - now } else { 2 * (now - frame) }
    for moves in take ways {
      if moves.first() is some(next)
          and next.start < min(taken_until, @episode[@last + 1].span.start) {
        continue
      }

      cost = own_cost + @cost_of_loan(moves, @last + 1, 1)
      rank = ranking.of_end(@subject, frame, @episode.get(@last + 1), moves.first(), @rules)
      edges.push(Edge { frame, moves, cost, rank })
    }
  }

  edges
}

// A subtitle ends near the end of its speech. One that stays too long or runs into the next may
// also be cut short, as far as it has to be, but not in the course of a split or a merge.
fn Slot.end_frames(self) -> List<Frame> {
  room = Leeway.of(@subject, @rules)
  var ends = List<Frame>()
  for frame in room.earliest_end..=room.latest_end { ends.push(frame) }

  deadline = must_end_by(@subject, @episode.get(@last + 1), @rules)
  if @shape == :whole and deadline < room.earliest_end {
    from = max(deadline - @rules.limits.cut_clearance, 1)
    for frame in from..=deadline { ends.push(frame) }
  }

  ends
}

fn Slot.cost_of_loan(self, moves: [Span], nearest: Int, direction: Int) -> Int {
  var cost = 0
  for distance, span in moves {
    was = @episode[nearest + distance * direction].span
    cost += 5 + 2 * ((span.start - was.start).abs() + (span.end - was.end).abs())
  }

  cost
}

pub fn demand(it: Subtitle, allowed: [Fault], rules: Rules) -> Demand {
  to_read = if allowed.has(:too_fast) { 1 } else { rules.frames_to_read(it.characters()) }
  shortest = if allowed.has(:too_brief) { 1 } else { rules.limits.shortest_frames }
  most = if allowed.has(:too_long) { frames.last_frame } else { rules.longest_frames() }
  Demand { least: max(to_read, shortest), most, may_hang: allowed.has(:hanging) }
}

// Whether a subtitle could run from `start` to `end` in this slot.
pub fn Slot.suits(self, start: Int, end: Int, wanted: Demand) -> Bool {
  if not wanted.least <= end - start <= wanted.most { return false }
  span = Span { start, end }
  span.overlaps(@episode[@first].span) and @rules.cuts.all(cut => @suits_cut(span, cut, wanted))
}

fn Slot.suits_cut(self, span: Span, cut: Frame, wanted: Demand) -> Bool {
  if not span.crosses(cut) { return true }
  clearance = @rules.limits.cut_clearance
  if hangs_over(span, cut, clearance) {
    wanted.may_hang and hangs_over(@subject.span, cut, clearance)
  } else {
    @episode[@first..=@last].any(it => it.span.crosses(cut))
  }
}

// The repair that fills the slot with `filling`, from one edge to the other.
pub fn Slot.repair(self, start: Edge, filling: [Subtitle], end: Edge) -> Repair {
  from = @first - start.moves.size
  var subtitles = List<Subtitle>()
  for offset, span in start.moves.reversed() {
    subtitles.push(@episode[from + offset].retimed(span))
  }

  subtitles.extend(filling)
  for offset, span in end.moves { subtitles.push(@episode[@last + 1 + offset].retimed(span)) }
  Repair { from, at: @first, shape: @shape, subtitles }
}
