// What a timeline shows: the few subtitles around an offender, before or after a repair.
import ../rules/faults {
  excess_at, findings, hangs_over, is_listed_as_waived, missed_frames, near_misses,
}
import ../rules/limits { Rules }
import ../rules/repair { Repair }
import ../search/offers { Offer }
import ../text/subtitle { Subtitle }
import ../time/frames { Frame, Span }

// These keep a long silence or a mistyped time from squeezing the offender into a sliver.
const most_seconds_apart = 3
const most_seconds_before = 12
const most_seconds_after = 35

pub type Role = subject | lender | bystander

// `was` is the time that these words had before the repair.
pub data Block {
  key label: Text,
  subtitle: Subtitle,
  was: Span,
  role: Role,
  is_half: Bool,
  is_faulty: Bool,
  is_listed_as_waived: Bool,
}

pub fn Block.gained(self) -> List<Span> { outside(@subtitle.span, @was) }

// What one half of a split doesn't have, the other does, so neither has given anything up.
pub fn Block.given_up(self) -> List<Span> {
  if @is_half { [] } else { outside(@was, @subtitle.span) }
}

// The frames that all of an offender's timelines cover, so that they line up with each other.
pub fn axis(episode: [Subtitle], index: Size, offers: [Offer], rules: Rules) -> Span {
  second = rules.rate.nominal
  subject = episode[index].span
  reach = most_seconds_apart * second
  var spans = episode[max(index - 1, 0)..min(index + 2, episode.size)]
    .map(it => it.span)
    .filter(it => it.end >= subject.start - reach and it.start <= subject.end + reach)
  for offer in offers { spans.append(offer.repair.subtitles.map(it => it.span)) }
  for fault in near_misses.filter(it => excess_at(episode, index, it, rules) > 0) {
    spans.push(missed_frames(episode, index, fault, rules))
  }

  first = spans.map(it => it.start).min() else subject.start
  last = spans.map(it => it.end).max() else subject.end
  needed = subject.start + rules.frames_to_read(episode[index].characters())
  Span {
    start: max(max(first - second / 2, subject.start - most_seconds_before * second), 0),
    end: min(max(last, needed) + second / 2, subject.start + most_seconds_after * second),
  }
}

pub fn as_it_is(episode: [Subtitle], index: Size, axis: Span, rules: Rules) -> List<Block> {
  nothing = Repair { from: index, at: index, shape: :whole, subtitles: [episode[index]] }
  after(nothing, episode, axis, rules)
}

// Subtitles keep the numbers that they have now, so that the rows can be compared.
pub fn after(repair: Repair, episode: [Subtitle], axis: Span, rules: Rules) -> List<Block> {
  from = episode[..repair.from].find_where(it => it.span.overlaps(axis)) else repair.from
  later = episode[repair.old_end()..]
  shown_later = later.partition_point(it => it.span.start < axis.end)

  // One more is taken than is shown, since the gap before it can be a fault.
  stretch =
    episode[from..repair.from].list() + repair.subtitles + later.first_items(shown_later + 1).list()
  var blocks = List<Block>()
  for index in from..repair.new_end() + shown_later {
    blocks.push(Block {
      label: label(repair, index),
      subtitle: copy stretch[index - from],
      was: former_span(repair, index, episode),
      role: role(repair, index),
      is_half: repair.shape == :split and repair.is_subject(index),
      is_faulty: not findings(stretch, index - from, rules).is_empty(),
      is_listed_as_waived: is_listed_as_waived(episode, repair.origin(index), rules),
    })
  }

  blocks
}

fn label(repair: Repair, index: Size) -> Text {
  number = repair.origin(index) + 1
  if not repair.is_subject(index) { return "{number}" }
  match repair.shape {
    :whole => "{number}"
    :split => if index == repair.at { "{number}a" } else { "{number}b" }
    :merged => "{number}+{number + 1}"
  }
}

fn role(repair: Repair, index: Size) -> Role {
  if repair.is_subject(index) { return :subject }
  if repair.from <= index < repair.new_end() { :lender } else { :bystander }
}

fn former_span(repair: Repair, index: Size, episode: [Subtitle]) -> Span {
  span = episode[repair.origin(index)].span
  if not repair.is_merged(index) { return span }
  Span { start: span.start, end: max(span.end, episode[index + 1].span.end) }
}

// The frames that show a subtitle's faults: time that it lacks, or time that it shouldn't have.
pub fn trouble(episode: [Subtitle], index: Size, rules: Rules) -> List<Span> {
  span = episode[index].span
  var marks = List<Span>()
  for finding in findings(episode, index, rules) {
    match finding.fault {
      :too_fast | :too_brief => marks.push(Span { start: span.end, end: span.end + finding.excess })
      :too_long | :crowding =>
        marks.push(Span { start: max(span.end - finding.excess, span.start), end: span.end })
      :hanging => marks.append(rules.cuts.filter_map(cut => sliver(span, cut, rules)))
      :after_cut | :before_cut | :flicker =>
        marks.push(missed_frames(episode, index, finding.fault, rules))
      :long_line | :many_lines => {}
    }
  }

  marks
}

fn sliver(span: Span, cut: Frame, rules: Rules) -> Span? {
  if not hangs_over(span, cut, rules.limits.cut_clearance) { return none }
  if cut - span.start <= span.end - cut {
    Span { start: span.start, end: cut }
  } else {
    Span { start: cut, end: span.end }
  }
}

// The parts of `span` that lie outside `other`.
fn outside(span: Span, other: Span) -> List<Span> {
  var parts = List<Span>()
  if span.start < other.start {
    parts.push(Span { start: span.start, end: min(other.start, span.end) })
  }

  if other.end < span.end {
    parts.push(Span { start: max(other.end, span.start), end: span.end })
  }

  parts
}
