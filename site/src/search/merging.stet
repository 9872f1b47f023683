// Finds the merges of a subtitle with the one before or after it. The two then share their time,
// and the gap between them too.
import ../rules/faults { has_near_miss, is_listed_as_waived }
import ../rules/limits { Rules }
import ../rules/repair { can_merge }
import ../text/joins
import ../text/layout
import ../text/subtitle { Subtitle }
import ../time/frames { Span }
import ./offers { Offer, dash_style }
import ./ranking
import ./retiming
import ./slot { Slot }

// A merge changes more than a retiming does, so it starts with a handicap.
const base_cost = 45

pub fn propose(episode: [Subtitle], index: Size, rules: Rules) -> List<Offer> {
  // It's a roundabout way to deal with a near miss, so it ranks no better than backing away.
  least = if has_near_miss(episode, index, rules) { ranking.backing_away } else { 0 }
  [index - 1, index]
    .filter_map(first => merge(episode, first, rules))
    .map(it => Offer { ..it, rank: max(it.rank, least) })
}

// The same merge with its speakers read the other way, if it guessed them and the other way fits.
// That has to be applied after `Job.switch_join`.
pub fn other_reading(offer: Offer, episode: [Subtitle], rules: Rules) -> Offer? {
  claim if result is some(other) {
    other.is_switched and other.repair.is_safe(joins.switched(episode, other.repair.at), rules)
  }

  if offer.guess(episode) is none { return none }
  first = offer.repair.at
  switched = joins.switched(episode, first)

  // If the later subtitle goes back to the earlier one's voice, one speaker would hide that change.
  if layout.count_turns(switched[first + 1]) < layout.count_turns(episode[first + 1]) {
    return none
  }

  other = try merge(switched, first, rules)
  if other.repair.is_safe(switched, rules) { Offer { ..other, is_switched: true } } else { none }
}

fn merge(episode: [Subtitle], first: Int, rules: Rules) -> Offer? {
  both = try joined(try episode.get(first), try episode.get(first + 1), rules, dash_style(episode))
  if [first, first + 1].any(it => is_listed_as_waived(episode, it, rules)) { return none }
  slot = Slot(episode, first, both, :merged, [], rules)
  (start, end) = try retiming.best_edges(slot)
  filling = [slot.subject.retimed(Span { start: start.frame, end: end.frame })]
  cost = base_cost + start.cost + end.cost
  Offer {
    kind: :merge,
    rank: start.rank + end.rank,
    cost,
    repair: slot.repair(start, filling, end),
  }
}

fn joined(early: Subtitle, late: Subtitle, rules: Rules, dash: Str) -> Subtitle? {
  if not can_merge(early, late, rules) { return none }
  lines = try layout.relay(early, early.words() + late.words(), rules.limits, dash)
  Subtitle {
    span: Span { start: early.span.start, end: max(early.span.end, late.span.end) },
    spoken: Span { start: early.spoken.start, end: max(early.spoken.end, late.spoken.end) },
    lines,
    position: copy early.position,
  }
}
