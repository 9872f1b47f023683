// Gathers the repairs to offer for a subtitle. The other files here only propose them, and nothing
// is offered unless it passes `Repair.is_safe`.
import ../rules/faults { Fault, findings }
import ../rules/limits { Rules }
import ../rules/repair { Repair }
import ../text/joins { Join }
import ../text/layout
import ../text/subtitle { Subtitle }
import ./merging
import ./retiming
import ./slot { Slot }
import ./splitting

const most_offers = 5

// There's nearly always some way to split, so one that's this much worse than the best repair isn't
// worth showing.
const most_extra_cost = 40

// A refit moves both ends the same way, but by different amounts. Only the editor makes a typed
// one.
pub type Kind =
  | rebreak
  | extend
  | shift
  | refit
  | trim
  | delay_next
  | advance_next
  | split
  | merge
  | typed

// `leaves` is the faults that the subtitle would still have. A merge is switched if it reads the
// speakers the other way from the page's guess.
pub data Offer {
  kind: Kind,
  repair: Repair,
  rank: Int,
  cost: Int,
  leaves: List<Fault> = [],
  is_switched: Bool = false,
}

// The best offer has the least of this. Its rank is that of its two edges together.
pub fn Offer.order(self) -> (Int, Int) { (@rank, @cost) }

// Whether it puts the words on different lines.
pub fn Offer.rearranges(self, episode: [Subtitle]) -> Bool {
  @repair.subject().lines != episode[@repair.at].lines
}

// What the page guesses about the speakers, if it's a merge and the file doesn't say.
pub fn Offer.guess(self, episode: [Subtitle]) -> Join? {
  if @repair.shape != :merged { return none }
  (early, late) = (episode[@repair.at], episode[@repair.at + 1])
  if joins.is_guess(early, late) { joins.between(early, late) } else { none }
}

// The workable repairs for the subtitle at `index`, best first.
pub fn offers(episode: [Subtitle], index: Size, rules: Rules) -> List<Offer> {
  claim every offer in result {
    offer.repair.is_safe(episode, rules) and offer.repair.is_for(index)
  }

  claim every offer in result { offer.leaves == offer.repair.faults_left(episode, rules) }

  // The search has checked these already. Checking again here keeps it out of the proof.
  safe = fullest_proposals(episode, index, rules)
    .filter(it => it.repair.is_safe(episode, rules) and it.repair.is_for(index))
  safe.first_items(most_offers)
    .map(it => Offer { ..it, leaves: it.repair.faults_left(episode, rules) })
}

// Looks for repairs that clear every fault. If there are none, it settles for leaving one fault,
// then two, and so on.
fn fullest_proposals(episode: [Subtitle], index: Size, rules: Rules) -> List<Offer> {
  present = findings(episode, index, rules).map(it => it.fault)
  choices = subsets(present)
  if present.is_empty() { return [] }
  for count in 0..=present.size {
    var found = choices
      .filter(allowed => allowed.size == count)
      .flat_map(allowed => propose(episode, index, allowed, rules))
    found.retain(it => it.repair.is_safe(episode, rules))
    best = found.min_by(it => it.order())?.cost else continue
    found.retain(it => it.kind != :split or it.cost <= best + most_extra_cost)
    return found.sorted_by(it => it.order())
  }

  []
}

fn subsets(items: [Fault]) -> List<List<Fault>> {
  var found: List<List<Fault>> = [[]]
  for item in items { found.append(found.map(subset => subset + [item])) }
  found
}

fn propose(episode: [Subtitle], index: Size, allowed: [Fault], rules: Rules) -> List<Offer> {
  it = episode[index]
  var found = splitting.propose(Slot(episode, index, it, :split, allowed, rules))

  // Only a split can help while it leaves every fault, since its first half is then done with.
  if allowed.size == findings(episode, index, rules).size { return found }
  if with_lines_mended(it, allowed, rules, dash_style(episode)) is some(subject) {
    found.append(retiming.propose(Slot(episode, index, subject, :whole, allowed, rules)))
  }

  if allowed.is_empty() { found.append(merging.propose(episode, index, rules)) }
  found
}

// The subtitle with its lines broken afresh if they have to be, or none if the words won't fit.
pub fn with_lines_mended(it: Subtitle, allowed: [Fault], rules: Rules, dash: Str) -> Subtitle? {
  needs_mending = [Fault.long_line, Fault.many_lines].any(
    fault => faults.own_excess(it, fault, rules) > 0 and not allowed.has(fault)
  )
  if not needs_mending { return copy it }
  lines = try layout.relay(it, it.words(), rules.limits, dash)
  Subtitle { ..it, lines }
}

// The way that this episode marks a speaker.
pub fn dash_style(episode: [Subtitle]) -> Text {
  for it in episode {
    for line in it.lines {
      if line.dash is some(dash) { return copy dash.text }
    }
  }

  "- "
}
