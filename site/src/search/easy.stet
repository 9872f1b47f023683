// Finds the repair that's fit to apply unseen, if a subtitle has one.
import ../rules/faults { findings, has_near_miss }
import ../rules/limits { Rules }
import ../rules/repair { Repair }
import ../text/subtitle { Subtitle }
import ./borrowing { leeway }
import ./offers { Offer, dash_style, with_lines_mended }
import ./retiming
import ./slot { Slot }

// It's a full repair that splits, merges and cuts short nothing, runs no line on after a
// sentence, and asks little of the neighbors.
pub fn is_easy(offer: Offer, episode: [Subtitle], rules: Rules) -> Bool {
  repair = offer.repair
  repair.shape == :whole
    and not offer.cuts_speech_short(rules)
    and not repair.runs_a_line_on(episode)
    and (repair.subtitles.size == 1 or moves_only_nearer_edges(repair, episode, rules))
    and repair.faults_left(episode, rules).is_empty()
}

// To clear a near miss, it may move the end of the subtitle before and the start of the one after.
pub fn moves_only_nearer_edges(repair: Repair, episode: [Subtitle], rules: Rules) -> Bool {
  for index in repair.from..repair.new_end() {
    if index == repair.at { continue }
    (new, was) = (repair.subtitles[index - repair.from].span, episode[index].span)
    is_nearer_edge = index == repair.at - 1 and new.start == was.start
      or index == repair.at + 1 and new.end == was.end
    if not is_nearer_edge or had_its_gap_waived(episode, index, rules) { return false }
  }

  has_near_miss(episode, repair.at, rules)
}

// One easy repair can cure a waived gap from the other side. That mustn't free the waived subtitle
// for the next easy repair to move.
fn had_its_gap_waived(episode: [Subtitle], index: Size, rules: Rules) -> Bool {
  waiver = episode[index].waiver else return false
  waiver.findings.any(it => it.fault is :crowding | :flicker)
    and findings(episode, index, rules).is_empty()
}

// The best easy repair for the subtitle at `index`.
pub fn repair_for(episode: [Subtitle], index: Size, rules: Rules) -> Offer? {
  claim if result is some(offer) {
    offer.repair.is_safe(episode, rules)
      and offer.repair.at == index
      and is_easy(offer, episode, rules)
  }

  found = propose(episode, index, rules)
  copy found.first_where(
    it => it.repair.at == index
      and it.repair.is_safe(episode, rules)
      and is_easy(it, episode, rules)
  )
}

// The search only gets the edges that could be easy. That's quick, and a cheaper repair that isn't
// easy can't crowd out one that is.
fn propose(episode: [Subtitle], index: Size, rules: Rules) -> List<Offer> {
  subject = with_lines_mended(episode[index], [], rules, dash_style(episode)) else return []
  var slot = Slot(episode, index, subject, :whole, [], rules)
  if has_near_miss(episode, index, rules) {
    earliest_end = leeway(episode[index], rules).earliest_end
    slot.starts.retain(it => it.moves.all(moved => moved.start == episode[index - 1].span.start))
    slot.ends.retain(
      it => it.frame >= earliest_end
        and it.moves.all(moved => moved.end == episode[index + 1].span.end)
    )
  } else {
    slot.starts.retain(it => it.moves.is_empty())
    slot.ends.retain(it => it.moves.is_empty())
  }

  retiming.propose(slot).sorted_by(it => it.order())
}
