// Proposes the repairs that may be fit to apply unseen. rules/easy.stet decides which of them are.
import ../rules/faults { has_near_miss }
import ../rules/limits { Rules }
import ../text/subtitle { Subtitle }
import ./leeway { Leeway }
import ./offers { Offer, dash_style, with_lines_mended }
import ./retiming
import ./slot { Slot }

// They come best first. The search only gets the edges that could be easy. That's quick, and a
// cheaper repair that isn't easy can't crowd out one that is.
pub fn propose(episode: [Subtitle], index: Size, rules: Rules) -> List<Offer> {
  subject = with_lines_mended(episode[index], [], rules, dash_style(episode)) else return []
  var slot = Slot(episode, index, subject, :whole, [], rules)
  if has_near_miss(episode, index, rules) {
    earliest_end = Leeway.of(episode[index], rules).earliest_end
    slot.starts.retain(it => it.moves.all(moved => moved.start == episode[index - 1].span.start))
    slot.ends.retain(
      it => it.frame >= earliest_end
        and it.moves.all(moved => moved.end == episode[index + 1].span.end)
    )
  } else {
    slot.starts.retain(it => it.moves.is_empty())
    slot.ends.retain(it => it.moves.is_empty())
  }

  retiming.propose(slot).sorted_by(it => it.order())
}
