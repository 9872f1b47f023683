// What a new wording would mean, worked out as the editor types.
import ../rules/faults { findings }
import ../rules/limits { Rules }
import ../search/borrowing { most_lenders }
import ../search/offers
import ../text/subtitle { Line, Subtitle }
import ./faults_in_words { headline }
import ./offers_in_words { listed }

pub type Outlook = clear | repairable | stuck

// `budget` is the most characters that can be read in the time that the subtitle has.
pub data Forecast { subtitle: Subtitle, budget: Int, outlook: Outlook, verdict: Text }

pub fn forecast(episode: [Subtitle], index: Size, lines: [Line], rules: Rules) -> Forecast {
  // A repair can't reach further than this, so the rest of the episode needn't be copied.
  reach = most_lenders + 2
  from = max(index - reach, 0)
  at = index - from
  var trial = episode[from..].first_items(at + reach + 1).list()
  trial[at].lines = lines.list()
  trial[at].waiver = none

  left = listed(findings(trial, at, rules).map(it => headline(it, rules).lower_ascii()))
  (outlook, verdict): (Outlook, Text) = if left.is_empty() {
    (:clear, "Within the limits.")
  } else if offers.offers(trial, at, rules).any(it => it.leaves.is_empty()) {
    (:repairable, "Not there yet ({left}), but a repair can do the rest.")
  } else {
    (:stuck, "Not there yet ({left}), and no repair clears it.")
  }

  budget = rules.characters_read_in(trial[at].span.duration())
  Forecast { subtitle: copy trial[at], budget, outlook, verdict }
}
