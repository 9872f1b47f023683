// The selected subtitle's timelines, which are called lanes, and the repair that each one shows.
import widgets/shortcuts
import widgets/toasts
import ../explain/offers_in_words { title }
import ../explain/scene { Block }
import ../rules/job { Job }
import ../rules/repair { Repair }
import ../search/merging
import ../search/offers { Offer }
import ../text/joins
import ../time/frames { Span }
import ./desk
import ./timing

// The search's repairs are numbered from 1, as their keys are.
pub type LaneId = as_it_is | your_timing | numbered(Int)

pub fn LaneId.caption(self) -> Text {
  match self {
    :as_it_is => "As it is"
    :your_timing => "Your timing"
    :numbered(number) => "Repair {number}"
  }
}

// What a button calls it, as in "Play repair 2".
pub fn LaneId.phrase(self) -> Text {
  if self == :as_it_is { "it as it is" } else { @caption().lower_ascii() }
}

// An offer as the search found it. A merge that guesses who speaks has an `other` reading, if that
// fits.
data Readings { found: Offer, other: Offer? }

live search_results: List<Readings> = if desk.current is some(job)
    and desk.selected is some(issue)
    and issue.waiver is none {
  offers.offers(job.subtitles, issue.index, job.rules)
    .map(found => Readings { found, other: merging.other_reading(found, job.subtitles, job.rules) })
} else {
  []
}

// The merges that the editor has switched to their other reading.
var switched = List<Repair>()

task start_at_the_guesses {
  restart on @search_results

  @switched = []
}

// The search's offers, each in the reading that she has chosen.
pub live numbered_offers: List<Offer> = @search_results.map(it => {
  if it.other is some(other) and @switched.has(it.found.repair) {
    copy other
  } else {
    copy it.found
  }
})

// Those and Your timing, in the order that they're shown.
pub live all_offers: List<Offer> = if timing.offer is some(own) {
  [own] + @numbered_offers
} else {
  @numbered_offers
}

// Everything that draws, plays or applies a lane's repair takes it from here.
fn offer_in(lane: LaneId) -> Offer? {
  match lane {
    :as_it_is => none
    :your_timing => timing.offer
    :numbered(number) => copy @numbered_offers.get(number - 1)
  }
}

// The frames that every lane covers.
pub fn axis(job: Job, index: Size) -> Span {
  scene.axis(job.subtitles, index, @all_offers, job.rules)
}

// A lane that has no repair shows the episode as it is.
pub fn blocks(lane: LaneId, job: Job, index: Size, axis: Span) -> List<Block> {
  offer = offer_in(lane) else return scene.as_it_is(job.subtitles, index, axis, job.rules)
  if not offer.is_switched {
    return scene.after(offer.repair, job.subtitles, axis, job.rules)
  }

  scene.after(offer.repair, joins.switched(job.subtitles, offer.repair.at), axis, job.rules)
}

pub fn apply(lane: LaneId) {
  job = desk.current else return
  issue = desk.selected else return
  offer = offer_in(lane) else return
  summary = "#{issue.index + 1}: {title(offer, job.subtitles, issue.index)}."
  if desk.apply(offer) { toasts.show(summary, kind: :success, duration: 3s) }
}

pub fn can_switch(number: Int) -> Bool { @search_results.get(number - 1)?.other is not none }

// There's at most one merge with the subtitle before, and one with the next.
pub fn switch_key(number: Int) -> shortcuts.Keys {
  if @numbered_offers.get(number - 1)?.repair.at == desk.selected?.index { "n" } else { "b" }
}

pub fn switch_speakers(number: Int) {
  repair = (@search_results.get(number - 1) else return).found.repair
  if @switched.has(repair) { @switched.retain(it => it != repair) } else { @switched.push(repair) }
}
