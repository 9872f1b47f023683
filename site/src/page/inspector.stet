// One offender: what's wrong with it, where it sits, and the repairs that would work.
import icons { Icon }
import widgets/shortcuts
import widgets/toasts
import ../explain/faults_in_words { detail, headline }
import ../explain/offers_in_words { cautions, effects, title }
import ../explain/scene { Block }
import ../rules/job { Issue, Job }
import ../rules/repair { Repair }
import ../search/merging
import ../search/offers { Offer }
import ../text/joins { Join }
import ../time/frames { Span }
import ../time/timecode
import ./desk
import ./timeline { Lane, Legend, Ruler }
import ./monitor { Monitor, PlayButton }
import ./timing { TimeFields }

// A merge that guesses who speaks has an `other` reading, if that fits.
data Proposal { offer: Offer, other: Offer? }

live proposals: List<Proposal> = if desk.current is some(job)
    and desk.selected is some(issue)
    and issue.waiver is none {
  offers.offers(job.subtitles, issue.index, job.rules)
    .map(offer => Proposal { offer, other: merging.other_reading(offer, job.subtitles, job.rules) })
} else {
  []
}

// The merges that the editor has switched to their other reading.
var switched = List<Repair>()

task start_at_the_guesses {
  restart on @proposals

  @switched = []
}

// The repairs that the search found, as she has switched them.
pub live offered: List<Offer> = @proposals.map(it => {
  if it.other is some(other) and @switched.has(it.offer.repair) {
    copy other
  } else {
    copy it.offer
  }
})

// Everything that shows, plays or applies a repair takes it from here. Her own timing comes last,
// so that the others keep their numbers.
live repairs: List<Offer> = if timing.offer is some(own) { @offered + [own] } else { @offered }
live own_number = @offered.size + 1

fn name_of(number: Int) -> Text {
  if number == @own_number { "your timing" } else { "repair {number}" }
}

fn caption(lane: Int) -> Text {
  if lane == 0 { "As it is" } else if lane == @own_number { "Your timing" } else { "Repair {lane}" }
}

pub fn can_switch(number: Int) -> Bool { @proposals.get(number - 1)?.other is not none }

// There's at most one merge with the subtitle before, and one with the next.
pub fn switch_key(number: Int) -> shortcuts.Keys {
  if @offered.get(number - 1)?.repair.at == desk.selected?.index { "n" } else { "b" }
}

pub fn switch_speakers(number: Int) {
  repair = (@proposals.get(number - 1) else return).offer.repair
  if @switched.has(repair) { @switched.retain(it => it != repair) } else { @switched.push(repair) }
}

pub fn apply_offer(number: Int) {
  job = desk.current else return
  issue = desk.selected else return
  offer = @repairs.get(number - 1) else return
  summary = "#{issue.index + 1}: {title(offer, job.subtitles, issue.index)}."
  if desk.apply(offer) { toasts.show(summary, kind: :success, duration: 3s) }
}

pub fn play_as_it_is() {
  job = desk.current else return
  issue = desk.selected else return
  monitor.toggle(0, scene.axis(job.subtitles, issue.index, @repairs, job.rules), job.rules.rate)
}

// What one of the timelines shows. Lane 0 is the episode as it is.
fn lane_blocks(job: Job, index: Size, lane: Int, axis: Span) -> List<Block> {
  offer = @repairs.get(lane - 1) else return scene.as_it_is(job.subtitles, index, axis, job.rules)
  if not offer.is_switched {
    return scene.after(offer.repair, job.subtitles, axis, job.rules)
  }

  scene.after(offer.repair, joins.switched(job.subtitles, offer.repair.at), axis, job.rules)
}

pub view Inspector(job: Job, issue: Issue) {
  live axis = scene.axis(job.subtitles, issue.index, @repairs, job.rules)
  live watched_lane = monitor.playhead?.lane else 0
  live watched = lane_blocks(job, issue.index, @watched_lane, @axis).map(it => copy it.subtitle)

  task stop_playing_what_has_changed {
    restart on @repairs, @axis

    monitor.stop()
  }

  <article class="inspector">
    <div class="present">
      <header>
        <Monitor
          subtitles={@watched}
          frame={monitor.playhead?.frame else job.subtitles[issue.index].span.start}
          caption={caption(@watched_lane)}
          rules={job.rules}
        />
        <Diagnosis job={job} issue={issue} axis={@axis}/>
      </header>
      <section class="track">
        <Ruler axis={@axis} rules={job.rules}/>
        <Lane
          label="As it is"
          blocks={lane_blocks(job, issue.index, 0, @axis)}
          trouble={scene.trouble(job.subtitles, issue.index, job.rules)}
          playhead={monitor.frame_in(0)}
          axis={@axis}
          rules={job.rules}
        />
      </section>
    </div>
    if timing.is_open {
      <TimeFields job={job} index={issue.index} on.apply={apply_offer(@own_number)}/>
    }
    <ol class="offers" aria-label="Repairs">
      if timing.offer is some(own) {
        <OfferCard number={@own_number} offer={own} job={job} index={issue.index} axis={@axis}/>
      }
      for position, offer in @offered key position {
        <OfferCard number={position + 1} offer={offer} job={job} index={issue.index} axis={@axis}/>
      }
    </ol>
    if @repairs.is_empty() and issue.waiver is none {
      <p class="no-offers">
        <strong>"No repair fits. "</strong>
        "None was found that keeps to the limits, the cuts and the speech without harming a neighbor. Shorten the wording, or waive it."
      </p>
    }
    <Legend/>
  </article>
}

view Diagnosis(job: Job, issue: Issue, axis: Span) {
  it = job.subtitles[issue.index]

  <div class="diagnosis">
    <h2>
      "Subtitle {issue.index + 1} " <small>{timecode.write_span(it.span, job.rules.rate)}</small>
    </h2>
    <ul class="findings">
      for finding in issue.findings key finding.fault {
        <li>
          <strong>"{headline(finding, job.rules)}. "</strong>
          {detail(finding, job.subtitles, issue.index, job.rules)}
        </li>
      }
    </ul>
    <Choices issue={issue}>
      <PlayButton lane={0} what="it as it is" axis={axis} rate={job.rules.rate}/>
    </Choices>
  </div>
}

// What the editor can do besides picking a repair.
view Choices(issue: Issue, children: view()) {
  <div class="row choices">
    children()
    if issue.waiver is some(reason) {
      <p class="warning">"Waived: {reason}"</p>
      <button on.click={desk.reopen(issue.index)}>
        <Icon name={icons.list_restart}/>"Put back in the queue"
      </button>
    } else {
      <button class.primary={@offered.is_empty()} on.click={desk.ask(:reword(issue.index))}>
        <Icon name={icons.pencil_line}/>"Shorten the wording"
      </button>
      <button id="set-the-times" on.click={timing.open(issue.index)}>
        <Icon name={icons.timer}/>"Set the times"
      </button>
      <button on.click={desk.ask(:waive(issue.index))}><Icon name={icons.flag}/>"Waive"</button>
    }
  </div>
}

view OfferCard(number: Int, offer: Offer, job: Job, index: Size, axis: Span) {
  live blocks = lane_blocks(job, index, number, axis)

  <li class="offer">
    <header>
      if offer.kind != :typed { <kbd>"{number}"</kbd> }
      <h3>{title(offer, job.subtitles, index)}</h3>
      <PlayButton
        class="ghost small"
        lane={number}
        what={name_of(number)}
        axis={axis}
        rate={job.rules.rate}
      />
      // The next offender takes this one's place at once, so a double click mustn't repair it
      // unseen.
      <button
        class="small"
        class.primary={number == 1 or offer.kind == :typed}
        aria-label="Apply {name_of(number)}"
        on.click={if event.click_count < 2 { apply_offer(number) }}
      >
        "Apply"
      </button>
    </header>
    <Lane
      label="After {name_of(number)}"
      blocks={@blocks}
      playhead={monitor.frame_in(number)}
      axis={axis}
      rules={job.rules}
    />
    if offer.rearranges(job.subtitles) { <NewLines blocks={@blocks}/> }
    <ul class="effects">
      for effect in effects(offer, @blocks, job.subtitles, job.rules) {
        <li class.own={effect.is_subject}>
          <b>"#{effect.label}"</b>" {effect.change} "<span>"({effect.speed})"</span>
        </li>
      }
      for caution in cautions(offer, job.subtitles, job.rules) {
        <li class="warning">{caution}</li>
      }
    </ul>
    if offer.guess(job.subtitles) is some(guess) {
      <SpeakerChoice
        number={number}
        chosen={if offer.is_switched { guess.other() } else { guess }}
      />
    }
  </li>
}

view SpeakerChoice(number: Int, chosen: Join) {
  <div class="row speakers">
    <div class="segmented" role="group" aria-label="Who speaks in repair {number}">
      for join in Join.all {
        <button
          class="small"
          aria-pressed={join == chosen}
          disabled={join != chosen and not can_switch(number)}
          on.click={if join != chosen { switch_speakers(number) }}
        >
          {join.label}
        </button>
      }
    </div>
    if can_switch(number) {
      <span class="wide-only"><shortcuts.KeyCaps keys={switch_key(number)}/></span>
    } else {
      <p class="muted">"As {chosen.other().label.lower_ascii()}, this merge doesn't fit."</p>
    }
  </div>
}

// A brief subtitle's tile is too narrow for its words, so new lines are also shown in full.
view NewLines(blocks: [Block]) {
  <div class="new-lines">
    for block in blocks.filter(it => it.role == :subject) {
      <p>{block.subtitle.shown(line_break: "\n")}</p>
    }
  </div>
}
