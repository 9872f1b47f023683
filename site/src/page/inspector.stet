// One offender: what's wrong with it, where it sits, and the repairs that would work. This only
// draws them, and lanes.stet keeps their state.
import icons { Icon }
import widgets/shortcuts
import ../explain/faults_in_words { detail, headline }
import ../explain/offers_in_words { cautions, effects, title }
import ../explain/scene { Block }
import ../rules/job { Issue, Job }
import ../search/offers { Offer }
import ../text/joins { Join }
import ../time/frames { Span }
import ../time/timecode
import ./desk
import ./lanes { LaneId }
import ./timeline { Lane, Legend, Ruler }
import ./monitor { Monitor, PlayButton }
import ./timing { TimeFields }

pub view Inspector(job: Job, issue: Issue) {
  live axis = lanes.axis(job, issue.index)
  live watched_lane = monitor.playhead?.lane else LaneId.as_it_is
  live watched = lanes.blocks(@watched_lane, job, issue.index, @axis).map(it => copy it.subtitle)

  task stop_playing_what_has_changed {
    restart on lanes.all_offers, @axis

    monitor.stop()
  }

  <article class="inspector">
    <div class="present">
      <header>
        <Monitor
          subtitles={@watched}
          frame={monitor.playhead?.frame else job.subtitles[issue.index].span.start}
          caption={@watched_lane.caption()}
          rules={job.rules}
        />
        <Diagnosis job={job} issue={issue} axis={@axis}/>
      </header>
      <section class="track">
        <Ruler axis={@axis} rules={job.rules}/>
        <Lane
          label={LaneId.as_it_is.caption()}
          blocks={lanes.blocks(:as_it_is, job, issue.index, @axis)}
          trouble={scene.trouble(job.subtitles, issue.index, job.rules)}
          playhead={monitor.frame_in(:as_it_is)}
          axis={@axis}
          rules={job.rules}
        />
      </section>
    </div>
    if timing.is_open {
      <TimeFields job={job} index={issue.index} on.apply={lanes.apply(:your_timing)}/>
    }
    <ol class="offers" aria-label="Repairs">
      if timing.offer is some(own) {
        <OfferCard lane={:your_timing} offer={own} job={job} index={issue.index} axis={@axis}/>
      }
      for position, offer in lanes.numbered_offers key position {
        <OfferCard
          lane={:numbered(position + 1)}
          offer={offer}
          job={job}
          index={issue.index}
          axis={@axis}
        />
      }
    </ol>
    if lanes.all_offers.is_empty() and issue.waiver is none {
      <p class="no-offers">
        <strong>"No repair fits. "</strong>
        "None was found that keeps to the limits, the cuts and the speech without harming a neighbor. Shorten the wording, or waive it."
      </p>
    }
    <Legend/>
  </article>
}

view Diagnosis(job: Job, issue: Issue, axis: Span) {
  it = job.subtitles[issue.index]

  <div class="diagnosis">
    <h2>
      "Subtitle {issue.index + 1} " <small>{timecode.write_span(it.span, job.rules.rate)}</small>
    </h2>
    <ul class="findings">
      for finding in issue.findings key finding.fault {
        <li>
          <strong>"{headline(finding, job.rules)}. "</strong>
          {detail(finding, job.subtitles, issue.index, job.rules)}
        </li>
      }
    </ul>
    <Choices issue={issue}>
      <PlayButton lane={:as_it_is} axis={axis} rate={job.rules.rate}/>
    </Choices>
  </div>
}

// What the editor can do besides picking a repair.
view Choices(issue: Issue, children: view()) {
  <div class="row choices">
    children()
    if issue.waiver is some(reason) {
      <p class="warning">"Waived: {reason}"</p>
      <button on.click={desk.reopen(issue.index)}>
        <Icon name={icons.list_restart}/>"Put back in the queue"
      </button>
    } else {
      <button
        class.primary={lanes.numbered_offers.is_empty()}
        on.click={desk.ask(:reword(issue.index))}
      >
        <Icon name={icons.pencil_line}/>"Shorten the wording"
      </button>
      <button id="set-the-times" on.click={timing.open(issue.index)}>
        <Icon name={icons.timer}/>"Set the times"
      </button>
      <button on.click={desk.ask(:waive(issue.index))}><Icon name={icons.flag}/>"Waive"</button>
    }
  </div>
}

view OfferCard(lane: LaneId, offer: Offer, job: Job, index: Size, axis: Span) {
  live blocks = lanes.blocks(lane, job, index, axis)

  <li class="offer">
    <header>
      if lane is :numbered(number) { <kbd>"{number}"</kbd> }
      <h3>{title(offer, job.subtitles, index)}</h3>
      <PlayButton class="ghost small" lane={lane} axis={axis} rate={job.rules.rate}/>
      // The next offender takes this one's place at once, so a double click mustn't repair it
      // unseen.
      <button
        class="small"
        class.primary={lane is :your_timing | :numbered(1)}
        aria-label="Apply {lane.phrase()}"
        on.click={if event.click_count < 2 { lanes.apply(lane) }}
      >
        "Apply"
      </button>
    </header>
    <Lane
      label="After {lane.phrase()}"
      blocks={@blocks}
      playhead={monitor.frame_in(lane)}
      axis={axis}
      rules={job.rules}
    />
    if offer.rearranges(job.subtitles) { <NewLines blocks={@blocks}/> }
    <ul class="effects">
      for effect in effects(offer, @blocks, job.subtitles, job.rules) {
        <li class.own={effect.is_subject}>
          <b>"#{effect.label}"</b>" {effect.change} "<span>"({effect.speed})"</span>
        </li>
      }
      for caution in cautions(offer, job.subtitles, job.rules) {
        <li class="warning">{caution}</li>
      }
    </ul>
    if lane is :numbered(number) and offer.guess(job.subtitles) is some(guess) {
      <SpeakerChoice
        number={number}
        chosen={if offer.is_switched { guess.other() } else { guess }}
      />
    }
  </li>
}

view SpeakerChoice(number: Int, chosen: Join) {
  <div class="row speakers">
    <div class="segmented" role="group" aria-label="Who speaks in repair {number}">
      for join in Join.all {
        <button
          class="small"
          aria-pressed={join == chosen}
          disabled={join != chosen and not lanes.can_switch(number)}
          on.click={if join != chosen { lanes.switch_speakers(number) }}
        >
          {join.label}
        </button>
      }
    </div>
    if lanes.can_switch(number) {
      <span class="wide-only"><shortcuts.KeyCaps keys={lanes.switch_key(number)}/></span>
    } else {
      <p class="muted">"As {chosen.other().label.lower_ascii()}, this merge doesn't fit."</p>
    }
  </div>
}

// A brief subtitle's tile is too narrow for its words, so new lines are also shown in full.
view NewLines(blocks: [Block]) {
  <div class="new-lines">
    for block in blocks.filter(it => it.role == :subject) {
      <p>{block.subtitle.shown(line_break: "\n")}</p>
    }
  </div>
}
