// One offender: what's wrong with it, where it sits, and the repairs that would work.
import icons { Icon }
import widgets/toasts
import ../explain/faults_in_words { detail, headline }
import ../explain/offers_in_words { cautions, effects, title }
import ../explain/scene
import ../rules/job { Issue, Job }
import ../search/offers { Offer }
import ../time/frames { Span }
import ../time/timecode
import ./desk
import ./timeline { Lane, Ruler }

pub live offered: List<Offer> = if desk.current is some(job)
    and desk.selected is some(issue)
    and issue.waiver is none {
  offers.offers(job.subtitles, issue.index, job.rules)
} else {
  []
}

pub fn apply_offer(number: Int) {
  job = desk.current else return
  issue = desk.selected else return
  offer = @offered.get(number - 1) else return
  summary = "#{issue.index + 1}: {title(offer, job.subtitles, issue.index)}."
  if desk.apply(offer.repair) { toasts.show(summary, kind: :success, duration: 3s) }
}

pub view Inspector(job: Job, issue: Issue) {
  it = job.subtitles.get(issue.index) else return
  axis = scene.axis(job.subtitles, issue.index, @offered, job.rules)

  <article class="inspector">
    <div class="present">
      <header>
        <div class="diagnosis">
          <h2>
            "Subtitle {issue.index + 1} "
            <small>{timecode.write_span(it.span, job.rules.rate)}</small>
          </h2>
          <ul class="findings">
            for finding in issue.findings key finding.fault {
              <li>
                <strong>"{headline(finding, job.rules)}. "</strong>{detail(finding, it, job.rules)}
              </li>
            }
          </ul>
          <Choices issue={issue}/>
        </div>
      </header>
      <section class="track">
        <Ruler axis={axis} rules={job.rules}/>
        <Lane
          label="As it is"
          blocks={scene.as_it_is(job.subtitles, issue.index, axis, job.rules)}
          trouble={scene.trouble(job.subtitles, issue.index, job.rules)}
          axis={axis}
          rules={job.rules}
        />
      </section>
    </div>
    <ol class="offers" aria-label="Repairs">
      for position, offer in @offered key position {
        <OfferCard number={position + 1} offer={offer} job={job} index={issue.index} axis={axis}/>
      }
    </ol>
    if @offered.is_empty() and issue.waiver is none {
      <p class="no-offers">
        <strong>"No repair fits. "</strong>
        "There isn't room without crossing a cut, harming a neighbor or leaving the speech. Shorten the wording, or waive it."
      </p>
    }
  </article>
}

// What the editor can do besides picking a repair.
view Choices(issue: Issue) {
  <div class="row choices">
    if issue.waiver is some(reason) {
      <p class="warning">"Waived: {reason}"</p>
      <button on.click={desk.reopen(issue.index)}>
        <Icon name={icons.list_restart}/>"Put back in the queue"
      </button>
    } else {
      <button class.primary={@offered.is_empty()} on.click={desk.ask(:reword(issue.index))}>
        <Icon name={icons.pencil_line}/>"Shorten the wording"
      </button>
      <button on.click={desk.ask(:waive(issue.index))}><Icon name={icons.flag}/>"Waive"</button>
    }
  </div>
}

view OfferCard(number: Int, offer: Offer, job: Job, index: Size, axis: Span) {
  blocks = scene.after(offer.repair, job.subtitles, axis, job.rules)

  <li class="offer">
    <header>
      <kbd>"{number}"</kbd>
      <h3>{title(offer, job.subtitles, index)}</h3>
      // The next offender takes this one's place at once, so a double click mustn't repair it
      // unseen.
      <button
        class="small"
        class.primary={number == 1}
        aria-label="Apply repair {number}"
        on.click={if event.click_count < 2 { apply_offer(number) }}
      >
        "Apply"
      </button>
    </header>
    <Lane label="After repair {number}" blocks={blocks} axis={axis} rules={job.rules}/>
    <ul class="effects">
      for effect in effects(offer, blocks, job.subtitles, job.rules) {
        <li class.own={effect.is_subject}>
          <b>"#{effect.label}"</b>" {effect.change} "<span>"({effect.speed})"</span>
        </li>
      }
      for caution in cautions(offer, job.subtitles, job.rules) {
        <li class="warning">{caution}</li>
      }
    </ul>
  </li>
}
