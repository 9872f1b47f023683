// The fields in which the editor types a subtitle's times.
import ../explain/typed_in_words
import ../rules/job { Job }
import ../rules/typed { Field, Verdict }
import ../search/offers { Offer }
import ../time/cuts
import ../time/frames { Rate }
import ../time/timecode
import ./desk
import ./leaving { AskBeforeLeaving }

// The subtitle that the fields are open for, and what's in them.
var opened_for: Size? = none
var start = ""
var end = ""

// What she typed was for that subtitle, as it was then.
task close_when_she_moves_on {
  restart on desk.current, desk.selected?.index, desk.stage

  @opened_for = none
}

live verdict: Verdict? = if desk.current is some(job)
    and desk.selected is some(issue)
    and @opened_for == issue.index {
  typed.judge(job.subtitles, issue.index, @start, @end, job.rules)
} else {
  none
}

pub live is_open = @verdict is not none
pub live offer: Offer? = if @verdict is some(:offered(it)) { copy it } else { none }

pub fn open(index: Size) {
  job = desk.current else return
  if @opened_for != index {
    @opened_for = index
    @start = timecode.write(job.subtitles[index].span.start, job.rules.rate)
    @end = timecode.write(job.subtitles[index].span.end, job.rules.rate)
  }

  Window.focus("time-{Field.start.name}")
  Window.scroll_into_view("times")
}

pub fn cancel() {
  @opened_for = none
  Window.focus("set-the-times")
}

pub view TimeFields(job: Job, index: Size, on.apply) {
  <div id="times" class="times" role="group" aria-label="Times of subtitle {index + 1}">
    <TimeField field={:start} text={edit @start} rate={job.rules.rate} on.enter={on.apply()}/>
    <TimeField field={:end} text={edit @end} rate={job.rules.rate} on.enter={on.apply()}/>
    <p role="status">
      match @verdict {
        some(:mistaken(it)) => <span class="danger">
          {typed_in_words.mistake(it, job.rules.rate)}
        </span>
        some(:refused(span, why)) => <span class="danger">
          {typed_in_words.objection(why, span, job.subtitles, index, job.rules)}
        </span>
        else => <span class="muted">"Type a time, or move it by a frame with ↑ and ↓."</span>
      }
    </p>
    <button class="ghost small" on.click={cancel()}>"Cancel"</button>
    <AskBeforeLeaving is_unsaved={@verdict is not some(:unchanged)}/>
  </div>
}

view TimeField(field: Field, edit text: Text, rate: Rate, on.enter) {
  fn nudge(by_frames: Int) { @text = cuts.nudged(@text, by_frames, rate) else return }

  <label>
    {field.label}
    <input
      id="time-{field.name}"
      autocomplete="off"
      spellcheck="false"
      value={edit @text}
      on.keydown.up.prevent={nudge(1)}
      on.keydown.down.prevent={nudge(-1)}
      on.keydown.enter={on.enter()}
    />
  </label>
}
