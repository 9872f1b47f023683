// The dialog in which the editor shortens a subtitle's wording.
import widgets/dialog
import widgets/toasts
import ../explain/faults_in_words { speed_of }
import ../explain/forecast { Forecast }
import ../rules/job { Job }
import ../rules/limits { Rules }
import ../text/subtitle { Line }
import ../text/wording { Refusal }
import ./desk
import ./leaving { AskBeforeLeaving }

type Draft = usable(List<Line>) | unusable(Refusal)

table explanation(refusal: Refusal) -> Str {
  :no_words     => "A subtitle needs at least one word."
  :has_arrow    => "A subtitle file can't have “-->” in its text."
  :has_position => "A code that moves or restyles the whole subtitle can't go in its wording."
}

fn read_draft(job: Job, index: Size, text: Str) -> Draft {
  :usable(wording.reworded(job.subtitles, index, text) catch refusal { return :unusable(refusal) })
}

pub view RewordDialog(job: Job, index: Size) {
  live original = wording.editable(job.subtitles[index])
  var text = wording.editable(job.subtitles[index])
  live draft = read_draft(job, index, @text)
  live can_save = @draft is :usable(lines)
    and wording.editable(subtitle.Subtitle { ..job.subtitles[index], lines }) != @original

  fn save() {
    if not @can_save { return }
    :usable(lines) = @draft else return
    desk.reword(index, lines)
    toasts.show("#{index + 1}: Reworded.", kind: :success, duration: 3s)
  }

  <dialog.AlertDialog class="reword" aria-label="Shorten the wording" on.close={desk.dismiss()}>
    <form on.submit={save()}>
      <h2>"Shorten subtitle {index + 1}"</h2>
      <p class="muted was">"It says: {job.subtitles[index].shown()}"</p>
      <textarea
        aria-label="Wording"
        autofocus
        rows="3"
        value={edit @text}
        on.keydown.enter={if event.ctrl or event.meta { save() }}
      ></textarea>
      match @draft {
        :usable(lines) => <Gauges
          it={forecast.forecast(job.subtitles, index, lines, job.rules)}
          rules={job.rules}
        />
        :unusable(refusal) => <p class="verdict danger" role="status">{explanation(refusal)}</p>
      }
      <footer>
        <button type="button" on.click={desk.dismiss()}>"Cancel"</button>
        <button class="primary" disabled={not @can_save}>"Save wording"</button>
      </footer>
    </form>
    <AskBeforeLeaving is_unsaved={@text != @original}/>
  </dialog.AlertDialog>
}

view Gauges(it: Forecast, rules: Rules) {
  <div class="gauges">
    <Gauge name="Time to read" used={it.subtitle.characters()} most={it.budget}/>
    for number, line in it.subtitle.lines key number {
      <Gauge name="Line {number + 1}" used={line.length()} most={rules.limits.line_length}/>
    }
  </div>
  <p
    class="verdict"
    role="status"
    class.success={it.outlook == :clear}
    class.warning={it.outlook == :repairable}
    class.danger={it.outlook == :stuck}
  >
    "{speed_of(it.subtitle, rules)} characters a second. {it.verdict}"
  </p>
}

view Gauge(name: Str, used: Int, most: Int) {
  <div class="gauge" class.over={used > most}>
    <span>{name}</span>
    <span class="bar"><span style.width="{min(100 * used / max(most, 1), 100)}%"></span></span>
    <span class="figure">"{used} of {most} characters"</span>
  </div>
}
