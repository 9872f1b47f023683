// The dialog for changing the limits and the cuts partway through a review.
import widgets/dialog
import ../rules/job { Job }
import ../time/cuts
import ./desk
import ./fields { LimitFields, PasteField }
import ./leaving { AskBeforeLeaving }
import ./pasted

pub view RulesDialog(job: Job) {
  var limits = job.rules.limits
  var cut_text = cuts.write(job.rules.cuts, job.rules.rate)
  live pasted_cuts = pasted.read_cuts(@cut_text, job.rules.rate, job.subtitles)

  fn save() {
    frames = @pasted_cuts.value else return
    desk.set_rules(@limits, frames)
  }

  <dialog.AlertDialog class="rules" aria-label="Limits and cuts" on.close={desk.dismiss()}>
    <form on.submit={save()}>
      <section>
        <h2>"The broadcaster's limits"</h2>
        <LimitFields limits={edit @limits} rate={job.rules.rate}/>
      </section>
      <PasteField
        name="Picture cuts"
        text={@cut_text}
        example="00:00:06:00"
        remarks={[@pasted_cuts.remark]}
        on.edited={@cut_text = value}
      />
      <footer>
        <p class="muted">
          "A waived subtitle returns to the queue if this makes its faults worse."
        </p>
        <button type="button" on.click={desk.dismiss()}>"Cancel"</button>
        <button class="primary" disabled={@pasted_cuts.value is none}>"Check again"</button>
      </footer>
    </form>
    <AskBeforeLeaving
      is_unsaved={@limits != job.rules.limits or @pasted_cuts.value != job.rules.cuts}
    />
  </dialog.AlertDialog>
}
