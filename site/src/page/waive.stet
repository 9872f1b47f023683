// The dialog in which the editor accepts a subtitle as it is, and gives her reason.
import widgets/dialog
import widgets/toasts
import ../rules/job { Job }
import ./desk
import ./leaving { AskBeforeLeaving }

const usual_reasons: List<Text> = [
  "Must be verbatim",
  "Song lyric",
  "Held to the picture",
  "Speakers talk at once",
  "Agreed with the broadcaster",
]

pub view WaiveDialog(job: Job, index: Size) {
  var reason = ""

  fn waive() {
    if @reason.is_blank() { return }
    desk.waive(index, @reason.trim())
    toasts.show("#{index + 1}: Added to the exceptions.", duration: 3s)
  }

  <dialog.AlertDialog aria-label="Waive the faults" on.close={desk.dismiss()}>
    <form on.submit={waive()}>
      <h2>"Waive subtitle {index + 1}"</h2>
      <p class="muted">
        "“{job.subtitles[index].shown()}” goes on the list of exceptions, with your reason."
      </p>
      <label>"Reason" <input autofocus value={edit @reason}/></label>
      <div class="row">
        for usual in usual_reasons {
          <button type="button" class="small" on.click={@reason = usual}>{usual}</button>
        }
      </div>
      <footer>
        <button type="button" on.click={desk.dismiss()}>"Cancel"</button>
        <button class="primary" disabled={@reason.is_blank()}>"Add to exceptions"</button>
      </footer>
    </form>
    <AskBeforeLeaving is_unsaved={not @reason.is_blank()}/>
  </dialog.AlertDialog>
}
