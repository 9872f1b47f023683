// Subtitles Too Fast to Read: a queue of subtitle faults, each with the repairs that would work.
import widgets/dialog
import widgets/toasts
import widgets/tooltips
import ./page/desk
import ./page/keys
import ./page/reword
import ./page/setup { Setup }
import ./page/waive
import ./page/workbench { Workbench }
import ./rules/job

// Wording and waivers only change from the dialogs in which the editor asks for that.
claim never uses job.Job.reword except [reword.RewordDialog]
claim never uses job.Job.waive except [waive.WaiveDialog]

// The first screen promises that nothing leaves the browser.
claim never uses network

view Page() {
  <div class="app dark" on.keydown={keys.press(event)}>
    if desk.current is some(job) { <Workbench job={job}/> } else { <Setup/> }
    <dialog.ConfirmDialog/>
    <toasts.ToastList/>
    <tooltips.Tooltips/>
  </div>
}
