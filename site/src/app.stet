// Subtitles Too Fast to Read: a queue of subtitle faults, each with the repairs that would work.
import widgets/dialog
import widgets/toasts
import widgets/tooltips
import ./page/desk
import ./page/keys
import ./page/setup { Setup }
import ./page/workbench { Workbench }

view Page() {
  <div class="app dark" on.keydown={keys.press(event)}>
    if desk.current is some(job) { <Workbench job={job}/> } else { <Setup/> }
    <dialog.ConfirmDialog/>
    <toasts.ToastList/>
    <tooltips.Tooltips/>
  </div>
}
