// The frame around an episode that's under review.
import icons { Icon }
import widgets/dialog
import ../rules/job { Job }
import ./desk
import ./inspector { Inspector }
import ./queue { Queue }
import ./reword { RewordDialog }
import ./waive { WaiveDialog }

action ask_to_close() {
  skip if running

  detail = "Its repairs and waivers will be lost, so download what you need first."
  if await dialog.confirm(
    "Close this episode?",
    detail: detail,
    accept: "Close it",
    is_destructive: true,
  ) {
    desk.close()
  }
}

pub view Workbench(job: Job) {
  <div class="workbench">
    <header class="bar">
      <hgroup>
        <h1>{job.title}</h1>
        <p>
          "{job.subtitles.size.with_noun("subtitle", "subtitles")} · {job.rules.cuts.size.with_noun("cut", "cuts")} · {job.rules.rate.label} fps"
        </p>
      </hgroup>
      <div class="tools">
        <button
          class="ghost icon"
          aria-label="Undo"
          data-tip="Undo"
          disabled={not desk.can_undo}
          on.click={desk.step_back()}
        >
          <Icon name={icons.undo_2}/>
        </button>
        <button
          class="ghost icon"
          aria-label="Redo"
          data-tip="Redo"
          disabled={not desk.can_redo}
          on.click={desk.step_forward()}
        >
          <Icon name={icons.redo_2}/>
        </button>
        <button class="ghost" on.click={ask_to_close()}>
          <Icon name={icons.file_plus}/><span>"New episode"</span>
        </button>
      </div>
    </header>
    <main class="review">
      <Queue job={job}/>
      if desk.selected is some(issue) { <Inspector key={issue.index} job={job} issue={issue}/> }
    </main>
    match desk.prompt {
      some(:reword(index)) => <RewordDialog job={job} index={index}/>
      some(:waive(index)) => <WaiveDialog job={job} index={index}/>
      none => {}
    }
  </div>
}
