// The frame around an episode that's under review.
import icons { Icon }
import widgets/dialog
import widgets/tabs
import widgets/toasts
import ../rules/job { Job }
import ./delivery { Delivery }
import ./desk
import ./inspector { Inspector }
import ./keys { KeysDialog }
import ./leaving { AskBeforeLeaving }
import ./queue { Queue }
import ./reword { RewordDialog }
import ./rules_dialog { RulesDialog }
import ./waive { WaiveDialog }

action ask_to_close(job: Job) {
  skip if running

  detail = "Its repairs and waivers will be lost, so download what you need first."
  is_sure = await dialog.confirm(
    "Close this episode?",
    detail: detail,
    accept: "Close it",
    is_destructive: true,
  )
  if is_sure and not desk.close(job) {
    toasts.show("Another tab has changed the episode since, so it wasn't closed.")
  }
}

pub view Workbench(job: Job) {
  <div class="workbench">
    <header class="bar">
      <hgroup>
        <h1>{job.title}</h1>
        <p>
          "{job.subtitles.size.with_noun("subtitle", "subtitles")} · {job.rules.cuts.size.with_noun("cut", "cuts")} · {job.rules.rate.label} fps"
        </p>
      </hgroup>
      <tabs.Tabs
        id="stages"
        aria-label="Stage"
        items={desk.Stage.all}
        selected={desk.stage}
        on.select={desk.go_to(value)}
      >
        view label(it) { {it.label} }
      </tabs.Tabs>
      <div class="tools">
        <button
          class="ghost icon"
          aria-label="Undo"
          data-tip="Undo"
          disabled={not desk.can_undo}
          on.click={desk.step_back()}
        >
          <Icon name={icons.undo_2}/>
        </button>
        <button
          class="ghost icon"
          aria-label="Redo"
          data-tip="Redo"
          disabled={not desk.can_redo}
          on.click={desk.step_forward()}
        >
          <Icon name={icons.redo_2}/>
        </button>
        <button
          class="ghost icon wide-only"
          aria-label="Keys"
          data-tip="Keys"
          on.click={desk.ask(:keys)}
        >
          <Icon name={icons.keyboard}/>
        </button>
        <button class="ghost" on.click={desk.ask(:rules)}>
          <Icon name={icons.sliders_horizontal}/><span>"Limits and cuts"</span>
        </button>
        <button class="ghost" on.click={ask_to_close(job)}>
          <Icon name={icons.file_plus}/><span>"New episode"</span>
        </button>
      </div>
    </header>
    <tabs.Panel id="stages" class="stage">
      match desk.stage {
        :review => <Review job={job}/>
        :deliver => <Delivery job={job}/>
      }
    </tabs.Panel>
    <AskBeforeLeaving is_unsaved={desk.is_unsaved}/>
    match desk.prompt {
      some(:reword(index)) => <RewordDialog job={job} index={index}/>
      some(:waive(index)) => <WaiveDialog job={job} index={index}/>
      some(:rules) => <RulesDialog job={job}/>
      some(:keys) => <KeysDialog/>
      none => {}
    }
  </div>
}

view Review(job: Job) {
  <main class="review">
    <Queue job={job}/>
    if desk.selected is some(issue) {
      <Inspector key={issue.index} job={job} issue={issue}/>
    } else {
      <section class="all-clear">
        <Icon name={icons.circle_check_big}/>
        <h2>"The queue is empty"</h2>
        <p class="muted">"Every subtitle is within the limits, or waived with a reason."</p>
        <button class="primary" on.click={desk.go_to(:deliver)}>"Go to delivery"</button>
      </section>
    }
  </main>
}
