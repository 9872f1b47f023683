// The list of subtitles that break the limits.
import icons { Icon }
import widgets/toasts
import ../explain/faults_in_words { headline }
import ../rules/faults { near_misses }
import ../rules/job { Issue, Job }
import ../time/timecode
import ./desk
import ./overview { Overview }

fn fix_easy_ones() {
  has_near_misses =
    desk.open_issues.any(issue => issue.findings.any(it => near_misses.has(it.fault)))
  count = desk.apply_easy_repairs()
  if count == 0 {
    toasts.show("There are no easy ones. The rest need your decision.")
  } else {
    how = if has_near_misses {
      ", moving at most a neighbor's nearer start or end"
    } else {
      " without moving a neighbor"
    }

    toasts.show("Repaired {count.with_noun("subtitle", "subtitles")}{how}.", kind: :success)
  }
}

pub view Queue(job: Job) {
  task keep_selection_in_sight {
    restart on desk.selected?.index

    if desk.selected is some(issue) { Window.scroll_into_view("issue-{issue.index}") }
  }

  <aside class="queue" aria-label="Faults">
    <Overview job={job}/>
    <header>
      <h2>"To review " <span class="badge">"{desk.open_issues.size}"</span></h2>
      <button
        class="small"
        data-tip="Applies each repair that clears a subtitle by itself. Near a cut or a flicker, it may also move a neighbor's nearer start or end"
        disabled={desk.open_issues.is_empty()}
        on.click={fix_easy_ones()}
      >
        <Icon name={icons.wand_sparkles}/>"Fix the easy ones"
      </button>
    </header>
    <div class="entries">
      <ol id="open-issues">
        for issue in desk.open_issues { <Entry job={job} issue={issue}/> }
      </ol>
      if not desk.waived_issues.is_empty() {
        <h2>"Waived " <span class="badge">"{desk.waived_issues.size}"</span></h2>
        <ol id="waived-issues">
          for issue in desk.waived_issues { <Entry job={job} issue={issue}/> }
        </ol>
      }
    </div>
  </aside>
}

view Entry(job: Job, issue: Issue) {
  it = job.subtitles.get(issue.index) else return

  <li id="issue-{issue.index}">
    <button
      class="plain"
      aria-label="Subtitle {issue.index + 1}"
      aria-current={desk.selected?.index == issue.index}
      on.click={desk.select(issue.index)}
    >
      <span class="words">{it.shown()}</span>
      <span class="facts">
        <span class="faults">
          {issue.findings.map(finding => Text(headline(finding, job.rules))).join(" · ")}
        </span>
        <span class="place">
          "#{issue.index + 1} · {timecode.write(it.span.start, job.rules.rate)}"
        </span>
      </span>
    </button>
  </li>
}
