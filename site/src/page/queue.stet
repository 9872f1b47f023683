// The list of subtitles that break the limits.
import ../explain/faults_in_words { headline }
import ../rules/job { Issue, Job }
import ../time/timecode
import ./desk
import ./overview { Overview }

pub view Queue(job: Job) {
  <aside class="queue" aria-label="Faults">
    <Overview job={job}/>
    <h2>"To review " <span class="badge">"{desk.open_issues.size}"</span></h2>
    <ol id="open-issues">
      for issue in desk.open_issues { <Entry job={job} issue={issue}/> }
    </ol>
    if not desk.waived_issues.is_empty() {
      <h2>"Waived " <span class="badge">"{desk.waived_issues.size}"</span></h2>
      <ol id="waived-issues">
        for issue in desk.waived_issues { <Entry job={job} issue={issue}/> }
      </ol>
    }
  </aside>
}

view Entry(job: Job, issue: Issue) {
  it = job.subtitles.get(issue.index) else return

  <li>
    <button
      class="plain"
      aria-label="Subtitle {issue.index + 1}"
      aria-current={desk.selected?.index == issue.index}
      on.click={desk.select(issue.index)}
    >
      <span class="words">{it.shown()}</span>
      <span class="facts">
        <span class="faults">
          {issue.findings.map(finding => Text(headline(finding, job.rules))).join(" · ")}
        </span>
        <span class="place">
          "#{issue.index + 1} · {timecode.write(it.span.start, job.rules.rate)}"
        </span>
      </span>
    </button>
  </li>
}
