// The list of exceptions that goes to the broadcaster with the subtitles.
import fields
import ../rules/job { Issue, Job }
import ../time/timecode
import ./faults_in_words { detail, frames, headline, speed_limit }

pub data Exception { number: Int, starts: Text, text: Text, faults: Text, reason: Text }
pub Exception is fields.Fields

// A fault that's still in the queue is an exception too, so that a hurried delivery hides nothing.
pub const not_reviewed = "Not reviewed"

pub fn exceptions(job: Job, issues: [Issue]) -> List<Exception> {
  claim result.map(it => it.number) == issues.map(it => it.index + 1)
  claim every at, it in result {
    if issues[at].waiver is some(reason) { it.reason == reason } else { it.reason == not_reviewed }
  }

  issues.map(issue => {
    it = job.subtitles[issue.index]
    faults = issue.findings.map(
      finding => "{headline(finding, job.rules)}. {detail(finding, job.subtitles, issue.index, job.rules)}"
    )
    Exception {
      number: issue.index + 1,
      starts: timecode.write(it.span.start, job.rules.rate),
      text: it.shown(line_break: " / "),
      faults: faults.join(" "),
      reason: copy issue.waiver else not_reviewed,
    }
  })
}

pub fn report(job: Job) -> Text {
  found = exceptions(job, job.issues())
  summary = "{found.size.with_noun("exception", "exceptions")} in {job.subtitles.size.with_noun("subtitle", "subtitles")}."
  entries = found.map(
    it => "#{it.number}  {it.starts}\n  {it.text}\n  {it.faults}\n  Reason: {it.reason}\n"
  )
  "{job.title}: exceptions\n\n{limits_in_words(job)}{optional_limits(job)}\n{summary}\n"
    + entries.map(it => "\n{it}").join("")
}

fn limits_in_words(job: Job) -> Text {
  (rules, limits) = (job.rules, job.rules.limits)
  """
    Frame rate: {rules.rate.label}
    Reading speed: {speed_limit(rules)} characters a second
    Lines: {limits.line_count} of {limits.line_length} characters
    On screen: {frames(limits.shortest_frames)} to {limits.longest_seconds} seconds
    Gap: {frames(limits.gap)}
    Across a cut: {frames(limits.cut_clearance)} on each side ({rules.cuts.size.with_noun("cut", "cuts")} given)

    """
}

// A limit that's turned off isn't listed.
fn optional_limits(job: Job) -> Text {
  limits = job.rules.limits
  [("Near a cut", limits.near_cut), ("Shortest pause", limits.shortest_pause)]
    .filter(((_, count)) => count > 0)
    .map(((name, count)) => "{name}: {frames(count)}\n")
    .join("")
}
