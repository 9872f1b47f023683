// An episode under review, and all that the editor can do to it. No other file can change one, and
// only `reword` here changes any word.
import json { Json }
import ../search/easy_proposals
import ../text/joins
import ../text/subtitle { Line, Subtitle }
import ../text/subtitle_file { Format, SubtitleFile }
import ../time/frames { Frame, Rate }
import ../time/timecode
import ./easy { is_easy }
import ./easy_promises
import ./faults {
  Fault, Finding, Waiver, excess_at, findings, hang_of, is_covered_by_waiver, is_listed_as_waived,
}
import ./limits { Limits, Rules }
import ./promises
import ./repair { Repair, dialogue }

pub type Job {
  pub readonly title: Text,
  pub readonly format: Format,
  pub readonly rules: Rules,
  pub readonly subtitles: List<Subtitle>,
  // The transcript as it came, to compare with at the end.
  pub readonly original: Text,
  pub readonly repair_count: Int = 0,
  pub readonly rewording_count: Int = 0,
}
  claim @subtitles.is_sorted_by(it => it.span.start)

pub Job is Json

pub fn Job.new(title: Str, take file: SubtitleFile, rules: Rules) -> Job {
  claim is_permutation(result.subtitles, old file.subtitles) and result.rules == rules

  file.subtitles.sort_by(it => it.span.start)
  original = transcribe(file.subtitles, rules.rate)
  Job { title, format: file.format, rules, subtitles: file.subtitles, original }
}

// Refuses a repair that isn't safe now, even if it was when it was offered.
pub fn Job.apply(edit self, repair: Repair) -> Bool {
  claim result == repair.is_safe(old @subtitles, @rules)
  claim if result { promises.repairs(repair, old @subtitles, @subtitles, @rules) }
  claim result or identical(self, old self)
  claim @rules == old @rules
  claim dialogue(@subtitles) == dialogue(old @subtitles)

  if not repair.is_safe(@subtitles, @rules) { return false }
  repair.apply(edit @subtitles)
  @repair_count += 1
  true
}

// Applies easy repairs until none is left, and returns how many there were. That has an end, since
// each one clears a subtitle, which no later one can give a fault.
pub fn Job.apply_easy_repairs(edit self) -> Int {
  claim @rules == old @rules and dialogue(@subtitles) == dialogue(old @subtitles)
  claim easy_promises.has_only_easy_changes(old @subtitles, @subtitles, @rules)
  claim every at in 0..@subtitles.size { easy_repair(@subtitles, at, @rules) is none }

  // It goes round the episode until it has passed every subtitle since the last repair.
  var applied = 0, index = 0, passed = 0
  while passed < @subtitles.size {
    invariant easy_promises.has_only_easy_changes(old @subtitles, @subtitles, @rules)
    invariant every at in 0..@subtitles.size {
      if index - passed <= at < index or at >= index - passed + @subtitles.size {
        easy_repair(@subtitles, at, @rules) is none
      }
    }

    spec so_far = @subtitles
    if @apply_easy_repair(index) {
      proof easy_promises.easy_changes_stay_easy(old @subtitles, so_far, @subtitles, @rules)

      // That may have made room for either of the two before it. Going back at once saves a round
      // of the whole episode for each link in a chain.
      (applied, index, passed) = (applied + 1, max(index - 2, 0), 0)
    } else {
      (index, passed) = (if index + 1 < @subtitles.size { index + 1 } else { 0 }, passed + 1)
    }
  }

  applied
}

// Returns false if the subtitle at `index` isn't in the queue, or has no easy repair.
fn Job.apply_easy_repair(edit self, index: Size) -> Bool {
  require index < @subtitles.size
  claim @rules == old @rules and dialogue(@subtitles) == dialogue(old @subtitles)
  claim if result {
    easy_promises.has_only_easy_changes(old @subtitles, @subtitles, @rules)
  } else {
    identical(self, old self) and easy_repair(@subtitles, index, @rules) is none
  }

  repair = easy_repair(@subtitles, index, @rules) else return false
  if not @apply(repair) { return false }
  proof easy_promises.makes_only_easy_changes(repair, old @subtitles, @subtitles, @rules)
  true
}

fn easy_repair(episode: [Subtitle], index: Size, rules: Rules) -> Repair? {
  claim if result is some(repair) {
    repair.at == index and easy_promises.has_fault(episode, index, rules)
  }

  if findings(episode, index, rules).is_empty() or is_listed_as_waived(episode, index, rules) {
    return none
  }

  // Without this step, the proof needs a long search.
  prove excess_at(episode, index, findings(episode, index, rules)[0].fault, rules) > 0
  best_easy_proposal(episode, index, rules)
}

// The search only proposes, and the two checks decide.
pub fn best_easy_proposal(episode: [Subtitle], index: Size, rules: Rules) -> Repair? {
  claim if result is some(repair) {
    repair.is_safe(episode, rules) and repair.at == index and is_easy(repair, episode, rules)
  }

  found = easy_proposals.propose(episode, index, rules)
  copy found.first_where(
    it => it.repair.at == index
      and it.repair.is_safe(episode, rules)
      and is_easy(it.repair, episode, rules)
  )?.repair
}

// The editor says that the guess at who speaks after the subtitle at `index` is wrong.
pub fn Job.switch_join(edit self, index: Size) {
  require index + 1 < @subtitles.size
  claim @rules == old @rules and joins.changes_only_speakers(old @subtitles, @subtitles)

  @subtitles = joins.switched(@subtitles, index)
}

// The new words haven't been waived, so any waiver goes.
pub fn Job.reword(edit self, index: Size, take lines: List<Line>) {
  require index < @subtitles.size
  claim @rules == old @rules and @subtitles.size == old @subtitles.size
  claim every at, was in old @subtitles {
    @subtitles[at]
      == if at == index { Subtitle { ..was, lines: old lines, waiver: none } } else { was }
  }

  @subtitles[index].lines = lines
  @subtitles[index].waiver = none
  @rewording_count += 1
}

pub fn Job.waive(edit self, index: Size, reason: Str) {
  require index < @subtitles.size
  claim changes_only_a_waiver(old self, self, index)

  // She accepts the faults that it has now, and nothing more.
  claim is_covered_by_waiver(@subtitles, index, @rules)
  claim @subtitles[index].waiver is some(given)
    and given.reason == reason
    and are_real(given.findings, old @subtitles, index, @rules)
    and given.hang == some(hang_of(@subtitles[index].span, @rules))

  hang = hang_of(@subtitles[index].span, @rules)
  @subtitles[index].waiver = Waiver { reason, findings: findings(@subtitles, index, @rules), hang }
}

pub fn Job.reopen(edit self, index: Size) {
  require index < @subtitles.size
  claim changes_only_a_waiver(old self, self, index) and @subtitles[index].waiver is none

  @subtitles[index].waiver = none
}

spec fn changes_only_a_waiver(before: Job, after: Job, index: Size) -> Bool {
  after.rules == before.rules
    and after.subtitles.size == before.subtitles.size
    and every at, was in before.subtitles {
      after.subtitles[at]
        == if at == index { Subtitle { ..was, waiver: after.subtitles[at].waiver } } else { was }
    }
}

// Each is a fault that this subtitle has, with its true size.
spec fn are_real(found: [Finding], episode: [Subtitle], index: Size, rules: Rules) -> Bool {
  every it in found {
    it.excess > 0 and it.excess == excess_at(episode, index, it.fault, rules)
  }
}

// The frame rate can't change, since all of the times are counted in its frames.
pub fn Job.set_rules(edit self, limits: Limits, cuts: [Frame]) {
  claim identical(@subtitles, old @subtitles)
  claim @rules.rate == old @rules.rate and @rules.limits == limits and @rules.cuts == cuts

  @rules = Rules { rate: @rules.rate, limits, cuts: cuts.list() }
}

// A subtitle that breaks the limits. `waiver` is the editor's reason, if she has accepted that.
pub data Issue { key index: Size, findings: List<Finding>, waiver: Text? }

// The queue and the list of exceptions are both made from this.
pub fn Job.issues(self) -> List<Issue> {
  // Every fault of every subtitle is listed.
  claim every index in 0..@subtitles.size {
    every fault: Fault {
      spec excess = excess_at(@subtitles, index, fault, @rules)
      if excess > 0 {
        any issue in result {
          issue.index == index and issue.findings.has(Finding { fault, excess })
        }
      }
    }
  }

  // Nothing else is, and no subtitle is listed twice.
  claim every issue in result { is_true(issue, @subtitles, @rules) }
  claim every at in 1..result.size { result[at - 1].index < result[at].index }

  var found = List<Issue>()
  for index in 0..@subtitles.size {
    if @issue_at(index) is some(issue) { found.push(issue) }
  }

  found
}

// It has only real faults, and it has the editor's reason just when her waiver still holds.
spec fn is_true(issue: Issue, episode: [Subtitle], rules: Rules) -> Bool {
  issue.index < episode.size
    and not issue.findings.is_empty()
    and are_real(issue.findings, episode, issue.index, rules)
    and if is_covered_by_waiver(episode, issue.index, rules) {
      episode[issue.index].waiver is some(given) and issue.waiver == some(given.reason)
    } else {
      issue.waiver is none
    }
}

pub fn Job.issue_at(self, index: Size) -> Issue? {
  claim if result is some(issue) { issue.index == index and is_true(issue, @subtitles, @rules) }

  it = try @subtitles.get(index)
  found = findings(@subtitles, index, @rules)
  if found.is_empty() { return none }
  reason = if it.waiver is some(waiver) and is_listed_as_waived(@subtitles, index, @rules) {
    some(copy waiver.reason)
  } else {
    none
  }

  Issue { index, findings: found, waiver: reason }
}

pub fn Job.corrected_file(self) -> Text { subtitle_file.write(@subtitles, @format, @rules.rate) }

// The times and words alone. It has no numbers, since one split would change all that follow.
pub fn Job.transcript(self) -> Text { transcribe(@subtitles, @rules.rate) }

fn transcribe(subtitles: [Subtitle], rate: Rate) -> Text {
  subtitles
    .map(it => "{timecode.write_span(it.span, rate)}\n{it.shown(line_break: "\n")}\n")
    .join("\n")
}
