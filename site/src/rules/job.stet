// An episode under review, and all that the editor can do to it. No other file can change one, and
// only `reword` here changes any word.
import json { Json }
import ../search/offers { Offer, offers }
import ../text/subtitle { Line, Subtitle }
import ../text/subtitle_file { Format, SubtitleFile }
import ../time/frames { Frame, Rate }
import ../time/timecode
import ./faults { Fault, Finding, Waiver, excess_at, findings }
import ./limits { Limits, Rules }
import ./promises
import ./repair { Repair, dialogue }

pub type Job {
  pub readonly title: Text,
  pub readonly format: Format,
  pub readonly rules: Rules,
  pub readonly subtitles: List<Subtitle>,
  // The transcript as it came, to compare with at the end.
  pub readonly original: Text,
  pub readonly repair_count: Int = 0,
  pub readonly rewording_count: Int = 0,
}
  claim @subtitles.is_sorted_by(it => it.span.start)

pub Job is Json

pub fn Job.new(title: Str, take file: SubtitleFile, rules: Rules) -> Job {
  file.subtitles.sort_by(it => it.span.start)
  original = transcribe(file.subtitles, rules.rate)
  Job { title, format: file.format, rules, subtitles: file.subtitles, original }
}

// Refuses a repair that isn't safe now, even if it was when it was offered.
pub fn Job.apply(edit self, repair: Repair) -> Bool {
  claim result == repair.is_safe(old @subtitles, @rules)
  claim if result { promises.repairs(repair, old @subtitles, @subtitles, @rules) }
  claim result or identical(self, old self)
  claim dialogue(@subtitles) == dialogue(old @subtitles)

  if not repair.is_safe(@subtitles, @rules) { return false }
  repair.apply(edit @subtitles)
  @repair_count += 1
  true
}

// Applies each repair that clears a subtitle's faults without touching a neighbor, and returns how
// many there were.
pub fn Job.apply_easy_repairs(edit self) -> Int {
  claim dialogue(@subtitles) == dialogue(old @subtitles)

  var applied = 0
  for index in 0..@subtitles.size {
    if @issue_at(index) is not some(issue) or issue.waiver is not none { continue }
    found = offers(@subtitles, index, @rules)
    easy = found.first_where(it => it.is_easy(@rules)) else continue
    if @apply(easy.repair) { applied += 1 }
  }

  applied
}

// The new words haven't been waived, so any waiver goes.
pub fn Job.reword(edit self, index: Size, take lines: List<Line>) {
  require index < @subtitles.size
  claim @subtitles.size == old @subtitles.size
  claim every at, was in old @subtitles {
    @subtitles[at]
      == if at == index { Subtitle { ..was, lines: old lines, waiver: none } } else { was }
  }

  @subtitles[index].lines = lines
  @subtitles[index].waiver = none
  @rewording_count += 1
}

pub fn Job.waive(edit self, index: Size, reason: Str) {
  require index < @subtitles.size
  claim differ_only_in_waivers(@subtitles, old @subtitles)

  @subtitles[index].waiver = Waiver { reason, findings: findings(@subtitles, index, @rules) }
}

pub fn Job.reopen(edit self, index: Size) {
  require index < @subtitles.size
  claim differ_only_in_waivers(@subtitles, old @subtitles)

  @subtitles[index].waiver = none
}

spec fn differ_only_in_waivers(a: [Subtitle], b: [Subtitle]) -> Bool {
  a.size == b.size and every at, it in a { it == Subtitle { ..b[at], waiver: it.waiver } }
}

// The frame rate can't change, since all of the times are counted in its frames.
pub fn Job.set_rules(edit self, limits: Limits, cuts: [Frame]) {
  claim identical(@subtitles, old @subtitles)
  claim @rules.rate == old @rules.rate and @rules.limits == limits and @rules.cuts == cuts

  @rules = Rules { rate: @rules.rate, limits, cuts: cuts.list() }
}

// A subtitle that breaks the limits. `waiver` is the editor's reason, if she has accepted that.
pub data Issue { key index: Size, findings: List<Finding>, waiver: Text? }

// The queue and the list of exceptions are both made from this.
pub fn Job.issues(self) -> List<Issue> {
  // Every fault of every subtitle is listed.
  claim every index in 0..@subtitles.size {
    every fault: Fault {
      spec excess = excess_at(@subtitles, index, fault, @rules)
      if excess > 0 {
        any issue in result {
          issue.index == index and issue.findings.has(Finding { fault, excess })
        }
      }
    }
  }

  var found = List<Issue>()
  for index in 0..@subtitles.size {
    if @issue_at(index) is some(issue) { found.push(issue) }
  }

  found
}

pub fn Job.issue_at(self, index: Size) -> Issue? {
  // It only counts as waived if the editor accepted each of its faults when that was as bad as now.
  claim if result is some(issue) and issue.waiver is not none {
    @subtitles[index].waiver is some(given) and every now in issue.findings {
      any then in given.findings { then.fault == now.fault and then.excess >= now.excess }
    }
  }

  it = try @subtitles.get(index)
  found = findings(@subtitles, index, @rules)
  if found.is_empty() { return none }
  reason = if it.waiver is some(waiver) and waiver.covers(found) {
    some(copy waiver.reason)
  } else {
    none
  }

  Issue { index, findings: found, waiver: reason }
}

pub fn Job.corrected_file(self) -> Text { subtitle_file.write(@subtitles, @format, @rules.rate) }

// The times and words alone. It has no numbers, since one split would change all that follow.
pub fn Job.transcript(self) -> Text { transcribe(@subtitles, @rules.rate) }

fn transcribe(subtitles: [Subtitle], rate: Rate) -> Text {
  subtitles
    .map(it => "{timecode.write_span(it.span, rate)}\n{it.shown(line_break: "\n")}\n")
    .join("\n")
}
