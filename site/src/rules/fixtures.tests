// Short ways to set up an episode in a test, work on it and write out what comes of that. These
// call the page's code, so no model of a viewer belongs here.
import ../search/offers { offers }
import ../text/markup
import ../text/speakers { Dialogue }
import ../text/subtitle { Subtitle }
import ../text/subtitle_file { SubtitleFile }
import ../time/frames { Frame, Span }
import ./faults { Waiver, findings }
import ./job { Job }
import ./limits { Limits, Rules }

pub fn script(rows: [(Int, Int, Str)]) -> List<Subtitle> {
  var dialogue = Dialogue {}, subtitles = List<Subtitle>()
  for (start, end, text) in rows {
    var lines = markup.read(text)
    dialogue.assign_speakers(edit lines)
    subtitles.push(Subtitle { span: Span { start, end }, spoken: Span { start, end }, lines })
  }

  subtitles
}

pub fn job_of(episode: [Subtitle], rules: Rules) -> Job {
  Job("Test", SubtitleFile { format: :subrip, subtitles: episode.list() }, rules)
}

pub fn pasted_job(file: Str, rules: Rules = Rules {}) -> Job {
  Job("Test", subtitle_file.read(file, rules.rate), rules)
}

// Gives a subtitle a waiver for the faults that it has now.
pub fn add_waiver(edit episode: List<Subtitle>, index: Size, rules: Rules) {
  episode[index].waiver = Waiver { reason: "Agreed", findings: findings(episode, index, rules) }
}

// Applies one of a subtitle's offers, if it has any. Both numbers wrap round, so any will do.
pub fn apply_drawn_offer(edit job: Job, index: Size, choice: Size) {
  found = offers(job.subtitles, index % job.subtitles.size, job.rules)
  if not found.is_empty() { expect job.apply(found[choice % found.size].repair) }
}

// Writes each offer as its kind, and then the new times of all that it touches.
pub fn offered(rows: [(Int, Int, Str)], index: Size, rules: Rules) -> List<Text> {
  offers(script(rows), index, rules).map(it => {
    times = it.repair.subtitles.map(each => "{each.span.start}-{each.span.end}").join(" ")
    "{it.kind.name} {times}" + it.leaves.map(fault => ", leaves {fault.name}").join("")
  })
}

// Writes each subtitle as in "10-50 First line/second line".
pub fn listing(subtitles: [Subtitle]) -> List<Text> {
  subtitles.map(it => "{it.span.start}-{it.span.end} {it.shown(line_break: "/")}")
}

// At 17 characters a second and 25 frames a second, these take 25 and 50 frames to read.
pub const one_second = "Seventeen letters"
pub const two_seconds = "This one has thirty-four in total."

// The usual limits at 25 frames a second, with the near misses turned on.
pub fn with_near_misses(cuts: List<Frame> = []) -> Rules {
  Rules { limits: Limits { near_cut: 12, shortest_pause: 12 }, cuts }
}
