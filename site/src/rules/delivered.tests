// The proofs stop at the episode in memory. This works on generated files as an editor might, and
// then judges the text that she'd deliver, as a broadcaster would who knew nothing of this code.
import ../explain/exceptions
import ../time/frames { Frame, Rate }
import ../time/timecode
import ./faults { Fault }
import ./fixtures { apply_drawn_offer, pasted_job }
import ./job { Job }
import ./limits { Limits, Rules }
import ./typed

table Token  | source: Str {
  word       | "harbour "
  phrase     | "Nobody has seen him since. "
  comma      | "well, "
  number     | "1984 "
  minus      | "-5 "
  label      | "TOM: "
  dash       | "- "
  line_break | "\n"
  hyphenated | "well-\nknown "
  reply      | "\n- "
  italic     | "<i>"
  end_italic | "</i>"
  voice      | "<v Mara>"
  ampersand  | "&amp; "
  raise      | "\{\\an8}"
}

type Pause = Int where -8 <= it <= 30
type Length = Int where 10 <= it <= 200
data Cue { pause: Pause, length: Length, tokens: List<Token>, cut_after: u8? }

type Move = Int where -12 <= it <= 12

type Step =
  | repair(index: u8, choice: u8)
  | fix_easy
  | waive(index: u8)
  | set_limits(Limits)
  | set_times(index: u8, start: Move, end: Move)

fn text_of(tokens: [Token]) -> Text {
  text = tokens.first_items(12).map(it => Text(it.source)).join("") + "Go."
  text.lines().filter(line => not line.is_blank()).map(line => Text(line)).join("\n")
}

// The file that she pastes, and its cuts.
fn pasted(cues: [Cue], rate: Rate, is_webvtt: Bool) -> (Text, List<Frame>) {
  var file = if is_webvtt { "WEBVTT\n\n" } else { "" }, cuts = Set<Frame>(), time = 10
  for index, cue in cues.first_items(6) {
    start = time + cue.pause
    time = start + cue.length
    clock =
      [start, time].map(it => timecode.write_clock(it, rate, if is_webvtt { "." } else { "," }))
    file.add("{index + 1}\n{clock.join(" --> ")}\n{text_of(cue.tokens)}\n\n")
    if cue.cut_after is some(frames) { cuts.add(start + frames) }
  }

  (file, cuts.keys().sorted())
}

fn take_step(edit job: Job, step: Step) {
  match step {
    :repair(index, choice) => apply_drawn_offer(edit job, index, choice)
    :fix_easy => _ = job.apply_easy_repairs()
    :waive(index) => job.waive(index % job.subtitles.size, "Agreed")
    :set_limits(limits) => job.set_rules(limits, copy job.rules.cuts)
    :set_times(index, start, end) => set_times(edit job, index % job.subtitles.size, start, end)
  }
}

// If her times are offered, a viewer gets just those, and all else as it was.
fn set_times(edit job: Job, index: Size, start_move: Move, end_move: Move) {
  rate = job.rules.rate
  var wanted = watch(job.corrected_file(), rate)
  wanted[index].start = max(wanted[index].start + start_move, 0)
  wanted[index].end = max(wanted[index].end + end_move, 0)
  start = timecode.write(wanted[index].start, rate)
  end = timecode.write_clock(wanted[index].end, rate, ",")
  :offered(offer) = typed.judge(job.subtitles, index, start, end, job.rules) else return
  expect job.apply(offer.repair)
  expect watch(job.corrected_file(), rate) == wanted
}

// A subtitle as a viewer gets it. All that follows is a plain model, which shares no code with the
// page.
data Shown { start: Int, end: Int, is_raised: Bool, lines: List<Text> }

fn watch(file: Str, rate: Rate) -> List<Shown> {
  var found = List<Shown>()
  for block in file.split_text("\n\n") {
    lines = block.lines()
    at = lines.find_where(line => line.contains(" --> ")) else continue
    found.push(Shown {
      start: frame_of(lines[at][..12], rate),
      end: frame_of(lines[at][17..29], rate),
      is_raised: block.contains(`{\an8}`),
      lines: lines[at + 1..].map(visible).filter(line => not line.is_empty()),
    })
  }

  found
}

// Every time has to be on a whole frame, to the nearest millisecond.
fn frame_of(clock: Str, rate: Rate) -> Int {
  parts = clock.split_in(ascii_set(":,.")).map(it => it.to_int() else panic("not a number"))
  ms = ((parts[0] * 60 + parts[1]) * 60 + parts[2]) * 1000 + parts[3]
  frame_ms = 1000.0 * F64(rate.seconds) / F64(rate.frames)
  frame = (F64(ms) / frame_ms).round()
  expect (frame * frame_ms - F64(ms)).abs() < 0.501
  frame.to_int() else panic("not a frame")
}

fn visible(line: Str) -> Text {
  var text = line.replace("&amp;", "&")
  for code in ["<i>", "</i>", "<v Mara>", "</v>", `{\an8}`] { text = text.replace(code, "") }
  text.words().map(word => Text(word)).join(" ")
}

fn has_fault(episode: [Shown], index: Int, fault: Fault, rules: Rules) -> Bool {
  (it, limits, rate) = (episode[index], rules.limits, rules.rate)
  frames = it.end - it.start
  match fault {
    :too_fast => it.lines.sum(line => line.size) * 10 * rate.frames
      > limits.reading_speed.units * frames * rate.seconds
    :long_line => it.lines.any(line => line.size > limits.line_length)
    :many_lines => it.lines.size > limits.line_count
    :too_brief => frames < limits.shortest_frames
    :too_long => frames * rate.seconds > limits.longest_seconds * rate.frames
    :hanging => rules.cuts.any(cut => 0 < min(cut - it.start, it.end - cut) < limits.cut_clearance)
    :crowding => episode[index + 1..].any(later => later.start < it.end + limits.gap)
    :after_cut => {
      last = rules.cuts.last_where(cut => cut <= it.start) else return false
      1 <= it.start - last < limits.near_cut
    }
    :before_cut => {
      next = rules.cuts.first_where(cut => cut >= it.end) else return false
      limits.gap < next - it.end < limits.near_cut
    }
    :flicker => episode.get(index + 1) is some(next)
      and limits.gap < next.start - it.end < limits.shortest_pause
  }
}

// A dash isn't a word, since it comes and goes with a change of speaker. A viewer reads a word
// that's hyphenated at a line's end as one with the next line's first.
fn words(it: Shown) -> List<Text> {
  var text = ""
  for line in it.lines {
    is_hyphenated = line.strip_suffix("-") is some(rest) and rest.bytes.last() is some('a'..='z')
    text.add(if is_hyphenated { copy line } else { "{line} " })
  }

  text.words().map(word => Text(word)).filter(word => word != "-")
}

fn placed_words(episode: [Shown]) -> List<(Text, Bool)> {
  episode.flat_map(it => words(it).map(word => (copy word, it.is_raised)))
}

// `ends` has the end that each word came with. Words that have been merged share the later one.
fn expect_no_lingering(episode: [Shown], edit ends: List<Int>, rate: Rate) {
  var from = 0
  for it in episode {
    to = from + words(it).size
    expect to <= ends.size

    // A split can leave nothing but dashes, which may then be merged with the word before them.
    // They came with the same end as the word after them.
    if from == to {
      if 0 < from < ends.size { ends[from - 1] = max(ends[from - 1], ends[from]) }
      continue
    }

    latest = ends[from..to].max() else panic("it has words")
    expect 2 * (it.end - latest) * rate.seconds <= 3 * rate.frames
    ends[from..to].fill(latest)
    from = to
  }
}

test "the delivered file has the pasted words in their places, and just the listed faults" (
  cues: List<Cue>,
  steps: List<Step>,
  rate: Rate,
  is_webvtt: Bool,
  near_cut: limits.Margin,
  shortest_pause: limits.Margin,
) {
  if cues.is_empty() { return }
  (file, cuts) = pasted(cues, rate, is_webvtt)
  var job =
    pasted_job(file, rules: Rules { rate, limits: Limits { near_cut, shortest_pause }, cuts })

  original = watch(file, rate)
  var ends = original.flat_map(it => words(it).map(_ => it.end))
  for step in steps.first_items(12) {
    take_step(edit job, step)
    expect_no_lingering(watch(job.corrected_file(), rate), edit ends, rate)
  }

  delivered = watch(job.corrected_file(), rate)
  expect placed_words(delivered) == placed_words(original)

  var faulty = List<(Int, List<Fault>)>()
  for index in 0..delivered.size {
    faults = Fault.all.filter(fault => has_fault(delivered, index, fault, job.rules))
    if not faults.is_empty() { faulty.push((index, faults)) }
  }

  expect job.issues().map(it => (Int(it.index), it.findings.map(finding => finding.fault)))
    == faulty
  listed = exceptions.report(job)
    .lines()
    .filter_map(line => (try line.strip_prefix("#")).cut(' ').0.to_int())
  expect listed == faulty.map(it => it.0 + 1)
}
