// Compares the search with one that tries every timing, on episodes that are full of near misses.
import ../rules/faults { findings }
import ../rules/fixtures { job_of, one_second, script, with_near_misses }
import ../rules/job { best_easy_proposal }
import ../rules/repair { Repair }
import ../time/frames { Frame, Span }

type Blank = Int where 0 <= it <= 16
type Length = Int where 20 <= it <= 45
type Offset = Int where -12 <= it <= 12

// A cut may come near its start.
data Cue { blank: Blank, length: Length, is_brief: Bool, cut: Offset? }

fn build(cues: [Cue]) -> (List<Subtitle>, Rules) {
  var rows = List<(Int, Int, Str)>(), cuts = Set<Frame>(), time = 20
  for cue in cues.first_items(4) {
    start = time + cue.blank
    time = start + cue.length
    rows.push((start, time, if cue.is_brief { "No." } else { one_second }))
    if cue.cut is some(offset) { cuts.add(start + offset) }
  }

  (script(rows), with_near_misses(cuts: cuts.keys().sorted()))
}

// The times that a subtitle can be cleared at, if each neighbor's nearer edge stays, or comes to a
// gap or a pause from it.
fn easy_times(episode: [Subtitle], index: Size, rules: Rules) -> List<Span> {
  was = episode[index].span
  var found = List<Span>()
  for start in was.start - 12..=was.start + 12 {
    for end in max(was.end - 12, start + 20)..=was.end + 37 {
      it = episode[index].retimed(Span { start, end })
      if findings([it], 0, rules).is_empty() and fits_somehow(it, episode, index, rules) {
        found.push(it.span)
      }
    }
  }

  found
}

fn fits_somehow(it: Subtitle, episode: [Subtitle], index: Size, rules: Rules) -> Bool {
  for before in [0, 2, 12] {
    for after in [0, 2, 12] {
      var repair = Repair { from: index, at: index, shape: :whole, subtitles: [it] }
      if before > 0 {
        previous = episode.get(index - 1) else continue
        if it.span.start - before <= previous.span.start { continue }
        repair.subtitles.insert(0, previous.retimed(Span {
          ..previous.span,
          end: it.span.start - before,
        }))

        repair.from -= 1
      }

      if after > 0 {
        next = episode.get(index + 1) else continue
        if it.span.end + after >= next.span.end { continue }
        repair.subtitles.push(next.retimed(Span { ..next.span, start: it.span.end + after }))
      }

      if repair.is_safe(episode, rules) and repair.faults_left(episode, rules).is_empty() {
        return true
      }
    }
  }

  false
}

test "a near miss has an easy repair if trying every timing finds one, and onto the cut if it can be" (
  cues: List<Cue>,
  pick: u8,
) {
  set_time_limit(120s)
  (episode, rules) = build(cues)
  if episode.is_empty() { return }
  index = pick % episode.size
  if not has_near_miss(episode, index, rules) { return }
  possible = easy_times(episode, index, rules)
  if possible.is_empty() { return }

  found = best_easy_proposal(episode, index, rules) else panic("none was found")
  first = offers.offers(episode, index, rules)[0]
  expect first.leaves.is_empty()
  for repair in [found, first.repair] {
    span = repair.subject().span
    match findings(episode, index, rules)
        .map(it => it.fault)
        .filter(it => faults.near_misses.has(it)) {
      [:after_cut] if possible.any(it => rules.cuts.has(it.start)) =>
        expect rules.cuts.has(span.start)
      [:before_cut] if possible.any(it => faults.ends_on_cut(it.end, rules)) =>
        expect faults.ends_on_cut(span.end, rules)
      else => {}
    }
  }
}

test "a long chain of repairs, each waiting for the one after it, is done in one press" {
  // Each starts a frame before a cut and has none to spare, so only the last is free to move.
  subtitles = script(List.filled_by(1200, i => (27 * i, 27 * i + 25, one_second[..])))
  cuts = List.filled_by(1200, i => Frame(27 * i + 1))
  var job = job_of(subtitles, Rules { cuts })
  expect job.apply_easy_repairs() == 1200 and job.issues().is_empty()
}
