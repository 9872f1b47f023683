import ../search/crowded { Row, build, build_with_waivers }
import ../search/offers { offers }
import ../text/markup
import ./fixtures { job_of, listing, one_second, pasted_job, script, two_seconds, with_near_misses }

fn scripted_job(rows: [(Int, Int, Str)], cuts: List<Frame> = []) -> Job {
  job_of(script(rows), Rules { cuts })
}

fn waivers(job: Job) -> List<Text?> { job.issues().map(it => copy it.waiver) }

test "an offer that has gone stale is refused" {
  var job = scripted_job([(100, 140, two_seconds)])
  repair = copy offers(job.subtitles, 0, job.rules)[0].repair
  job.set_rules(Limits {}, [145])
  expect not job.apply(repair)
  job.set_rules(Limits {}, [])
  expect job.apply(repair)
  expect listing(job.subtitles) == ["100-150 {two_seconds}"]
  expect job.issues().is_empty() and job.repair_count == 1
}

test "the easy repairs leave whatever needs a neighbor, a deep trim or a waiver lifted" {
  var job = scripted_job(
    [
      (0, 40, two_seconds),
      (100, 144, two_seconds),
      (146, 250, "Next."),
      (300, 340, two_seconds),
      (400, 700, "Hello."),
    ],
    cuts: [100],
  )
  job.waive(3, "Agreed")
  expect job.apply_easy_repairs() == 1
  expect job.subtitles.map(it => it.span.end) == [50, 144, 250, 340, 700]
}

test "the easy repairs are counted, and none is passed over" (rows: List<Row>) {
  (episode, rules) = build(rows)
  var job = job_of(episode, rules)
  count = job.apply_easy_repairs()
  var changed = 0
  for index, it in job.subtitles {
    if it != episode[index] { changed += 1 }
    expect not offers(job.subtitles, index, rules)
      .any(offer => is_easy(offer.repair, job.subtitles, rules))
  }

  expect count == changed and job.repair_count == changed
}

test "one press leaves nothing for a second, and moves no waived subtitle" (
  rows: List<Row>,
  waived: List<u8>,
) {
  (episode, rules) = build_with_waivers(rows, waived, true)
  var job = job_of(episode, rules)
  listed = job.issues().filter(it => it.waiver is not none)
  _ = job.apply_easy_repairs()
  for it in listed { expect job.subtitles[it.index] == episode[it.index] }
  for index in 0..episode.size {
    expect not offers(job.subtitles, index, rules)
      .any(offer => is_easy(offer.repair, job.subtitles, rules))
  }

  expect job.apply_easy_repairs() == 0
}

test "an easy repair that makes room for an earlier one is followed by that, in the same press" {
  // The first has no free time until the second has moved off its cut.
  var job = scripted_job([(100, 146, two_seconds), (148, 200, "Next.")], cuts: [100, 152])
  expect job.apply_easy_repairs() == 2
  expect times(job) == [(100, 150), (152, 200)]
}

fn times(job: Job) -> List<(Int, Int)> {
  job.subtitles.map(it => (Int(it.span.start), Int(it.span.end)))
}

test "an easy repair of a near miss may move the nearer edge of each neighbor" {
  rows = [(50, 100, "One."), (102, 198, "Two."), (207, 250, "Three.")]
  var job = job_of(script(rows), with_near_misses(cuts: [100, 200]))
  expect job.apply_easy_repairs() == 1
  expect times(job) == [(50, 98), (100, 198), (200, 250)] and job.issues().is_empty()
}

test "an easy repair doesn't move a neighbor's far edge, but backs away" {
  rows = [(75, 100, one_second), (102, 200, "Two.")]
  var job = job_of(script(rows), with_near_misses(cuts: [100]))
  expect offers(job.subtitles, 1, job.rules)[0].repair.subtitles[0].span.start == 73
  expect job.apply_easy_repairs() == 1 and times(job) == [(75, 100), (112, 200)]
}

test "an easy repair of any other fault still moves no neighbor" {
  rows = [(100, 144, two_seconds), (146, 250, "Next.")]
  var job = job_of(script(rows), with_near_misses(cuts: [100]))
  expect job.apply_easy_repairs() == 0
}

test "a waived subtitle stays put, even once the same press has cured its gap" {
  // The first can't back away, as it needs all of its time. It could only be cleared by drawing
  // the second along, once the third has moved onto its cut.
  rows = [(73, 98, one_second), (107, 198, "Two."), (205, 250, "Three.")]
  var job = job_of(script(rows), with_near_misses(cuts: [73, 100, 200]))
  job.set_rules(Limits { ..with_near_misses().limits, near_cut: 6 }, copy job.rules.cuts)
  job.waive(1, "Agreed")
  expect job.apply_easy_repairs() == 1 and times(job) == [(73, 98), (107, 198), (200, 250)]
  expect job.apply_easy_repairs() == 0
  expect offers(job.subtitles, 0, job.rules)[0].kind == :advance_next
}

test "an extension doesn't open the way to a merge across a long silence" {
  // There are 56 frames of silence between the two, and the extension takes up 35 of them.
  var job =
    scripted_job([(100, 120, "If you see him\nat the harbour tonight,"), (176, 184, "tell him.")])
  expect job.apply(offers(job.subtitles, 0, job.rules)[0].repair)
  expect job.subtitles[0].span.end == 155
  expect not offers(job.subtitles, 1, job.rules).any(it => it.kind == :merge)
}

test "italics that are written as codes stay on their own words in a split" {
  text = `{\i1}Titanic{\i0} was her name, and he took her out after dark with no lights on at all.`
  var job = pasted_job("00:04,000 --> 00:10,000\n{text}")
  expect job.apply(offers(job.subtitles, 0, job.rules)[0].repair)
  expect job.subtitles.map(it => it.position.code + markup.write(it.lines))[1]
    == "and he took her out after dark\nwith no lights on at all."
  expect job.subtitles[0].shown() == "Titanic was her name,"
}

test "a waiver lapses if the fault gets worse, or another one appears" {
  var job = scripted_job([(100, 140, two_seconds)])
  job.waive(0, "Agreed")
  expect waivers(job) == [some("Agreed")]
  job.set_rules(Limits { reading_speed: 18.0 }, [])
  expect waivers(job) == [some("Agreed")]
  job.set_rules(Limits { reading_speed: 15.0 }, [])
  expect waivers(job) == [none]
  job.set_rules(Limits {}, [105])
  expect waivers(job) == [none]
}

test "a waiver for hanging over a cut lapses if fewer frames are left there" {
  var job = scripted_job([(100, 150, one_second)], cuts: [110])
  job.waive(0, "Agreed")
  job.set_rules(Limits {}, [111])
  expect waivers(job) == [some("Agreed")]
  job.set_rules(Limits {}, [109])
  expect waivers(job) == [none]
}

test "a waiver for starting just before a cut doesn't cover ending just after another" {
  var job = scripted_job([(100, 200, one_second)], cuts: [101])
  job.waive(0, "Held to the picture")
  job.set_rules(Limits {}, [100, 198])
  expect waivers(job) == [none]
}

// A cut that's this many frames in from one end of a subtitle. At 0 it isn't crossed.
type Inset = Int where 0 <= it <= 14

test "a waiver outlasts new cuts just if neither end hangs more briefly than it did" (
  waived: (Inset, Inset),
  now: (Inset, Inset),
) {
  // It's too fast as well, so that it's always listed.
  var job = scripted_job([(100, 140, two_seconds)], cuts: [100 + waived.0, 140 - waived.1])
  job.waive(0, "Agreed")
  job.set_rules(Limits {}, [100 + now.0, 140 - now.1])
  is_accepted = [(waived.0, now.0), (waived.1, now.1)].all(
    ((was, inset)) => inset == 0 or inset >= 12 or 0 < was <= inset
  )
  expect waivers(job) == [if is_accepted { some("Agreed") } else { none }]
}

test "a waiver for a near miss covers it at any distance, but doesn't cover another" {
  var job = scripted_job([(100, 150, one_second)])
  job.set_rules(with_near_misses().limits, [95])
  job.waive(0, "Agreed")
  job.set_rules(with_near_misses().limits, [each(Frame(89), Frame(99))])
  expect waivers(job) == [some("Agreed")]
  job.set_rules(with_near_misses().limits, [95, 155])
  expect waivers(job) == [none]
}

test "a waiver doesn't outlive the words that it was for" {
  var job = scripted_job([(100, 120, two_seconds)])
  job.waive(0, "Agreed")
  job.reword(0, markup.read(one_second))
  expect waivers(job) == [none]
}

test "a lapsed waiver doesn't come back after a repair" {
  var job = scripted_job([(100, 140, two_seconds)])
  job.waive(0, "Agreed")
  job.set_rules(Limits {}, [102])
  expect job.apply(offers(job.subtitles, 0, job.rules)[0].repair)
  expect job.subtitles[0].waiver is none
}

test "a lapsed waiver doesn't come back once its subtitle has lent time" {
  var job = scripted_job([(250, 475, "HARBOUR OFFICE"), (477, 517, two_seconds)], cuts: [517])
  job.waive(0, "Held to the picture")

  // The sign is either back in the queue, or has no fault left.
  job.set_rules(Limits { longest_seconds: each(6, 10) }, [517])
  expect job.apply(offers(job.subtitles, 1, job.rules)[0].repair)
  expect job.subtitles[0].span.end == 465
  job.set_rules(Limits {}, [517])
  expect waivers(job) == [none]
}

test "an offer that borrows from a subtitle is refused once that has been waived" {
  var job = scripted_job([(250, 475, "HARBOUR OFFICE"), (477, 517, two_seconds)], cuts: [517])
  repair = copy offers(job.subtitles, 1, job.rules)[0].repair
  job.waive(0, "Held to the picture")
  expect not job.apply(repair) and offers(job.subtitles, 1, job.rules).is_empty()
}

// The stretches of the episode that the offers would change.
fn reaches(job: Job, index: Size) -> List<(Int, Int)> {
  found = offers(job.subtitles, index, job.rules)
  Set.of(found.map(it => (Int(it.repair.from), it.repair.old_end()))).keys().sorted()
}

test "a loan isn't passed along to a waived subtitle, on either side" {
  var job = scripted_job([
    (48, 73, two_seconds),
    (75, 100, one_second),
    (102, 148, two_seconds),
    (150, 175, one_second),
    (177, 202, two_seconds),
  ])

  // The inner neighbors have nothing to spare, so every repair needs time from an outer one.
  expect reaches(job, 2) == [(0, 3), (2, 5)]
  job.waive(4, "Agreed")
  expect reaches(job, 2) == [(0, 3), (0, 4)]
  job.waive(0, "Agreed")
  expect reaches(job, 2).is_empty()
}

test "a waiver that was saved without its hang still holds" {
  var job = scripted_job([(100, 200, one_second)], cuts: [101])
  job.waive(0, "Agreed")
  (before, some(after)) = json.encode(job).cut_text(`,"hang":{"at_start":11,"at_end":0}`)
    else panic("the hang wasn't saved")
  expect waivers(json.decode<Job>(before + after)) == [some("Agreed")]
}

test "a waiver for hanging over a cut is saved and read under that fault's old name" {
  var job = scripted_job([(100, 200, one_second)], cuts: [101])
  job.waive(0, "Agreed")
  text = json.encode(job)
  expect text.contains(`"findings":[{"fault":"on_cut","excess":11}]`)
  expect waivers(json.decode<Job>(text)) == [some("Agreed")]
}

test "a job is saved whole, and one that's out of order isn't read" {
  var job = scripted_job([(100, 140, "<i>- Who?\n- Me."), (130, 150, "TOM: No.")])
  job.waive(0, "Agreed")
  text = json.encode(job)
  expect json.try_decode<Job>(text) == job
  expect json.try_decode<Job>(text.replace(`"start":130`, `"start":30`)) is none
}
