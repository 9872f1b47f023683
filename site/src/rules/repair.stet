// A repair, and the check that it has to pass before it's offered or applied: `Repair.is_safe`. The
// search can be as clever as it likes, since nothing that it proposes is trusted. promises.stet
// proves what follows from the check for the whole episode, and easy.stet has the further check on
// a repair that's applied unseen.
import ../text/subtitle { Subtitle, Word }
import ./faults {
  Fault, excess_at, flickers, hangs_over, is_just_after_cut, is_just_before_cut,
  is_listed_as_waived, own_excess, spares_cut,
}
import ./limits { Rules }

// What becomes of the subtitle under repair. A merge joins it to the one after it.
pub table Shape | growth: Int {
  whole         | 0
  split         | 1
  merged        | -1
}

// Puts `subtitles` in place of a stretch of the episode that starts at `from`. The one at `at` is
// under repair, and the rest are neighbors that lend it time.
pub data Repair { from: Size, at: Size, shape: Shape, subtitles: List<Subtitle> }

// Where the stretch ends once it's repaired, and where it ended before.
pub fn Repair.new_end(self) -> Int { @from + @subtitles.size }
pub fn Repair.old_end(self) -> Int { @new_end() - @shape.growth }

// What the subtitle under repair becomes, or the first half of that.
pub fn Repair.subject(self) -> read Subtitle { @subtitles[@at - @from] }

// Where the subtitle at `index` of the repaired episode came from.
pub fn Repair.origin(self, index: Size) -> Int {
  if index <= @at { index } else { index - @shape.growth }
}

// Whether the subtitle at `index` of the repaired episode is the one under repair, or a half of it.
pub fn Repair.is_subject(self, index: Size) -> Bool {
  index == @at or @shape == :split and index == @at + 1
}

pub fn Repair.is_merged(self, index: Size) -> Bool { @shape == :merged and index == @at }
pub fn Repair.is_first_half(self, index: Size) -> Bool { @shape == :split and index == @at }
fn Repair.is_second_half(self, index: Size) -> Bool { @shape == :split and index == @at + 1 }

// Whether it repairs the subtitle that's now at `index`, which may be either part of a merge.
pub fn Repair.is_for(self, index: Size) -> Bool {
  index == @at or @shape == :merged and index == @at + 1
}

pub fn Repair.apply(self, edit episode: List<Subtitle>) {
  require @fits(episode)
  claim episode == (old episode)[..@from] + @subtitles + (old episode)[@old_end()..]

  episode.replace_range(@from, @old_end(), @subtitles)
}

pub fn Repair.applied_to(self, episode: [Subtitle]) -> List<Subtitle> {
  var repaired = episode.list()
  @apply(edit repaired)
  repaired
}

// The faults that the subtitle under repair would still have, in either half if it's split.
pub fn Repair.faults_left(self, episode: [Subtitle], rules: Rules) -> List<Fault> {
  stretch = @subtitles + episode[@old_end()..].first_items(1).list()
  first = @at - @from
  last = if @shape == :split { first + 1 } else { first }
  Fault.all.filter(
    fault => excess_at(stretch, first, fault, rules) > 0
      or excess_at(stretch, last, fault, rules) > 0
  )
}

// The check. All that follows in this file is a part of it.
pub fn Repair.is_safe(self, episode: [Subtitle], rules: Rules) -> Bool {
  if not @fits(episode) or all_words(@subtitles) != all_words(episode[@from..@old_end()]) {
    return false
  }

  for index in @from..@old_end() {
    if is_listed_as_waived(episode, index, rules) { return false }
  }

  for index in @from..@new_end() {
    if not @is_safe_at(index, episode, rules) { return false }
  }

  true
}

pub fn Repair.fits(self, episode: [Subtitle]) -> Bool {
  @from <= @at < @new_end() and @at < @old_end() <= episode.size
}

fn all_words(subtitles: [Subtitle]) -> List<Word> {
  claim result == dialogue(subtitles)

  subtitles.flat_map(it => it.words())
}

// Every word of every line, in order. A word holds its speaker and its tags.
pub spec fn dialogue(subtitles: [Subtitle]) -> [Word] {
  subtitles.flat_map(it => it.lines.flat_map(line => line.words))
}

fn Repair.is_safe_at(self, index: Size, episode: [Subtitle], rules: Rules) -> Bool {
  new = @subtitles[index - @from]
  was = episode[@origin(index)]
  @clears_earlier(index, episode, rules)
    and @clears_later(index, episode, rules)
    and @respects_cuts(index, episode, rules)
    and @starts_clear(index, episode, rules)
    and @ends_clear(index, episode, rules)
    and @adds_no_fault(index, episode, rules)
    and @starts_with_speech(index, new, was, rules)
    and @ends_with_speech(index, episode, rules)
    and new.waiver is none
    and new.position == was.position
    and (not @is_merged(index) or can_merge(was, episode[index + 1], rules))
    and not (@is_first_half(index) and was.has_code())
    and (new.lines == was.lines or shows_who_speaks(new))
}

// After a pause of over a second, the later words would be given away too soon.
pub fn can_merge(early: Subtitle, late: Subtitle, rules: Rules) -> Bool {
  pause = max(late.span.start - early.span.end, late.spoken.start - early.spoken.end)
  pause <= rules.rate.frames / rules.rate.seconds
    and early.position == late.position
    and not early.has_code()
    and not late.has_code()
}

// A subtitle has to leave a full gap after each one before it. Where it already didn't, it mustn't
// start sooner, or stay longer while the other is still showing.
fn Repair.clears_earlier(self, index: Size, episode: [Subtitle], rules: Rules) -> Bool {
  new = @subtitles[index - @from].span
  was = episode[@origin(index)].span
  gap = rules.limits.gap
  @subtitles[..index - @from].all(it => it.span.end + gap <= new.start)
    and episode[..@from].all(it => {
      is_no_worse = new.start >= was.start and min(new.end, it.span.end) <= was.end
      it.span.end + gap <= new.start or is_no_worse
    })
}

// It may only end later if that leaves a full gap before the next. A merge always has to leave one.
fn Repair.clears_later(self, index: Size, episode: [Subtitle], rules: Rules) -> Bool {
  next = episode.get(@old_end()) else return true
  span = @subtitles[index - @from].span
  span.end + rules.limits.gap <= next.span.start
    or not @is_merged(index)
      and span.start <= next.span.start
      and span.end <= episode[@origin(index)].span.end
}

fn Repair.respects_cuts(self, index: Size, episode: [Subtitle], rules: Rules) -> Bool {
  new = @subtitles[index - @from].span
  was = episode[@origin(index)].span
  clearance = rules.limits.cut_clearance
  rules.cuts.all(cut => {
    was_crossed = was.crosses(cut) or @is_merged(index) and episode[index + 1].span.crosses(cut)
    (was_crossed or not new.crosses(cut))
      and (hangs_over(was, cut, clearance) or not hangs_over(new, cut, clearance))
  })
}

// A start that's moved or made can't be just after a cut, or leave a flicker before it.
fn Repair.starts_clear(self, index: Size, episode: [Subtitle], rules: Rules) -> Bool {
  start = @subtitles[index - @from].span.start
  if start == episode[@origin(index)].span.start and not @is_second_half(index) { return true }
  if is_just_after_cut(start, rules) { return false }
  if index == 0 { return true }
  previous = if index == @from {
    episode[index - 1].span
  } else {
    @subtitles[index - 1 - @from].span
  }

  not flickers(start - previous.end, rules)
}

// The same goes for an end. A merge's counts as made, since it has to be faultless.
fn Repair.ends_clear(self, index: Size, episode: [Subtitle], rules: Rules) -> Bool {
  end = @subtitles[index - @from].span.end
  is_made = @is_first_half(index) or @is_merged(index)
  if end == episode[@origin(index)].span.end and not is_made { return true }
  if is_just_before_cut(end, rules) { return false }
  next = @subtitles.get(index + 1 - @from) else episode.get(@old_end()) else return true
  not flickers(next.span.start - end, rules)
}

// A merged subtitle holds a neighbor's words, so it has to be faultless.
fn Repair.adds_no_fault(self, index: Size, episode: [Subtitle], rules: Rules) -> Bool {
  new = @subtitles[index - @from]
  was = episode[@origin(index)]
  if @is_merged(index) {
    Fault.all.all(fault => own_excess(new, fault, rules) == 0)
  } else if @is_subject(index) {
    Fault.all.all(fault => own_excess(new, fault, rules) == 0 or own_excess(was, fault, rules) > 0)
  } else {
    new == was.retimed(new.span)
      and rules.cuts.all(cut => spares_cut(new.span, was.span, cut, rules.limits.cut_clearance))
      and Fault.all.all(fault => own_excess(new, fault, rules) <= own_excess(was, fault, rules))
  }
}

// Only the second half of a split gets a new time for the start of its speech.
fn Repair.starts_with_speech(
  self,
  index: Size,
  new: Subtitle,
  was: Subtitle,
  rules: Rules,
) -> Bool {
  (@is_second_half(index) or new.spoken.start == was.spoken.start)
    and new.span.overlaps(was.span)
    and drift(new) <= max(rules.limits.drift, drift(was))
}

// The first half of a split hands over to the second, and a merge ends with the later of its parts.
fn Repair.ends_with_speech(self, index: Size, episode: [Subtitle], rules: Rules) -> Bool {
  new = @subtitles[index - @from]
  if @is_first_half(index) {
    rest = @subtitles[index + 1 - @from]
    return new.span.end + rules.limits.gap == rest.span.start
      and new.spoken.end == rest.spoken.start
  }

  was = episode[@origin(index)]
  other = if @is_merged(index) { episode[index + 1] } else { was }
  was_end = max(was.span.end, other.span.end)
  speech_end = max(was.spoken.end, other.spoken.end)
  is_cut_short = new.span.end < min(was_end, speech_end - rules.limits.drift)
  new.spoken.end == speech_end
    and new.span.end <= max(was_end, speech_end + rules.lingering_frames())
    and (not is_cut_short or @has_to_give_way(index, episode, rules))
}

// The subtitle under repair may be cut short if it stays too long or crowds the next, but only as
// far as that takes, with a little more to clear a cut.
fn Repair.has_to_give_way(self, index: Size, episode: [Subtitle], rules: Rules) -> Bool {
  if @shape != :whole or index != @at { return false }
  deadline = must_end_by(episode[index], episode.get(index + 1), rules)
  deadline < episode[index].span.end
    and deadline - rules.limits.cut_clearance <= @subject().span.end
}

// The latest end at which a subtitle neither stays too long nor crowds the next.
pub fn must_end_by(it: Subtitle, next: read Subtitle?, rules: Rules) -> Int {
  longest_end = it.span.start + rules.longest_frames()
  following = next else return longest_end
  min(longest_end, following.span.start - rules.limits.gap)
}

// How many frames a subtitle's start is from the start of its speech.
fn drift(it: Subtitle) -> Int { (it.span.start - it.spoken.start).abs() }

// No line has two speakers, and a line that changes the speaker opens with a mark.
pub fn shows_who_speaks(it: Subtitle) -> Bool {
  claim result == every index, line in it.lines {
    not line.words.is_empty()
      and (every word in line.words { word.speaker == line.words[0].speaker })
      and (index == 0
        or line.dash is not none
        or line.words[0].is_label
        or every word in it.lines[index - 1].words { word.speaker == line.words[0].speaker })
  }

  for index, line in it.lines {
    first = line.words.first() else return false
    if line.words.any(word => word.speaker != first.speaker) { return false }
    is_new_speaker = index > 0 and it.lines[index - 1].words[0].speaker != first.speaker
    if is_new_speaker and line.dash is none and not first.is_label { return false }
  }

  true
}
