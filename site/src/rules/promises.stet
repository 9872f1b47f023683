// What any safe repair means for the whole episode. `Repair.is_safe` only looks at a short stretch,
// and these are proved for every subtitle, however long and however faulty the episode is.
// easy_promises.stet adds what "Fix the easy ones" keeps to, and typed.stet what Your timing does.
import ../text/joins
import ../text/subtitle { Subtitle }
import ../time/frames { Frame, Span }
import ./faults {
  Fault, can_be_read, excess_at, hangs_over, is_covered_by_waiver, is_just_after_cut_spec,
  is_just_before_cut_spec, own_excess,
}
import ./limits { Rules }
import ./repair { Repair, dialogue, shows_who_speaks }

pub spec fn is_in_order(episode: [Subtitle]) -> Bool {
  every later in 0..episode.size {
    every earlier in 0..later { episode[earlier].span.start <= episode[later].span.start }
  }
}

// `after` is what a safe repair makes of `before`.
pub spec fn repairs(repair: Repair, before: [Subtitle], after: [Subtitle], rules: Rules) -> Bool {
  is_in_order(before)
    and repair.is_safe(before, rules)
    and after == before[..repair.from] + repair.subtitles + before[repair.old_end()..]
}

pub proof fn keeps_the_order(repair: Repair, before: [Subtitle], after: [Subtitle], rules: Rules) {
  require repairs(repair, before, after, rules)
  claim is_in_order(after)
}

pub spec fn is_showing(it: Subtitle, frame: Frame) -> Bool { it.span.start <= frame < it.span.end }

// Two subtitles only share a frame if the two that they came from shared that very frame.
pub proof fn makes_no_overlap(
  repair: Repair,
  before: [Subtitle],
  after: [Subtitle],
  rules: Rules,
  a: Size,
  b: Size,
  frame: Frame,
) {
  require repairs(repair, before, after, rules)
  require a < b < after.size and is_showing(after[a], frame) and is_showing(after[b], frame)
  claim repair.origin(a) < repair.origin(b)
  claim is_showing(before[repair.origin(a)], frame) and is_showing(before[repair.origin(b)], frame)
}

// Every other subtitle keeps its lines, gains no fault, and has none made worse.
pub proof fn spares_the_neighbors(
  repair: Repair,
  before: [Subtitle],
  after: [Subtitle],
  rules: Rules,
  index: Size,
  fault: Fault,
) {
  require repairs(repair, before, after, rules)
  require index < after.size and not repair.is_subject(index)
  claim after[index].lines == before[repair.origin(index)].lines
  claim excess_at(after, index, fault, rules)
    <= excess_at(before, repair.origin(index), fault, rules)
}

// This doesn't go by the size of a fault, so it would catch one that's measured too coarsely.
pub proof fn leaves_the_neighbors_time_to_read(
  repair: Repair,
  before: [Subtitle],
  after: [Subtitle],
  rules: Rules,
  index: Size,
) {
  require repairs(repair, before, after, rules)
  require index < after.size and not repair.is_subject(index)

  spec (new, was) = (after[index], before[repair.origin(index)])
  spec shown_for = new.span.end - new.span.start
  claim if shown_for < was.span.end - was.span.start {
    shown_for >= rules.limits.shortest_frames and can_be_read(new, shown_for, rules)
  }

  spares_the_neighbors(repair, before, after, rules, index, :too_brief)
  spares_the_neighbors(repair, before, after, rules, index, :too_fast)
}

// The subtitle under repair gains no fault either, and a merged one has none at all.
pub proof fn spares_its_subject(
  repair: Repair,
  before: [Subtitle],
  after: [Subtitle],
  rules: Rules,
  index: Size,
  fault: Fault,
) {
  require repairs(repair, before, after, rules)
  require index < after.size and repair.is_subject(index)
  require excess_at(after, index, fault, rules) > 0
  claim repair.shape != :merged and excess_at(before, repair.at, fault, rules) > 0
}

// An offer names just the faults that its subtitle would still have.
pub proof fn says_what_it_leaves(
  repair: Repair,
  before: [Subtitle],
  after: [Subtitle],
  rules: Rules,
  fault: Fault,
) {
  require repairs(repair, before, after, rules)
  claim if repair.faults_left(before, rules) returns left {
    left.has(fault)
      == (excess_at(after, repair.at, fault, rules) > 0
        or repair.shape == :split and excess_at(after, repair.at + 1, fault, rules) > 0)
  }
}

// A subtitle that's listed as waived isn't repaired or merged, and comes through just as it was.
pub proof fn leaves_the_waived_alone(
  repair: Repair,
  before: [Subtitle],
  after: [Subtitle],
  rules: Rules,
  index: Size,
  fault: Fault,
) {
  require repairs(repair, before, after, rules) and index < before.size
  require is_covered_by_waiver(before, index, rules) and excess_at(before, index, fault, rules) > 0
  claim not repair.is_for(index)
  claim after[if index < repair.at { index } else { index + repair.shape.growth }] == before[index]
}

// Switching a merge's speakers comes before the check, and can't free a waived subtitle for it. It
// keeps every time and every waiver, and this is the rest of what being listed as waived goes by.
pub proof fn a_switch_changes_no_fault(
  before: [Subtitle],
  after: [Subtitle],
  rules: Rules,
  index: Size,
  fault: Fault,
) {
  require joins.changes_only_speakers(before, after) and index < before.size
  claim own_excess(after[index], fault, rules) == own_excess(before[index], fault, rules)

  joins.measures_the_same(after[index], before[index])
}

// Even a waiver that has lapsed could come back, so none is ever left on a subtitle that has moved.
pub proof fn leaves_no_waiver_untrue(
  repair: Repair,
  before: [Subtitle],
  after: [Subtitle],
  rules: Rules,
  index: Size,
) {
  require repairs(repair, before, after, rules) and index < after.size
  claim after[index].waiver is none or after[index] == before[repair.origin(index)]
}

// Only the editor waives a fault. A repair drops the lapsed waivers of the subtitles that it
// changes, and leaves the others alone.
pub proof fn waives_nothing(
  repair: Repair,
  before: [Subtitle],
  after: [Subtitle],
  rules: Rules,
  index: Size,
) {
  require repairs(repair, before, after, rules) and index < after.size
  claim if repair.is_subject(index) or repair.from <= index < repair.new_end() {
    after[index].waiver is none
  } else {
    after[index].waiver == before[repair.origin(index)].waiver
  }
}

pub proof fn keeps_every_word(repair: Repair, before: [Subtitle], after: [Subtitle], rules: Rules) {
  require repairs(repair, before, after, rules)
  claim dialogue(after) == dialogue(before)
}

pub proof fn marks_the_speakers(
  repair: Repair,
  before: [Subtitle],
  after: [Subtitle],
  rules: Rules,
  index: Size,
) {
  require repairs(repair, before, after, rules)
  require index < after.size and after[index].lines != before[repair.origin(index)].lines
  claim shows_who_speaks(after[index])
}

// Both halves of a split stay where the whole was, and a merge stays where both of its parts were.
pub proof fn keeps_its_place_on_screen(
  repair: Repair,
  before: [Subtitle],
  after: [Subtitle],
  rules: Rules,
  index: Size,
) {
  require repairs(repair, before, after, rules) and index < after.size
  claim after[index].position == before[repair.origin(index)].position
  claim if repair.is_merged(index) { after[index].position == before[index + 1].position }
}

// A code among the words may be meant for all that follow it, and for no others.
pub proof fn never_splits_or_merges_a_code(
  repair: Repair,
  before: [Subtitle],
  after: [Subtitle],
  rules: Rules,
  index: Size,
) {
  require repairs(repair, before, after, rules) and index < before.size
  require repair.is_for(index) and before[index].has_code()
  claim repair.shape == :whole
}

// A cut is the first frame of its new shot.
spec fn shows_on_both_sides(span: Span, cut: Frame) -> Bool {
  span.start <= cut - 1 and cut < span.end
}

// A subtitle only crosses a cut if the one that it came from did, or one of the two for a merge.
pub proof fn respects_the_cuts(
  repair: Repair,
  before: [Subtitle],
  after: [Subtitle],
  rules: Rules,
  index: Size,
  cut: Frame,
) {
  require repairs(repair, before, after, rules)
  require index < after.size and rules.cuts.has(cut)

  spec was = before[repair.origin(index)].span
  claim if shows_on_both_sides(after[index].span, cut) {
    shows_on_both_sides(was, cut)
      or repair.is_merged(index) and shows_on_both_sides(before[index + 1].span, cut)
  }

  claim if hangs_over(after[index].span, cut, rules.limits.cut_clearance) {
    hangs_over(was, cut, rules.limits.cut_clearance)
  }
}

// On each side of a cut that it still crosses, a subtitle shows for the full clearance, or for at
// least as long as it did.
pub spec fn hangs_no_worse(new: Span, was: Span, rules: Rules) -> Bool {
  every cut in rules.cuts {
    if shows_on_both_sides(new, cut) {
      shows_on_both_sides(was, cut)
        and cut - new.start >= min(cut - was.start, rules.limits.cut_clearance)
        and new.end - cut >= min(was.end - cut, rules.limits.cut_clearance)
    }
  }
}

// This goes cut by cut, so a neighbor's loss at one can't be set against a gain at another.
pub proof fn spares_the_neighbors_at_each_cut(
  repair: Repair,
  before: [Subtitle],
  after: [Subtitle],
  rules: Rules,
  index: Size,
) {
  require repairs(repair, before, after, rules)
  require index < after.size and not repair.is_subject(index)
  claim hangs_no_worse(after[index].span, before[repair.origin(index)].span, rules)
}

// The picture is blank for a few frames between the subtitle at `index` and the next.
spec fn blinks_after(episode: [Subtitle], index: Int, rules: Rules) -> Bool {
  0 <= index < episode.size - 1
    and episode[index].span.end + rules.limits.gap < episode[index + 1].span.start
    and episode[index + 1].span.start < episode[index].span.end + rules.limits.shortest_pause
}

pub spec fn has_clear_start(episode: [Subtitle], index: Size, rules: Rules) -> Bool {
  not is_just_after_cut_spec(episode[index].span.start, rules)
    and not blinks_after(episode, index - 1, rules)
}

pub spec fn has_clear_end(episode: [Subtitle], index: Size, rules: Rules) -> Bool {
  not is_just_before_cut_spec(episode[index].span.end, rules)
    and not blinks_after(episode, index, rules)
}

// Every start or end that a repair moves or makes lands clear, whoever's it is, and whether or not
// it was clear before.
pub proof fn lands_clear(
  repair: Repair,
  before: [Subtitle],
  after: [Subtitle],
  rules: Rules,
  index: Size,
) {
  require repairs(repair, before, after, rules) and index < after.size

  spec (new, was) = (after[index].span, before[repair.origin(index)].span)
  claim has_clear_start(after, index, rules)
    or new.start == was.start and not (repair.shape == :split and index == repair.at + 1)
  claim has_clear_end(after, index, rules)
    or new.end == was.end and not (repair.shape != :whole and index == repair.at)
}

// This doesn't go by who moved or by the list of faults. Whatever jump or blink a viewer sees after
// a repair was there before it, on the very same frames.
pub proof fn adds_no_jump_or_blink(
  repair: Repair,
  before: [Subtitle],
  after: [Subtitle],
  rules: Rules,
  index: Size,
) {
  require repairs(repair, before, after, rules) and index < after.size

  spec from = repair.origin(index)
  spec (new, was) = (after[index].span, before[from].span)
  claim if is_just_after_cut_spec(new.start, rules) { new.start == was.start }
  claim if is_just_before_cut_spec(new.end, rules) { new.end == was.end }
  claim if blinks_after(after, index, rules) {
    new.end == was.end and after[index + 1].span.start == before[from + 1].span.start
  }

  lands_clear(repair, before, after, rules, index)
}

// Its start is within the limit of its speech's, or no further from that than it was.
pub spec fn starts_no_further(new: Subtitle, was: Subtitle, rules: Rules) -> Bool {
  (new.span.start - new.spoken.start).abs()
    <= max(rules.limits.drift, (was.span.start - was.spoken.start).abs())
}

// However many repairs a subtitle goes through, its start stays near the time that it came with.
// The second half of a split has an estimate in place of that time, and the estimate isn't proved.
pub proof fn starts_with_the_speech(
  repair: Repair,
  before: [Subtitle],
  after: [Subtitle],
  rules: Rules,
  index: Size,
) {
  require repairs(repair, before, after, rules) and index < after.size

  spec (new, was) = (after[index], before[repair.origin(index)])
  claim starts_no_further(new, was, rules)
  claim new.spoken.start == was.spoken.start or repair.shape == :split and index == repair.at + 1
}

// It's at most a second and a half from `from` to `to`, at the true frame rate.
spec fn is_soon_after(from: Int, to: Int, rules: Rules) -> Bool {
  2 * (to - from) * rules.rate.seconds <= 3 * rules.rate.frames
}

// An end only moves later if it's then within a second and a half of the end that the subtitle came
// with. That end never moves later itself, so several repairs can't add up to more.
pub spec fn lingers_no_more(new: Subtitle, was: Subtitle, rules: Rules) -> Bool {
  new.span.end <= was.span.end or is_soon_after(was.spoken.end, new.span.end, rules)
}

pub proof fn goes_soon_after_the_speech(
  repair: Repair,
  before: [Subtitle],
  after: [Subtitle],
  rules: Rules,
  index: Size,
) {
  require repairs(repair, before, after, rules) and index < after.size

  spec (new, was) = (after[index], before[repair.origin(index)])
  claim lingers_no_more(new, was, rules)
    or repair.is_merged(index) and lingers_no_more(new, before[index + 1], rules)
  claim if repair.is_merged(index) {
    new.spoken.end == max(was.spoken.end, before[index + 1].spoken.end)
  } else if repair.is_first_half(index) {
    was.spoken.start < new.spoken.end < was.spoken.end
  } else {
    new.spoken.end == was.spoken.end
  }
}

// It ends sooner than it did, and further before the end that it came with than the limit allows.
pub spec fn is_cut_short(new: Subtitle, was: Subtitle, rules: Rules) -> Bool {
  new.span.end < was.span.end and new.span.end < was.spoken.end - rules.limits.drift
}

// No neighbor is ever cut short, and nor is a split or a merge. The subtitle under repair may be,
// if it stayed too long or crowded the next, by no more than that fault and a cut's clearance.
pub proof fn lasts_for_the_speech(
  repair: Repair,
  before: [Subtitle],
  after: [Subtitle],
  rules: Rules,
  index: Size,
) {
  require repairs(repair, before, after, rules) and index < after.size

  spec (new, was) = (after[index], before[repair.origin(index)])
  claim if repair.is_first_half(index) {
    after[index + 1].span.start == new.span.end + rules.limits.gap
  } else if is_cut_short(new, was, rules) {
    spec excess =
      max(excess_at(before, index, :too_long, rules), excess_at(before, index, :crowding, rules))
    repair.shape == :whole
      and index == repair.at
      and excess > 0
      and was.span.end - new.span.end <= excess + rules.limits.cut_clearance
  }

  claim if repair.is_merged(index) { not is_cut_short(new, before[index + 1], rules) }
}

pub proof fn merges_across_a_second_at_most(
  repair: Repair,
  before: [Subtitle],
  after: [Subtitle],
  rules: Rules,
) {
  require repairs(repair, before, after, rules) and repair.shape == :merged

  spec (early, late) = (before[repair.at], before[repair.at + 1])
  claim (late.span.start - early.span.end) * rules.rate.seconds <= rules.rate.frames

  // Earlier repairs may have narrowed the pause on the screen, but not the one in the speech.
  claim (late.spoken.start - early.spoken.end) * rules.rate.seconds <= rules.rate.frames
}

// Crowding only looks at the next subtitle, and yet no overlap escapes it.
pub proof fn every_overlap_is_a_fault(
  episode: [Subtitle],
  rules: Rules,
  a: Size,
  b: Size,
  frame: Frame,
) {
  require is_in_order(episode) and a < b < episode.size
  require is_showing(episode[a], frame) and is_showing(episode[b], frame)
  claim excess_at(episode, a, :crowding, rules) > 0
}
