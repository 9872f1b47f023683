// What "Fix the easy ones" may do to an episode, however many repairs it applies. They never split
// or merge, so each subtitle keeps its index. `has_only_easy_changes` sums it up, and the lemmas
// after it prove that for `Job.apply_easy_repairs`, from the checks in repair.stet and easy.stet.
import ../text/subtitle { Subtitle }
import ../time/frames { Frame }
import ./easy { breaks_after_sentence }
import ./faults { Fault, excess_at, is_covered_by_waiver }
import ./limits { Rules }
import ./promises {
  goes_soon_after_the_speech, hangs_no_worse, has_clear_end, has_clear_start, is_cut_short,
  is_showing, keeps_every_word, lands_clear, lasts_for_the_speech, lingers_no_more,
  makes_no_overlap, repairs, says_what_it_leaves, spares_the_neighbors, starts_no_further,
  starts_with_the_speech,
}
import ./repair { Repair, dialogue, shows_who_speaks }

pub spec fn adds_no_overlap(before: [Subtitle], after: [Subtitle]) -> Bool {
  every b in 0..after.size {
    every a in 0..b {
      every frame: Frame {
        if is_showing(after[a], frame) and is_showing(after[b], frame) {
          is_showing(before[a], frame) and is_showing(before[b], frame)
        }
      }
    }
  }
}

pub spec fn worsens_no_fault(before: [Subtitle], after: [Subtitle], rules: Rules) -> Bool {
  every index in 0..after.size {
    every fault: Fault {
      excess_at(after, index, fault, rules) <= excess_at(before, index, fault, rules)
    }
  }
}

// Whatever followed a line that ended a sentence still starts a line, as it may be a reply.
pub spec fn runs_no_line_on(new: Subtitle, was: Subtitle) -> Bool {
  every count: Int {
    if breaks_after_sentence(was.lines, count) { breaks_after_sentence(new.lines, count) }
  }
}

// It keeps its words and its place on the screen, respects the cuts, and stays with its speech.
pub spec fn keeps_text_and_sync(new: Subtitle, was: Subtitle, rules: Rules) -> Bool {
  new.lines.flat_map(line => line.words) == was.lines.flat_map(line => line.words)
    and (new.lines == was.lines or shows_who_speaks(new))
    and runs_no_line_on(new, was)
    and new.position == was.position
    and hangs_no_worse(new.span, was.span, rules)
    and new.spoken == was.spoken
    and starts_no_further(new, was, rules)
    and lingers_no_more(new, was, rules)
    and not is_cut_short(new, was, rules)
}

pub spec fn has_fault(episode: [Subtitle], index: Size, rules: Rules) -> Bool {
  any fault: Fault { excess_at(episode, index, fault, rules) > 0 }
}

// It's listed as waived, or it was until its gap was cured from the other side.
spec fn is_frozen_by_waiver(episode: [Subtitle], index: Size, rules: Rules) -> Bool {
  is_covered_by_waiver(episode, index, rules)
    and (has_fault(episode, index, rules)
      or episode[index].waiver is some(given)
        and any it in given.findings { it.fault == :crowding or it.fault == :flicker })
}

spec fn is_cleared(before: [Subtitle], after: [Subtitle], index: Size, rules: Rules) -> Bool {
  has_fault(before, index, rules) and not has_fault(after, index, rules)
}

spec fn is_cleared_of_near_miss(
  before: [Subtitle],
  after: [Subtitle],
  index: Int,
  rules: Rules,
) -> Bool {
  0 <= index < before.size
    and (excess_at(before, index, :after_cut, rules) > 0
      or excess_at(before, index, :before_cut, rules) > 0
      or excess_at(before, index, :flicker, rules) > 0)
    and not has_fault(after, index, rules)
}

// It keeps its lines, and an edge of it has only moved to clear a near miss on that side.
spec fn has_only_lent(before: [Subtitle], after: [Subtitle], index: Size, rules: Rules) -> Bool {
  spec (new, was) = (after[index], before[index])
  new.lines == was.lines
    and (new.span.start == was.span.start
      or is_cleared_of_near_miss(before, after, index - 1, rules))
    and (new.span.end == was.span.end or is_cleared_of_near_miss(before, after, index + 1, rules))
    and (is_cleared_of_near_miss(before, after, index - 1, rules)
      or is_cleared_of_near_miss(before, after, index + 1, rules))
}

// It's untouched, or else it wasn't waived, and it has been cleared or has lent an edge.
spec fn has_only_easy_changes_at(
  before: [Subtitle],
  after: [Subtitle],
  index: Size,
  rules: Rules,
) -> Bool {
  spec (new, was) = (after[index], before[index])
  new == was
    or not is_frozen_by_waiver(before, index, rules)
      and new.waiver is none
      and keeps_text_and_sync(new, was, rules)
      and (new.span.start == was.span.start or has_clear_start(after, index, rules))
      and (new.span.end == was.span.end or has_clear_end(after, index, rules))
      and (is_cleared(before, after, index, rules) or has_only_lent(before, after, index, rules))
}

// All that any number of easy repairs may make of an episode.
pub spec fn has_only_easy_changes(before: [Subtitle], after: [Subtitle], rules: Rules) -> Bool {
  after.size == before.size
    and adds_no_overlap(before, after)
    and worsens_no_fault(before, after, rules)
    and every index in 0..before.size { has_only_easy_changes_at(before, after, index, rules) }
}

// What follows for one easy repair, of a subtitle that's in the queue.
pub proof fn makes_only_easy_changes(
  repair: Repair,
  before: [Subtitle],
  after: [Subtitle],
  rules: Rules,
) {
  require repairs(repair, before, after, rules) and repair.shape == :whole
  require has_fault(before, repair.at, rules)
  require repair.subtitles.size == 1 or easy.moves_only_nearer_edges(repair, before, rules)
  require repair.faults_left(before, rules).is_empty() and not easy.runs_a_line_on(repair, before)
  require not is_cut_short(after[repair.at], before[repair.at], rules)
  claim every fault: Fault { excess_at(after, repair.at, fault, rules) == 0 }
  claim has_only_easy_changes(before, after, rules)

  prove every fault: Fault { excess_at(after, repair.at, fault, rules) == 0 } by {
    says_what_it_leaves(repair, before, after, rules, fault)
  }

  prove every index in 0..after.size {
    every fault: Fault {
      excess_at(after, index, fault, rules) <= excess_at(before, index, fault, rules)
    }
  } by {
    if index != repair.at {
      spares_the_neighbors(repair, before, after, rules, index, fault)
    }
  }

  // Without this step, the search for a proof only sometimes succeeds.
  prove every b in 0..after.size {
    every a in 0..b {
      every frame: Frame {
        if is_showing(after[a], frame) and is_showing(after[b], frame) {
          is_showing(before[a], frame) and is_showing(before[b], frame)
        }
      }
    }
  } by {
    makes_no_overlap(repair, before, after, rules, a, b, frame)
  }

  prove every index in 0..before.size { has_only_easy_changes_at(before, after, index, rules) } by {
    if repair.from <= index < repair.new_end() {
      leaves_text_and_sync_intact(repair, before, after, rules, index)
      lands_clear(repair, before, after, rules, index)
      moves_none_frozen_by_waiver(repair, before, after, rules, index)
      if index != repair.at { only_borrows_an_edge(repair, before, after, rules, index) }
    }
  }
}

proof fn leaves_text_and_sync_intact(
  repair: Repair,
  before: [Subtitle],
  after: [Subtitle],
  rules: Rules,
  index: Size,
) {
  require repairs(repair, before, after, rules) and repair.shape == :whole
  require repair.from <= index < repair.new_end()
  require not has_fault(after, repair.at, rules) and not easy.runs_a_line_on(repair, before)
  require not is_cut_short(after[repair.at], before[repair.at], rules)
  claim keeps_text_and_sync(after[index], before[index], rules)

  prove excess_at(after, repair.at, :hanging, rules) == 0
  prove every at in repair.from..repair.new_end() {
    at == repair.at or after[at].lines == before[at].lines
  }

  prove after[index].lines.flat_map(line => line.words)
      == before[index].lines.flat_map(line => line.words) by {
    if index == repair.at { keeps_its_own_words(repair, before, after, rules) }
  }

  starts_with_the_speech(repair, before, after, rules, index)
  goes_soon_after_the_speech(repair, before, after, rules, index)
  lasts_for_the_speech(repair, before, after, rules, index)
}

// No word can pass to a neighbor, since those keep their lines.
proof fn keeps_its_own_words(repair: Repair, before: [Subtitle], after: [Subtitle], rules: Rules) {
  require repairs(repair, before, after, rules) and repair.shape == :whole
  claim after[repair.at].lines.flat_map(line => line.words)
    == before[repair.at].lines.flat_map(line => line.words)

  spec at = repair.at
  keeps_every_word(repair, before, after, rules)
  same_lines_have_same_words(after[..at], before[..at])
  same_lines_have_same_words(after[at + 1..], before[at + 1..])

  // The words on each side are the same, so those between them have to be.
  prove dialogue(before)
    == dialogue(before[..at])
      + before[at].lines.flat_map(line => line.words)
      + dialogue(before[at + 1..])
}

proof fn same_lines_have_same_words(a: [Subtitle], b: [Subtitle]) {
  require a.size == b.size and every index in 0..a.size { a[index].lines == b[index].lines }
  claim dialogue(a) == dialogue(b)

  if a.size > 0 { same_lines_have_same_words(a[..a.size - 1], b[..b.size - 1]) }
}

proof fn moves_none_frozen_by_waiver(
  repair: Repair,
  before: [Subtitle],
  after: [Subtitle],
  rules: Rules,
  index: Size,
) {
  require repairs(repair, before, after, rules) and repair.shape == :whole
  require repair.from <= index < repair.new_end()
  require has_fault(before, repair.at, rules)
  require repair.subtitles.size == 1 or easy.moves_only_nearer_edges(repair, before, rules)
  claim not is_frozen_by_waiver(before, index, rules)

  prove not faults.is_listed_as_waived(before, index, rules)
}

proof fn only_borrows_an_edge(
  repair: Repair,
  before: [Subtitle],
  after: [Subtitle],
  rules: Rules,
  index: Size,
) {
  require repairs(repair, before, after, rules) and repair.shape == :whole
  require repair.from <= index < repair.new_end() and index != repair.at
  require easy.moves_only_nearer_edges(repair, before, rules)
    and not has_fault(after, repair.at, rules)
  claim has_only_lent(before, after, index, rules)
}

// Easy repairs can't add up to more than one of them may do.
pub proof fn easy_changes_stay_easy(
  first: [Subtitle],
  middle: [Subtitle],
  last: [Subtitle],
  rules: Rules,
) {
  require has_only_easy_changes(first, middle, rules) and has_only_easy_changes(middle, last, rules)
  claim has_only_easy_changes(first, last, rules)
}
