// Says what a repair does, to the offender and to each neighbor.
import ../rules/easy { cuts_speech_short, runs_a_line_on }
import ../rules/faults { Finding, excess_at }
import ../rules/limits { Rules }
import ../search/offers { Offer }
import ../text/joins { Join }
import ../text/subtitle { Subtitle }
import ./faults_in_words { frames, headline, speed_of }
import ./scene { Block }

// `index` is the offender's, which for a merge may be the second of the two.
pub fn title(offer: Offer, episode: [Subtitle], index: Size) -> Text {
  repair = offer.repair
  it = repair.subject()
  was = episode[repair.at]
  action: Text = match offer.kind {
    :rebreak => "Break the lines afresh"
    :extend => if repair.subtitles.size == 1 { "Extend into free time" } else { "Extend" }
    :shift | :refit => if it.span.start > was.span.start { "Shift later" } else { "Shift earlier" }
    :trim => "Trim"
    :delay_next => "Delay #{index + 2}"
    :advance_next => "Bring #{index + 2} forward"
    :split => "Split after “{it.words().last()?.shown() else ""}”"
    :merge => "Merge with #{if repair.at == index { index + 2 } else { index }}"
    :typed => "Your timing"
  }

  has_new_lines = repair.shape == :whole and offer.kind != :rebreak and offer.rearranges(episode)
  action + borrowing(offer) + (if has_new_lines { ", with new line breaks" } else { "" })
}

fn borrowing(offer: Offer) -> Text {
  repair = offer.repair
  var lenders = List<Text>()
  for index in repair.from..repair.new_end() {
    if not repair.is_subject(index) { lenders.push("#{repair.origin(index) + 1}") }
  }

  if lenders.is_empty() or offer.kind is :delay_next | :advance_next {
    ""
  } else {
    ", borrowing from {listed(lenders)}"
  }
}

pub fn listed(items: [Text]) -> Text {
  if items.size < 2 { return items.join("") }
  "{items[..items.size - 1].join(", ")} and {items[items.size - 1]}"
}

// What the editor should know before she picks it.
pub fn cautions(offer: Offer, episode: [Subtitle], rules: Rules) -> List<Text> {
  repair = offer.repair
  var notes = List<Text>()
  if not offer.leaves.is_empty() {
    // Only crowding's name depends on its size, and in a split it's the second half that has it.
    after = repair.applied_to(episode)
    last = repair.at + max(repair.shape.growth, 0)
    names = offer.leaves.map(fault => {
      headline(Finding { fault, excess: excess_at(after, last, fault, rules) }, rules).lower_ascii()
    })

    notes.push("Stays in the queue: {listed(names)}.")
  }

  if cuts_speech_short(repair, rules) {
    notes.push("Check that nobody is still speaking when it goes.")
  }

  if runs_a_line_on(repair, episode) {
    notes.push("This joins two lines at the end of a sentence, and these may be two speakers.")
  }

  if offer.guess(episode) is some(join) {
    notes.push(about_guess(join, offer.is_switched))
  } else if repair.shape == :merged
      and has_unnamed_turn(episode[repair.at], episode[repair.at + 1]) {
    notes.push("The file doesn't say who speaks, so these are marked as different speakers.")
  }

  notes
}

fn about_guess(guess: Join, is_switched: Bool) -> Text {
  (guessed, other) = (guess.label.lower_ascii(), guess.other().label.lower_ascii())
  if is_switched {
    "The file doesn't say who speaks. The guess was {guessed}, and you've chosen {other}."
  } else {
    "The file doesn't say who speaks, so {guessed} is a guess."
  }
}

// A mark shows that a turn begins, but without both names it may still be the same person's.
fn has_unnamed_turn(early: Subtitle, late: Subtitle) -> Bool {
  last = early.speakers().last() else return false
  next = late.speakers()[0]
  last != next and (last is :unnamed(_) or next is :unnamed(_))
}

pub data Effect { key label: Text, is_subject: Bool, change: Text, speed: Text }

// One for each subtitle that the repair touches.
pub fn effects(offer: Offer, blocks: [Block], episode: [Subtitle], rules: Rules) -> List<Effect> {
  repair = offer.repair
  var found = List<Effect>()
  for offset, block in blocks.filter(it => it.role != :bystander) {
    now = speed_of(block.subtitle, rules)
    before = speed_of(episode[repair.origin(repair.from + offset)], rules)
    is_new = block.role == :subject and repair.shape != :whole
    found.push(Effect {
      label: copy block.label,
      is_subject: block.role == :subject,
      change: if is_new {
        "shows for {frames(block.subtitle.span.duration())}"
      } else {
        retiming(block)
      },
      speed: if is_new or now == before { "{now} cps" } else { "{before} → {now} cps" },
    })
  }

  found
}

fn retiming(block: Block) -> Text {
  start = block.subtitle.span.start - block.was.start
  end = block.subtitle.span.end - block.was.end
  if start == end {
    return if start == 0 { "keeps its times" } else { "moves {by(start)}" }
  }

  if start == 0 { return "ends {by(end)}" }
  if end == 0 { "starts {by(start)}" } else { "starts {by(start)}, ends {by(end)}" }
}

fn by(move: Int) -> Text {
  "{frames(move.abs())} {if move < 0 { "earlier" } else { "later" }}"
}
