// Starting one episode after another.
import test_tabs { BrowserTab, css, open_tab }
import ./steps { close_episode, drop_file, paste, queue }

with test_tabs

const warning = "These cuts are from the last episode."
const last_cuts = "00:00:06:00\n00:00:13:00"
const next_episode = "1\n00:00:06,200 --> 00:00:08,200\nIs he awake yet?\n"

fn after_an_episode() -> BrowserTab {
  tab = open_tab("/")
  paste(tab, [("01.000", "03.000", "Where is he?")])
  tab.type("Picture cuts", last_cuts)
  tab.type("Line length", "40")
  tab.click("Find the faults")
  close_episode(tab)
  tab
}

test "the last episode's cuts get a warning under new subtitles, and can be cleared" {
  tab = after_an_episode()
  expect not tab.is_visible(warning) and not tab.is_visible("Clear the cuts")
  tab.type("Frames a second", "50")
  if each(true, false) {
    drop_file(tab, "Subtitles", "Ep 2.txt", next_episode.bytes)
  } else {
    tab.type("Subtitles", next_episode)
  }

  expect tab.is_visible(warning)
  tab.click("Clear the cuts")
  expect tab.value("Picture cuts") == "" and not tab.is_visible(warning)
  expect tab.value("Line length") == "40"
  tab.click("Find the faults")
  expect tab.is_visible("1 subtitle · 0 cuts · 50 fps") and queue(tab).is_empty()
}

test "she can go on with the last episode's cuts" {
  tab = after_an_episode()
  tab.type("Subtitles", next_episode)
  expect tab.is_visible(warning)
  tab.click("Find the faults")
  expect queue(tab) == ["#1 · 00:00:06:05 Starts just after a cut"]
}

test "the warning goes if she edits or replaces the cuts" {
  tab = after_an_episode()
  tab.type("Subtitles", next_episode)
  expect tab.is_visible(warning)
  if each(true, false) {
    tab.type("Picture cuts", "6\n14")
  } else {
    drop_file(tab, "Picture cuts", "Ep 2.txt", last_cuts.bytes)
  }

  expect not tab.is_visible(warning)
}

test "a file that can't be read leaves the cuts as they were, and so the warning too" {
  tab = after_an_episode()
  tab.type("Subtitles", next_episode)
  drop_file(tab, "Picture cuts", "latin.txt", [0xe9, 0x20])
  expect tab.value("Picture cuts") == last_cuts and tab.is_visible(warning)
  expect tab.texts(css(".reading .danger"))
    == ["That file isn't UTF-8 text. Save it as UTF-8, or paste it here."]
  expect tab.count(css(".reading .success")) == 1
}

// An episode may be pasted with spare blank lines, which don't make it another.
table Episode | text: Str {
  first       | "Where is he?"
  second      | "Is he awake yet?"
}

table Cuts | text: Str {
  blank    | ""
  early    | "6\n13"
  late     | "7\n20"
}

type Step =
  | type_subtitles(Episode, is_padded: Bool)
  | type_cuts(Cuts)
  | open_cuts(Cuts)
  | change_rate
  | check_and_close
  | try_the_sample

const every_step: List<Step> = [
  :type_subtitles(:first, true), :type_subtitles(:second, false), :type_cuts(:blank),
  :type_cuts(:early), :open_cuts(:early), :open_cuts(:late), :change_rate, :check_and_close,
  :try_the_sample,
]

// Each step is taken before and after the subtitles change. It's all one walk, since each run of a
// page in Chromium takes seconds.
fn walk() -> List<Step> {
  (first, second) = (Step.type_subtitles(:first, false), Step.type_subtitles(:second, false))
  every_step.flat_map(
    step => [
      first,
      :type_cuts(:early),
      :check_and_close,
      step,
      second,
      first,
      :type_cuts(:early),
      :check_and_close,
      second,
      step,
      first,
    ].list()
  )
}

test "the warning shows just while untouched cuts stand under other subtitles than they were used with" {
  set_time_limit(120s)
  tab = open_tab("/")
  var episode = Episode.first, has_cuts = false, used_with: Episode? = none
  for number, step in walk() {
    match step {
      :type_subtitles(next, is_padded) => {
        paste(tab, [("05.010", "08.010", next.text + (if is_padded { "\n\n" } else { "" }))])
        episode = next
      }
      :type_cuts(cuts) | :open_cuts(cuts) => {
        if step is :open_cuts(_) {
          drop_file(tab, "Picture cuts", "Ep 2.txt", cuts.text.bytes)
        } else {
          tab.type("Picture cuts", cuts.text)
        }

        (has_cuts, used_with) = (cuts != :blank, none)
      }
      :change_rate => tab.type("Frames a second", if number % 2 == 0 { "50" } else { "25" })
      :check_and_close => {
        tab.click("Find the faults")
        close_episode(tab)
        used_with = episode
      }
      :try_the_sample => {
        tab.click("Try a sample episode")
        close_episode(tab)
      }
    }

    expect tab.is_visible(warning) == (has_cuts and used_with is some(last) and last != episode)
  }
}

test "the last episode's cuts can be lined up, which counts as editing them" {
  tab = after_an_episode()
  tab.type("Subtitles", next_episode.replace("00:00:0", "10:00:0"))
  expect tab.is_visible(warning)
  tab.click("Line up the hours")
  expect not tab.is_visible(warning)
}
