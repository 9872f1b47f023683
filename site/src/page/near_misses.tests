// Timing to the cuts and closing gaps, as the editor sees it.
import test_tabs { BrowserTab, css, open_tab }
import ./steps {
  corrected_file, open_episode, open_sample, outcomes, paste, queue, set_limit, times_in, titles,
  waive,
}

with test_tabs

const a = "Where were you?"
const b = "At my sister's."

fn faults(tab: BrowserTab) -> List<Text> { tab.texts(css("#open-issues .faults")) }

// The times that each of a subtitle's offers would give.
fn offered_times(tab: BrowserTab, subtitle: Int) -> List<Text> {
  tab.click("Subtitle {subtitle}")
  outcomes(tab).map(file => times_in(file))
}

fn report(tab: BrowserTab) -> Text {
  tab.click("Deliver")
  tab.click("Download exceptions")
  (tab.downloads().last() else panic("nothing was downloaded")).text()
}

test "a start just after a cut is moved onto it" {
  (start, by) = each(("10.200", "5 frames"), ("10.040", "1 frame"), ("10.440", "11 frames"))
  tab = open_episode([(start, "12.000", a)], cuts: "10")
  expect tab.texts(css(".findings li")) == [
    "Starts just after a cut. It starts {by} after the cut at 00:00:10:00, and has to start on it or at least 12 after.",
  ]
  expect tab.count(css(".track .trouble")) == 1
  expect offered_times(tab, 1)[..2] == ["10.000–12.000", "10.480–12.000"]
}

test "an end just before a cut is moved onto it" {
  (end, by) = each(("11.720", 7), ("11.560", 11), ("11.880", 3))
  tab = open_episode([("10.000", end, a)], cuts: "12")
  expect tab.texts(css(".findings li")) == [
    "Ends just before a cut. It ends {by} frames before the cut at 00:00:12:00, and has to end on it or at least 12 before.",
  ]
  expect tab.count(css(".track .trouble")) == 1
  expect offered_times(tab, 1)[..2] == ["10.000–11.920", "10.000–11.520"]
}

test "a start or an end that's on a cut, or clear of it, is no fault" {
  (cut, start, end) = each(
    ("10", "10.000", "12.000"),
    ("10", "10.480", "12.000"),
    ("12", "10.000", "11.520"),
    ("12", "10.000", "11.920"),
    ("12", "10.000", "11.960"),
    ("12", "10.000", "12.000"),
  )
  expect open_episode([(start, end, a)], cuts: cut).is_visible("The queue is empty")
}

test "a gap of 3 to 11 frames flickers" {
  (start, does) = each(("12.080", false), ("12.120", true), ("12.440", true), ("12.480", false))
  tab = open_episode([("10.000", "12.000", a), (start, "14.000", b)])
  expect queue(tab) == if does { ["#1 · 00:00:10:00 Flickers"] } else { [] }
}

test "a flicker is closed by the earlier subtitle, or waived and listed with its gap" {
  tab = open_episode([("10.000", "12.000", a), ("12.240", "14.000", b)])
  expect queue(tab) == ["#1 · 00:00:10:00 Flickers"] and tab.count(css(".track .trouble")) == 1
  expect offered_times(tab, 1)[..2]
    == ["10.000–12.160 12.240–14.000", "10.000–12.000 12.080–14.000"]
  waive(tab)
  expect report(tab).contains(
    "  Flickers. It leaves 6 frames before the next subtitle, and has to leave 2 or at least 12.\n  Reason: Held to the picture\n"
  )
}

test "two subtitles that change just after a cut move onto it together" {
  tab = open_episode([("10.000", "12.200", a), ("12.280", "14.000", b)], cuts: "12")
  expect faults(tab) == ["Hangs over a cut", "Starts just after a cut"]
  expect titles(tab)[0] == "Trim, borrowing from #2"
  expect tab.texts(css(".offer:nth-child(1) [data-role=lender] b")) == ["#2"]

  on_cut = "10.000–11.920 12.000–14.000"
  for_first = offered_times(tab, 1)
  expect for_first[0] == on_cut and not for_first.has("10.000–12.000 12.280–14.000")
  expect offered_times(tab, 2)[0] == on_cut

  tab.click("Fix the easy ones")
  expect times_in(corrected_file(tab)) == on_cut and tab.is_visible("The queue is empty")
  tab.click("Undo")
  expect times_in(corrected_file(tab)) == "10.000–12.200 12.280–14.000" and tab.is_disabled("Undo")
}

test "an easy repair takes the gap from a subtitle that ends on the cut" {
  tab = open_episode([("10.000", "12.000", a), ("12.080", "14.000", b)], cuts: "12")
  expect queue(tab) == ["#2 · 00:00:12:02 Starts just after a cut"]
  tab.click("Fix the easy ones")
  expect times_in(corrected_file(tab)) == "10.000–11.920 12.000–14.000"
}

test "a start backs away from a cut that a waived subtitle ends on" {
  tab = open_episode([("03.000", "12.000", a), ("12.080", "14.000", b)], cuts: "12")
  waive(tab)
  expect offered_times(tab, 2) == ["03.000–12.000 12.480–14.000", "03.000–12.000 12.480–14.400"]
}

test "an extension closes the gap that it would leave flickering" {
  tab = open_episode([
    ("00.000", "01.600", "Where were you on Tuesday night?"),
    ("02.160", "04.000", "Home."),
  ])
  expect faults(tab) == ["Too fast"]
  expect offered_times(tab, 1) == ["00.000–02.080 02.160–04.000", "00.000–04.000"]
  set_limit(tab, "Shortest pause", 0)
  expect offered_times(tab, 1)[0] == "00.000–01.920 02.160–04.000"
}

test "a flicker across a cut is closed by starting the later subtitle on it" {
  tab = open_episode([("10.000", "11.920", a), ("12.280", "14.000", b)], cuts: "12")
  expect faults(tab) == ["Flickers", "Starts just after a cut"]
  subtitle = each(1, 2)
  found = offered_times(tab, subtitle)
  expect found[0] == "10.000–11.920 12.000–14.000"
  expect found[1..].all(it => it.starts_with("10.000–11.920 12.480–"))
  tab.click("Apply repair 1")
  expect tab.is_visible("The queue is empty")
}

// The version before these limits saved this: a cut at 10.000, and a subtitle at 10.200–19.200
// that's waived for staying too long.
const saved_before = `{"job":{"title":"Old","format":"subrip","rules":{"rate":"pal","limits":{"reading_speed":17.0,"line_length":37,"line_count":2,"shortest_frames":20,"longest_seconds":7,"gap":2,"cut_clearance":12,"drift":12},"cuts":[250]},"subtitles":[{"span":{"start":255,"end":480},"spoken":{"start":255,"end":480},"lines":[{"words":[{"runs":[{"text":"Where?","tags":[]}],"speaker":{"unnamed":1},"is_label":false,"is_hyphenated":false}]}],"position":{"code":"","settings":""},"waiver":{"reason":"Held to the picture","findings":[{"fault":"too_long","excess":50}],"hang":{"at_start":0,"at_end":0}}}],"original":"","repair_count":0,"rewording_count":0}}`

test "an episode that was saved before opens with both limits off, and keeps its waivers" {
  tab = open_tab("/")
  tab.store(:unsent, "job", saved_before)
  tab.reload()
  expect queue(tab).is_empty() and tab.texts(css("#waived-issues .faults")) == ["Stays too long"]
  tab.click("Limits and cuts")
  expect (tab.value("Near a cut"), tab.value("Shortest pause")) == ("0", "0")
  tab.click("Cancel")
  set_limit(tab, "Near a cut", 12)
  expect faults(tab) == ["Stays too long · Starts just after a cut"]
}

test "each of the two limits is 0 to 50 frames" {
  (typed, is_taken) = each(("0", true), ("50", true), ("51", false), ("-1", false), ("", false))
  tab = open_tab("/")
  paste(tab, [("10.000", "12.000", a)])
  tab.type(each("Near a cut", "Shortest pause"), typed)
  tab.click("Find the faults")
  expect (tab.count(css(".queue")) == 1) == is_taken
}

test "the limits can be changed later, are saved, and head the exceptions unless they're off" {
  tab = open_sample()
  tab.click("Limits and cuts")
  tab.type("Near a cut", "7")
  tab.type("Shortest pause", "0")
  tab.click("Check again")
  tab.reload()
  expect report(tab).contains("(17 cuts given)\nNear a cut: 7 frames\n\n")
}
