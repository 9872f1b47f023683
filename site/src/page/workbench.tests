// The page as a whole: at its real size, on a phone, and in careless hands.
import test_tabs { BrowserTab, css, open_tab }
import ../time/timecode
import ./steps { open_sample, queue }

with test_tabs

const lines: List<Text> = [
  "Where were you on Monday night?",
  "- Is he alive?\n- We don't know yet.",
  "He took the boat out after dark,\nand nobody has seen him since.",
  "<i>Harbour control to all boats. Come in, please.</i>",
  "No.",
]

// A feature-length episode, in which every third subtitle has no gap after it.
fn open_long_episode() -> BrowserTab {
  var subtitles = "", cuts = "", time = 100
  for number in 1..=1200 {
    text = lines[number % lines.size]
    end = time + 14 + text.size + number * 7 % 40
    clock = [time, end].map(frame => timecode.write_clock(frame, :pal, ","))
    subtitles.add("{number}\n{clock.join(" --> ")}\n{text}\n\n")
    if number % 2 == 0 { cuts.add("{timecode.write(time + number % 7, :pal)}\n") }
    time = end + number % 3 * 15
  }

  tab = open_tab("/")
  tab.paste("Subtitles", subtitles)
  tab.paste("Picture cuts", cuts)
  tab.click("Find the faults")
  tab
}

fn open_count(tab: BrowserTab) -> Int {
  tab.texts(css(".queue .badge"))[0].to_int() else panic("the badge has no number")
}

test "a feature-length episode can be worked on, saved and delivered" {
  set_time_limit(120s)
  tab = open_long_episode()
  at_first = open_count(tab)
  tab.click("Fix the easy ones")
  left = open_count(tab)
  expect at_first > 700 and 0 < left < at_first / 2
  tab.press("k")
  tab.click("Undo")
  expect open_count(tab) == at_first
  tab.click("Redo")
  tab.reload()
  expect open_count(tab) == left
  tab.click("Deliver")
  tab.click("Download .srt")
  expect tab.downloads()[0].text().count(" --> ") == 1200
}

test "times can be typed at the end of a feature-length episode" {
  set_time_limit(120s)
  tab = open_long_episode()
  tab.press("k")
  tab.press("t")
  for _ in 0..3 { tab.press_in("End", "up") }
  end = tab.value("End")
  tab.click("Apply your timing")
  tab.reload()
  tab.press("k")
  expect tab.has_text(css(".inspector h2"), "→ {end}")
}

test "every screen fits a phone" {
  tab = open_tab("/")
  tab.resize(390, 800)
  expect not tab.overflows_horizontally(css("html"))
  tab.click("Try a sample episode")
  expect not tab.overflows_horizontally(css("html"))
    and not tab.overflows_horizontally(css(".stage"))
  tab.click("Set the times")
  tab.press_in("End", "down")
  expect not tab.overflows_horizontally(css("html"))
    and not tab.overflows_horizontally(css(".stage"))
  tab.click("Deliver")
  expect not tab.overflows_horizontally(css("html"))
    and not tab.overflows_horizontally(css(".stage"))
}

test "work carries on when the browser can't save it" {
  tab = open_sample()
  tab.set_storage_full(true)
  tab.click("Apply repair 1")
  expect queue(tab).size == 18
  expect tab.count(test_tabs.role(:alert)) == 1
}

test "a reload asks first if the night's work couldn't be saved" {
  tab = open_sample()
  tab.set_storage_full(true)
  tab.click("Apply repair 1")
  tab.reload()
  expect tab.browser_messages() == ["Leave site?"]
}

test "on every screen, a reload asks first just when something has been typed there" {
  (opener, field) = each(
    (none, "Subtitles"),
    (none, "Picture cuts"),
    (none, "Line length"),
    (none, "Title"),
    (some("Shorten the wording"), "Wording"),
    (some("Set the times"), "End"),
    (some("Waive"), "Reason"),
    (some("Limits and cuts"), "Picture cuts"),
    (some("Limits and cuts"), "Line length"),
  )
  types = each(false, true)
  tab = if opener is none { open_tab("/") } else { open_sample() }
  if opener is some(button) { tab.click(button) }
  if types { tab.type(field, "20") }
  tab.reload()
  expect tab.browser_messages() == if types { ["Leave site?"] } else { [] }
}

test "no dialog that's left open can undo what another tab has saved since" {
  (opener, field, answer) = each(
    ("Shorten the wording", some("Wording"), "Save wording"),
    ("Waive", some("Reason"), "Add to exceptions"),
    ("Limits and cuts", some("Picture cuts"), "Check again"),
    ("New episode", none, "Close it"),
  )
  first = open_sample()
  first.click(opener)
  if field is some(name) { first.type(name, "20") }
  expect first.is_visible(answer)

  second = open_tab("/")
  second.click(each("Apply repair 3", "Fix the easy ones"))
  saved = queue(second)
  if first.is_visible(answer) { first.click(answer) }
  second.reload()
  expect queue(second) == saved
}

test "random clicks and typing never break the page" {
  set_time_limit(120s)
  tab = open_sample()
  tab.set_frame_rate(2)
  tab.run_random_steps(100)
}
