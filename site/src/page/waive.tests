import test_tabs { BrowserTab, css }
import ./steps { open_episode, open_sample, queue, selected, set_limit, titles, waive }

with test_tabs

test "a waiver needs a reason, takes the subtitle out of the queue, and can be taken back" {
  tab = open_sample()
  tab.click("Waive")
  tab.type("Reason", "  ")
  expect tab.is_disabled("Add to exceptions")
  tab.click("Must be verbatim")
  tab.click("Add to exceptions")
  expect selected(tab) == "Subtitle 4" and queue(tab).size == 18
  expect tab.texts(css("#waived-issues .place")) == ["#3 · 00:00:08:14"]

  tab.click("Subtitle 3")
  expect tab.has_text(css(".inspector"), "Waived: Must be verbatim")
    and tab.count(css(".offer")) == 0
  tab.click("Put back in the queue")
  expect selected(tab) == "Subtitle 3" and queue(tab).size == 19 and tab.count(css(".offer")) == 4
}

test "one subtitle's half-typed reason isn't offered for the next" {
  tab = open_sample()
  tab.click("Waive")
  tab.type("Reason", "The direc")
  tab.click("Cancel")
  tab.click("Subtitle 5")
  tab.click("Waive")
  expect tab.value("Reason") == ""
}

fn open_with_a_sign() -> BrowserTab {
  open_episode([
    ("10.000", "19.000", "HARBOUR OFFICE"),
    ("19.080", "20.680", "Where were you on Tuesday night?"),
    ("20.760", "22.440", "I told you, at my sister's."),
  ])
}

test "a waived sign lends no time until it's back in the queue" {
  tab = open_with_a_sign()
  waive(tab)
  expect titles(tab) == ["Extend, borrowing from #3", "Merge with #3"]
  tab.click("Subtitle 1")
  tab.click("Put back in the queue")
  tab.click("Subtitle 2")
  expect titles(tab).has("Extend, borrowing from #1")
}

test "a waived subtitle isn't merged" {
  tab = open_episode([
    ("10.000", "10.400", "No!"),
    ("10.480", "12.080", "Where were you on Tuesday night?"),
  ])
  waive(tab)
  expect titles(tab) == ["Extend into free time"]
}

test "every timeline marks a waived neighbor, for as long as it's listed as waived" {
  tab = open_with_a_sign()
  waive(tab)
  expect tab.texts(css(".tile.waived b")) == ["#1", "#1", "#1"]
  expect tab.texts(css(".track .tile em")) == ["Waived"]

  // The sign is either back in the queue, or has no fault left.
  set_limit(tab, "Longest", each(6, 10))
  tab.click("Subtitle 2")
  expect tab.count(css(".tile.waived")) == 0 and titles(tab).has("Extend, borrowing from #1")
}
