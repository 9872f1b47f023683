import test_tabs { css }
import ./steps { open_sample, queue, selected }

with test_tabs

test "a waiver needs a reason, takes the subtitle out of the queue, and can be taken back" {
  tab = open_sample()
  tab.click("Waive")
  tab.type("Reason", "  ")
  expect tab.is_disabled("Add to exceptions")
  tab.click("Must be verbatim")
  tab.click("Add to exceptions")
  expect selected(tab) == "Subtitle 5" and queue(tab).size == 10
  expect tab.texts(css("#waived-issues .place")) == ["#3 · 00:00:08:14"]

  tab.click("Subtitle 3")
  expect tab.has_text(css(".inspector"), "Waived: Must be verbatim")
    and tab.count(css(".offer")) == 0
  tab.click("Put back in the queue")
  expect selected(tab) == "Subtitle 3" and queue(tab).size == 11 and tab.count(css(".offer")) == 4
}

test "one subtitle's half-typed reason isn't offered for the next" {
  tab = open_sample()
  tab.click("Waive")
  tab.type("Reason", "The direc")
  tab.click("Cancel")
  tab.click("Subtitle 5")
  tab.click("Waive")
  expect tab.value("Reason") == ""
}
