// Timing to the cuts and closing gaps, as the editor sees it.
import test_tabs { BrowserTab, css, open_tab }
import ./steps { open_sample, paste }

with test_tabs

const a = "Where were you?"

fn report(tab: BrowserTab) -> Text {
  tab.click("Deliver")
  tab.click("Download exceptions")
  (tab.downloads().last() else panic("nothing was downloaded")).text()
}

test "each of the two limits is 0 to 50 frames" {
  (typed, is_taken) = each(("0", true), ("50", true), ("51", false), ("-1", false), ("", false))
  tab = open_tab("/")
  paste(tab, [("10.000", "12.000", a)])
  tab.type(each("Near a cut", "Shortest pause"), typed)
  tab.click("Find the faults")
  expect (tab.count(css(".queue")) == 1) == is_taken
}

test "the limits can be changed later, are saved, and head the exceptions unless they're off" {
  tab = open_sample()
  tab.click("Limits and cuts")
  tab.type("Near a cut", "7")
  tab.type("Shortest pause", "0")
  tab.click("Check again")
  tab.reload()
  expect report(tab).contains("(17 cuts given)\nNear a cut: 7 frames\n\n")
}
