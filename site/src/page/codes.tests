// A code among the words, which the page can't interpret.
import test_tabs { css }
import ./steps { delivered, open_episode, queue, titles }

with test_tabs

const question = `Where were you {\fs20}on Tuesday night?`

test "a code among the words counts as no characters, and is delivered as it came" {
  tab = open_episode([("10.000", "12.000", question)])
  expect queue(tab).is_empty()
  expect delivered(tab) == "1/00:00:10,000 --> 00:00:12,000/{question}"
}

test "a subtitle with such a code can be extended, but not split or merged" {
  tab = open_episode([("10.000", "11.600", question), ("11.680", "13.680", "Home.")])
  expect tab.texts(css(".findings li"))
    == ["Too fast. 20.0 characters a second, against a limit of 17. It needs 8 more frames."]
  expect titles(tab) == ["Extend into free time"]
}
