import ../rules/fixtures { script }
import ./markup

fn arranged(text: Str, dash: Str = "- ", limits: Limits = Limits {}) -> Text? {
  markup.write(try arrange(script([(0, 50, text)])[0].words(), limits, dash))
}

test "words that fit on one line are put on one" {
  expect arranged("Not\ntonight.") == "Not tonight."
}

test "a line breaks at a pause, and not just in the middle" {
  expect arranged("If he comes, tell him that the boat has gone.")
    == "If he comes,\ntell him that the boat has gone."
  expect arranged("We found his coat in the boathouse this morning.")
    == "We found his coat\nin the boathouse this morning."
}

test "a title stays with its name, and a label with its words" {
  expect arranged("Nobody has heard from Dr. Ash since Monday night.")
    == "Nobody has heard\nfrom Dr. Ash since Monday night."
  expect arranged("MARA: Extraordinarily-well-documented-lie.") is none
}

test "a dash within a sentence never starts a line" {
  expect arranged("I was only going to say - well, never mind that.")
    == "I was only going to say -\nwell, never mind that."
}

test "each speaker has a line and a mark" {
  expect arranged("<v A>Who?</v> <v B><i>Me.</i>") == "<v A>- Who?</v>\n<v B><i>- Me.</i></v>"
  expect arranged("- How many? - Six.") == "- How many?\n- Six."
  expect arranged("How many?\n- 6.", dash: "-") == "-How many?\n- 6."
  expect arranged("MARA: Who?\nTOM: Me.") == "MARA: Who?\nTOM: Me."
}

test "words that can't fit are refused" {
  expect arranged("- One.\n- Two.\n- Three.") is none
  expect arranged("- One.\n- Two.\n- Three.", limits: Limits { line_count: 3 }) is not none
  expect arranged("word ".repeat(15)) is none
}

test "whatever is laid out is within the limits" (sizes: List<u8>, limits: Limits) {
  text = sizes.map(size => "x".repeat(size % 12 + 1)).join(" ") + " end"
  words = script([(0, 50, text)])[0].words()
  lines = arrange(words, limits, "- ") else return
  expect lines.size <= limits.line_count and lines.all(line => line.length() <= limits.line_length)
  expect lines.flat_map(line => copy line.words) == words
}
