// Codes that the page can't interpret, wherever they stand among the words.
import ../rules/fixtures { apply_drawn_offer, pasted_job }
import ../rules/limits { Limits, Rules }
import ./subtitle_file

table Token  | source: Str              | is_code: Bool {
  word       | "harbour"                | false
  phrase     | " Nobody has seen him. " | false
  space      | " "                      | false
  line_break | "\n"                     | false
  dash       | "- "                     | false
  bare_dash  | "-Yes"                   | false
  italic     | "<i>"                    | false
  voice      | "<v Tom>"                | false
  size       | `{\fs20}`                | true
  font       | `{\fnTimes New Roman}`   | true
  turned     | `{\frz-10\c&H00FFFF&}`   | true
}

// The middle subtitle has the tokens, and its neighbors are too brief.
fn file_of(tokens: [Token]) -> Text {
  text = "Go" + tokens.map(it => Text(it.source)).join("")
  lines = text.lines().filter(line => not line.is_blank()).map(line => Text(line))
  """
    00:03,000 --> 00:03,400
    Oh,

    00:03,480 --> 00:09,000
    {lines.join("\n")}

    00:09,080 --> 00:09,400
    Ah.
    """
}

test "a subtitle is measured and its speakers are read as if its codes weren't there" (
  tokens: List<Token>,
) {
  [coded, plain] = [tokens, tokens.filter(it => not it.is_code)].map(
    it => copy subtitle_file.read(file_of(it), :pal).subtitles[1]
  ) else panic("there are two")
  expect coded.shown("\n") == plain.shown("\n")
  expect coded.speakers().size == plain.speakers().size
}

// Each subtitle of a file that has a code, as just its letters and its codes.
fn coded_subtitles(file: Str) -> List<Text> {
  file.split_text("\n\n").filter(block => block.contains(`{\`)).map(block => {
    var text = Text((block.cut_text(" --> ").1 else "").cut('\n').1 else "")
    for mark in ["<i>", "</i>", "<v Tom>", "</v>", "\n", " ", "-"] { text = text.replace(mark, "") }
    text
  })
}

test "after any repairs, each code is between the same letters of the same subtitle" (
  tokens: List<Token>,
  picks: List<(u8, u8)>,
  line_count: limits.LineCount,
) {
  file = file_of(tokens.first_items(12))
  var job = pasted_job(file, rules: Rules { limits: Limits { line_count } })
  for (index, choice) in picks.first_items(4) { apply_drawn_offer(edit job, index, choice) }

  expect coded_subtitles(job.corrected_file()) == coded_subtitles(file)
}
