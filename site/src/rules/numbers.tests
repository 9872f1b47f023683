// A speaker's dash comes and goes with repairs, so no proof covers it. Here the test knows which
// dashes are minus signs.
import ./fixtures { apply_drawn_offer, pasted_job }

table Sign    | source: Str {
  positive    | ""
  hyphen      | "-"
  true_hyphen | "\u{2010}"
  en_dash     | "–"
  em_dash     | "—"
}

table Amount | source: Str {
  plain      | "5"
  dollars    | "$500"
  pounds     | "£500"
  rupees     | "₹500"
  fraction   | ".5"
  cents      | "$.50"
  slanted    | "<i>€5</i>"
}

table Lead | source: Str {
  nothing  | ""
  words    | "The balance of your account is now "
  sentence | "It was bad. "
  new_line | "It is now\n"
  reply    | "How much?\n- "
}

data Figure { lead: Lead, sign: Sign, amount: Amount }

// The file's first dash sets the style of those that repairs add.
table Style | source: Str {
  spaced    | "- "
  bare      | "-"
  bare_en   | "–"
}

fn text_of(figures: [Figure]) -> Text {
  figures.first_items(3).map(it => "{it.lead.source}{it.sign.source}{it.amount.source} ").join("")
    + "in all."
}

// Each number in a file's subtitles, with all that's joined to it.
fn numbers_in(file: Str) -> List<Text> {
  file.lines()
    .filter(line => not line.contains("-->") and not line.starts_with("WEBVTT"))
    .flat_map(line => line.replace("<i>", "").replace("</i>", "").words().map(word => Text(word)))
    .filter(word => word.has('5'))
}

test "no repair drops a minus, restyles it, parts it from its number or adds one" (
  style: Style,
  early: List<Figure>,
  late: List<Figure>,
  picks: List<(u8, u8)>,
) {
  file = """
    WEBVTT

    00:01.000 --> 00:03.000
    {style.source}Ready?
    {style.source}Yes.

    00:05.000 --> 00:13.000
    {text_of(early)}

    00:13.080 --> 00:13.400
    {text_of(late)}
    """
  var job = pasted_job(file)
  for (index, choice) in picks.first_items(3) { apply_drawn_offer(edit job, index, choice) }

  _ = job.apply_easy_repairs()
  expect numbers_in(job.corrected_file()) == numbers_in(file)
}
