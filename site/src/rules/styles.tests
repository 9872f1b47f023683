// Judges a delivered file's styles as a player would, which takes tags and codes alike.
import ./fixtures { apply_drawn_offer, pasted_job }

table Piece     | source: Str {
  word          | "harbour "
  phrase        | "Nobody has seen him since. "
  line_break    | "boat\n"
  italic        | `{\i1}`
  end_italic    | `{\i0}`
  bold          | `{\b1}`
  end_bold      | `{\b0}`
  both          | `{\b1\i1}`
  raised_italic | `{\an8\i1}`
}

data Look { is_italic: Bool = false, is_bold: Bool = false, is_raised: Bool }

// Each letter of the file's subtitles, and how it looks.
fn play(file: Str) -> List<(Char, Look)> {
  var letters = List<(Char, Look)>()
  for block in file.split_text("\n\n") {
    text = (block.cut_text(" --> ").1 else "").cut('\n').1 else ""
    var look = Look { is_raised: text.contains(`\an8`) }
    for index, piece in text.split_in(ascii_set("<>\{}")) {
      if index % 2 == 0 {
        letters.append(piece.char_list().filter(it => not it.is_space()).map(it => (it, look)))
        continue
      }

      for order in piece.split_text("\\") {
        if order is "i" | "i1" | "/i" | "i0" { look.is_italic = order is "i" | "i1" }
        if order is "b" | "b1" | "/b" | "b0" { look.is_bold = order is "b" | "b1" }
      }
    }
  }

  letters
}

test "every letter looks the same after any repairs, and no code is measured as text" (
  pieces: List<Piece>,
  choices: List<u8>,
) {
  text = pieces.first_items(12).map(it => Text(it.source)).join("") + "Go."
  file = "00:04,000 --> 00:14,000\n{text}"
  var job = pasted_job(file)
  expect job.subtitles[0].shown().replace(" ", "").size == play(file).size
  for choice in choices.first_items(4) {
    apply_drawn_offer(edit job, job.subtitles.size - 1, choice)
  }

  expect play(job.corrected_file()) == play(file)
}
