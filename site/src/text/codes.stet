// Codes in braces, such as {\an8} and {\i1}, which many SubRip files have beside their tags.

// A whole code, with its braces, or some of the text between codes.
pub data Piece { text: Text, is_code: Bool = false }

pub fn pieces(source: Str) -> List<Piece> {
  var found = List<Piece>()
  for index, rest in source.split_text(`{\`) {
    if index == 0 {
      found.push(Piece { text: rest })
    } else if rest.cut('}') is (inside, some(after)) and not inside.has('\n') {
      found.push(Piece { text: `{\` + inside + "}", is_code: true })
      found.push(Piece { text: after })
    } else {
      found.push(Piece { text: `{\` + rest })
    }
  }

  found
}

pub fn has_code(text: Str) -> Bool { text.has('{') and pieces(text).any(it => it.is_code) }

pub fn without_codes(text: Str) -> Text {
  pieces(text).filter(it => not it.is_code).map(it => copy it.text).join("")
}

// `position` is the codes that are about the whole subtitle, and `text` is all the rest.
pub data Parts { position: Text = "", text: Text = "" }

// A code that's left in a word goes to just one half of a split. So one that opens the subtitle, or
// places it as in <i>{\an8}Hello</i>, is taken out, and one for a style becomes a tag. Any other
// stays in its word, and that subtitle is never split or merged.
pub fn separate(source: Str) -> Parts {
  var parts = Parts {}, is_opening = true
  for piece in pieces(source) {
    if piece.is_code {
      parts.add_code(piece.text[2..piece.text.size - 1].split_text("\\"), is_opening)
    } else {
      parts.text.add(piece.text)
      is_opening = is_opening and piece.text.is_empty()
    }
  }

  parts
}

// One code can hold several orders, as {\an8\i1} does.
fn Parts.add_code(edit self, orders: [Str], is_opening: Bool) {
  @text.add(orders.filter_map(as_tags).join(""))
  others = orders.filter(it => as_tags(it) is none)
  if others.is_empty() { return }
  code = `{\` + others.join("\\") + "}"
  if is_opening or others.all(is_placing) { @position.add(code) } else { @text.add(code) }
}

fn is_placing(order: Str) -> Bool { order.starts_with("an") or order.starts_with("pos(") }

// Tags nest and codes don't, so a style is closed before it's opened.
fn as_tags(order: Str) -> Text? {
  for style in ["i", "b", "u", "s"] {
    if order == "{style}0" { return "</{style}>" }
    if order == "{style}1" { return "</{style}><{style}>" }
  }

  none
}
