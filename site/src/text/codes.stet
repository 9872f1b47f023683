// Codes in braces, such as {\an8} and {\i1}, which many SubRip files have beside their tags.

// `position` is the codes that are about the whole subtitle, and `text` is all the rest.
pub data Parts { position: Text = "", text: Text = "" }

// A code that's left in a word goes to just one half of a split. So one that opens the subtitle, or
// places it as in <i>{\an8}Hello</i>, is taken out, and one for a style becomes a tag.
pub fn separate(source: Str) -> Parts {
  pieces = source.split_text(`{\`)
  var parts = Parts { text: pieces[0] }, is_opening = pieces[0].is_empty()
  for piece in pieces[1..] {
    if piece.cut('}') is (inside, some(after)) and not inside.has('\n') {
      parts.add_code(inside.split_text("\\"), is_opening)
      parts.text.add(after)
      is_opening = is_opening and after.is_empty()
    } else {
      parts.text.add(`{\` + piece)
      is_opening = false
    }
  }

  parts
}

// One code can hold several orders, as {\an8\i1} does.
fn Parts.add_code(edit self, orders: [Str], is_opening: Bool) {
  @text.add(orders.filter_map(as_tags).join(""))
  others = orders.filter(it => as_tags(it) is none)
  if others.is_empty() { return }
  code = `{\` + others.join("\\") + "}"
  if is_opening or others.all(is_placing) { @position.add(code) } else { @text.add(code) }
}

fn is_placing(order: Str) -> Bool { order.starts_with("an") or order.starts_with("pos(") }

// Tags nest and codes don't, so a style is closed before it's opened.
fn as_tags(order: Str) -> Text? {
  for style in ["i", "b", "u", "s"] {
    if order == "{style}0" { return "</{style}>" }
    if order == "{style}1" { return "</{style}><{style}>" }
  }

  none
}
