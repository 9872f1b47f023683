import ../time/frames
import ../time/timecode

test "text with tags and dashes is written back as it came" {
  text = each(
    "Plain words\non two lines.",
    "<i>All in italics.</i>",
    "On the <i>Titanic</i>, it's un<b>believ</b>able.",
    "- Who's there?\n- <i>Only me.</i>",
    "<i>-Who's there?</i>\n-Only me.",
    `<font color="#ffff00">Yellow <i>and slanted</i></font> then white.`,
    "<v Mara>Fish &amp; chips.</v>",
    "3 < 4 <laughs> and <3",
  )
  expect write(read(text)) == text
}

test "tags that run over a line's end are closed and opened again" {
  expect write(read("<i>One\ntwo</i>")) == "<i>One</i>\n<i>two</i>"
  expect write(read("<v Mara>One\n<v Tom>two")) == "<v Mara>One</v>\n<v Tom>two</v>"
}

test "spare spaces, empty lines and times for single words are left out" {
  expect write(read("  One \t two<00:00:01.500> three \n<i> </i>\nfour")) == "One two three\nfour"
}

test "a time of day in angle brackets is text" {
  expect write(read("Sent <10:30> by Tom")) == "Sent <10:30> by Tom"
}

test "of figures in angle brackets, only a word's timing is left out" (
  figures: List<u8>,
  frame: frames.Frame,
) {
  caption = "Go <{figures.map(it => "{it}").join(":")}>"
  timing = timecode.write_clock(frame, :pal, ".")
  expect write(read("<{timing}>{caption}<{timing[3..]}>")) == caption
}

test "a line's length is the characters that a viewer sees" {
  lines = read("<i>Fish &amp; chips</i>\n- Cafe\u{301} 👩‍🚒")
  expect lines.map(line => line.length()) == [12, 8]
}

test "an escaped character counts once, and a mark of direction not at all" {
  lines = read("It&#39;s &quot;fine&quot;\n&rlm;- Yes.\n\u{200f}Yes.\u{200f}")
  expect lines.map(line => line.length()) == [11, 6, 4]
}

type Token = word | space | line_break | dash | italic | end_italic | voice | bracket

table source(token: Token) -> Str {
  :word       => "sea"
  :space      => " "
  :line_break => "\n"
  :dash       => "-"
  :italic     => "<i>"
  :end_italic => "</i>"
  :voice      => "<v Tom>"
  :bracket    => "<"
}

test "any text reads the same after it has been written" (tokens: List<Token>) {
  lines = read(tokens.map(token => Text(source(token))).join(""))
  expect read(write(lines)) == lines
}

// `seen` is what a viewer makes of the character.
table Glyph     | code: Int | entity: Str | seen: Str {
  letter        | 0xe9      | "eacute"    | "é"
  quote         | 0x22      | "quot"      | "\""
  apostrophe    | 0x27      | "apos"      | "'"
  ellipsis      | 0x2026    | "hellip"    | "…"
  right_to_left | 0x200f    | "rlm"       | ""
  left_to_right | 0x200e    | "lrm"       | ""
  soft_hyphen   | 0xad      | "shy"       | ""
}

type Spelling = plain | named | decimal | hexadecimal

fn spelled(glyphs: [(Glyph, Spelling)]) -> Text {
  glyphs
    .map(((glyph, spelling)) => match spelling {
      :plain => "{Char.of(glyph.code) else panic("not a character")}"
      :named => "&{glyph.entity};"
      :decimal => "&#{glyph.code};"
      :hexadecimal => "&#x{glyph.code.hex(4)};"
    })
    .join("")
}

test "however its characters are spelled, a line is measured as it's seen" (
  glyphs: List<(Glyph, Spelling)>,
) {
  seen = glyphs.map(it => Text(it.0.seen)).join("")
  line = read("{spelled(glyphs)}- Go{spelled(glyphs)}")[0]
  expect line.shown() == "{seen}- Go{seen}"
  expect line.length() == 4 + 2 * seen.char_count()
}

test "a code is written back just where it stood, and takes no room" {
  (text, lengths) = each(
    (`Go {\fs20} on`, [5].list()),
    (`Go on {\fs20} {\fs9}`, [5].list()),
    (`G{\fnTimes New Roman}o on`, [5].list()),
    ("- Go\n" + `{\c&H00FFFF&}- On`, [4, 4].list()),
    (`Go {\fs20`, [9].list()),
    (`Go {on}`, [7].list()),
  )
  expect write(read(text)) == text
  expect read(text).map(line => line.length()) == lengths
}

test "a code on a line with no words goes to the next word, or else to the last" {
  expect write(read("Go\n\{\\fs20}\non\n\{\\fs9}")) == "Go\n\{\\fs20}on\{\\fs9}"
}

test "the hyphen U+2010 is read just as the plain one is" (tokens: List<Token>) {
  text = tokens.map(token => Text(source(token))).join("")
  [plain, other] = [text, text.replace("-", "\u{2010}")].map(it => {
    read(it).map(
      line => (
        line.dash is none,
        line.words.map(word => (word.is_hyphenated, dashes.has_bare_dash(word))),
      )
    )
  }) else panic("there are two")

  expect other == plain
}
