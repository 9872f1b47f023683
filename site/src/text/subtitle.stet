// A subtitle is lines of words, and each word knows who says it.
import html
import json { Json }
import unicode
import ../rules/faults { Waiver }
import ../time/frames { Span }
import ./codes

// Text in one style. `tags` are the opening tags around it, such as "<i>", outermost first.
pub data Run { text: Text, tags: List<Text> = [] }

// Where a file doesn't say who's talking, each turn in the dialogue gets a number of its own.
pub type Speaker = named(Text) | unnamed(Int)

// A word has several runs if its style changes partway, as in "<i>Titanic</i>,".
pub data Word {
  runs: List<Run>,
  speaker: Speaker = :unnamed(0),
  // It's part of a speaker's mark of any kind, such as "MARA:", or the "-Yes." in "-Ready? -Yes."
  // The field is saved under this name, though marks.stet only calls the first of those a label.
  is_label: Bool = false,
  // It may go on in the next line, as "well-" does in "known", so it has to stay at a line's end.
  is_hyphenated: Bool = false,
}

// The dash that marks a speaker isn't a word, since it comes and goes as subtitles are merged and
// split.
pub data Line { words: List<Word>, dash: Run? = none }

// Where a subtitle sits on the screen: a code such as {\an8} before its text, and whatever follows
// its times.
pub data Position { code: Text = "", settings: Text = "" }

pub data Subtitle {
  span: Span,
  // These are the times that it came with, which stand for when the words are heard. Repairs are
  // measured from here, so that several in a row can't carry it away from the speech.
  spoken: Span,
  lines: List<Line>,
  position: Position = Position {},
  waiver: Waiver? = none,
}

pub Subtitle is Json

// The text as a viewer sees it. An escape such as &amp; is one character on the screen. A code is
// none, and nor is the spare space that's kept beside one that stood alone.
pub fn Run.shown(self) -> Text {
  var text = if codes.has_code(@text) {
    codes.without_codes(@text).replace(" ", "")
  } else {
    copy @text
  }

  if text.has('&') { text = html.unescape(text) }
  if text.bytes.all(byte => byte < 128) { return text }
  var shown = ""
  for character in text.chars {
    if not is_unseen(character) { shown.push_char(character) }
  }

  shown
}

pub fn Run.is_only_codes(self) -> Bool { codes.has_code(@text) and @shown().is_empty() }

// These set the text's direction or where it may break, and take no room.
fn is_unseen(character: Char) -> Bool {
  character is '\u{ad}' | '\u{61c}' | '\u{200b}' | '\u{200e}' | '\u{200f}' | '\u{202a}'..='\u{202e}'
    | '\u{2060}'..='\u{2069}' | '\u{feff}'
}

pub fn Word.shown(self) -> Text { @runs.map(run => run.shown()).join("") }

pub fn Word.has_code(self) -> Bool { @runs.any(run => codes.has_code(run.text)) }

pub fn Word.length(self) -> Int { unicode.grapheme_count(@shown()) }

pub fn Line.shown(self) -> Text {
  (@dash?.shown() else "") + @words.map(word => word.shown()).join(" ")
}

// The characters that a viewer sees, which include spaces and the dash, but no tags.
pub fn Line.length(self) -> Int { unicode.grapheme_count(@shown()) }

pub fn Subtitle.words(self) -> List<Word> { @lines.flat_map(line => copy line.words) }

// The page can't tell what such a code does, or which words it's meant for.
pub fn Subtitle.has_code(self) -> Bool {
  @lines.any(line => line.words.any(word => word.has_code()))
}

pub fn Subtitle.characters(self) -> Int { @lines.sum(line => line.length()) }

pub fn Subtitle.longest_line(self) -> Int { @lines.map(line => line.length()).max() else 0 }

pub fn Subtitle.shown(self, line_break: Str = " ") -> Text {
  @lines.map(line => line.shown()).join(line_break)
}

pub fn Subtitle.speakers(self) -> List<Speaker> {
  @words().chunks_by(word => copy word.speaker).map(turn => copy turn[0].speaker)
}

// A waiver that has lapsed was for the subtitle as it used to be, so it mustn't come back.
pub fn Subtitle.retimed(self, span: Span) -> Subtitle { Subtitle { ..self, span, waiver: none } }
