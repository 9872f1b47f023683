fn rewritten(text: Str) -> Text {
  file = read(text, :pal)
  write(file.subtitles, file.format, :pal)
}

test "a tidy SubRip file is written back as it came" {
  text = """
    1
    00:00:01,000 --> 00:00:03,040
    \{\\an8}<i>Up here.</i>

    2
    00:00:04,000 --> 00:00:06,000 X1:40 X2:600
    - Who's that?
    - 1984

    """
  expect rewritten(text) == text
}

test "a WebVTT file keeps its styles and positions, but not its later notes or its ids" {
  text = "WEBVTT\n\nSTYLE\n::cue \{ color: red }\n\nintro\n00:01.000 --> 00:02.000 line:0\n<v Tom>Hi\n\nNOTE x"
  expect rewritten(text)
    == "WEBVTT\n\nSTYLE\n::cue \{ color: red }\n\n00:00:01.000 --> 00:00:02.000 line:0\n<v Tom>Hi</v>\n"
}

test "a position code is found wherever it stands, and is no part of a word" {
  (text, code, words) = each(
    (`<font size="20">{\an8}Up here.</font>`, `{\an8}`, `<font size="20">Up here.</font>`),
    (`{\an7}{\pos(10,20)}Up here.`, `{\an7}{\pos(10,20)}`, "Up here."),
    (`Up here.{\an7\pos(10,20)}`, `{\an7\pos(10,20)}`, "Up here."),
    (`Not {\i1}up{\i0} {\an8`, "", `Not <i>up</i> {\an8`),
    (`{\an8}{\i1\fs20}Up {\fs9}here.`, `{\an8}{\fs20}`, `<i>Up {\fs9}here.</i>`),
  )
  it = read("00:01,000 --> 00:02,000\n{text}", :pal).subtitles[0]
  expect (it.position.code[..], markup.write(it.lines)[..]) == (code, words)
}

test "times move to their nearest frames, and subtitles are put in order" {
  file = read("00:00:05,019 --> 00:00:06,020\nLater\n\n00:00:01:05 --> 00:00:01:05\nSooner", :pal)
  expect file.subtitles.map(it => (it.shown(), it.span.start, it.span.end))
    == [("Sooner", 30, 31), ("Later", 125, 151)]
  expect file.subtitles.all(it => it.spoken == it.span)
}

test "a byte order mark, Windows line ends and lost blank lines do no harm" {
  text =
    "\u{feff}1\r\n00:00:01,000 --> 00:00:02,000\r\nOne\r\n2\r\n00:00:03,000 --> 00:00:04,000\r\nTwo"
  expect read(text, :pal).subtitles.map(it => it.shown()) == ["One", "Two"]
}

test "a subtitle with no words is left out" {
  expect read("1\n00:00:01,000 --> 00:00:02,000\n\n", :pal).subtitles.is_empty()
}

test "what can't be read is refused, with its line" {
  good = "1\n00:00:01,000 --> 00:00:02,000\nOne\n\n"
  expect read(good + "stray\n00:03,000 --> 00:04,000\nTwo", :pal) fails Unreadable {
    line_number: 5,
    ..,
  }

  expect read("WEBVTT\n\n{good}NOTED, sir.", :pal) fails Unreadable { line_number: 7, .. }
  expect read(good + "a stray line", :pal) fails Unreadable { line_number: 5, .. }
  expect read(good + "stray\n2\n00:03,000 --> 00:04,000\nTwo", :pal) fails Unreadable {
    line_number: 5,
    ..,
  }

  expect read(good + "2\n00:00:03,000 -> 00:00:04,000\nTwo", :pal) fails Unreadable {
    line_number: 5,
    ..,
  }

  expect read(good + "2\n00:00:03:27 --> 00:00:04:00\nTwo", :pal) fails Unreadable {
    line_number: 6,
    reason: "“00:00:03:27” isn't a time at 25 fps.",
  }

  expect read(good + "2\n00:00:05,000 --> 00:00:04,000\nTwo", :pal) fails Unreadable {
    line_number: 6,
    reason: "This subtitle ends before it starts.",
  }
}

test "any text is either read or refused" (text: Text, rate: Rate) {
  _ = read("00:01,000 --> 00:02,000\n{text}", rate) catch _ { return }
}

table LastLine | source: Str            | is_number: Bool {
  word         | "rain"                 | false
  price        | "3.50"                 | false
  year         | "1984"                 | true
  zero         | "0"                    | true
  minus        | "-5"                   | true
  plus         | "+8"                   | true
  huge         | "99999999999999999999" | true
}

data Cue { is_numbered: Bool, follows_blank: Bool, last_line: LastLine }

test "whichever blank lines and numbers are missing, every line is kept or the doubtful one is refused" (
  cues: List<Cue>,
  is_webvtt: Bool,
) {
  var lines: List<Text> = if is_webvtt { ["WEBVTT", ""] } else { [] }, doubtful = List<Int>()
  drawn = cues.first_items(4)
  for index, cue in drawn {
    if cue.follows_blank { lines.push("") }
    if cue.is_numbered { lines.push("{index + 7}") }
    if index > 0 and not cue.follows_blank {
      last = drawn[index - 1]
      is_doubtful = if cue.is_numbered { not last.is_numbered } else { last.last_line.is_number }
      if is_doubtful { doubtful.push(lines.size) }
    }

    lines.extend(["00:0{index}.000 --> 00:0{index}.500", "It was", Text(cue.last_line.source)])
  }

  file = read(lines.join("\n"), :pal) catch problem {
    expect doubtful.first() == problem.line_number and problem.reason.contains("blank line")
    return
  }

  expect doubtful.is_empty()
  expect file.subtitles.map(it => it.shown()) == drawn.map(it => "It was {it.last_line.source}")
}

table AfterTimes | source: Str              | is_setting: Bool {
  line           | "line:-1"                | true
  position       | "position:10%,line-left" | true
  box            | "X1:040"                 | true
  word           | "Hello."                 | false
  label          | "TOM:"                   | false
  clock          | "10:30"                  | false
  year           | "1984"                   | false
}

test "what follows the times is kept if it's all settings, and is otherwise refused" (
  pieces: List<AfterTimes>,
) {
  settings = pieces.map(it => Text(it.source)).join(" ")
  file = read("00:01.000 --> 00:02.000 {settings}\nGo.", :pal) catch problem {
    expect problem.line_number == 1 and not pieces.all(it => it.is_setting)
    return
  }

  expect pieces.all(it => it.is_setting) and file.subtitles[0].position.settings == settings
}
