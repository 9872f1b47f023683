import ../rules/fixtures { script }

test "tags around the whole subtitle are hidden, and survive a rewording" {
  episode = script([(0, 50, "<v Mara><i>Come in, <b>please</b>,\ncome in.")])
  expect editable(episode[0]) == "Come in, <b>please</b>,\ncome in."
  lines = reworded(episode, 0, "Come in.")
  expect markup.write(lines) == "<v Mara><i>Come in.</i></v>"
  expect lines[0].words[0].speaker == :named("Mara")
}

test "a lone speaker stays the same, and a second one is somebody new" {
  episode = script([(0, 50, "If you see him,"), (52, 90, "tell me."), (92, 130, "Why?")])
  speaker = episode[1].speakers()[0]
  expect reworded(episode, 0, "If he comes,")[0].words[0].speaker == speaker

  expect reworded(episode, 1, "- Never.")[0].words[0].speaker != speaker

  second = reworded(episode, 1, "- Tell me.\n- No.")[1].words[0].speaker
  expect episode.all(it => not it.speakers().has(second))
}

test "what's left of a dialogue isn't put down to either speaker" {
  episode = script([(0, 50, "MARA: Who?\nTOM: Me.")])
  expect reworded(episode, 0, "Me.")[0].words[0].speaker is :unnamed(_)
}

test "wording that couldn't be written to a file is refused" {
  episode = script([(0, 50, "Hello.")])
  expect reworded(episode, 0, " \n<i></i>") fails Refusal.no_words
  expect reworded(episode, 0, "Go --> there") fails Refusal.has_arrow
  expect markup.write(reworded(episode, 0, "One\n\nTwo")) == "One\nTwo"
}

table Typed  | source: Str | is_plain: Bool {
  word       | "sea"       | true
  space      | " "         | true
  line_break | "\n"        | true
  italic     | "<i>"       | true
  end_italic | "</i>"      | true
  slant      | `{\i1}`     | true
  end_slant  | `{\i0}`     | true
  dashes     | "--"        | false
  angle      | ">"         | false
  raise      | `{\an8}`    | false
  size       | `{\fs20}`   | false
}

test "a rewording is either refused, or is delivered as just what the page measured" (
  keys: List<Typed>,
) {
  var episode = script([(0, 50, "Hello.")])
  text = keys.map(it => Text(it.source)).join("") + "Go."
  episode[0].lines = reworded(episode, 0, text) catch _ {
    expect not keys.all(it => it.is_plain)
    return
  }

  delivered = subtitle_file.read(subtitle_file.write(episode, :subrip, :pal), :pal).subtitles
  expect delivered.map(it => (it.shown("\n"), copy it.position))
    == [(episode[0].shown("\n"), copy episode[0].position)]
}
