import ../rules/fixtures { script }

test "tags around the whole subtitle are hidden, and survive a rewording" {
  episode = script([(0, 50, "<v Mara><i>Come in, <b>please</b>,\ncome in.")])
  expect editable(episode[0]) == "Come in, <b>please</b>,\ncome in."
  lines = reworded(episode, 0, "Come in.")
  expect markup.write(lines) == "<v Mara><i>Come in.</i></v>"
  expect lines[0].words[0].speaker == :named("Mara")
}

test "a lone speaker stays the same, and a second one is somebody new" {
  episode = script([(0, 50, "If you see him,"), (52, 90, "tell me."), (92, 130, "Why?")])
  speaker = episode[1].speakers()[0]
  expect reworded(episode, 0, "If he comes,")[0].words[0].speaker == speaker

  expect reworded(episode, 1, "- Never.")[0].words[0].speaker != speaker

  second = reworded(episode, 1, "- Tell me.\n- No.")[1].words[0].speaker
  expect episode.all(it => not it.speakers().has(second))
}

test "what's left of a dialogue isn't put down to either speaker" {
  episode = script([(0, 50, "MARA: Who?\nTOM: Me.")])
  expect reworded(episode, 0, "Me.")[0].words[0].speaker is :unnamed(_)
}

test "wording that couldn't be written to a file is refused" {
  episode = script([(0, 50, "Hello.")])
  expect reworded(episode, 0, " \n<i></i>") fails Refusal.no_words
  expect reworded(episode, 0, "Go --> there") fails Refusal.has_arrow
  expect markup.write(reworded(episode, 0, "One\n\nTwo")) == "One\nTwo"
}
