type Minutes = Int where 6 <= it <= 180

table Origin | hour: Int {
  zero       | 0
  one        | 1
  ten        | 10
}

// A cut in each minute of a programme.
fn cut_list(minutes: Int, origin: Origin) -> Text {
  List
    .filled_by(minutes, at => "{(origin.hour + at / 60).zero_pad(2)}:{(at % 60).zero_pad(2)}:05:00")
    .join("\n")
}

// The first and the last subtitle of a programme.
fn subtitles_for(minutes: Int, origin: Origin, rate: Rate) -> List<Subtitle> {
  times = cut_list(minutes, origin).lines().map(line => Text(line))
  file = [times[0], times[minutes - 1]].map(time => "{time} --> {time}\nHello.").join("\n\n")
  subtitle_file.read(file, rate).subtitles
}

test "cuts are doubted just when they count from another hour, and are then put right" (
  minutes: Minutes,
  subtitles_from: Origin,
  cuts_from: Origin,
  has_leader: Bool,
  rate: Rate,
) {
  leader = if has_leader and cuts_from != :zero { "{cuts_from.hour - 1}:59:50:00\n" } else { "" }
  subtitles = subtitles_for(minutes, subtitles_from, rate)
  remark = read_cuts(leader + cut_list(minutes, cuts_from), rate, subtitles).remark
  if cuts_from == subtitles_from {
    expect remark is :understood(_)
  } else {
    expect remark is :doubtful(_, some(remedy))
      and remedy.text.lines().last_items(minutes) == cut_list(minutes, subtitles_from).lines()
  }
}

test "subtitles for the first part of a programme don't cast doubt on its cuts" (
  part: Minutes,
  rest: Minutes,
  origin: Origin,
) {
  subtitles = subtitles_for(part, origin, :pal)
  expect read_cuts(cut_list(part + rest, origin), :pal, subtitles).remark is :understood(_)
}
