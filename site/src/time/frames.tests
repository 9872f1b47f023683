test "a time goes to its nearest frame" {
  expect Rate.pal.nearest_frame(1019) == 25
  expect Rate.pal.nearest_frame(1020) == 26
  expect Rate.ntsc_film.nearest_frame(3_603_600) == 86_400
  expect Rate.ntsc.nearest_frame(1001) == 30
}

test "a frame is written as its nearest millisecond" {
  expect Rate.film.milliseconds(1) == 42
  expect Rate.film.milliseconds(2) == 83
  expect Rate.ntsc_film.milliseconds(24) == 1001
}

test "a span that only touches a cut or another span is clear of it" {
  span = Span { start: 10, end: 20 }
  expect [10, 11, 19, 20].map(cut => span.crosses(cut)) == [false, true, true, false]
  expect span.overlaps(Span { start: 19, end: 30 })
  expect not span.overlaps(Span { start: 20, end: 30 })
}
