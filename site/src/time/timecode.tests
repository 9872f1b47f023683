test "timecodes, clock times and seconds are all read" {
  expect read("00:01:02:12", :pal) == 1562
  expect read("00:01:02,480", :pal) == 1562
  expect read("01:02.48", :pal) == 1562
  expect read("62.480000", :pal) == 1562
  expect read("62", :pal) == 1550
  expect read("10:00:00:00", :pal) == 900_000
}

test "a time that can't exist is refused" {
  text = each(
    "",
    "soon",
    "-1",
    "1.",
    "1.2x",
    "00:60:00,000",
    "00:00:01:25",
    "1:2:3:4:5",
    "1;2",
    "100:00:00",
    "99999999999999999999",
  )
  expect read(text, :pal) is none
}

test "drop-frame timecode skips two numbers a minute, except every tenth minute" {
  expect write(1799, :ntsc_drop) == "00:00:59;29"
  expect write(1800, :ntsc_drop) == "00:01:00;02"
  expect write(17_982, :ntsc_drop) == "00:10:00;00"
  expect write(107_892, :ntsc_drop) == "01:00:00;00"
  expect write(1800, :ntsc) == "00:01:00:00"
  expect read("00:01:00;01", :ntsc_drop) is none
}

test "every frame of the first eleven minutes has its own drop-frame timecode" {
  for frame in 0..20_000 { expect read(write(frame, :ntsc_drop), :ntsc_drop) == frame }
}

type FrameOfADay = Int where 0 <= it <= 24 * 3600 * 50

test "what's written reads back as the same frame" (frame: FrameOfADay, rate: Rate) {
  expect read(write(frame, rate), rate) == frame
  expect read(write_clock(frame, rate, ","), rate) == frame
}

// Other timecodes don't say what their rate is, so there the editor's choice has to be trusted.
test "a time that says how it's counted is read as that moment, or not at all" (
  frame: FrameOfADay,
  is_drop_frame: Bool,
  rate: Rate,
) {
  moment = frame / 2
  text = if is_drop_frame {
    write(moment, :ntsc_drop)
  } else {
    write_clock(moment, :ntsc_drop, ".")
  }

  found = read(text, rate) else {
    expect is_drop_frame and rate != :ntsc_drop
    return
  }

  // This is half a frame at the slowest rate.
  expect (rate.milliseconds(found) - Rate.ntsc_drop.milliseconds(moment)).abs() <= 21
}
