import ../rules/fixtures { one_second, script, two_seconds }
import ../text/markup

// The second subtitle starts on a cut, so any more time has to come from the third.
fn outlook_beside(next_ends: Int) -> Outlook {
  episode = script([(0, 50, "First."), (100, 144, "Second."), (146, next_ends, one_second)])
  forecast(episode, 1, markup.read(two_seconds), Rules { cuts: [100, 171] }).outlook
}

test "a repair is only promised if the neighbors can afford it" {
  expect outlook_beside(220) == :repairable
  expect outlook_beside(171) == :stuck
}

test "a lapsed waiver that would cover the new wording doesn't hide its repairs" {
  var episode = script([(100, 140, "{two_seconds} Go.")])
  episode[0].waiver = faults.Waiver {
    reason: "Agreed",
    findings: [faults.Finding { fault: :too_fast, excess: 10 }],
  }

  expect forecast(episode, 0, markup.read(two_seconds), Rules {}).outlook == :repairable
}
