// Rounds shifts that are given in minutes after some hour.
fn Rounding.of(self, times: [(Int, Int)]) -> Text {
  shifts = times.map(((start, end)) => Shift {
    clock_in: Punch { at: start, past_hour: start % 60 },
    clock_out: Punch { at: end, past_hour: end % 60 },
    position: 0,
  })

  @spans(shifts).map(span => "{span.start}-{span.end}").join(" ")
}

expect exact.of([(7, 53)]) == "7-53"
expect Rounding { minutes: 15 }.of([(7, 53), (68, 112)]) == "0-60 75-105"
expect Rounding { minutes: 6 }.of([(3, 57)]) == "6-60"

test "a clock that favors the employer can swallow a short shift" {
  stingy = Rounding { minutes: 15, clock_in: :up, clock_out: :down }
  expect stingy.of([(1, 59), (61, 74), (90, 120)]) == "15-45 75-75 90-120"
}

test "a clock that favors the worker doesn't pay a change of job twice" {
  generous = Rounding { minutes: 15, clock_in: :down, clock_out: :up }
  expect generous.of([(1, 37), (37, 40), (40, 61)]) == "0-45 45-45 45-75"
}

test "rounding goes by the local clock" {
  expect Punch { at: 1000, past_hour: 44 }.rounded(30, :nearest) == 986
}
