import server/scenarios { CommandResult }
import ./samples { Files, Rules }

// Rounds shifts that are given in minutes after some hour.
fn Rounding.of(self, times: [(Int, Int)]) -> Text {
  shifts = times.map(((start, end)) => Shift {
    clock_in: Punch { at: start, past_hour: start % 60 },
    clock_out: Punch { at: end, past_hour: end % 60 },
    position_index: 0,
  })

  @spans(shifts).map(span => "{span.start}-{span.end}").join(" ")
}

expect exact.of([(7, 53)]) == "7-53"
expect Rounding { minutes: 15 }.of([(7, 53), (68, 112)]) == "0-60 75-105"
expect Rounding { minutes: 6 }.of([(3, 57)]) == "6-60"

test "a clock that favors the employer can swallow a short shift" {
  stingy = Rounding { minutes: 15, clock_in: :up, clock_out: :down }
  expect stingy.of([(1, 59), (61, 74), (90, 120)]) == "15-45 75-75 90-120"
}

test "a clock that favors the worker doesn't pay a change of job twice" {
  generous = Rounding { minutes: 15, clock_in: :down, clock_out: :up }
  expect generous.of([(1, 37), (37, 40), (40, 61)]) == "0-45 45-45 45-75"
}

test "rounding goes by the local clock" {
  expect Punch { at: 1000, past_hour: 44 }.rounded(30, :nearest) == 986
}

test "a job whose minutes all round to the one before it is only in the actual pay" with scenarios {
  files = Files {
    rules: Rules { rounding: `"minutes": 15, "clock_in": "down", "clock_out": "up"` },
    rates: "Ann,cook,20,\nAnn,host,16,\nAnn,driver,24,",
    punches: """
      Ann,cook,2027-01-04 08:01,2027-01-04 12:07
      Ann,driver,2027-01-04 12:07,2027-01-04 12:10
      Ann,host,2027-01-04 12:10,2027-01-04 16:01
      """,
  }

  expect files.run() == CommandResult {
    stdout: """
      1 person: 1 week priced, 0 held for review.
      Gross pay is 149.00 from rounded punches, and 144.80 from actual ones.
      No rounding losses persist across pay periods.

      Ann, week of 2027-01-03
                         Rounded     Rate     Pay    Actual     Rate     Pay
        Regular, cook       4:15  20.0000   85.00      4:06  20.0000   82.00
        Regular, host       4:00  16.0000   64.00      3:51  16.0000   61.60
        Regular, driver        -        -       -      0:03  24.0000    1.20
        Gross               8:15           149.00      8:00           144.80
        Blended rate              18.0606                    18.1000
        Rounding added 4.20.

      Ann, by pay period
                                  Rounded  Actual  Minutes lost  Pay lost
        2027-01-03 to 2027-01-09   149.00  144.80           -15     -4.20
        Lost in 0 of 1 pay period. Rounding added 4.20.

      """,
  }
}
