import server/scenarios { CommandResult }
import ./samples { Files, Rules }

test "wages are itemized side by side" with scenarios {
  rows = "Ann,cook,2027-01-04 07:54,2027-01-04 12:00\nAnn,host,2027-01-04 12:00,2027-01-04 16:00"
  files = Files {
    rules: Rules { overtime: `"daily_hours": 8` },
    punches: rows,
    bonuses: "Ann,2027-01-04,20,earned",
  }

  // The actual blended rate is (82 + 60 + 20) / 8.1, so overtime as a host pays 15 + 10.
  expect files.run() == CommandResult {
    stdout: """
      1 person: 1 week priced, 0 held for review.
      Gross pay is 160.00 from rounded punches, and 163.00 from actual ones.
      No rounding losses persist across pay periods.

      Ann, week of 2027-01-03
                              Rounded     Rate     Pay    Actual     Rate     Pay
        Regular, cook            4:00  20.0000   80.00      4:06  20.0000   82.00
        Regular, host            4:00  15.0000   60.00      3:54  15.0000   58.50
        Daily overtime, host        -        -       -      0:06  25.0000    2.50
        Bonus, earned                            20.00                      20.00
        Gross                    8:00           160.00      8:06           163.00
        Blended rate                   20.0000                    20.0000
        Rounding took 3.00.

      Ann, by pay period
                                  Rounded  Actual  Minutes lost  Pay lost
        2027-01-03 to 2027-01-09   160.00  163.00             6      3.00
        Lost in 1 of 1 pay period. Rounding took 3.00.

      """,
  }
}

test "a job has a line for each rate in the week of a raise" with scenarios {
  rows = "Ann,cook,2027-01-04 08:00,2027-01-04 09:00\nAnn,cook,2027-01-06 07:57,2027-01-06 10:00"
  files = Files { rates: "Ann,cook,20,\nAnn,cook,22,2027-01-06", punches: rows }
  expect files.run().stdout.contains("""
    Ann, week of 2027-01-03
                     Rounded     Rate    Pay    Actual     Rate    Pay
      Regular, cook     1:00  20.0000  20.00      1:00  20.0000  20.00
      Regular, cook     2:00  22.0000  44.00      2:03  22.0000  45.10
      Gross             3:00           64.00      3:03           65.10

    """)
}

test "a name can't put control characters in the report" with scenarios {
  files = Files { punches: "\"E\u{1b}[2J\nve\",\u{1b}x,2027-01-04 08:00,2027-01-04 09:00" }
  result = files.run()
  expect result.exit_code == 1 and not result.stdout.has(0x1b)
}
