import server/scenarios { CommandResult }
import ./audit
import ./samples { Files, Rules, ann }

test "whether a bonus's week has work goes by actual minutes, and not rounded ones" {
  // The first shift rounds to nothing, and only rounding takes the second into the next week.
  rules = Rules { day_start: "06:10" }.policy()
  person = ann(
    ["cook,04 08:01,04 08:07", "cook,17 05:00,17 06:09"],
    "Ann,2027-01-04,5,earned\nAnn,2027-01-17,5,earned",
  )

  expect in_bonuses(person, audit.audit(person, rules), rules.calendar)
    == [DoubtfulRow { line: 3, doubt: :raises_no_overtime }]
}

test "a misspelled raise is pointed out, and changes no pay" with scenarios {
  var files = Files { punches: "Ann,cook,2027-01-04 08:00,2027-01-04 09:00" }
  without = files.run()
  expect without.exit_code == 0

  // The week is Ann's alone, but counts for Anne's rate too.
  raise = "{each("Ann,cok", "Anne,cook", "Ann,")},22,{each("2027-01-03", "2027-01-09")}"
  files.rates = "Ann,cook,20,\n{raise}"
  section = "\nWORTH A LOOK\n  rates line 3: no punch has this name and job\n"
  expect files.run() == CommandResult {
    exit_code: 1,
    stdout: without.stdout.replace("\nAnn, week of", "{section}\nAnn, week of"),
  }
}

test "a rate isn't in doubt if it has no date, begins in no listed week, or has a punch"
    with scenarios {
  files = Files {
    rules: Rules { overtime: `"daily_hours": 8` },
    rates: """
      Ann,line cook,20,
      Ann,host,18,
      ANN,Line  Cook,22,2027-01-08
      Bo,cook,21,2027-01-02
      Bo,cook,23,2027-01-10
      """,
    punches: "Ann,line cook,2027-01-04 08:00,2027-01-04 18:00",
  }

  result = files.run()
  expect result.exit_code == 0 and not result.stdout.contains("WORTH A LOOK")
}

test "doubtful rates and then bonuses follow the held weeks, and every bonus is paid"
    with scenarios {
  files = Files {
    rules: Rules { overtime: `"daily_hours": 8, "double_time_hours": 12, "multiplier": 2` },
    rates: """
      Ann,cook,20,
      Ann,cok,22,2027-01-03
      Anne,cook,22,2027-01-16
      Bo,cook,20,2027-01-04
      Ann,,22,2027-01-05
      """,
    punches: "Ann,cook,2027-01-04 06:00,2027-01-04 20:00\nBo,cook,2027-01-05 08:00,",
    bonuses: """
      Ann,2027-01-15,100,earned
      ANN,2027-01-15,100.00,earned
      Bo,2027-01-05,50,earned
      Ann,2027-01-15,100,earned
      """,
  }

  expect files.run().stdout.starts_with("""
    2 people: 2 weeks priced, 1 held for review.
    Gross pay is 700.00 from rounded punches, and 700.00 from actual ones.
    No rounding losses persist across pay periods.

    HELD FOR REVIEW
      Bo, week of 2027-01-03
        line 3, 2027-01-05 08:00: no clock-out

    WORTH A LOOK
      rates line 3: no punch has this name and job
      rates line 4: no punch has this name and job
      rates line 6: no punch has this name and job
      bonuses line 2: earned in a week with no work, so it raises no overtime
      bonuses line 3: repeats line 2
      bonuses line 5: repeats line 2

    Ann, week of 2027-01-03
    """)
}

test "a doubtful bonus alone needs attention, and no other does" with scenarios {
  var files = Files {
    rules: Rules { overtime: `"daily_hours": 8` },
    punches: "Ann,cook,2027-01-04 08:00,2027-01-04 18:00",
  }

  bonuses = "Ann,2027-01-05,50,earned\n"
    + "Ann,2027-01-05,50,discretionary\nAnn,2027-01-15,50,discretionary\n"
  files.bonuses = bonuses
  result = files.run()
  expect result.exit_code == 0 and not result.stdout.contains("WORTH A LOOK")

  files.bonuses = bonuses + each("Ann,2027-01-15,50,earned", "Ann,2027-01-05,50,earned")
  expect files.run().exit_code == 1
}
