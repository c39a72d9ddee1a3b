// These tests run the real main with a payroll file, on a simulated machine.
import server/scenarios { CommandResult }
import ./pricing { Price, Priced, Pricing }
import ./samples { Files, Rules }

// Returns a row of punches for each of these days of January 2027.
fn shifts(name: Str, days: [Int], start: Str = "08:00", end: Str = "16:00") -> Text {
  days.map(day => "{name},cook,2027-01-{day} {start},2027-01-{day} {end}\n").join("")
}

const first_week = [4, 5, 6, 7, 8]

test "each kind of line is shown, in order of name" with scenarios {
  rows = shifts("Ann", first_week, end: "17:00")
    + shifts("Bo", first_week)
    + shifts("Cy", [4, 11])
    + shifts("Dee", first_week)
    + "Dee,cook,2027-01-12 08:00,\nEd,cook,2027-01-05 08:00,\nEd,cook,,2027-01-13 16:00\n"
  files = Files {
    rules: Rules { pay_period: "biweekly" },
    punches: rows,
    payroll: """
      Flo,2027-01-16,500.00
      Ed,2027-01-16,1900.00
      Dee,2027-01-16,700.00
      Cy,2027-01-16,320.00
      Bo,2027-01-16,810.00
      Ann,2027-01-16,900.00
      """,
  }

  result = files.run()
  expect result.exit_code == 1
  expect result.stdout.starts_with("""
    PAYROLL, 2027-01-03 to 2027-01-16
      Ann: paid 900.00, due 950.00, short 50.00, as if overtime paid no premium
      Bo: paid 810.00, due 800.00, over 10.00
      Dee: paid 700.00, short at least 100.00, with 1 held week
      Ed: paid 1,900.00, unchecked, with 2 held weeks
      Flo: paid 500.00, unchecked, with no punches or bonuses
      Agreed: 1 of 6. Short 150.00, over 10.00.

    5 people: 5 weeks priced, 3 held for review.

    """)
}

test "a difference beyond the tolerance is shown whole" with scenarios {
  rows =
    ["Ann", "Bo", "Cy", "Dee"].map(name => shifts(name, [4])).join("") + shifts("Ed", [4], "07:54")
  files = Files {
    rules: Rules { payroll_tolerance: "0.02" },
    punches: rows,
    payroll: """
      Ann,2027-01-09,159.98
      Bo,2027-01-09,159.97
      Cy,2027-01-09,160.02
      Dee,2027-01-09,160.03
      Ed,2027-01-09,161.98
      """,
  }

  result = files.run()
  expect result.exit_code == 1
  expect result.stdout.starts_with("""
    PAYROLL, 2027-01-03 to 2027-01-09
      Bo: paid 159.97, due 160.00, short 0.03
      Dee: paid 160.03, due 160.00, over 0.03
      Ed: paid 161.98, due 160.00, over 1.98, as if from actual punches
      Agreed: 2 of 5. Short 0.03, over 2.01.

    """)
}

test "with a held week, only a shortfall beyond the tolerance is shown" with scenarios {
  rows =
    ["Ann", "Bo", "Cy"].map(name => shifts(name, [4]) + "{name},cook,2027-01-12 08:00,\n").join("")
  files = Files {
    rules: Rules { pay_period: "biweekly", payroll_tolerance: "1" },
    punches: rows + "Dee,cook,2027-01-12 08:00,",
    payroll: """
      Ann,2027-01-16,158.99
      Bo,2027-01-16,159
      Cy,2027-01-16,160
      Dee,2027-01-16,-5
      Ed,2027-01-16,0.01
      """,
  }

  result = files.run()
  expect result.stdout.starts_with("""
    PAYROLL, 2027-01-03 to 2027-01-16
      Ann: paid 158.99, short at least 1.01, with 1 held week
      Bo: paid 159.00, unchecked, with 1 held week
      Cy: paid 160.00, unchecked, with 1 held week
      Dee: paid -5.00, short at least 5.00, with 1 held week
      Ed: paid 0.01, unchecked, with no punches or bonuses
      Agreed: 0 of 5. Short 6.01, over 0.00.

    """)
}

test "rows are added up by person and period, and no overpayment hides a shortfall" with scenarios {
  files = Files {
    rules: Rules { pay_period: "semimonthly" },
    rates: "Ann Lee,cook,20,\nBo,cook,20,\nCy,cook,20,",
    punches: shifts("Ann Lee", [4, 11]) + shifts("Bo", [5, 19]),
    payroll: """
      ANN  LEE,2027-01-31,200
      ann lee,2027-01-15,120.00
      Bo,2027-01-15,200.00
      Bo,2027-01-15,-40.00
      Cy,2027-01-15,0.00
      al,2027-01-31,30.00
      AL,2027-01-15,-25.50
      Zed,2027-01-31,75.00
      Zed,2027-01-31,-75.00
      """,
  }

  result = files.run()
  expect result.exit_code == 1
  expect result.stdout.starts_with("""
    PAYROLL, 2027-01-01 to 2027-01-15
      al: paid -25.50, unchecked, with no punches or bonuses
      Ann Lee: paid 120.00, due 160.00, short 40.00
      Agreed: 1 of 3. Short 40.00, over 0.00.

    PAYROLL, 2027-01-16 to 2027-01-31
      al: paid 30.00, unchecked, with no punches or bonuses
      Ann Lee: paid 200.00, due 160.00, over 40.00
      Bo: paid 0.00, due 160.00, short 160.00
      Agreed: 0 of 3. Short 160.00, over 40.00.

    2 people: 4 weeks priced, 0 held for review.

    """)
}

test "a week in a missing punch's reach counts as held, though it isn't listed" with scenarios {
  rows = "Ann,cook,2027-01-16 22:00,\n"
    + shifts("Ann", [25])
    + shifts("Bo", [4, 18], "07:54")
    + "Cy,cook,2027-01-16 22:00,\n"
  files = Files {
    rules: Rules { pay_period: "biweekly", persistent_periods: 2 },
    punches: rows,
    payroll: "Ann,2027-01-30,160.00\nBo,2027-01-30,160.00",
  }

  result = files.run()
  expect result.exit_code == 1
  expect result.stdout.starts_with("""
    PAYROLL, 2027-01-17 to 2027-01-30
      Ann: paid 160.00, unchecked, with 1 held week
      Cy: paid 0.00, unchecked, with 1 held week
      Agreed: 1 of 3. Short 0.00, over 0.00.

    3 people: 3 weeks priced, 2 held for review.
    Gross pay is 480.00 from rounded punches, and 484.00 from actual ones.

    PERSISTENT ROUNDING LOSSES
      Bo: Lost in 2 of 2 pay periods, 2 in a row. Rounding took 4.00.

    HELD FOR REVIEW
      Ann, week of 2027-01-10
        line 2, 2027-01-16 22:00: no clock-out
      Cy, week of 2027-01-10
        line 6, 2027-01-16 22:00: no clock-out

    """)

  // The held weeks are in another period, so they aren't itemized.
  expect result.stdout.lines()
      .filter(line => line.contains("week of") and not line.starts_with(" "))
    == ["Ann, week of 2027-01-24", "Bo, week of 2027-01-17"]
}

test "a week counts once, however many punches reach it from either side" with scenarios {
  rows = "Ann,cook,2027-01-09 21:00,\nAnn,cook,2027-01-09 22:00,\n"
    + "Ann,cook,,2027-01-17 06:00\nBo,cook,,2027-01-17 06:00"
  files = Files { punches: rows, payroll: "Ann,2027-01-16,0" }
  expect files.run().stdout.starts_with("""
    PAYROLL, 2027-01-10 to 2027-01-16
      Ann: paid 0.00, unchecked, with 1 held week
      Bo: paid 0.00, unchecked, with 1 held week

    """)
}

test "a line ends with the first explanation that fits, if any does" with scenarios {
  names = ["Ann", "Bo", "Cy", "Dee", "Ed"]
  rows = names.map(name => shifts(name, first_week, "07:54", "17:00")).join("")
  earned = names.map(name => "{name},2027-01-08,90.00,earned\n").join("")

  // Ed's pay would need two explanations at once, and Flo's fits both of the last two.
  files = Files {
    punches: rows + shifts("Flo", first_week, end: "17:00"),
    bonuses: "{earned}Flo,2027-01-08,50.00,discretionary",
    payroll: """
      Ann,2027-01-09,1060.44
      Bo,2027-01-09,1040.00
      Cy,2027-01-09,950.00
      Dee,2027-01-09,990.00
      Ed,2027-01-09,900.00
      Flo,2027-01-09,950.00
      """,
  }

  result = files.run()
  expect result.exit_code == 1
  expect result.stdout.starts_with("""
    PAYROLL, 2027-01-03 to 2027-01-09
      Ann: paid 1,060.44, due 1,045.00, over 15.44, as if from actual punches
      Bo: paid 1,040.00, due 1,045.00, short 5.00, as if bonuses raised no overtime
      Cy: paid 950.00, due 1,045.00, short 95.00, as if there were no bonuses
      Dee: paid 990.00, due 1,045.00, short 55.00, as if overtime paid no premium
      Ed: paid 900.00, due 1,045.00, short 145.00
      Flo: paid 950.00, due 1,000.00, short 50.00, as if there were no bonuses
      Agreed: 0 of 6. Short 350.00, over 15.44.

    """)
}

test "an explanation prices each week to the cent, and takes double time's premium too"
    with scenarios {
  // Each week is 13:15 at 20.02, which is 265.265 with no premium.
  rules = Rules { pay_period: "biweekly", overtime: `"daily_hours": 8, "double_time_hours": 12` }
  var files = Files {
    rules,
    rates: "Ann,cook,20.02,",
    punches: shifts("Ann", [4, 11], "06:00", "19:15"),
  }

  files.payroll = "Ann,2027-01-16,530.54"
  expect files.run().stdout.contains("as if overtime paid no premium")

  files.payroll = "Ann,2027-01-16,530.53"
  expect not files.run().stdout.contains("as if")
}

test "a line with a held week gets no explanation" with scenarios {
  files = Files {
    rules: Rules { pay_period: "biweekly" },
    punches: shifts("Ann", first_week, end: "17:00") + "Ann,cook,2027-01-12 08:00,",
    payroll: "Ann,2027-01-16,900",
  }

  expect files.run().stdout.contains("  Ann: paid 900.00, short at least 50.00, with 1 held week\n")
}

test "no report is printed if Python's answer for an explanation is wrong" with scenarios {
  files = Files { punches: shifts("Ann", [4]), payroll: "Ann,2027-01-09,150" }
  right = Priced { blended_rate: 20, prices: [Price { hourly: 20, amount: 160 }], gross: 160 }
  for answer in [right, right, Priced { ..right, gross: 150 }] {
    Pricing.price_week.answer_next(answer)
  }

  expect files.run() == CommandResult {
    exit_code: 3,
    stderr: "overtime-audit: Ann: Python's pay lines don't add up to its gross pay\n",
  }
}

test "only the checked periods are itemized, but the totals go by all the weeks" with scenarios {
  // This employer has no jobs.
  files = Files {
    rates_header: "employee,rate",
    rates: "Ann,20\nBo,20",
    punches_header: "employee,in,out",
    punches: """
      Ann,2027-01-04 08:00,2027-01-04 16:00
      Ann,2027-01-11 07:55,2027-01-11 16:00
      Bo,2027-01-05 08:00,2027-01-05 16:00
      """,
    payroll: "Ann,2027-01-16,160.00",
  }

  expect files.run() == CommandResult {
    stdout: """
      PAYROLL, 2027-01-10 to 2027-01-16
        Agreed: 1 of 1. Short 0.00, over 0.00.

      2 people: 3 weeks priced, 0 held for review.
      Gross pay is 480.00 from rounded punches, and 481.67 from actual ones.
      No rounding losses persist across pay periods.

      Ann, week of 2027-01-10
                      Rounded     Rate     Pay    Actual     Rate     Pay
        Regular          8:00  20.0000  160.00      8:05  20.0000  161.67
        Gross            8:00           160.00      8:05           161.67
        Blended rate           20.0000                    20.0000
        Rounding took 1.67.

      Ann, by pay period
                                  Rounded  Actual  Minutes lost  Pay lost
        2027-01-03 to 2027-01-09   160.00  160.00             0      0.00
        2027-01-10 to 2027-01-16   160.00  161.67             5      1.67
        Lost in 1 of 2 pay periods. Rounding took 1.67.

      Bo, by pay period
                                  Rounded  Actual  Minutes lost  Pay lost
        2027-01-03 to 2027-01-09   160.00  160.00             0      0.00
        Lost in 0 of 1 pay period. Rounding made no difference.

      """,
  }
}

test "a held week needs attention even if its period isn't checked" with scenarios {
  files = Files {
    punches: "Ann,cook,2027-01-04 08:00,\n" + shifts("Ann", [11]),
    payroll: "Ann,2027-01-16,160",
  }

  result = files.run()
  expect result.exit_code == 1 and result.stdout.contains("Agreed: 1 of 1.")
}

test "a period that covers nobody still has its block" with scenarios {
  result = Files { punches: shifts("Ann", [4]), payroll: "Ann,2027-01-16,0" }.run()
  expect result.exit_code == 0
  expect result.stdout.starts_with(
    "PAYROLL, 2027-01-10 to 2027-01-16\n  Agreed: 0 of 0. Short 0.00, over 0.00.\n\n1 person"
  )
}

test "a stranger's name can't put control characters in the report" with scenarios {
  result = Files { payroll: "\"E\u{1b}[2J\nve\",2027-01-09,5" }.run()
  expect result.exit_code == 1 and not result.stdout.has(0x1b)
}

test "a bad payroll file is refused by name" with scenarios {
  var files = Files {
    rules: Rules { pay_period: "biweekly" },
    punches: shifts("Ann", [4]),
    payroll: "Ann,2027-01-16,100.00\nAnn,2027-01-09,60.00",
  }

  expect files.run() == CommandResult {
    exit_code: 2,
    stderr: "overtime-audit: payroll: line 3: period_end 2027-01-09 isn't the last day of a pay "
      + "period\n",
  }

  files.payroll = ""
  expect files.run() == CommandResult {
    exit_code: 2,
    stderr: "overtime-audit: payroll: line 1: there are no rows below the header\n",
  }

  expect files.run("--payroll payroll").stderr.contains("--payroll was given twice")
}

test "a stranger's bonus is refused even if payroll pays them" with scenarios {
  files = Files {
    punches: shifts("Ann", [4]),
    bonuses: "Anne,2027-01-04,20,earned",
    payroll: "Anne,2027-01-09,20",
  }

  expect files.run() == CommandResult {
    exit_code: 2,
    stderr: "overtime-audit: bonuses: line 2: Anne has no rates and no punches\n",
  }
}
