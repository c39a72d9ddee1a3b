// These tests run the real main with --since, on a simulated machine.
import server/scenarios { CommandResult }
import ./samples { Files, Rules }

test "a closed week is only counted and in the table, and its hold needs no attention"
    with scenarios {
  rows = """
    Ann,cook,2027-01-04 08:00,
    Ann,cook,2027-01-16 08:00,2027-01-16 16:00
    Ann,cook,2027-01-17 08:00,2027-01-17 16:00
    """
  expect Files { punches: rows }.run("--since 2027-01-17") == CommandResult {
    stdout: """
      1 person: 1 week priced, 0 held for review.
      Gross pay is 160.00 from rounded punches, and 160.00 from actual ones.
      Closed before 2027-01-17: 1 week priced, 1 held.
      No rounding losses persist across pay periods.

      Ann, week of 2027-01-17
                       Rounded     Rate     Pay    Actual     Rate     Pay
        Regular, cook     8:00  20.0000  160.00      8:00  20.0000  160.00
        Gross             8:00           160.00      8:00           160.00
        Blended rate            20.0000                    20.0000
        Rounding made no difference.

      Ann, by pay period
                                  Rounded  Actual  Minutes lost  Pay lost
        2027-01-03 to 2027-01-09     0.00    0.00             0      0.00  without 1 held week
        2027-01-10 to 2027-01-16   160.00  160.00             0      0.00
        2027-01-17 to 2027-01-23   160.00  160.00             0      0.00
        Lost in 0 of 2 pay periods. Rounding made no difference.

      """,
  }
}

test "losses in closed periods count toward a highlight" with scenarios {
  rows = """
    Ann,cook,2027-01-04 07:54,2027-01-04 16:00
    Ann,cook,2027-01-11 07:54,2027-01-11 16:00
    Ann,cook,2027-01-18 07:54,2027-01-18 16:00
    """
  expect Files { punches: rows }.run("--since 2027-01-17") == CommandResult {
    exit_code: 1,
    stdout: """
      1 person: 1 week priced, 0 held for review.
      Gross pay is 160.00 from rounded punches, and 162.00 from actual ones.
      Closed before 2027-01-17: 2 weeks priced, 0 held.

      PERSISTENT ROUNDING LOSSES
        Ann: Lost in 3 of 3 pay periods, 3 in a row. Rounding took 6.00.

      Ann, week of 2027-01-17
                       Rounded     Rate     Pay    Actual     Rate     Pay
        Regular, cook     8:00  20.0000  160.00      8:06  20.0000  162.00
        Gross             8:00           160.00      8:06           162.00
        Blended rate            20.0000                    20.0000
        Rounding took 2.00.

      Ann, by pay period
                                  Rounded  Actual  Minutes lost  Pay lost
        2027-01-03 to 2027-01-09   160.00  162.00             6      2.00
        2027-01-10 to 2027-01-16   160.00  162.00             6      2.00
        2027-01-17 to 2027-01-23   160.00  162.00             6      2.00
        PERSISTENT: Lost in 3 of 3 pay periods, 3 in a row. Rounding took 6.00.

      """,
  }
}

test "a rate or a bonus in a closed week isn't worth a look" with scenarios {
  rows = """
    Ann,cook,2027-01-04 08:00,2027-01-04 16:00
    Ann,cook,2027-01-11 08:00,2027-01-11 16:00
    """
  files = Files {
    rates: """
      Ann,cook,20,
      Ann,cok,22,2027-01-05
      Ann,cok,23,2027-01-12
      """,
    punches: rows,
    bonuses: """
      Ann,2027-01-09,50,earned
      Ann,2027-01-09,50,earned
      Ann,2027-01-10,30,discretionary
      Ann,2027-01-10,30,discretionary
      """,
  }

  expect files.run("--since 2027-01-10") == CommandResult {
    exit_code: 1,
    stdout: """
      1 person: 1 week priced, 0 held for review.
      Gross pay is 220.00 from rounded punches, and 220.00 from actual ones.
      Closed before 2027-01-10: 1 week priced, 0 held.
      No rounding losses persist across pay periods.

      WORTH A LOOK
        rates line 4: no punch has this name and job
        bonuses line 5: repeats line 4

      Ann, week of 2027-01-10
                              Rounded     Rate     Pay    Actual     Rate     Pay
        Regular, cook            8:00  20.0000  160.00      8:00  20.0000  160.00
        Bonus, discretionary                     30.00                      30.00
        Bonus, discretionary                     30.00                      30.00
        Gross                    8:00           220.00      8:00           220.00
        Blended rate                   20.0000                    20.0000
        Rounding made no difference.

      Ann, by pay period
                                  Rounded  Actual  Minutes lost  Pay lost
        2027-01-03 to 2027-01-09   260.00  260.00             0      0.00
        2027-01-10 to 2027-01-16   220.00  220.00             0      0.00
        Lost in 0 of 2 pay periods. Rounding made no difference.

      """,
  }
}

test "a week that the date cuts is open, with all its overtime" with scenarios {
  rows = """
    Ann,cook,2027-01-30 08:00,2027-01-30 16:00
    Ann,cook,2027-01-31 08:00,2027-01-31 16:00
    Ann,cook,2027-02-01 08:00,2027-02-01 16:00
    Ann,cook,2027-02-02 08:00,2027-02-02 16:00
    Ann,cook,2027-02-03 08:00,2027-02-03 16:00
    Ann,cook,2027-02-04 08:00,2027-02-04 16:00
    Ann,cook,2027-02-05 08:00,2027-02-05 16:00
    """
  files = Files { rules: Rules { pay_period: "monthly" }, punches: rows }
  expect files.run("--since 2027-02-01") == CommandResult {
    stdout: """
      1 person: 1 week priced, 0 held for review.
      Gross pay is 1,040.00 from rounded punches, and 1,040.00 from actual ones.
      Closed before 2027-02-01: 1 week priced, 0 held.
      No rounding losses persist across pay periods.

      Ann, week of 2027-01-31
                               Rounded     Rate       Pay    Actual     Rate       Pay
        Regular, cook            40:00  20.0000    800.00     40:00  20.0000    800.00
        Weekly overtime, cook     8:00  30.0000    240.00      8:00  30.0000    240.00
        Gross                    48:00           1,040.00     48:00           1,040.00
        Blended rate                    20.0000                      20.0000
        Rounding made no difference.

      Ann, by pay period
                                   Rounded    Actual  Minutes lost  Pay lost
        2027-01-01 to 2027-01-31    160.00    160.00             0      0.00
        2027-02-01 to 2027-02-28  1,040.00  1,040.00             0      0.00
        Lost in 0 of 2 pay periods. Rounding made no difference.

      """,
  }
}

test "a doubtful row before the date needs attention just if its week is open" with scenarios {
  rows = "Ann,cook,2027-01-29 08:00,2027-01-29 16:00\nAnn,cook,2027-02-01 08:00,2027-02-01 16:00"
  (date, is_open) = each(("2027-01-30", false), ("2027-01-31", true))
  files = Files {
    rules: Rules { pay_period: "monthly" },
    rates: "Ann,cook,20,\nAnn,cok,22,{date}",
    punches: rows,
    bonuses: "Ann,{date},50,earned\n".repeat(2),
  }

  result = files.run("--since 2027-02-01")
  expect result.exit_code == if is_open { 1 } else { 0 }
  expect result.stdout.contains("rates line 3") == is_open
  expect result.stdout.contains("bonuses line 3") == is_open
}

test "a closed week's last night still pays for, or holds, the open week" with scenarios {
  rows = """
    Ann,cook,2027-01-09 22:00,2027-01-10 06:00
    Bo,cook,2027-01-09 22:00,
    Bo,cook,2027-01-11 08:00,2027-01-11 16:00
    """
  result = Files { punches: rows }.run("--since 2027-01-10")
  expect result.exit_code == 1
  expect result.stdout.starts_with("""
    2 people: 1 week priced, 1 held for review.
    Gross pay is 120.00 from rounded punches, and 120.00 from actual ones.
    Closed before 2027-01-10: 1 week priced, 1 held.
    No rounding losses persist across pay periods.

    HELD FOR REVIEW
      Bo, week of 2027-01-10
        line 3, 2027-01-09 22:00: no clock-out

    """)
}

test "an open week that a closed week's missing punch reaches is listed, with nothing of its own"
    with scenarios {
  files = Files { punches: "Ann,cook,2027-01-09 22:00," }
  expect files.run("--since 2027-01-10") == CommandResult {
    exit_code: 1,
    stdout: """
      1 person: 0 weeks priced, 1 held for review.
      Gross pay is 0.00 from rounded punches, and 0.00 from actual ones.
      Closed before 2027-01-10: 0 weeks priced, 1 held.
      No rounding losses persist across pay periods.

      HELD FOR REVIEW
        Ann, week of 2027-01-10
          line 2, 2027-01-09 22:00: no clock-out

      Ann, week of 2027-01-10
        HELD FOR REVIEW
        line 2, 2027-01-09 22:00: no clock-out

      Ann, by pay period
                                  Rounded  Actual  Minutes lost  Pay lost
        2027-01-03 to 2027-01-09     0.00    0.00             0      0.00  without 1 held week
        2027-01-10 to 2027-01-16     0.00    0.00             0      0.00  without 1 held week
        No priced work to compare.

      """,
  }
}

test "other weeks that are only within reach stay unlisted" with scenarios {
  // Bo's shift would have ended by midnight, and Cy's punch is in an open week.
  rows = "Ann,cook,2027-01-09 06:01,\nBo,cook,2027-01-09 06:00,\nCy,cook,2027-01-16 22:00,"
  result = Files { punches: rows, payroll: "Ann,2027-01-16,100.00" }.run("--since 2027-01-10")
  expect result.exit_code == 1
  expect result.stdout.starts_with("""
    PAYROLL, 2027-01-10 to 2027-01-16
      Ann: paid 100.00, unchecked, with 1 held week
      Cy: paid 0.00, unchecked, with 1 held week
      Agreed: 0 of 2. Short 0.00, over 0.00.

    2 people: 0 weeks priced, 2 held for review.
    Gross pay is 0.00 from rounded punches, and 0.00 from actual ones.
    Closed before 2027-01-10: 0 weeks priced, 2 held.
    No rounding losses persist across pay periods.

    HELD FOR REVIEW
      Ann, week of 2027-01-10
        line 2, 2027-01-09 06:01: no clock-out
      Cy, week of 2027-01-10
        line 4, 2027-01-16 22:00: no clock-out

    Ann, week of 2027-01-10

    """)

  expect Files { punches: rows }.run("--since 2027-01-17").stdout.starts_with("""
    1 person: 0 weeks priced, 1 held for review.
    Gross pay is 0.00 from rounded punches, and 0.00 from actual ones.
    Closed before 2027-01-17: 0 weeks priced, 3 held.

    """)
}

test "a week that's listed for a closed punch has all its reasons, and counts for a doubtful rate"
    with scenarios {
  files = Files {
    rates: "Ann,cook,20,\nAnn,cok,22,2027-01-12",
    punches: "Ann,cook,,2027-01-17 06:00\nAnn,cook,2027-01-09 22:00,",
  }

  expect files.run("--since 2027-01-10").stdout.contains("""
    HELD FOR REVIEW
      Ann, week of 2027-01-10
        line 3, 2027-01-09 22:00: no clock-out
        line 2, 2027-01-17 06:00: no clock-in
      Ann, week of 2027-01-17
        line 2, 2027-01-17 06:00: no clock-in

    WORTH A LOOK
      rates line 3: no punch has this name and job

    """)
}

test "a week is closed though its last workday runs on into the date" with scenarios {
  files = Files {
    rules: Rules { day_start: "06:00" },
    punches: "Ann,cook,2027-01-10 04:00,2027-01-10 07:00",
  }

  expect files.run("--since 2027-01-10").stdout.starts_with("""
    1 person: 1 week priced, 0 held for review.
    Gross pay is 20.00 from rounded punches, and 20.00 from actual ones.
    Closed before 2027-01-10: 1 week priced, 0 held.

    """)
}

test "a date before all the weeks only adds its line" with scenarios {
  files = Files { rules: Rules { pay_period: "monthly" }, punches: "Ann,cook,2027-01-04 08:00," }
  date = each("1973-01-01", "2027-01-01")
  line = "Closed before {date}: 0 weeks priced, 0 held.\n"
  expect files.run("--since {date}") == CommandResult {
    exit_code: 1,
    stdout: files.run().stdout.replace("actual ones.\n", "actual ones.\n{line}"),
  }
}

test "a date that doesn't start a pay period is refused" with scenarios {
  rows = "Ann,cook,2027-01-04 08:00,2027-01-04 16:00\nAnn,cook,2027-01-11 08:00,2027-01-11 16:00"
  files = Files {
    rules: Rules { pay_period: each("biweekly", "semimonthly", "monthly") },
    punches: rows,
  }

  expect files.run("--since 2027-01-10") == CommandResult {
    exit_code: 2,
    stderr: "overtime-audit: --since 2027-01-10 isn't the first day of a pay period\n",
  }
}

test "a bad date is refused before a bad row, and a bad row before a closed payroll period"
    with scenarios {
  files = Files { punches: "Ann,cook,soon,", payroll: "Ann,2027-01-09,160.00" }
  expect files.run("--since 2027-01-11").stderr.contains("isn't the first day of a pay period")
  expect files.run("--since 2027-01-10").stderr.contains("isn't a time")
}

test "anything but one date in the years 1973 to 9998 is refused" with scenarios {
  files = Files { rules: Rules { pay_period: "monthly" } }
  date = each("", "soon", "2027-13-01", "1972-12-01", "9999-01-01", "2027-01-01 --since 2027-02-01")
  result = files.run("--since {date}")
  expect result.exit_code == 2 and result.stdout == ""
  expect result.stderr.cut('\n').0.contains("--since")
}

test "someone who has left isn't counted and has no table, but their weeks are counted"
    with scenarios {
  rows = """
    Ann,cook,2027-01-04 08:00,2027-01-04 16:00
    Bo,cook,2027-01-05 08:00,2027-01-05 16:00
    Bo,cook,,2027-01-12 16:00
    Ann,cook,2027-01-18 08:00,2027-01-18 16:00
    Cy,cook,2027-01-26 08:00,
    """
  files = Files { rules: Rules { pay_period: "biweekly" }, punches: rows }
  expect files.run("--since 2027-01-17") == CommandResult {
    exit_code: 1,
    stdout: """
      2 people: 1 week priced, 1 held for review.
      Gross pay is 160.00 from rounded punches, and 160.00 from actual ones.
      Closed before 2027-01-17: 2 weeks priced, 1 held.
      No rounding losses persist across pay periods.

      HELD FOR REVIEW
        Cy, week of 2027-01-24
          line 6, 2027-01-26 08:00: no clock-out

      Ann, week of 2027-01-17
                       Rounded     Rate     Pay    Actual     Rate     Pay
        Regular, cook     8:00  20.0000  160.00      8:00  20.0000  160.00
        Gross             8:00           160.00      8:00           160.00
        Blended rate            20.0000                    20.0000
        Rounding made no difference.

      Ann, by pay period
                                  Rounded  Actual  Minutes lost  Pay lost
        2027-01-03 to 2027-01-16   160.00  160.00             0      0.00
        2027-01-17 to 2027-01-30   160.00  160.00             0      0.00
        Lost in 0 of 2 pay periods. Rounding made no difference.

      Cy, week of 2027-01-24
        HELD FOR REVIEW
        line 6, 2027-01-26 08:00: no clock-out

      Cy, by pay period
                                  Rounded  Actual  Minutes lost  Pay lost
        2027-01-17 to 2027-01-30     0.00    0.00             0      0.00  without 1 held week
        No priced work to compare.

      """,
  }
}

test "someone who has left is still highlighted for persistent losses" with scenarios {
  rows = ["04", "11", "18"].map(day => "Ann,cook,2027-01-{day} 07:54,2027-01-{day} 16:00")
  expect Files { punches: rows.join("\n") }.run("--since 2027-01-24") == CommandResult {
    exit_code: 1,
    stdout: """
      0 people: 0 weeks priced, 0 held for review.
      Gross pay is 0.00 from rounded punches, and 0.00 from actual ones.
      Closed before 2027-01-24: 3 weeks priced, 0 held.

      PERSISTENT ROUNDING LOSSES
        Ann: Lost in 3 of 3 pay periods, 3 in a row. Rounding took 6.00.

      """,
  }
}

test "a date after all the weeks leaves only their counts, with commas" with scenarios {
  rows = List.filled_by(1000, person => "P{person},cook,2027-01-04 08:00,")
  files = Files { rules: Rules { pay_period: "monthly" }, punches: rows.join("\n") }
  expect files.run("--since 9998-12-01") == CommandResult {
    stdout: """
      0 people: 0 weeks priced, 0 held for review.
      Gross pay is 0.00 from rounded punches, and 0.00 from actual ones.
      Closed before 9998-12-01: 0 weeks priced, 1,000 held.
      No rounding losses persist across pay periods.

      """,
  }
}

test "with a payroll file, all open weeks are counted, and the checked ones itemized"
    with scenarios {
  rows = """
    Ann,cook,2027-01-04 08:00,
    Ann,cook,2027-01-11 08:00,2027-01-11 16:00
    Ann,cook,2027-01-18 08:00,2027-01-18 16:00
    """
  files = Files { punches: rows, payroll: "Ann,2027-01-23,170.00" }
  expect files.run("--since 2027-01-10") == CommandResult {
    exit_code: 1,
    stdout: """
      PAYROLL, 2027-01-17 to 2027-01-23
        Ann: paid 170.00, due 160.00, over 10.00
        Agreed: 0 of 1. Short 0.00, over 10.00.

      1 person: 2 weeks priced, 0 held for review.
      Gross pay is 320.00 from rounded punches, and 320.00 from actual ones.
      Closed before 2027-01-10: 0 weeks priced, 1 held.
      No rounding losses persist across pay periods.

      Ann, week of 2027-01-17
                       Rounded     Rate     Pay    Actual     Rate     Pay
        Regular, cook     8:00  20.0000  160.00      8:00  20.0000  160.00
        Gross             8:00           160.00      8:00           160.00
        Blended rate            20.0000                    20.0000
        Rounding made no difference.

      Ann, by pay period
                                  Rounded  Actual  Minutes lost  Pay lost
        2027-01-03 to 2027-01-09     0.00    0.00             0      0.00  without 1 held week
        2027-01-10 to 2027-01-16   160.00  160.00             0      0.00
        2027-01-17 to 2027-01-23   160.00  160.00             0      0.00
        Lost in 0 of 2 pay periods. Rounding made no difference.

      """,
  }
}

test "a payroll file that names a closed period is refused, whoever and whatever it pays"
    with scenarios {
  rows = "Ann,cook,2027-01-04 08:00,2027-01-04 16:00\nAnn,cook,2027-01-11 08:00,2027-01-11 16:00"
  closed = each("Ann,2027-01-09,160.00", "Dot,2027-01-09,0")
  files = Files { punches: rows, payroll: "{closed}\nAnn,2027-01-16,160.00" }
  expect files.run("--since 2027-01-10") == CommandResult {
    exit_code: 2,
    stderr: "overtime-audit: --since 2027-01-10 closes 2027-01-03 to 2027-01-09, "
      + "which the payroll file names\n",
  }
}

test "the payroll check still sees a closed week's punch reach into its period" with scenarios {
  rows = "Ann,cook,2027-01-09 22:00,\nBo,cook,2027-01-04 08:00,2027-01-04 16:00"
  result = Files { punches: rows, payroll: "Bo,2027-01-16,144.00" }.run("--since 2027-01-10")
  expect result.exit_code == 1
  expect result.stdout.starts_with("""
    PAYROLL, 2027-01-10 to 2027-01-16
      Ann: paid 0.00, unchecked, with 1 held week
      Bo: paid 144.00, unchecked, with no punches or bonuses
      Agreed: 0 of 2. Short 0.00, over 0.00.

    1 person: 0 weeks priced, 1 held for review.

    """)
}

test "someone who has left is highlighted, but is in no payroll block" with scenarios {
  files = Files {
    punches: """
      Ann,cook,2027-01-04 07:54,2027-01-04 16:00
      Ann,cook,2027-01-11 07:54,2027-01-11 16:00
      Ann,cook,2027-01-18 07:54,2027-01-18 16:00
      Bo,cook,2027-01-25 08:00,2027-01-25 16:00
      """,
    payroll: "Bo,2027-01-30,160.00\nBo,2027-02-06,0.00",
  }

  expect files.run("--since 2027-01-24") == CommandResult {
    exit_code: 1,
    stdout: """
      PAYROLL, 2027-01-24 to 2027-01-30
        Agreed: 1 of 1. Short 0.00, over 0.00.

      PAYROLL, 2027-01-31 to 2027-02-06
        Agreed: 0 of 0. Short 0.00, over 0.00.

      1 person: 1 week priced, 0 held for review.
      Gross pay is 160.00 from rounded punches, and 160.00 from actual ones.
      Closed before 2027-01-24: 3 weeks priced, 0 held.

      PERSISTENT ROUNDING LOSSES
        Ann: Lost in 3 of 3 pay periods, 3 in a row. Rounding took 6.00.

      Bo, week of 2027-01-24
                       Rounded     Rate     Pay    Actual     Rate     Pay
        Regular, cook     8:00  20.0000  160.00      8:00  20.0000  160.00
        Gross             8:00           160.00      8:00           160.00
        Blended rate            20.0000                    20.0000
        Rounding made no difference.

      Bo, by pay period
                                  Rounded  Actual  Minutes lost  Pay lost
        2027-01-24 to 2027-01-30   160.00  160.00             0      0.00
        Lost in 0 of 1 pay period. Rounding made no difference.

      """,
  }
}
