// These tests run the real main on a simulated machine.
import random
import time { Date }
import server/scenarios { CommandResult, run_command, start_command }
import ./model
import ./pricing { Priced, Pricing }
import ./printed
import ./samples { Files, Rules }
import ./timesheets { Case, pick }

test "wages are itemized side by side" with scenarios {
  rows = "Ann,cook,2027-01-04 07:54,2027-01-04 12:00\nAnn,host,2027-01-04 12:00,2027-01-04 16:00"
  files = Files {
    rules: Rules { overtime: `"daily_hours": 8` },
    punches: rows,
    bonuses: "Ann,2027-01-04,20,earned",
  }

  // The actual blended rate is (82 + 60 + 20) / 8.1, so overtime as a host pays 15 + 10.
  expect files.run() == CommandResult {
    stdout: """
      1 person: 1 week priced, 0 held for review.
      Gross pay is 160.00 from rounded punches, and 163.00 from actual ones.
      No rounding losses persist across pay periods.

      Ann, week of 2027-01-03
                              Rounded     Rate     Pay    Actual     Rate     Pay
        Regular, cook            4:00  20.0000   80.00      4:06  20.0000   82.00
        Regular, host            4:00  15.0000   60.00      3:54  15.0000   58.50
        Daily overtime, host        -        -       -      0:06  25.0000    2.50
        Bonus, earned                            20.00                      20.00
        Gross                    8:00           160.00      8:06           163.00
        Blended rate                   20.0000                    20.0000
        Rounding took 3.00.

      Ann, by pay period
                                  Rounded  Actual  Minutes lost  Pay lost
        2027-01-03 to 2027-01-09   160.00  163.00             6      3.00
        Lost in 1 of 1 pay period. Rounding took 3.00.

      """,
  }
}

test "the printed report agrees with the model" (seed: u64) with scenarios {
  set_time_limit(120s)
  case = Case.random(seed)
  printed.expect_run(case)

  // One person's weeks end near day 19, and the others' near day 90.
  var rng = random.new(seed)
  for day in [rng.below(35) - 7, 28 + rng.below(100)] {
    printed.expect_run(case, model.period_start(case, day))
  }
}

// The other cases' weeks are too full for many of them to be only within a punch's reach.
test "the report on a few faulty rows agrees with the model, whatever is closed" (seed: u64)
    with scenarios {
  set_time_limit(120s)
  var rng = random.new(seed), case = Case { ..Case.random(seed), rows: [], bonuses: [] }
  case.pay_period = pick(edit rng, ["weekly", "weekly", case.pay_period])
  case.longest_shift_hours = pick(edit rng, [18, 168])
  for person in 0..timesheets.names.size {
    for _ in 0..=rng.below(2) { case.add_row_between_weeks(edit rng, person) }
  }

  for since in Set.of(List.filled_by(5, week => model.period_start(case, 7 * (week + 1)))) {
    printed.expect_run(case, since)
  }
}

test "a job has a line for each rate in the week of a raise" with scenarios {
  rows = "Ann,cook,2027-01-04 08:00,2027-01-04 09:00\nAnn,cook,2027-01-06 07:57,2027-01-06 10:00"
  files = Files { rates: "Ann,cook,20,\nAnn,cook,22,2027-01-06", punches: rows }
  expect files.run().stdout.contains("""
    Ann, week of 2027-01-03
                     Rounded     Rate    Pay    Actual     Rate    Pay
      Regular, cook     1:00  20.0000  20.00      1:00  20.0000  20.00
      Regular, cook     2:00  22.0000  44.00      2:03  22.0000  45.10
      Gross             3:00           64.00      3:03           65.10

    """)
}

test "persistent losses are at the top, the largest first" with scenarios {
  var rows = ""
  for day in ["04", "11", "18"] {
    rows.add("Ann,cook,2027-01-{day} 07:59,2027-01-{day} 09:00\n")
    rows.add("Bo,cook,2027-01-{day} 07:55,2027-01-{day} 09:00\n")
  }

  result = Files { rates: "Ann,cook,20,\nBo,cook,18,", punches: rows }.run()
  expect result.exit_code == 1
  expect result.stdout.starts_with("""
    2 people: 6 weeks priced, 0 held for review.
    Gross pay is 114.00 from rounded punches, and 119.49 from actual ones.

    PERSISTENT ROUNDING LOSSES
      Bo: Lost in 3 of 3 pay periods, 3 in a row. Rounding took 4.50.
      Ann: Lost in 3 of 3 pay periods, 3 in a row. Rounding took 0.99.

    """)
}

// Ann cooks on each Monday from 2027-01-04, until 16:00. At 30 an hour, a minute is worth 0.50.
fn mondays(clock_ins: [Str]) -> Files {
  var rows = "", monday = Date { year: 2027, month: 1, day: 4 }
  for clock_in in clock_ins {
    rows.add("Ann,cook,{monday} {clock_in},{monday} 16:00\n")
    monday = Date.from_day_number(monday.day_number() + 7)
  }

  Files { rates: "Ann,cook,30,", punches: rows }
}

test "losses that could be chance are remarked on, and need no attention" with scenarios {
  result = mondays(["08:04", "07:54", "07:54", "07:54"]).run()
  expect result.exit_code == 0 and result.stdout.contains("No rounding losses persist")
  expect result.stdout.ends_with(
    "\n  Lost in 3 of 4 pay periods, 3 in a row. Rounding took 7.00. This could be chance.\n"
  )
}

test "after a gain, four final losses of 3.00 just qualify" with scenarios {
  result = mondays(["08:07", "07:54", "07:54", "07:54", "07:54"]).run()
  expect result.exit_code == 1
  expect result.stdout.ends_with(
    "\n  PERSISTENT: Lost in 4 of 5 pay periods, 4 in a row. Rounding took 8.50.\n"
  )
}

test "after a gain, three final losses of 3.00 and one of 3.50 don't" with scenarios {
  result = mondays(["08:07", "07:54", "07:54", "07:54", "07:53"]).run()
  expect result.exit_code == 0
  expect result.stdout.ends_with("4 in a row. Rounding took 9.00. This could be chance.\n")
}

test "someone who never gained is highlighted, however uneven their losses" with scenarios {
  files = mondays(["07:59", "08:00", "07:58", "07:53"])
  expect files.run().stdout
    .ends_with("\n  PERSISTENT: Lost in 3 of 4 pay periods, 2 in a row. Rounding took 5.00.\n")
}

test "a much larger loss in the last week doesn't take away a highlight" with scenarios {
  // She gains 0.33 in the first week, and loses 1.50 in each of the next 12.
  var rows = ""
  for week in 0..13 {
    monday = Date.from_day_number(Date { year: 2027, month: 1, day: 4 }.day_number() + 7 * week)
    rows.add("Ann,cook,{monday} 08:00,{monday} {if week == 0 { "15:59" } else { "16:03" }}\n")
  }

  for day in 5..=9 {
    rows.add("Ann,cook,2027-04-0{day} 08:00,2027-04-0{day} 16:07\n")
  }

  files = Files { rules: Rules { overtime: `"daily_hours": 8` }, punches: rows }
  result = files.run(each("", "--since 2027-04-04"))
  expect result.exit_code == 1
  expect result.stdout.ends_with(
    "\n  PERSISTENT: Lost in 13 of 14 pay periods, 13 in a row. Rounding took 35.17.\n"
  )
}

test "losses that a later week's gain follows could still be chance" with scenarios {
  result = mondays(["07:57", "07:57", "07:57", "07:57", "08:07", "07:57"]).run()
  expect result.exit_code == 0
  expect result.stdout.ends_with("4 in a row. Rounding took 4.00. This could be chance.\n")
}

test "chance is judged by weeks and not periods, and passes over a held week" with scenarios {
  var files = mondays(["08:07", "08:07", "07:54", "07:55", "17:00", "07:54", "07:55", "07:54"])
  files.rules.pay_period = "biweekly"
  expect files.run().stdout
    .ends_with("\n  PERSISTENT: Lost in 3 of 4 pay periods, 3 in a row. Rounding took 7.00.\n")
}

test "a misspelled raise is pointed out, and changes no pay" with scenarios {
  var files = Files { punches: "Ann,cook,2027-01-04 08:00,2027-01-04 09:00" }
  without = files.run()
  expect without.exit_code == 0

  // The week is Ann's alone, but counts for Anne's rate too.
  raise = "{each("Ann,cok", "Anne,cook", "Ann,")},22,{each("2027-01-03", "2027-01-09")}"
  files.rates = "Ann,cook,20,\n{raise}"
  section = "\nWORTH A LOOK\n  rates line 3: no punch has this name and job\n"
  expect files.run() == CommandResult {
    exit_code: 1,
    stdout: without.stdout.replace("\nAnn, week of", "{section}\nAnn, week of"),
  }
}

test "a rate isn't in doubt if it has no date, begins in no listed week, or has a punch"
    with scenarios {
  files = Files {
    rules: Rules { overtime: `"daily_hours": 8` },
    rates: """
      Ann,line cook,20,
      Ann,host,18,
      ANN,Line  Cook,22,2027-01-08
      Bo,cook,21,2027-01-02
      Bo,cook,23,2027-01-10
      """,
    punches: "Ann,line cook,2027-01-04 08:00,2027-01-04 18:00",
  }

  result = files.run()
  expect result.exit_code == 0 and not result.stdout.contains("WORTH A LOOK")
}

test "doubtful rates and then bonuses follow the held weeks, and every bonus is paid"
    with scenarios {
  files = Files {
    rules: Rules { overtime: `"daily_hours": 8, "double_time_hours": 12, "multiplier": 2` },
    rates: """
      Ann,cook,20,
      Ann,cok,22,2027-01-03
      Anne,cook,22,2027-01-16
      Bo,cook,20,2027-01-04
      Ann,,22,2027-01-05
      """,
    punches: "Ann,cook,2027-01-04 06:00,2027-01-04 20:00\nBo,cook,2027-01-05 08:00,",
    bonuses: """
      Ann,2027-01-15,100,earned
      ANN,2027-01-15,100.00,earned
      Bo,2027-01-05,50,earned
      Ann,2027-01-15,100,earned
      """,
  }

  expect files.run().stdout.starts_with("""
    2 people: 2 weeks priced, 1 held for review.
    Gross pay is 700.00 from rounded punches, and 700.00 from actual ones.
    No rounding losses persist across pay periods.

    HELD FOR REVIEW
      Bo, week of 2027-01-03
        line 3, 2027-01-05 08:00: no clock-out

    WORTH A LOOK
      rates line 3: no punch has this name and job
      rates line 4: no punch has this name and job
      rates line 6: no punch has this name and job
      bonuses line 2: earned in a week with no work, so it raises no overtime
      bonuses line 3: repeats line 2
      bonuses line 5: repeats line 2

    Ann, week of 2027-01-03
    """)
}

test "a doubtful bonus alone needs attention, and no other does" with scenarios {
  var files = Files {
    rules: Rules { overtime: `"daily_hours": 8` },
    punches: "Ann,cook,2027-01-04 08:00,2027-01-04 18:00",
  }

  bonuses = "Ann,2027-01-05,50,earned\n"
    + "Ann,2027-01-05,50,discretionary\nAnn,2027-01-15,50,discretionary\n"
  files.bonuses = bonuses
  result = files.run()
  expect result.exit_code == 0 and not result.stdout.contains("WORTH A LOOK")

  files.bonuses = bonuses + each("Ann,2027-01-15,50,earned", "Ann,2027-01-05,50,earned")
  expect files.run().exit_code == 1
}

test "a name can't put control characters in the report" with scenarios {
  files = Files { punches: "\"E\u{1b}[2J\nve\",\u{1b}x,2027-01-04 08:00,2027-01-04 09:00" }
  result = files.run()
  expect result.exit_code == 1 and not result.stdout.has(0x1b)
}

test "bad input is refused with its file and line" with scenarios {
  expect Files { punches: "Ann,cook,soon," }.run() == CommandResult {
    exit_code: 2,
    stderr: "overtime-audit: punches: line 2: \"soon\" isn't a time such as 2027-01-04 08:53\n",
  }
}

test "a missing file, a file of another kind or a missing option is refused" with scenarios {
  Files {}.on_machine(() => {
    expect run_command("--rules x --rates rates --punches punches")
      == CommandResult { exit_code: 2, stderr: "overtime-audit: x: no such file or folder\n" }
    expect run_command("--rules rates --rates rates --punches punches").exit_code == 2
    expect run_command("").exit_code == 2
  })
}

test "rules whose double time would pay less than overtime are refused" with scenarios {
  files = Files {
    rules: Rules { overtime: `"daily_hours": 8, "double_time_hours": 12, "multiplier": 2.5` },
    punches: "Ann,cook,2027-01-04 06:00,2027-01-04 20:00",
  }

  expect files.run() == CommandResult {
    exit_code: 2,
    stderr: "overtime-audit: rules: double_time_multiplier is less than multiplier\n",
  }
}

test "a bad rate or bonus is refused with its own file" with scenarios {
  var files = Files {
    punches: "Ann,cook,2027-01-04 08:00,2027-01-04 09:00",
    bonuses: "Anne,2027-01-04,20,earned",
  }

  expect files.run() == CommandResult {
    exit_code: 2,
    stderr: "overtime-audit: bonuses: line 2: Anne has no rates and no punches\n",
  }

  files.rates = "Ann,cook,20,\nAnn,cook,21,"
  expect files.run() == CommandResult {
    exit_code: 2,
    stderr: "overtime-audit: rates: line 3: this person already has a rate for this job and date\n",
  }
}

test "a second file of the same kind is refused, so that neither is left out" with scenarios {
  files = Files { punches: "Ann,cook,2027-01-04 08:00,", bonuses: "" }
  kind = each("rules", "rates", "punches", "bonuses")
  result = files.run("--{kind} {kind}")
  expect result.exit_code == 2 and result.stdout == ""
  expect result.stderr.contains("--{kind} was given twice")
}

test "no report is printed if Python's answer is wrong" with scenarios {
  files = Files { punches: "Ann,cook,2027-01-04 08:00,2027-01-04 09:00" }
  Pricing.price_week.answer_next(Priced { blended_rate: 20, prices: [], gross: 20 })
  expect files.run() == CommandResult {
    exit_code: 3,
    stderr: "overtime-audit: Ann: Python didn't give one price for each pay line\n",
  }
}

test "a report that can't be delivered isn't a success" with scenarios {
  files = Files {}
  files.on_machine(() => {
    process = start_command(files.arguments())
    process.close_output()
    expect process.wait_for_exit(1m) == 3
  })
}
