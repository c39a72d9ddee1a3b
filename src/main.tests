// These tests run the real main on a simulated machine.
import random
import server/scenarios { CommandResult, run_command, start_command }
import ./model
import ./pricing { Priced, Pricing }
import ./printed
import ./samples { Files, Rules }
import ./timesheets { Case, pick }

test "wages are itemized side by side" with scenarios {
  rows = "Ann,cook,2027-01-04 07:54,2027-01-04 12:00\nAnn,host,2027-01-04 12:00,2027-01-04 16:00"
  files = Files {
    rules: Rules { overtime: `"daily_hours": 8` },
    punches: rows,
    bonuses: "Ann,2027-01-04,20,earned",
  }

  // The actual blended rate is (82 + 60 + 20) / 8.1, so overtime as a host pays 15 + 10.
  expect files.run() == CommandResult {
    stdout: """
      1 person: 1 week priced, 0 held for review.
      Gross pay is 160.00 from rounded punches, and 163.00 from actual ones.
      No rounding losses persist across pay periods.

      Ann, week of 2027-01-03
                              Rounded     Rate     Pay    Actual     Rate     Pay
        Regular, cook            4:00  20.0000   80.00      4:06  20.0000   82.00
        Regular, host            4:00  15.0000   60.00      3:54  15.0000   58.50
        Daily overtime, host        -        -       -      0:06  25.0000    2.50
        Bonus, earned                            20.00                      20.00
        Gross                    8:00           160.00      8:06           163.00
        Blended rate                   20.0000                    20.0000
        Rounding took 3.00.

      Ann, by pay period
                                  Rounded  Actual  Minutes lost  Pay lost
        2027-01-03 to 2027-01-09   160.00  163.00             6      3.00
        Lost in 1 of 1 pay period. Rounding took 3.00.

      """,
  }
}

test "the printed report agrees with the model" (seed: u64) with scenarios {
  set_time_limit(120s)
  case = Case.random(seed)
  printed.expect_run(case)

  // One person's weeks end near day 19, and the others' near day 90.
  var rng = random.new(seed)
  for day in [rng.below(35) - 7, 28 + rng.below(100)] {
    printed.expect_run(case, model.period_start(case, day))
  }
}

// The other cases' weeks are too full for many of them to be only within a punch's reach.
test "the report on a few faulty rows agrees with the model, whatever is closed" (seed: u64)
    with scenarios {
  set_time_limit(120s)
  var rng = random.new(seed), case = Case { ..Case.random(seed), rows: [], bonuses: [] }
  case.pay_period = pick(edit rng, ["weekly", "weekly", case.pay_period])
  case.longest_shift_hours = pick(edit rng, [18, 168])
  for person in 0..timesheets.names.size {
    for _ in 0..=rng.below(2) { case.add_row_between_weeks(edit rng, person) }
  }

  for since in Set.of(List.filled_by(5, week => model.period_start(case, 7 * (week + 1)))) {
    printed.expect_run(case, since)
  }
}

test "a job has a line for each rate in the week of a raise" with scenarios {
  rows = "Ann,cook,2027-01-04 08:00,2027-01-04 09:00\nAnn,cook,2027-01-06 07:57,2027-01-06 10:00"
  files = Files { rates: "Ann,cook,20,\nAnn,cook,22,2027-01-06", punches: rows }
  expect files.run().stdout.contains("""
    Ann, week of 2027-01-03
                     Rounded     Rate    Pay    Actual     Rate    Pay
      Regular, cook     1:00  20.0000  20.00      1:00  20.0000  20.00
      Regular, cook     2:00  22.0000  44.00      2:03  22.0000  45.10
      Gross             3:00           64.00      3:03           65.10

    """)
}

test "a name can't put control characters in the report" with scenarios {
  files = Files { punches: "\"E\u{1b}[2J\nve\",\u{1b}x,2027-01-04 08:00,2027-01-04 09:00" }
  result = files.run()
  expect result.exit_code == 1 and not result.stdout.has(0x1b)
}

test "bad input is refused with its file and line" with scenarios {
  expect Files { punches: "Ann,cook,soon," }.run() == CommandResult {
    exit_code: 2,
    stderr: "overtime-audit: punches: line 2: \"soon\" isn't a time such as 2027-01-04 08:53\n",
  }
}

test "a missing file, a file of another kind or a missing option is refused" with scenarios {
  Files {}.on_machine(() => {
    expect run_command("--rules x --rates rates --punches punches")
      == CommandResult { exit_code: 2, stderr: "overtime-audit: x: no such file or folder\n" }
    expect run_command("--rules rates --rates rates --punches punches").exit_code == 2
    expect run_command("").exit_code == 2
  })
}

test "rules whose double time would pay less than overtime are refused" with scenarios {
  files = Files {
    rules: Rules { overtime: `"daily_hours": 8, "double_time_hours": 12, "multiplier": 2.5` },
    punches: "Ann,cook,2027-01-04 06:00,2027-01-04 20:00",
  }

  expect files.run() == CommandResult {
    exit_code: 2,
    stderr: "overtime-audit: rules: double_time_multiplier is less than multiplier\n",
  }
}

test "a bad rate or bonus is refused with its own file" with scenarios {
  var files = Files {
    punches: "Ann,cook,2027-01-04 08:00,2027-01-04 09:00",
    bonuses: "Anne,2027-01-04,20,earned",
  }

  expect files.run() == CommandResult {
    exit_code: 2,
    stderr: "overtime-audit: bonuses: line 2: Anne has no rates and no punches\n",
  }

  files.rates = "Ann,cook,20,\nAnn,cook,21,"
  expect files.run() == CommandResult {
    exit_code: 2,
    stderr: "overtime-audit: rates: line 3: this person already has a rate for this job and date\n",
  }
}

test "a second file of the same kind is refused, so that neither is left out" with scenarios {
  files = Files { punches: "Ann,cook,2027-01-04 08:00,", bonuses: "" }
  kind = each("rules", "rates", "punches", "bonuses")
  result = files.run("--{kind} {kind}")
  expect result.exit_code == 2 and result.stdout == ""
  expect result.stderr.contains("--{kind} was given twice")
}

test "no report is printed if Python's answer is wrong" with scenarios {
  files = Files { punches: "Ann,cook,2027-01-04 08:00,2027-01-04 09:00" }
  Pricing.price_week.answer_next(Priced { blended_rate: 20, prices: [], gross: 20 })
  expect files.run() == CommandResult {
    exit_code: 3,
    stderr: "overtime-audit: Ann: Python didn't give one price for each pay line\n",
  }
}

test "a report that can't be delivered isn't a success" with scenarios {
  files = Files {}
  files.on_machine(() => {
    process = start_command(files.arguments())
    process.close_output()
    expect process.wait_for_exit(1m) == 3
  })
}
