import server/scenarios { CommandResult }
import ./samples { Files, Rules, ann, ann_weeks }

const california = `"daily_hours": 8, "double_time_hours": 12, "seventh_day_hours": 8`

// Returns a row for each of these days of January.
fn cooking(first: Int, last: Int, start: Str, end: Str) -> List<Text> {
  var rows = List<Text>()
  for day in first..=last {
    rows.push("cook,{day.zero_pad(2)} {start},{day.zero_pad(2)} {end}")
  }

  rows
}

fn weeks_of(rows: [Text], overtime_rules: Str = "") -> Text {
  ann_weeks(rows.map(row => row[..]), overtime_rules)
}

expect ann_weeks([]) == ""

test "minutes that rounding takes from a full week are overtime" {
  expect weeks_of(cooking(4, 8, "07:54", "16:06")) == "3: 800.00 830.00"
}

test "a day's shifts count together toward its limit" {
  expect ann_weeks(["cook,04 06:00,04 11:00", "cook,04 13:00,04 18:00"], california)
    == "3: 220.00 220.00"
}

test "the employer's multipliers are used, however low or high" {
  // This is eight regular hours at 20, four of overtime and one of double time.
  rows = ["cook,04 06:00,04 19:00"]
  expect ann_weeks(rows, california + `, "multiplier": 1.25, "double_time_multiplier": 1.75`)
    == "3: 295.00 295.00"
  expect ann_weeks(rows, california + `, "multiplier": 2.5, "double_time_multiplier": 3`)
    == "3: 420.00 420.00"
  expect ann_weeks(rows, california + `, "multiplier": 1, "double_time_multiplier": 1`)
    == "3: 260.00 260.00"
}

test "a night shift is shared between two weeks" {
  expect ann_weeks(["cook,09 22:00,10 06:00"]) == "3: 40.00 40.00, 10: 120.00 120.00"
}

test "the seventh day is overtime only if all seven were worked" {
  last_day = cooking(9, 9, "08:00", "17:00")
  expect weeks_of(cooking(3, 8, "08:00", "09:00") + last_day, california) == "3: 400.00 400.00"
  expect weeks_of(cooking(4, 8, "08:00", "09:00") + last_day, california) == "3: 290.00 290.00"
}

test "a bonus counts in the week of its date" {
  bonuses = "Ann,2027-01-09,90,earned\nAnn,2027-01-10,25,earned"
  expect ann_weeks(["cook,04 08:00,04 17:00"], california, bonuses)
    == "3: 285.00 285.00, 10: 25.00 25.00"
}

test "a shift that rounds to nothing is all loss" {
  expect ann_weeks(["cook,04 08:01,04 08:07"]) == "3: 0.00 2.00"
}

test "rounding goes by the clock on the wall, where that isn't whole hours from UTC" {
  rules = Rules { time_zone: "Asia/Kolkata", rounding: `"minutes": 60` }.policy()

  // The sample's punches are Chicago's, so in Kolkata this is from 19:50 to 21:10.
  :priced(pay) = audit(ann(["cook,04 08:20,04 09:40"]), rules)[0].outcome else panic("it's sound")
  expect pay.rounded.minutes() == 60 and pay.actual.minutes() == 80
}

test "a week that only rounding reaches is still priced" {
  rules = Rules { day_start: "06:10" }.policy()
  found = audit(ann(["cook,10 05:00,10 06:09"]), rules).map(week => {
    :priced(pay) = week.outcome else panic("it's sound")
    (pay.rounded.minutes(), pay.actual.minutes())
  })

  expect found == [(70, 69), (5, 0)]
}

test "punches that rounding doesn't move give the same payslip twice" {
  rows = ["cook,19 06:00,19 14:15", "host,19 14:15,19 19:30", "cook,20 22:45,21 09:00"]
  person = ann(rows, "Ann,2027-01-19,33.33,earned")
  :priced(pay) =
    audit(person, Rules { overtime: california }.policy())[0].outcome else panic("it's sound")
  expect pay.rounded.wages == pay.actual.wages and pay.loss() == 0
}

test "a week with a raise, a bonus and a seventh day has every category" with scenarios {
  files = Files {
    rules: Rules { overtime: california },
    rates: "Ann,cook,20,\nAnn,cook,22,2027-01-08\nAnn,host,16,",
    punches: """
      Ann,cook,2027-01-03 08:00,2027-01-03 15:00
      Ann,cook,2027-01-04 08:00,2027-01-04 15:00
      Ann,cook,2027-01-05 08:00,2027-01-05 15:00
      Ann,cook,2027-01-06 08:00,2027-01-06 15:00
      Ann,cook,2027-01-07 08:00,2027-01-07 15:00
      Ann,cook,2027-01-08 08:00,2027-01-08 15:00
      Ann,host,2027-01-09 08:00,2027-01-09 18:06
      """,
    bonuses: "Ann,2027-01-06,52.00,earned",
  }

  expect files.run() == CommandResult {
    stdout: """
      1 person: 1 week priced, 0 held for review.
      Gross pay is 1,209.50 from rounded punches, and 1,213.09 from actual ones.
      No rounding losses persist across pay periods.

      Ann, week of 2027-01-03
                               Rounded     Rate       Pay    Actual     Rate       Pay
        Regular, cook            35:00  20.0000    700.00     35:00  20.0000    700.00
        Regular, cook             5:00  22.0000    110.00      5:00  22.0000    110.00
        Daily overtime, host      8:00  26.2500    210.00      8:00  26.2457    209.97
        Weekly overtime, cook     2:00  32.2500     64.50      2:00  32.2457     64.49
        Double time, host         2:00  36.5000     73.00      2:06  36.4914     76.63
        Bonus, earned                               52.00                        52.00
        Gross                    52:00           1,209.50     52:06           1,213.09
        Blended rate                    20.5000                      20.4914
        Rounding took 3.59.

      Ann, by pay period
                                   Rounded    Actual  Minutes lost  Pay lost
        2027-01-03 to 2027-01-09  1,209.50  1,213.09             6      3.59
        Lost in 1 of 1 pay period. Rounding took 3.59.

      """,
  }
}

test "a night is cut where the workday starts, and there may be no weekly limit" with scenarios {
  files = Files {
    rules: Rules { overtime: `"weekly_hours": null, "daily_hours": 10`, day_start: "06:00" },
    punches: """
      Ann,cook,2027-01-04 08:00,2027-01-04 18:00
      Ann,cook,2027-01-05 08:00,2027-01-05 18:00
      Ann,cook,2027-01-06 08:00,2027-01-06 18:00
      Ann,cook,2027-01-07 08:00,2027-01-07 18:00
      Ann,cook,2027-01-08 08:00,2027-01-08 18:00
      Ann,cook,2027-01-09 19:00,2027-01-10 08:00
      """,
  }

  expect files.run() == CommandResult {
    stdout: """
      1 person: 2 weeks priced, 0 held for review.
      Gross pay is 1,270.00 from rounded punches, and 1,270.00 from actual ones.
      No rounding losses persist across pay periods.

      Ann, week of 2027-01-03
                              Rounded     Rate       Pay    Actual     Rate       Pay
        Regular, cook           60:00  20.0000  1,200.00     60:00  20.0000  1,200.00
        Daily overtime, cook     1:00  30.0000     30.00      1:00  30.0000     30.00
        Gross                   61:00           1,230.00     61:00           1,230.00
        Blended rate                   20.0000                      20.0000
        Rounding made no difference.

      Ann, week of 2027-01-10
                       Rounded     Rate    Pay    Actual     Rate    Pay
        Regular, cook     2:00  20.0000  40.00      2:00  20.0000  40.00
        Gross             2:00           40.00      2:00           40.00
        Blended rate            20.0000                   20.0000
        Rounding made no difference.

      Ann, by pay period
                                   Rounded    Actual  Minutes lost  Pay lost
        2027-01-03 to 2027-01-09  1,230.00  1,230.00             0      0.00
        2027-01-10 to 2027-01-16     40.00     40.00             0      0.00
        Lost in 0 of 2 pay periods. Rounding made no difference.

      """,
  }
}
