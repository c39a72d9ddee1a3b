import ./samples { Rules, ann }

const california = `"daily_hours": 8, "double_time_hours": 12, "seventh_day_hours": 8`

// Describes each of Ann's weeks by its day of the month, and its rounded and actual pay.
fn weeks(rows: [Str], overtime_rules: Str = "", bonuses: Str = "") -> Text {
  described = audit(ann(rows, bonuses), Rules { overtime: overtime_rules }.policy()).map(week => {
    day = calendar.date_of(week.start).day
    match week.outcome {
      :held(_) => "{day}: held"
      :priced(pay) => "{day}: {pay.rounded.gross} {pay.actual.gross}"
    }
  })

  described.join(", ")
}

// Returns a row for each of these days of January.
fn cooking(first: Int, last: Int, start: Str, end: Str) -> List<Text> {
  var rows = List<Text>()
  for day in first..=last {
    rows.push("cook,{day.zero_pad(2)} {start},{day.zero_pad(2)} {end}")
  }

  rows
}

fn weeks_of(rows: [Text], overtime_rules: Str = "") -> Text {
  weeks(rows.map(row => row[..]), overtime_rules)
}

expect weeks([]) == ""

test "minutes that rounding takes from a full week are overtime" {
  expect weeks_of(cooking(4, 8, "07:54", "16:06")) == "3: 800.00 830.00"
}

test "a day's shifts count together toward its limit" {
  expect weeks(["cook,04 06:00,04 11:00", "cook,04 13:00,04 18:00"], california)
    == "3: 220.00 220.00"
}

test "the employer's multipliers are used, however low or high" {
  // This is eight regular hours at 20, four of overtime and one of double time.
  rows = ["cook,04 06:00,04 19:00"]
  expect weeks(rows, california + `, "multiplier": 1.25, "double_time_multiplier": 1.75`)
    == "3: 295.00 295.00"
  expect weeks(rows, california + `, "multiplier": 2.5, "double_time_multiplier": 3`)
    == "3: 420.00 420.00"
  expect weeks(rows, california + `, "multiplier": 1, "double_time_multiplier": 1`)
    == "3: 260.00 260.00"
}

test "a night shift is shared between two weeks" {
  expect weeks(["cook,09 22:00,10 06:00"]) == "3: 40.00 40.00, 10: 120.00 120.00"
}

test "the seventh day is overtime only if all seven were worked" {
  last_day = cooking(9, 9, "08:00", "17:00")
  expect weeks_of(cooking(3, 8, "08:00", "09:00") + last_day, california) == "3: 400.00 400.00"
  expect weeks_of(cooking(4, 8, "08:00", "09:00") + last_day, california) == "3: 290.00 290.00"
}

test "a bonus counts in the week of its date" {
  bonuses = "Ann,2027-01-09,90,earned\nAnn,2027-01-10,25,earned"
  expect weeks(["cook,04 08:00,04 17:00"], california, bonuses)
    == "3: 285.00 285.00, 10: 25.00 25.00"
}

test "a shift that rounds to nothing is all loss" {
  expect weeks(["cook,04 08:01,04 08:07"]) == "3: 0.00 2.00"
}

test "rounding goes by the clock on the wall, where that isn't whole hours from UTC" {
  rules = Rules { time_zone: "Asia/Kolkata", rounding: `"minutes": 60` }.policy()

  // The sample's punches are Chicago's, so in Kolkata this is from 19:50 to 21:10.
  :priced(pay) = audit(ann(["cook,04 08:20,04 09:40"]), rules)[0].outcome else panic("it's sound")
  expect pay.rounded.minutes() == 60 and pay.actual.minutes() == 80
}

test "a week that only rounding reaches is still priced" {
  rules = Rules { day_start: "06:10" }.policy()
  found = audit(ann(["cook,10 05:00,10 06:09"]), rules).map(week => {
    :priced(pay) = week.outcome else panic("it's sound")
    (pay.rounded.minutes(), pay.actual.minutes())
  })

  expect found == [(70, 69), (5, 0)]
}

test "punches that rounding doesn't move give the same payslip twice" {
  rows = ["cook,19 06:00,19 14:15", "host,19 14:15,19 19:30", "cook,20 22:45,21 09:00"]
  person = ann(rows, "Ann,2027-01-19,33.33,earned")
  :priced(pay) =
    audit(person, Rules { overtime: california }.policy())[0].outcome else panic("it's sound")
  expect pay.rounded.wages == pay.actual.wages and pay.loss() == 0
}

test "a missing punch holds its own week, with its bonus, and no other" {
  rows = ["cook,04 08:00,04 09:00", "cook,06 08:00,", "cook,11 08:00,11 09:00"]
  expect weeks(rows, bonuses: "Ann,2027-01-04,25,earned") == "3: held, 10: 20.00 20.00"
}

test "an overlap holds every week that its shifts are in" {
  expect weeks(["cook,09 22:00,10 06:00", "host,09 20:00,09 22:01"]) == "3: held, 10: held"
}

test "a shift that overlaps an overlong row is held, in weeks that the row doesn't hold" {
  expect weeks(["cook,09 22:00,10 06:00", "host,10 01:00,10 23:00"]) == "3: held, 10: held"
  expect weeks(["cook,06 08:00,20 09:00", "host,12 08:00,12 17:00"])
    == "3: held, 10: held, 17: held"
}

test "a week that an unfinished shift may have reached is held, if it's listed anyway" {
  expect weeks(["cook,09 22:00,", "cook,11 08:00,11 09:00"]) == "3: held, 10: held"
  expect weeks(["cook,09 22:00,"], bonuses: "Ann,2027-01-15,25,earned") == "3: held, 10: held"
  expect weeks(["cook,09 22:00,"]) == "3: held"
}

test "a row that's too long or backward reaches as far as lone punches would" {
  expect weeks(["cook,08 08:00,08 09:00", "cook,10 06:00,10 05:00"]) == "3: held, 10: held"
  expect weeks(
    ["cook,09 22:00,20 06:00", "cook,27 08:00,27 09:00"],
    bonuses: "Ann,2027-01-15,25,earned",
  ) == "3: held, 10: held, 17: held, 24: 22.00 22.00"
}
