import ./samples { Rules, ann, ann_weeks }

const california = `"daily_hours": 8, "double_time_hours": 12, "seventh_day_hours": 8`

// Returns a row for each of these days of January.
fn cooking(first: Int, last: Int, start: Str, end: Str) -> List<Text> {
  var rows = List<Text>()
  for day in first..=last {
    rows.push("cook,{day.zero_pad(2)} {start},{day.zero_pad(2)} {end}")
  }

  rows
}

fn weeks_of(rows: [Text], overtime_rules: Str = "") -> Text {
  ann_weeks(rows.map(row => row[..]), overtime_rules)
}

expect ann_weeks([]) == ""

test "minutes that rounding takes from a full week are overtime" {
  expect weeks_of(cooking(4, 8, "07:54", "16:06")) == "3: 800.00 830.00"
}

test "a day's shifts count together toward its limit" {
  expect ann_weeks(["cook,04 06:00,04 11:00", "cook,04 13:00,04 18:00"], california)
    == "3: 220.00 220.00"
}

test "the employer's multipliers are used, however low or high" {
  // This is eight regular hours at 20, four of overtime and one of double time.
  rows = ["cook,04 06:00,04 19:00"]
  expect ann_weeks(rows, california + `, "multiplier": 1.25, "double_time_multiplier": 1.75`)
    == "3: 295.00 295.00"
  expect ann_weeks(rows, california + `, "multiplier": 2.5, "double_time_multiplier": 3`)
    == "3: 420.00 420.00"
  expect ann_weeks(rows, california + `, "multiplier": 1, "double_time_multiplier": 1`)
    == "3: 260.00 260.00"
}

test "a night shift is shared between two weeks" {
  expect ann_weeks(["cook,09 22:00,10 06:00"]) == "3: 40.00 40.00, 10: 120.00 120.00"
}

test "the seventh day is overtime only if all seven were worked" {
  last_day = cooking(9, 9, "08:00", "17:00")
  expect weeks_of(cooking(3, 8, "08:00", "09:00") + last_day, california) == "3: 400.00 400.00"
  expect weeks_of(cooking(4, 8, "08:00", "09:00") + last_day, california) == "3: 290.00 290.00"
}

test "a bonus counts in the week of its date" {
  bonuses = "Ann,2027-01-09,90,earned\nAnn,2027-01-10,25,earned"
  expect ann_weeks(["cook,04 08:00,04 17:00"], california, bonuses)
    == "3: 285.00 285.00, 10: 25.00 25.00"
}

test "a shift that rounds to nothing is all loss" {
  expect ann_weeks(["cook,04 08:01,04 08:07"]) == "3: 0.00 2.00"
}

test "rounding goes by the clock on the wall, where that isn't whole hours from UTC" {
  rules = Rules { time_zone: "Asia/Kolkata", rounding: `"minutes": 60` }.policy()

  // The sample's punches are Chicago's, so in Kolkata this is from 19:50 to 21:10.
  :priced(pay) = audit(ann(["cook,04 08:20,04 09:40"]), rules)[0].outcome else panic("it's sound")
  expect pay.rounded.minutes() == 60 and pay.actual.minutes() == 80
}

test "a week that only rounding reaches is still priced" {
  rules = Rules { day_start: "06:10" }.policy()
  found = audit(ann(["cook,10 05:00,10 06:09"]), rules).map(week => {
    :priced(pay) = week.outcome else panic("it's sound")
    (pay.rounded.minutes(), pay.actual.minutes())
  })

  expect found == [(70, 69), (5, 0)]
}

test "punches that rounding doesn't move give the same payslip twice" {
  rows = ["cook,19 06:00,19 14:15", "host,19 14:15,19 19:30", "cook,20 22:45,21 09:00"]
  person = ann(rows, "Ann,2027-01-19,33.33,earned")
  :priced(pay) =
    audit(person, Rules { overtime: california }.policy())[0].outcome else panic("it's sound")
  expect pay.rounded.wages == pay.actual.wages and pay.loss() == 0
}
