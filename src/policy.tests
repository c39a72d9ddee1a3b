const least = `{"time_zone": "America/Chicago", "week_start": "2027-01-03", `
  + `"pay_period": "weekly", "overtime": {}, "rounding": {"minutes": 15}}`

fn with_overtime(rules: Str) -> Policy { Policy.read(least.replace(`{}`, "\{{rules}}")) }

// Returns the complaint about the least rules, once a part of them has been replaced.
fn complaint(part: Str, replacement: Str) -> Text {
  _ = Policy.read(least.replace(part, replacement)) catch e { return e.message }
  "accepted"
}

test "the defaults are the US federal rules" {
  policy = Policy.read(least)
  expect policy.weekly_limit == 2400 and policy.multipliers.overtime == 1.5
  expect policy.day_limits == DayLimits {} and policy.seventh_day_limits == DayLimits {}
  expect policy.rounding == Rounding { minutes: 15, clock_in: :nearest, clock_out: :nearest }
}

test "limits are given in hours" {
  policy = with_overtime(`"weekly_hours": null, "daily_hours": 7.6, "double_time_hours": 12`)
  expect policy.weekly_limit is none
  expect policy.day_limits == DayLimits { overtime: 456, double_time: 720 }
}

test "a seventh day never pays less than another day would" {
  expect with_overtime(`"seventh_day_hours": 8`).seventh_day_limits
    == DayLimits { overtime: 0, double_time: 480 }
  expect with_overtime(`"seventh_day_hours": 8, "double_time_hours": 6`).seventh_day_limits
    == DayLimits { overtime: 0, double_time: 360 }
}

test "rules that make no sense are refused" {
  expect complaint(`{}`, `{"daly_hours": 8}`).contains("daly_hours")
  expect complaint(`{}`, `{"daily_hours": 7.33}`).contains("whole number of minutes")
  expect complaint(`{}`, `{"multiplier": 0.5}`).contains("multiplier")
  expect complaint(`{}`, `{"daily_hours": 9, "double_time_hours": 8}`).contains("is less than")
  expect complaint("15", each("7", "0")).contains("must divide an hour evenly")
  expect complaint("Chicago", "Gotham").contains("time_zone")
  expect complaint("2027", "0027").contains("1973 to 9998")
  expect complaint(`"overtime"`, `"day_start": "6 am", "overtime"`).contains("day_start")
}

test "double time may pay the same as overtime, but not less" {
  limit = each(`"double_time_hours": 12`, `"seventh_day_hours": 8`)
  lower = each(
    `"multiplier": 2.0001`,
    `"double_time_multiplier": 1.4999`,
    `"multiplier": 3, "double_time_multiplier": 2.5`,
  )
  expect complaint(`{}`, "\{{limit}, {lower}}") == "double_time_multiplier is less than multiplier"

  same = each(`"multiplier": 2`, `"double_time_multiplier": 1.5`)
  expect complaint(`{}`, "\{{limit}, {same}}") == "accepted"
}

test "with no double time, its multiplier doesn't matter" {
  limit = each(`"daily_hours": 8`, `"double_time_hours": null, "seventh_day_hours": null`)
  expect with_overtime(limit + `, "multiplier": 2.5`).multipliers.overtime == 2.5
}

test "the payroll tolerance is whole cents from 0 to 100, and 0 unless it's given" {
  expect Policy.read(least).payroll_tolerance == 0

  amount = each(Money(0), Money(0.02), Money(100))
  given = least.replace(`"overtime"`, "\"payroll_tolerance\": {amount}, \"overtime\"")
  expect Policy.read(given).payroll_tolerance == amount
}

test "any other payroll tolerance is refused" {
  amount = each("-0.01", "100.01", "0.005", "null")
  expect complaint(`"overtime"`, "\"payroll_tolerance\": {amount}, \"overtime\"")
    .contains("payroll_tolerance")
}
