import server/scenarios { CommandResult }
import ./samples { Files, Rules }

fn with_overtime(settings: Str) -> Policy { Rules { overtime: settings }.policy() }

fn complaint(rules: Rules) -> Text {
  _ = rules.policy() catch e { return e.message }
  "accepted"
}

test "the defaults are the US federal rules" {
  policy = Rules {}.policy()
  expect policy.weekly_limit == 2400 and policy.multipliers.overtime == 1.5
  expect policy.day_limits == DayLimits {} and policy.seventh_day_limits == DayLimits {}
  expect policy.rounding == Rounding { minutes: 15, clock_in: :nearest, clock_out: :nearest }
}

test "limits are given in hours" {
  policy = with_overtime(`"weekly_hours": null, "daily_hours": 7.6, "double_time_hours": 12`)
  expect policy.weekly_limit is none
  expect policy.day_limits == DayLimits { overtime: 456, double_time: 720 }
}

test "a seventh day never pays less than another day would" {
  expect with_overtime(`"seventh_day_hours": 8`).seventh_day_limits
    == DayLimits { overtime: 0, double_time: 480 }
  expect with_overtime(`"seventh_day_hours": 8, "double_time_hours": 6`).seventh_day_limits
    == DayLimits { overtime: 0, double_time: 360 }
}

test "rules that make no sense are refused" {
  expect complaint(Rules { overtime: `"daly_hours": 8` }).contains("daly_hours")
  expect complaint(Rules { overtime: `"daily_hours": 7.33` }).contains("whole number of minutes")
  expect complaint(Rules { overtime: `"multiplier": 0.5` }).contains("multiplier")
  expect complaint(Rules { overtime: `"daily_hours": 9, "double_time_hours": 8` })
    .contains("is less than")
  expect complaint(Rules { rounding: each(`"minutes": 7`, `"minutes": 0`) })
    .contains("must divide an hour evenly")
  expect complaint(Rules { time_zone: "America/Gotham" }).contains("time_zone")
  expect complaint(Rules { week_start: "0027-01-03" }).contains("1973 to 9998")
  expect complaint(Rules { day_start: "6 am" }).contains("day_start")
}

test "double time may pay the same as overtime, but not less" {
  limit = each(`"double_time_hours": 12`, `"seventh_day_hours": 8`)
  lower = each(
    `"multiplier": 2.0001`,
    `"double_time_multiplier": 1.4999`,
    `"multiplier": 3, "double_time_multiplier": 2.5`,
  )
  expect complaint(Rules { overtime: "{limit}, {lower}" })
    == "double_time_multiplier is less than multiplier"

  same = each(`"multiplier": 2`, `"double_time_multiplier": 1.5`)
  expect complaint(Rules { overtime: "{limit}, {same}" }) == "accepted"
}

test "with no double time, its multiplier doesn't matter" {
  limit = each(`"daily_hours": 8`, `"double_time_hours": null, "seventh_day_hours": null`)
  expect with_overtime(limit + `, "multiplier": 2.5`).multipliers.overtime == 2.5
}

test "the payroll tolerance is whole cents from 0 to 100, and 0 unless it's given" {
  expect Rules {}.policy().payroll_tolerance == 0

  amount = each(Money(0), Money(0.02), Money(100))
  expect Rules { payroll_tolerance: "{amount}" }.policy().payroll_tolerance == amount
}

test "any other payroll tolerance is refused" {
  amount = each("-0.01", "100.01", "0.005", "null")
  expect complaint(Rules { payroll_tolerance: amount }).contains("payroll_tolerance")
}

test "rules whose double time would pay less than overtime are refused" with scenarios {
  files = Files {
    rules: Rules { overtime: `"daily_hours": 8, "double_time_hours": 12, "multiplier": 2.5` },
    punches: "Ann,cook,2027-01-04 06:00,2027-01-04 20:00",
  }

  expect files.run() == CommandResult {
    exit_code: 2,
    stderr: "overtime-audit: rules: double_time_multiplier is less than multiplier\n",
  }
}
