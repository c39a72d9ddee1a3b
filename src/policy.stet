// The employer's overtime and rounding rules, read from JSON.
import json { Json }
import time { TimeOfDay }
import tzdata
import ./calendar { Calendar, Frequency, WorkDate }
import ./overtime { DayLimits, Minutes, capped, within_limits }
import ./payslip { Multipliers }
import ./pricing { Money, Multiplier }
import ./rounding { Rounding }

pub data Policy {
  calendar: Calendar,
  weekly_limit: Minutes?,
  day_limits: DayLimits,
  seventh_day_limits: DayLimits,  // for the last day of a week in which every day was worked
  multipliers: Multipliers,
  rounding: Rounding,
  longest_shift: Minutes,
  persistent_periods: PeriodCount,
  payroll_tolerance: Tolerance,
}

pub type PeriodCount = Int where it >= 2, "must be at least 2"
pub type Tolerance = Money where 0 <= it <= 100, "must be from 0 to 100"

pub data InvalidRules { message: Text }

type Hours = Decimal(2)
  where 0 < it <= 168 and it.units % 5 == 0,
    "must be a whole number of minutes, above 0 and up to 168 hours"

type Premium = Multiplier where 1 <= it <= 10

data RulesFile is Json {
  time_zone: Text,
  week_start: WorkDate,
  day_start: Text = "00:00",
  pay_period: Frequency,
  overtime: OvertimeRules,
  rounding: Rounding,
  longest_shift_hours: Hours = 18,
  persistent_periods: PeriodCount = 3,
  payroll_tolerance: Tolerance = 0,
}

data OvertimeRules {
  weekly_hours: Hours? = 40,
  daily_hours: Hours? = none,
  double_time_hours: Hours? = none,
  seventh_day_hours: Hours? = none,
  multiplier: Premium = 1.5,
  double_time_multiplier: Premium = 2,
}

fn minutes(hours: Hours) -> Minutes { hours.units * 60 / 100 }

// A name that isn't known is refused, since a misspelled rule would otherwise just not apply.
pub fn Policy.read(source: [u8]) -> Policy {
  // Wherever there can be double time, it pays no less than overtime.
  claim if succeeds
      and (result.day_limits.double_time is not none
        or result.seventh_day_limits.double_time is not none) {
    result.multipliers.double_time >= result.multipliers.overtime
  }

  file = json.decode_strict<RulesFile>(source) catch e { fail InvalidRules { message: "{e}" } }
  rules = file.overtime
  if rules.daily_hours is some(daily)
      and rules.double_time_hours is some(double)
      and double < daily {
    fail InvalidRules { message: "double_time_hours is less than daily_hours" }
  }

  has_double_time = rules.double_time_hours is not none or rules.seventh_day_hours is not none
  if has_double_time and rules.double_time_multiplier < rules.multiplier {
    fail InvalidRules { message: "double_time_multiplier is less than multiplier" }
  }

  day_limits = DayLimits {
    overtime: rules.daily_hours.map(minutes),
    double_time: rules.double_time_hours.map(minutes),
  }

  Policy {
    calendar: file.calendar(),
    weekly_limit: rules.weekly_hours.map(minutes),
    day_limits,
    seventh_day_limits: seventh_day_limits(day_limits, rules.seventh_day_hours),
    multipliers: Multipliers {
      overtime: rules.multiplier,
      double_time: rules.double_time_multiplier,
    },
    rounding: file.rounding,
    longest_shift: minutes(file.longest_shift_hours),
    persistent_periods: file.persistent_periods,
    payroll_tolerance: file.payroll_tolerance,
  }
}

fn RulesFile.calendar(self) -> Calendar {
  Calendar {
    zone: tzdata.load(@time_zone)
      else fail InvalidRules { message: "time_zone must be a name such as America/Chicago" },
    week_start: @week_start,
    day_start: TimeOfDay.parse("{@day_start}:00")
      else fail InvalidRules { message: "day_start must be a time such as 06:00" },
    frequency: @pay_period,
  }
}

// A seventh day is overtime from its first minute, and double time no later than any other day.
fn seventh_day_limits(usual: DayLimits, seventh_day_hours: Hours?) -> DayLimits {
  claim every worked: Minutes {
    within_limits(worked, result) <= within_limits(worked, usual)
      and capped(worked, result.double_time) <= capped(worked, usual.double_time)
  }

  limit = minutes(seventh_day_hours else return usual)
  DayLimits { overtime: 0, double_time: min(limit, usual.double_time else limit) }
}
