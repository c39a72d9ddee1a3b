// Compares the audit with a slow model that goes a minute at a time, and prices in whole numbers.
// It covers three weeks from Sunday 2027-03-07 in Chicago, whose clocks go forward on the 14th.
import random
import time
import ./audit
import ./payslip { Payslip }
import ./policy { Policy }
import ./records { Staff }

const jobs: [Str; 3] = ["cook", "host", "driver"]
const week_count = 3

// Times are minutes since the first midnight.
data Row { job: Size, start: Int, end: Int, has_clock_out: Bool }

data Case {
  day_start_hour: Int,
  weekly_hours: Int?,
  daily_hours: Int?,
  double_time_hours: Int?,
  seventh_day_hours: Int?,
  overtime_percent: Int,
  step: Int,
  clock_in: Str,
  clock_out: Str,
  rates: List<Int>,   // in ten-thousandths, for each job
  earned: List<Int>,  // in cents, for each week
  gift: Int,          // in cents, in every week
  rows: List<Row>,
}

fn pick<T: Copy>(edit rng: random.Rng, choices: [T]) -> T { choices[rng.below(choices.size)] }

fn random_case(edit rng: random.Rng) -> Case {
  var rows = List<Row>(), at = 600
  longest_break = pick(edit rng, [600, 1200, 2400])
  while at < 19 * 1440 {
    end = at + 1 + rng.below(pick(edit rng, [20, 400, 1000]))
    rows.push(Row { job: rng.below(3), start: at, end, has_clock_out: rng.below(200) > 0 })
    at = if rng.below(200) == 0 {
      end - 1
    } else {
      end + rng.below(pick(edit rng, [1, 20, longest_break]))
    }
  }

  rng.shuffle(edit rows)
  directions: [Str; 3] = ["nearest", "up", "down"]
  Case {
    day_start_hour: pick(edit rng, [0, 0, 6]),
    weekly_hours: if rng.below(4) == 0 { none } else { 30 + rng.below(15) },
    daily_hours: if rng.below(3) == 0 { none } else { 7 + rng.below(4) },
    double_time_hours: if rng.below(3) == 0 { none } else { 10 + rng.below(3) },
    seventh_day_hours: if rng.below(2) == 0 { none } else { 4 + rng.below(9) },
    overtime_percent: pick(edit rng, [150, 125, 175]),
    step: pick(edit rng, [1, 5, 6, 10, 15, 30, 60]),
    clock_in: pick(edit rng, directions),
    clock_out: pick(edit rng, directions),
    rates: List.filled_by(3, _ => 72_500 + rng.below(500_000)),
    earned: List.filled_by(week_count, _ => rng.below(2) * rng.below(50_000)),
    gift: rng.below(5000),
    rows,
  }
}

fn Case.week_and_day(self, minute: Int) -> (Int, Int) {
  on_the_wall = if minute >= 7 * 1440 + 120 { minute + 60 } else { minute }
  day = (on_the_wall - @day_start_hour * 60) / 1440
  (day / 7, day % 7)
}

fn Case.is_held(self, week: Int) -> Bool {
  for at, row in @rows {
    if not row.has_clock_out {
      if @week_and_day(row.start).0 == week { return true }
      continue
    }

    if @week_and_day(row.start).0 != week and @week_and_day(row.end - 1).0 != week { continue }
    for other_at, other in @rows {
      if other_at != at
          and other.has_clock_out
          and max(row.start, other.start) < min(row.end, other.end) {
        return true
      }
    }
  }

  false
}

fn round(minute: Int, step: Int, direction: Str) -> Int {
  var earlier = minute, later = minute
  while earlier % step != 0 { earlier -= 1 }
  while later % step != 0 { later += 1 }
  is_later = direction == "up" or direction == "nearest" and later - minute <= minute - earlier
  if is_later { later } else { earlier }
}

// Returns the weekday and the job of each paid minute of a week, in order.
fn Case.paid_minutes(self, week: Int, step: Int) -> List<(Int, Size)> {
  var job_at = Map<Int, Size>()
  for row in @rows.filter(each => each.has_clock_out).sorted_by(each => each.start) {
    for minute in round(row.start, step, @clock_in)..round(row.end, step, @clock_out) {
      if @week_and_day(minute).0 == week and not job_at.has(minute) { job_at[minute] = row.job }
    }
  }

  job_at.keys()
    .sorted()
    .map(minute => (@week_and_day(minute).1, job_at.get(minute) else panic("it's a key")))
}

fn has_reached(minutes: Int, hours: Int?) -> Bool { hours is some(limit) and minutes >= limit * 60 }

// `minutes` is by category and job.
data Pay { minutes: Map<(Text, Text), Int>, gross_cents: Int }

fn Case.pay(self, week: Int, step: Int) -> Pay {
  paid = @paid_minutes(week, step)
  works_every_day = Set.of(paid.map(minute => minute.0)).size == 7
  var minutes = Map<(Text, Text), Int>(), by_day = [0; 7], regular = 0
  var straight: i128 = 0, premium_percents: i128 = 0
  for (day, job) in paid {
    is_seventh = day == 6 and works_every_day and @seventh_day_hours is not none
    is_double = has_reached(by_day[day], @double_time_hours)
      or is_seventh and has_reached(by_day[day], @seventh_day_hours)
    var category = "regular", percent = @overtime_percent
    if is_double {
      (category, percent) = ("double_time", 200)
    } else if is_seventh or has_reached(by_day[day], @daily_hours) {
      category = "daily_overtime"
    } else if has_reached(regular, @weekly_hours) {
      category = "weekly_overtime"
    } else {
      percent = 100
      regular += 1
    }

    minutes.increment((category, "{jobs[job]}"))
    by_day[day] += 1
    straight += @rates[job]
    premium_percents += percent - 100
  }

  // `straight` is in 6,000ths of a cent, and the wages are numerator / denominator cents.
  count = i128(max(paid.size, 1))
  numerator = straight * count * 100 + (straight + @earned[week] * 6000) * premium_percents
  denominator = 6000 * count * 100
  wages = Int((2 * numerator + denominator) / (2 * denominator))
  Pay { minutes, gross_cents: wages + @earned[week] + @gift }
}

fn timestamp(minute: Int) -> Text {
  time.format((time.parse("2027-03-07T00:00:00-06:00") else panic("that's a time")) + 1m * minute)
}

fn or_null(hours: Int?) -> Text {
  if hours is some(number) { "{number}" } else { "null" }
}

// Writes the case out as files, and audits those.
fn Case.audited(self) -> List<audit.Week> {
  rules = Policy.read("""
    \{"time_zone": "America/Chicago", "week_start": "2027-01-03", "pay_period": "weekly",
      "day_start": "{@day_start_hour.zero_pad(2)}:00",
      "rounding": \{"minutes": {@step}, "clock_in": "{@clock_in}", "clock_out": "{@clock_out}"},
      "overtime": \{"weekly_hours": {or_null(@weekly_hours)}, "daily_hours": {or_null(@daily_hours)},
        "double_time_hours": {or_null(@double_time_hours)}, "multiplier": {@overtime_percent}e-2,
        "seventh_day_hours": {or_null(@seventh_day_hours)}}}
    """)

  var rates = "employee,job,rate\n", punches = "employee,job,in,out\n"
  var bonuses = "employee,date,amount,kind\n"
  for job, rate in @rates {
    rates.add("Ann,{jobs[job]},{rate / 10_000}.{(rate % 10_000).zero_pad(4)}\n")
  }

  for row in @rows {
    clock_out = if row.has_clock_out { timestamp(row.end) } else { "" }
    punches.add("Ann,{jobs[row.job]},{timestamp(row.start)},{clock_out}\n")
  }

  for week, earned in @earned {
    date = "2027-03-{(7 + 7 * week).zero_pad(2)}"
    bonuses.add("Ann,{date},{earned / 100}.{(earned % 100).zero_pad(2)},earned\n")
    bonuses.add("Ann,{date},{@gift / 100}.{(@gift % 100).zero_pad(2)},discretionary\n")
  }

  var staff = Staff.new()
  staff.read_rates(rates)
  staff.read_punches(punches, rules.calendar)
  staff.read_bonuses(bonuses)
  audit.audit(staff.into_people()[0], rules)
}

fn pay_of(slip: Payslip) -> Pay {
  Pay {
    minutes: Map.of(
      slip.wages,
      line => (("{line.category.name}", line.position.job), line.minutes),
    ),
    gross_cents: slip.gross.units,
  }
}

test "the audit agrees with a model that goes a minute at a time" (seed: u64) {
  set_time_limit(120s)
  var rng = random.new(seed)
  case = random_case(edit rng)
  weeks = case.audited()
  expect weeks.size == week_count

  for week, found in weeks {
    expect (found.outcome is :held(_)) == case.is_held(week)
    :priced(pay) = found.outcome else continue
    expect pay_of(pay.rounded) == case.pay(week, case.step)
    expect pay_of(pay.actual) == case.pay(week, 1)

    // Each line is within a cent of its time at the rate shown, which is itself rounded.
    for line in pay.rounded.wages + pay.actual.wages {
      expect (line.amount.units * 6000 - line.hourly.units * line.minutes).abs()
        <= 6000 + line.minutes / 2
      expect line.hourly >= line.position.rate
    }
  }
}
