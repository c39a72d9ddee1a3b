// Compares the audit with a slow model that goes a minute at a time, and prices in whole numbers.
import random
import ./audit
import ./payslip { Payslip }
import ./timesheets { BonusRow, Case, Row, pick }
import ./calendar

// A pay line's category, job and rate.
pub type LineName = (Text, Text, Int)

// `hourly` is in ten-thousandths, and the line's exact value is from `floor` to `ceiling` cents.
pub data Line { minutes: Int, hourly: Int, floor: Int, ceiling: Int }

pub data Pay { lines: Map<LineName, Line>, minutes: Int, blended_rate: Int?, gross: Int }

// `holding` has lines of the punches file. A week is held if it has any.
pub data Week {
  number: Int,
  holding: List<Int>,
  bonuses: List<BonusRow>,
  rounded: Pay,
  actual: Pay,
}

// A workday that has started doesn't end when the clocks go back.
fn day_at(case: Case, minute: Int) -> Int {
  (case.latest_shown(minute) - case.day_start).floor_div(1440)
}

fn week_at(case: Case, minute: Int) -> Int { day_at(case, minute).floor_div(7) }

fn rate_of(case: Case, row: Row) -> Int? {
  day = day_at(case, try row.start)
  begun = case.rates.filter(each => {
    each.person == row.person and each.job == row.job and (each.since else day) <= day
  })

  begun.max_by(each => each.since else -1)?.rate
}

// Whether the row can't be taken as one whole shift, whatever the other rows are.
fn is_incomplete(case: Case, row: Row) -> Bool {
  (some(start), some(end)) = (row.start, row.end) else return true
  case.is_unclear(start)
    or case.is_unclear(end)
    or not (0 < end - start <= case.longest_shift_hours * 60)
}

fn share_a_minute(a: Row, b: Row) -> Bool {
  (some(a_start), some(a_end), some(b_start), some(b_end)) =
    (a.start, a.end, b.start, b.end) else return false
  a.person == b.person and max(a_start, b_start) < min(a_end, b_end)
}

// Every row that spans any time shares a minute with itself.
fn is_faulty(case: Case, row: Row) -> Bool {
  is_incomplete(case, row)
    or rate_of(case, row) is none
    or case.rows.count(other => share_a_minute(row, other)) > 1
}

// Whether a shift of this length, with either of the row's punches, has a minute in the week.
fn reaches(case: Case, row: Row, minutes: Int, week: Int) -> Bool {
  row.start is some(start) and week_at(case, start) <= week <= week_at(case, start + minutes - 1)
    or row.end is some(end) and week_at(case, end - minutes) <= week <= week_at(case, end - 1)
}

fn holds(case: Case, row: Row, week: Int) -> Bool {
  reaches(case, row, if is_incomplete(case, row) { case.longest_shift_hours * 60 } else { 1 }, week)
}

fn round(minute: Int, step: Int, direction: Str) -> Int {
  var earlier = minute, later = minute
  while earlier % step != 0 { earlier -= 1 }
  while later % step != 0 { later += 1 }
  is_later = direction == "up" or direction == "nearest" and later - minute <= minute - earlier
  if is_later { later } else { earlier }
}

data PaidMinute { weekday: Int, job: Str, rate: Int }

// Returns each week's paid minutes, in order.
fn paid_minutes(case: Case, shifts: [Row], step: Int) -> Map<Int, List<PaidMinute>> {
  var taken = Set<Int>(), by_week = Map<Int, List<PaidMinute>>()
  for row in shifts.sorted_by(each => each.start else 0) {
    (some(start), some(end), some(rate)) =
      (row.start, row.end, rate_of(case, row)) else panic("a shift has all three")
    for minute in round(start, step, case.clock_in)..round(end, step, case.clock_out) {
      if taken.has(minute) { continue }
      taken.add(minute)
      day = day_at(case, minute)
      by_week.get_or_insert(day / 7, []).push(PaidMinute { weekday: day % 7, job: row.job, rate })
    }
  }

  by_week
}

fn has_reached(minutes: Int, hours: Int?) -> Bool { hours is some(limit) and minutes >= limit * 60 }

fn minutes_by_line(case: Case, paid: [PaidMinute]) -> Map<LineName, Int> {
  works_every_day = Set.of(paid.map(minute => minute.weekday)).size == 7
  var minutes = Map<LineName, Int>(), by_day = [0; 7], regular = 0
  for minute in paid {
    today = by_day[minute.weekday]
    is_seventh = minute.weekday == 6 and works_every_day and case.seventh_day_hours is not none
    var category = "Regular"
    if has_reached(today, case.double_time_hours)
        or is_seventh and has_reached(today, case.seventh_day_hours) {
      category = "Double time"
    } else if is_seventh or has_reached(today, case.daily_hours) {
      category = "Daily overtime"
    } else if has_reached(regular, case.weekly_hours) {
      category = "Weekly overtime"
    } else {
      regular += 1
    }

    minutes.increment((category, "{minute.job}", minute.rate))
    by_day[minute.weekday] += 1
  }

  minutes
}

fn half_up(numerator: i128, denominator: i128) -> Int {
  Int((2 * numerator + denominator) / (2 * denominator))
}

fn pay(case: Case, paid: [PaidMinute], bonuses: [BonusRow]) -> Pay {
  // `straight` is in 6,000ths of a cent, which is what a minute earns at a rate of 0.0001.
  earned = bonuses.filter(bonus => bonus.is_earned).sum(bonus => bonus.cents)
  straight = i128(paid.sum(minute => minute.rate) + earned * 6000)
  count = i128(max(paid.size, 1))
  per_cent = 6000 * count * 100

  var lines = Map<LineName, Line>(), wages: i128 = 0
  for name, minutes in minutes_by_line(case, paid) {
    percent = match name.0 {
      "Regular" => 100
      "Double time" => case.double_time_percent
      else => case.overtime_percent
    }

    hourly = name.2 * count * 100 + straight * (percent - 100)
    value = hourly * minutes
    wages += value
    lines[name] = Line {
      minutes,
      hourly: half_up(hourly, count * 100),
      floor: Int(value / per_cent),
      ceiling: Int((value + per_cent - 1) / per_cent),
    }
  }

  Pay {
    lines,
    minutes: paid.size,
    blended_rate: if paid.is_empty() { none } else { half_up(straight, count) },
    gross: half_up(wages, per_cent) + bonuses.sum(bonus => bonus.cents),
  }
}

fn has_closed_punch(case: Case, row: Row, since: Int?) -> Bool {
  row.start is some(start) and is_closed(week_at(case, start), since)
    or row.end is some(end) and is_closed(week_at(case, end - 1), since)
}

// Returns a person's closed weeks, and those that the report should list.
pub fn weeks_of(case: Case, person: Size, since: Int? = none) -> List<Week> {
  var shifts = List<Row>(), faulty = List<(Int, Row)>()
  for at, row in case.rows {
    if row.person != person { continue }
    if is_faulty(case, row) { faulty.push((at + 2, row)) } else { shifts.push(row) }
  }

  var rounded = paid_minutes(case, shifts, case.step), actual = paid_minutes(case, shifts, 1)
  var weeks = List<Week>()
  for number in 0..20 {
    bonuses = case.bonuses.filter(bonus => bonus.person == person and bonus.day / 7 == number)
    week = Week {
      number,
      holding: faulty.filter(((_, row)) => holds(case, row, number)).map(each => each.0),
      rounded: pay(case, rounded.get_or_insert(number, []), bonuses),
      actual: pay(case, actual.get_or_insert(number, []), bonuses),
      bonuses,
    }

    faulty_rows = faulty.count(((_, row)) => {
      reaches(case, row, 1, number)
        or has_closed_punch(case, row, since)
          and not is_closed(number, since)
          and holds(case, row, number)
    })

    if faulty_rows + week.bonuses.size + week.rounded.minutes + week.actual.minutes > 0 {
      weeks.push(week)
    }
  }

  weeks
}

// Returns the weeks that a person's faulty rows are in or could have reached, listed or not.
pub fn held_weeks(case: Case, person: Size) -> List<Int> {
  faulty = case.rows.filter(row => row.person == person and is_faulty(case, row))
  List.filled_by(22, at => at - 2).filter(week => faulty.any(row => holds(case, row, week)))
}

// `since` is the day that --since gives, if any.
pub fn is_closed(week: Int, since: Int?) -> Bool { since is some(day) and week < day.floor_div(7) }

// Returns the lines that should be worth a look. `weeks` has each person's.
pub fn doubts_of(case: Case, weeks: [List<Week>], since: Int?) -> List<Text> {
  var lines = List<Text>()
  for at, rate in case.rates {
    day = rate.since else continue
    if is_closed(day.floor_div(7), since) { continue }
    if weeks.any(listed => listed.any(week => week.number == day.floor_div(7)))
        and not case.rows.any(row => row.person == rate.person and row.job == rate.job) {
      lines.push("rates line {at + 2}: no punch has this name and job")
    }
  }

  for at, bonus in case.bonuses {
    week = weeks[bonus.person].first_where(each => each.number == bonus.day / 7)
      else panic("a bonus's week is listed")
    if is_closed(week.number, since) { continue }
    if case.bonuses[..at].find(bonus) is some(first) {
      lines.push("bonuses line {at + 2}: repeats line {first + 2}")
    } else if bonus.is_earned and week.holding.is_empty() and week.actual.minutes == 0 {
      lines.push("bonuses line {at + 2}: earned in a week with no work, so it raises no overtime")
    }
  }

  lines
}

// The sums are of the priced weeks.
pub data Period {
  dates: Text,
  rounded: Int = 0,
  actual: Int = 0,
  minutes_lost: Int = 0,
  has_work: Bool = false,
  held_weeks: Int = 0,
}

// Numbers the pay periods, so that two days have the same number just if they share one.
fn period_number(case: Case, day: Int) -> Int {
  date = case.date(day)
  match case.pay_period {
    "weekly" => day.floor_div(7)
    "biweekly" => (day - 7 * case.opening_week).floor_div(14)
    "semimonthly" => 2 * date.month + if date.day > 15 { 1 } else { 0 }
    else => date.month
  }
}

pub fn period_start(case: Case, day: Int) -> Int {
  var first = day
  while period_number(case, first - 1) == period_number(case, day) { first -= 1 }
  first
}

pub fn period_dates(case: Case, day: Int) -> Text {
  var last = day
  while period_number(case, last + 1) == period_number(case, day) { last += 1 }
  "{case.date(period_start(case, day))} to {case.date(last)}"
}

// These losses are small enough for a float's square root to settle even a tie.
fn stands_out(losses: [Int]) -> Bool {
  losses.sum() > 0 and F64(losses.sum()) >= 2.0 * F64(losses.sum(loss => loss * loss)).sqrt()
}

fn has_stretch_that_stands_out(weeks: [Week]) -> Bool {
  losses = weeks
    .filter(week => week.holding.is_empty())
    .map(week => week.actual.gross - week.rounded.gross)
  for end in 0..=losses.size {
    for start in 0..end {
      if stands_out(losses[start..end]) and losses[end..].all(loss => loss >= 0) { return true }
    }
  }

  false
}

// `losses` has one for each period with some priced work.
pub data History {
  periods: List<Period>,
  losses: List<Int>,
  longest_run: Int,
  is_persistent: Bool,
  could_be_chance: Bool,
}

pub fn history_of(case: Case, weeks: [Week]) -> History {
  var by_dates = Map<Text, Period>()
  for week in weeks {
    dates = period_dates(case, 7 * week.number + 6)
    edit period = by_dates.get_or_insert(dates, Period { dates })
    if not week.holding.is_empty() {
      period.held_weeks += 1
      continue
    }

    period.rounded += week.rounded.gross
    period.actual += week.actual.gross
    period.minutes_lost += week.actual.minutes - week.rounded.minutes
    if week.actual.minutes > 0 or week.rounded.minutes > 0 { period.has_work = true }
  }

  periods = by_dates.values()
  losses = periods.filter(period => period.has_work).map(period => period.actual - period.rounded)
  longest_run = losses.split_where(loss => loss <= 0).map(run => run.size).max() else 0
  (losing, gaining) = (losses.count(loss => loss > 0), losses.count(loss => loss < 0))
  is_steady = losing >= case.persistent_periods and losing >= 2 * gaining
  has_pattern = losses.sum() > 0 and (longest_run >= case.persistent_periods or is_steady)
  is_persistent = has_pattern and (gaining == 0 or has_stretch_that_stands_out(weeks))
  History {
    periods,
    losses,
    longest_run,
    is_persistent,
    could_be_chance: has_pattern and not is_persistent,
  }
}

fn expect_same_pay(slip: Payslip, expected: Pay) {
  expect slip.gross.units == expected.gross
  expect slip.blended_rate.map(rate => rate.units) == expected.blended_rate
  expect slip.wages.size == expected.lines.size
  for name, line in expected.lines {
    found = slip.wages.first_where(each => {
      ("{each.category.title}", each.position.job, each.position.rate.units) == name
    }) else panic("there's no line for {name}")

    expect found.minutes == line.minutes and found.hourly.units == line.hourly
    expect line.floor <= found.amount.units <= line.ceiling
  }
}

test "the audit agrees with a model that goes a minute at a time" (seed: u64) {
  set_time_limit(120s)
  case = Case.random(seed)
  files = case.files()
  (rules, people) = (files.rules.policy(), files.people())
  expect people.size == timesheets.names.size
  for index, person in people {
    (weeks, expected) = (audit.audit(person, rules), weeks_of(case, index))
    expect weeks.map(week => calendar.date_of(week.start))
      == expected.map(week => case.date(7 * week.number))

    for at, week in expected {
      match weeks[at].outcome {
        :held(problems) => {
          expect not week.holding.is_empty()
          expect problems.map(problem => Int(problem.line)).sorted() == week.holding
        }
        :priced(found) => {
          expect week.holding.is_empty()
          expect_same_pay(found.rounded, week.rounded)
          expect_same_pay(found.actual, week.actual)
        }
      }
    }
  }
}

test "a week that starts in the repeated hour starts at its first showing" {
  case = Case { ..Case.random(0), season: :autumn, day_start: 105 }
  expect [104, 105, 162].map(minute => week_at(case, 7 * 1440 + minute)) == [0, 1, 1]
}

// This starts from the shift that was really worked, so it needs no rule for a punch's reach.
test "no week that a shift was worked in gets a figure once it has lost a punch" (seed: u64) {
  set_time_limit(120s)
  var rng = random.new(seed), case = Case.random(seed)

  // A bonus in each week makes the report list them all.
  case.bonuses = List.filled_by(4, week => {
    BonusRow { person: 0, day: 7 * week, cents: 100, is_earned: true }
  })

  for _ in 0..20 {
    case.day_start = pick(edit rng, [0, 105, 240, 370])
    case.longest_shift_hours = pick(edit rng, [2, 4, 18, 168])
    longest = case.longest_shift_hours * 60
    length = pick(edit rng, [longest, 1 + rng.below(longest)])

    // The punch that's left is near the turn of a week, and the clocks change at the first.
    punch = pick(edit rng, [7, 14]) * 1440 + rng.below(360) - 60
    (start, end) = pick(edit rng, [(punch, punch + length), (punch - length, punch)])
    var row = Row { person: 0, job: "cook", start, end }
    if start == punch { row.end = none } else { row.start = none }
    case.rows = [row]

    files = case.files()
    weeks = audit.audit(files.people()[0], files.rules.policy())
    for number in max(week_at(case, start), 0)..=week_at(case, end - 1) {
      first_day = case.date(7 * number).day_number()
      expect weeks.any(week => week.start == first_day and week.outcome is :held(_))
    }
  }
}
