// The terms of the audit's claims: which rows hold a week, how long someone worked, and what a
// payslip has to show for it. They go by the rows as they were read, in any order. None of them
// runs.
import ./calendar { Calendar, Day, Span }
import ./overtime { Category, DayLimits, capped, within_limits }
import ./payslip { Bonus, Payslip, Position }
import ./policy { Policy }
import ./records { Entry, Person }
import ./times { Reading }

// From the clock-in to the clock-out, if the row has both and they're in that order.
pub spec fn span_of(entry: Entry) -> Span? {
  :both(start, end) = entry.punches else return none
  if start.at < end.at { Span { start: start.at, end: end.at } } else { none }
}

// The row has two clear punches, in order, and no further apart than the employer allows.
pub spec fn is_complete(entry: Entry, rules: Policy) -> Bool {
  :both(start, end) = entry.punches else return false
  start.is_clear and end.is_clear and 0 < end.at - start.at <= rules.longest_shift
}

pub spec fn rows_overlap(a: Entry, b: Entry) -> Bool {
  span_of(a) is some(first)
    and span_of(b) is some(second)
    and max(first.start, second.start) < min(first.end, second.end)
}

pub spec fn overlaps_another(entries: [Entry], row: Int) -> Bool {
  entry = entries.get(row) else return false
  any other in 0..entries.size { other != row and rows_overlap(entry, entries[other]) }
}

// The index of the rate that was in force when the row's work began.
pub spec fn rate_for(entry: Entry, person: Person, workdays: Calendar) -> Size? {
  person.rate_on(entry.job, workdays.day_at((try span_of(entry)).start))
}

pub spec fn is_faulty(person: Person, row: Int, rules: Policy) -> Bool {
  entry = person.entries.get(row) else return false
  not is_complete(entry, rules)
    or overlaps_another(person.entries, row)
    or rate_for(entry, person, rules.calendar) is none
}

// A complete row is in each week in which it has a minute, and any other in those of its punches.
pub spec fn is_in_week(entry: Entry, week: Day, rules: Policy) -> Bool {
  workdays = rules.calendar
  match entry.punches {
    :only_in(start) => workdays.week_at(start.at) == week
    :only_out(end) => workdays.week_of_clock_out(end.at) == week
    :both(start, end) if is_complete(entry, rules) => workdays.week_at(start.at) == week
      or workdays.is_partly_in(Span { start: start.at, end: end.at }, week)
    :both(start, end) =>
      workdays.week_at(start.at) == week or workdays.week_of_clock_out(end.at) == week
  }
}

pub spec fn holds_week(person: Person, row: Int, week: Day, rules: Policy) -> Bool {
  opaque

  is_faulty(person, row, rules)
    and person.entries.get(row) is some(entry)
    and is_in_week(entry, week, rules)
}

pub spec fn has_fault_in(person: Person, week: Day, rules: Policy) -> Bool {
  opaque

  claim result == any row in 0..person.entries.size { holds_week(person, row, week, rules) }

  range_list(0, person.entries.size).count(row => holds_week(person, row, week, rules)) > 0
}

// Work from `start` to `end` would have a minute in the week.
spec fn is_worked_in(start: Int, end: Int, week: Day, rules: Policy) -> Bool {
  (some(first), some(last)) = (Int.of(start), Int.of(end)) else return false
  first <= last and rules.calendar.is_partly_in(Span { start: first, end: last }, week)
}

// A shift that begins with this punch could have a minute in the week.
pub spec fn reaches_ahead(clock_in: Reading, week: Day, rules: Policy) -> Bool {
  is_worked_in(
    clock_in.at,
    clock_in.at + clock_in.repeated_after + rules.longest_shift,
    week,
    rules,
  )
}

// A shift that ends with this punch could have a minute in the week.
pub spec fn reaches_back(clock_out: Reading, week: Day, rules: Policy) -> Bool {
  is_worked_in(
    clock_out.at - rules.longest_shift,
    clock_out.at + clock_out.repeated_after,
    week,
    rules,
  )
}

// If a row isn't complete, each of its punches may be all that's known of some shift.
pub spec fn could_reach(entry: Entry, week: Day, rules: Policy) -> Bool {
  not is_complete(entry, rules) and match entry.punches {
    :only_in(start) => reaches_ahead(start, week, rules)
    :only_out(end) => reaches_back(end, week, rules)
    :both(start, end) => reaches_ahead(start, week, rules) or reaches_back(end, week, rules)
  }
}

pub spec fn row_reaches(person: Person, row: Int, week: Day, rules: Policy) -> Bool {
  opaque

  person.entries.get(row) is some(entry) and could_reach(entry, week, rules)
}

pub spec fn is_within_reach(person: Person, week: Day, rules: Policy) -> Bool {
  opaque

  claim result == any row in 0..person.entries.size { row_reaches(person, row, week, rules) }

  range_list(0, person.entries.size).count(row => row_reaches(person, row, week, rules)) > 0
}

pub spec fn position_of(entry: Entry, person: Person, workdays: Calendar) -> Position? {
  rate = try person.rates.get(try rate_for(entry, person, workdays))
  Position { job: rate.job, rate: rate.rate }
}

// Here and below, `wanted` is one job at one rate, or none for all of them together.
pub spec fn is_wanted(position: Position?, wanted: Position?) -> Bool {
  wanted is none or position == wanted
}

pub spec fn row_minutes(
  person: Person,
  row: Int,
  day: Int,
  wanted: Position?,
  rules: Policy,
) -> Int {
  opaque

  claim result >= 0

  entry = person.entries.get(row) else return 0
  span = span_of(entry) else return 0
  if is_complete(entry, rules) and is_wanted(position_of(entry, person, rules.calendar), wanted) {
    rules.calendar.minutes_on(span, day)
  } else {
    0
  }
}

// The time on a workday that lies between the actual punches of the person's complete rows.
pub spec fn minutes_worked(person: Person, day: Int, wanted: Position?, rules: Policy) -> Int {
  range_list(0, person.entries.size).sum(row => row_minutes(person, row, day, wanted, rules))
}

pub spec fn minutes_paid(slip: Payslip, wanted: Position?) -> Int {
  slip.wages.sum(line => if is_wanted(line.position, wanted) { line.minutes } else { 0 })
}

// The payslip's lines have just the time that `minutes` gives for the week's days, in all and for
// each job and rate. A line has one category, so no minute is paid twice or left out.
pub spec fn pays_for(slip: Payslip, week: Day, minutes: fn(Int, Position?) -> Int) -> Bool {
  every wanted: Position? {
    minutes_paid(slip, wanted) == range_list(0, 7).sum(weekday => minutes(week + weekday, wanted))
  }
}

pub spec fn minutes_as(slip: Payslip, category: Category) -> Int {
  slip.wages.sum(line => if line.category == category { line.minutes } else { 0 })
}

pub spec fn by_day(week: Day, minutes: fn(Int, Position?) -> Int) -> [Int] {
  range_list(0, 7).map(weekday => minutes(week + weekday, none))
}

pub spec fn limits_on(weekday: Int, days: [Int], rules: Policy) -> DayLimits {
  if weekday == 6 and days.all(minutes => minutes > 0) {
    rules.seventh_day_limits
  } else {
    rules.day_limits
  }
}

// Given each day's minutes, regular time is what's within that day's limits, up to the weekly
// limit. The rest of that is weekly overtime, and what's past a day's last limit is double time.
pub spec fn keeps_limits(slip: Payslip, days: [Int], rules: Policy) -> Bool {
  within_days =
    range_list(0, days.size).sum(at => within_limits(days[at], limits_on(at, days, rules)))
  doubled = range_list(0, days.size)
    .sum(at => days[at] - capped(days[at], limits_on(at, days, rules).double_time))
  minutes_as(slip, :regular) == capped(within_days, rules.weekly_limit)
    and minutes_as(slip, :regular) + minutes_as(slip, :weekly_overtime) == within_days
    and minutes_as(slip, :double_time) == doubled
}

pub spec fn is_payslip_for(
  slip: Payslip,
  week: Day,
  rules: Policy,
  minutes: fn(Int, Position?) -> Int,
) -> Bool {
  pays_for(slip, week, minutes) and keeps_limits(slip, by_day(week, minutes), rules)
}

pub spec fn bonuses_in(week: Day, person: Person) -> [Bonus] {
  person.bonuses.filter(dated => week <= dated.day < week + 7).map(dated => dated.bonus)
}
