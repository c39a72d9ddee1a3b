// Follows the minutes from a timecard to the lines of a payslip, and the problems to the held
// weeks.
part of audit

spec fn time_in(stints: [Stint], positions: [Position], wanted: Position?) -> Int {
  stints.sum(stint => if is_wanted(positions.get(stint.position_index), wanted) {
    stint.minutes
  } else {
    0
  })
}

spec fn time_on(card: Timecard, day: Int, positions: [Position], wanted: Position?) -> Int {
  if card.get(day) is some(stints) { time_in(stints, positions, wanted) } else { 0 }
}

spec fn is_timecard_of(
  card: Timecard,
  reviewed: Reviewed,
  clock: Rounding,
  workdays: Calendar,
) -> Bool {
  every day: Day, wanted: Position? {
    time_on(card, day, reviewed.positions, wanted)
      == minutes_clocked(reviewed, clock, day, wanted, workdays)
  }
}

spec fn portions_time(portions: [Portion], positions: [Position], wanted: Position?) -> Int {
  portions.sum(portion => if is_wanted(positions.get(portion.position_index), wanted) {
    portion.minutes
  } else {
    0
  })
}

spec fn are_lines_for(wages: [WageLine], portions: [Portion], positions: [Position]) -> Bool {
  wages.size == portions.size and every at in 0..portions.size {
    wages[at].minutes == portions[at].minutes
      and wages[at].category == portions[at].category
      and positions.get(portions[at].position_index) == wages[at].position
  }
}

// The portions have all the days' time, in all and at each position.
spec fn have_time_of(portions: [Portion], days: [Workday]) -> Bool {
  portions.sum(portion => portion.minutes) == days.sum(day => worked(day.stints))
    and every index: Size {
      minutes_at(portions, index) == days.sum(day => worked_at(day.stints, index))
    }
}

proof fn lines_match(
  wages: [WageLine],
  portions: [Portion],
  positions: [Position],
  wanted: Position?,
) {
  require are_lines_for(wages, portions, positions)

  claim wages.sum(line => if is_wanted(line.position, wanted) { line.minutes } else { 0 })
    == portions_time(portions, positions, wanted)
}

// `classify` knows a position by its index, which comes to the same as its job and rate.
proof fn same_time(portions: [Portion], days: [Workday], positions: [Position], wanted: Position?) {
  require are_distinct(positions)
  require have_time_of(portions, days)

  claim portions_time(portions, positions, wanted)
    == days.sum(day => time_in(day.stints, positions, wanted))

  if wanted is some(position) {
    if positions.find(position) is some(index) {
      prove portions_time(portions, positions, wanted) == minutes_at(portions, index)
    }
  }
}

spec fn have_stints_of(workdays: [Workday], week: Day, card: Timecard) -> Bool {
  workdays.size == 7 and every weekday in 0..7 {
    workdays[weekday].stints == (card.get(week + weekday) else [])
  }
}

spec fn have_limits_of(workdays: [Workday], rules: Policy) -> Bool {
  is_full_week = workdays.all(day => day.stints.any(stint => stint.minutes > 0))
  every weekday, day in workdays {
    day.limits
      == if weekday == 6 and is_full_week { rules.seventh_day_limits } else { rules.day_limits }
  }
}

// For the `pays_for` in `price`'s claim.
proof fn time_is_paid(
  slip: Payslip,
  portions: [Portion],
  workdays: [Workday],
  week: Day,
  card: Timecard,
  positions: [Position],
) {
  require are_distinct(positions), have_stints_of(workdays, week, card)
  require have_time_of(portions, workdays), are_lines_for(slip.wages, portions, positions)

  claim pays_for(slip, week, (day, wanted) => time_on(card, day, positions, wanted))

  prove every wanted: Position? {
    minutes_paid(slip, wanted)
      == range_list(0, 7).sum(weekday => time_on(card, week + weekday, positions, wanted))
  } by {
    same_time(portions, workdays, positions, wanted)
    lines_match(slip.wages, portions, positions, wanted)
  }
}

// For the `keeps_limits` in `price`'s claim. Its last three requirements are `classify`'s claims.
proof fn limits_are_kept(
  slip: Payslip,
  portions: [Portion],
  workdays: [Workday],
  week: Day,
  card: Timecard,
  positions: [Position],
  rules: Policy,
) {
  require have_stints_of(workdays, week, card), have_limits_of(workdays, rules)
  require are_lines_for(slip.wages, portions, positions)
  require minutes_in(portions, :regular)
    == capped(workdays.sum(day => ordinary(day.stints, day.limits)), rules.weekly_limit)
  require minutes_in(portions, :regular) + minutes_in(portions, :weekly_overtime)
    == workdays.sum(day => ordinary(day.stints, day.limits))
  require minutes_in(portions, :double_time) == workdays.sum(day => doubled(day.stints, day.limits))

  claim keeps_limits(
    slip,
    by_day(week, (day, wanted) => time_on(card, day, positions, wanted)),
    rules,
  )

  days = by_day(week, (day, wanted) => time_on(card, day, positions, wanted))
  prove every weekday in 0..7 { days[weekday] == worked(workdays[weekday].stints) }
  prove every weekday in 0..7 {
    (days[weekday] > 0) == workdays[weekday].stints.any(stint => stint.minutes > 0)
  }

  prove every weekday in 0..7 { workdays[weekday].limits == limits_on(weekday, days, rules) }
  prove every category: Category { minutes_as(slip, category) == minutes_in(portions, category) }
  prove range_list(0, 7).sum(at => within_limits(days[at], limits_on(at, days, rules)))
    == workdays.sum(day => ordinary(day.stints, day.limits))
  prove range_list(0, 7)
      .sum(at => days[at] - capped(days[at], limits_on(at, days, rules).double_time))
    == workdays.sum(day => doubled(day.stints, day.limits))
}

proof fn same_week(week: Day, a: fn(Int, Position?) -> Int, b: fn(Int, Position?) -> Int) {
  require every day in week..week + 7 {
    every wanted: Position? { a(day, wanted) == b(day, wanted) }
  }

  claim by_day(week, a) == by_day(week, b)
  claim every wanted: Position? {
    range_list(0, 7).sum(weekday => a(week + weekday, wanted))
      == range_list(0, 7).sum(weekday => b(week + weekday, wanted))
  }
}

spec fn has_its_problems(outcome: Outcome, start: Day, problems: [Problem]) -> Bool {
  opaque

  match outcome {
    :held(holding) =>
      not holding.is_empty() and holding == problems.filter(problem => problem.holds(start))
    :priced(_) => not problems.any(problem => problem.holds(start))
  }
}

// Each problem has a week of its own, all such weeks are listed, and each listed week has just the
// problems that hold it.
pub spec fn list_all_problems(weeks: [Week], problems: [Problem]) -> Bool {
  (every problem in problems { not problem.held.is_empty() })
    and (every problem in problems {
      every start in problem.held { weeks.any(week => week.start == start) }
    })
    and every week in weeks { has_its_problems(week.outcome, week.start, problems) }
}

// There's a week for each of the starts, in order, with its own period and problems.
spec fn are_weeks_for(
  weeks: [Week],
  starts: [Day],
  problems: [Problem],
  workdays: Calendar,
) -> Bool {
  weeks.size == starts.size
    and (every at in 0..weeks.size { weeks[at].start == starts[at] })
    and every week in weeks {
      week.period == workdays.period_of(week.start)
        and has_its_problems(week.outcome, week.start, problems)
    }
}

// For `list_all_work`. A week with work is listed for its faulty row, or else for its timecard.
proof fn work_is_listed(
  weeks: [Week],
  actual: Timecard,
  person: Person,
  reviewed: Reviewed,
  rules: Policy,
) {
  require every start: Day {
    if has_fault_in(person, start, rules) { weeks.any(week => week.start == start) }
  }

  require every start: Day, day: Day {
    if rules.calendar.starts_week(start)
        and start <= day < start + 7
        and not has_fault_in(person, start, rules) {
      time_on(actual, day, reviewed.positions, none) == minutes_worked(person, day, none, rules)
    }
  }

  require every day in actual.keys() { weeks.any(week => week.start <= day < week.start + 7) }
  require every week in weeks { rules.calendar.starts_week(week.start) }

  claim list_all_work(weeks, person, rules)
}

// For `hold_just_the_faulty`, `hold_lone_punches` and `hold_overlaps`.
proof fn faults_are_held(weeks: [Week], problems: [Problem], person: Person, rules: Policy) {
  require list_all_problems(weeks, problems)
  require every start: Day {
    problems.any(problem => problem.held.has(start)) == has_fault_in(person, start, rules)
      and problems.any(problem => problem.reachable.has(start))
        == is_within_reach(person, start, rules)
  }

  claim hold_just_the_faulty(weeks, person, rules)
  claim hold_lone_punches(weeks, person, rules)
  claim hold_overlaps(weeks, person, rules)

  prove every start: Day {
    if problems.any(problem => problem.held.has(start)) { is_held(weeks, start) }
  }

  prove hold_just_the_faulty(weeks, person, rules)
  prove every row, entry in person.entries {
    every week in weeks {
      if could_reach(entry, week.start, rules) { week.outcome is :held(_) }
    }
  } by {
    prove row_reaches(person, row, week.start, rules)
  }
}

// For `show_all_holds`. Each problem is listed under a week of its own, and takes its reach there
// with it.
proof fn holds_are_shown(weeks: [Week], problems: [Problem]) {
  require list_all_problems(weeks, problems)

  claim every start: Day {
    weeks.any(week => shows_hold(week, start))
      == (problems.any(problem => problem.held.has(start))
        or problems.any(problem => problem.reachable.has(start)))
  }
}
