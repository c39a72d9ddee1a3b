// Works out each of a person's weeks twice, from rounded punches and from actual ones.
part proofs/audit

import time { Date }
import ./calendar { Calendar, Day, Period, Span }
import ./closing { show_open_holds }
import ./meaning {
  bonuses_in, by_day, could_reach, has_fault_in, holds_week, is_payslip_for, is_wanted,
  is_within_reach, limits_on, minutes_as, minutes_paid, minutes_worked, reaches_ahead, reaches_back,
  row_reaches, rows_overlap, span_of,
}
import ./overtime {
  Category, DayLimits, Portion, Stint, Workday, capped, minutes_at, within_limits, worked,
  worked_at,
}
import ./payslip { Bonus, Payslip, Position, WageLine }
import ./policy { Policy }
import ./pricing { Money }
import ./records { DatedBonus, Person }
import ./review { Problem, Reviewed, are_distinct, shift_minutes }
import ./rounding { Rounding, are_in_order }

pub data Comparison { rounded: Payslip, actual: Payslip }

pub type Outcome = priced(Comparison) | held(List<Problem>)

pub data Week { start: Day, period: Period, outcome: Outcome }

// What rounding cost the worker. It's negative if they gained.
pub fn Comparison.loss(self) -> Money { @actual.gross - @rounded.gross }

// Each workday's stints, in the order in which they were worked.
type Timecard = Map<Day, List<Stint>>

spec fn span_minutes(
  reviewed: Reviewed,
  spans: [Span],
  at: Int,
  day: Int,
  wanted: Position?,
  workdays: Calendar,
) -> Int {
  (some(shift), some(span)) = (reviewed.shifts.get(at), spans.get(at)) else return 0
  if is_wanted(reviewed.positions.get(shift.position_index), wanted) {
    workdays.minutes_on(span, day)
  } else {
    0
  }
}

// The time on a workday that lies between the shifts' punches, once the clock has rounded them.
spec fn minutes_clocked(
  reviewed: Reviewed,
  clock: Rounding,
  day: Int,
  wanted: Position?,
  workdays: Calendar,
) -> Int {
  opaque

  spans = clock.spans(reviewed.shifts)
  range_list(0, reviewed.shifts.size)
    .sum(at => span_minutes(reviewed, spans, at, day, wanted, workdays))
}

// The two payslips have the same rules and bonuses. One has the time between the rows' own punches,
// and the other the time between rounded ones.
spec fn is_priced_from(
  pay: Comparison,
  week: Day,
  person: Person,
  reviewed: Reviewed,
  rules: Policy,
) -> Bool {
  opaque

  (clock, workdays) = (rules.rounding, rules.calendar)
  is_payslip_for(
    pay.actual,
    week,
    rules,
    (day, wanted) => minutes_worked(person, day, wanted, rules),
  )
    and is_payslip_for(
      pay.rounded,
      week,
      rules,
      (day, wanted) => minutes_clocked(reviewed, clock, day, wanted, workdays),
    )
    and pay.actual.bonuses == bonuses_in(week, person)
    and pay.rounded.bonuses == bonuses_in(week, person)
}

// The week is listed as held, and has no figure anywhere in the list.
spec fn is_held(weeks: [Week], start: Day) -> Bool {
  weeks.any(week => week.start == start)
    and every week in weeks { week.start != start or week.outcome is :held(_) }
}

// This listed week is held, and either it starts on that day or one of its rows reaches that week.
pub spec fn shows_hold(week: Week, start: Day) -> Bool {
  week.outcome is :held(problems)
    and (week.start == start or problems.any(problem => problem.reachable.has(start)))
}

pub spec fn show_all_holds(weeks: [Week], person: Person, rules: Policy) -> Bool {
  every start: Day {
    weeks.any(week => shows_hold(week, start))
      == (has_fault_in(person, start, rules) or is_within_reach(person, start, rules))
  }
}

// Returns, in order, every week in which the person has a punch or a bonus, and every open one that
// a faulty row reaches from a closed one. That is all that `since` changes here.
pub fn audit(person: Person, rules: Policy, since: Date? = none) -> List<Week> {
  // No week comes twice, and each has its own pay period.
  claim if succeeds {
    (every at in 1..result.size { result[at - 1].start < result[at].start })
      and every week in result { week.period == rules.calendar.period_of(week.start) }
  }

  claim if succeeds {
    every week in result { rules.calendar.starts_week(week.start) }
  }

  // **Each minute once.** A priced week pays for just the time that was worked in it.
  claim if succeeds and review.review(person, rules) returns reviewed {
    every week in result {
      if week.outcome is :priced(pay) { is_priced_from(pay, week.start, person, reviewed, rules) }
    }
  }

  // No week with any work or any bonus is left out.
  claim if succeeds {
    every start: Day, day: Day {
      if rules.calendar.starts_week(start)
          and start <= day < start + 7
          and minutes_worked(person, day, none, rules) > 0 {
        result.any(week => week.start == start)
      }
    }
  }

  claim if succeeds {
    every dated in person.bonuses { result.any(week => week.start <= dated.day < week.start + 7) }
  }

  // **No unpaid overtime.** Whichever punches are used, regular time stays within the weekly limit.
  claim if succeeds and rules.weekly_limit is some(most) {
    every week in result {
      if week.outcome is :priced(pay) {
        max(minutes_as(pay.rounded, :regular), minutes_as(pay.actual, :regular)) <= most
      }
    }
  }

  // Every payslip, rounded or actual, is priced with the employer's multipliers.
  claim before Payslip.price(_, _, _, multipliers) { multipliers == rules.multipliers }

  // **Held for review.** A week with one of this person's faulty rows in it is listed and held.
  claim if succeeds {
    every start: Day {
      if has_fault_in(person, start, rules) { is_held(result, start) }
    }
  }

  // Any other week that's listed is held just when a missing punch could have reached it.
  claim if succeeds {
    every week in result {
      (week.outcome is :held(_))
        == (has_fault_in(person, week.start, rules) or is_within_reach(person, week.start, rules))
    }
  }

  // The held weeks tell of every week in a missing punch's reach, even one that isn't listed.
  claim if succeeds { show_all_holds(result, person, rules) }
  claim if succeeds { show_open_holds(result, since) }

  // **No figure rests on a missing punch.**
  claim if succeeds {
    every entry in person.entries {
      match entry.punches {
        :only_in(punch) => is_held(result, rules.calendar.week_at(punch.at))
        :only_out(punch) => is_held(result, rules.calendar.week_of_clock_out(punch.at))
        :both(_, _) => true
      }
    }
  }

  // Nor does one for any week in which the longest shift with that punch would have had a minute.
  claim if succeeds {
    every entry in person.entries {
      every week in result {
        if week.outcome is :priced(_) {
          match entry.punches {
            :only_in(punch) => not reaches_ahead(punch, week.start, rules)
            :only_out(punch) => not reaches_back(punch, week.start, rules)
            :both(_, _) => true
          }
        }
      }
    }
  }

  // **No figure rests on an overlap,** whichever of the two rows it is, and whatever else is wrong.
  claim if succeeds {
    every row, entry in person.entries {
      every other_row, other in person.entries {
        if row != other_row and rows_overlap(entry, other) and span_of(entry) is some(span) {
          is_held(result, rules.calendar.week_at(span.start))
        }
      }
    }
  }

  reviewed = review.review(person, rules)
  rounded = timecard(reviewed, rules.rounding, rules.calendar)
  actual = timecard(reviewed, rounding.exact, rules.calendar)
  reached = closing.reached_from_closed(reviewed.problems, since)
  var days = rounded.keys() + actual.keys() + person.bonuses.map(dated => dated.day)
  days.extend(reached)
  starts = weeks_to_list(days, reviewed.problems, rules.calendar)

  var weeks = List<Week>()
  for done, start in starts {
    invariant weeks.size == done
    invariant every at in 0..done {
      weeks[at].start == starts[at]
        and weeks[at].period == rules.calendar.period_of(starts[at])
        and (weeks[at].outcome is :held(_))
          == reviewed.problems.any(problem => problem.holds(starts[at]))
    }

    invariant every week in weeks {
      if week.outcome is :priced(pay) { is_priced_from(pay, week.start, person, reviewed, rules) }
    }

    invariant every week in weeks {
      has_its_problems(week.outcome, week.start, reviewed.problems)
    }

    outcome = outcome_of(start, rounded, actual, person, reviewed, rules)
    weeks.push(Week { start, period: rules.calendar.period_of(start), outcome })
  }

  prove every start: Day {
    if reviewed.problems.any(problem => problem.held.has(start)) { is_held(weeks, start) }
  }

  prove every start: Day {
    if has_fault_in(person, start, rules) { is_held(weeks, start) }
  }

  prove every week in weeks {
    (week.outcome is :held(_))
      == (has_fault_in(person, week.start, rules) or is_within_reach(person, week.start, rules))
  }

  prove every row, entry in person.entries {
    every week in weeks {
      if could_reach(entry, week.start, rules) { week.outcome is :held(_) }
    }
  } by {
    prove row_reaches(person, row, week.start, rules)
  }

  prove every start: Day, day: Day {
    if rules.calendar.starts_week(start)
        and start <= day < start + 7
        and minutes_worked(person, day, none, rules) > 0 {
      weeks.any(week => week.start == start)
    }
  } by {
    if not has_fault_in(person, start, rules) {
      prove time_on(actual, day, reviewed.positions, none) > 0
      prove days.has(day)
      prove starts.has(start)
    }
  }

  prove every row in 0..person.entries.size {
    every start: Day {
      if holds_week(person, row, start, rules) { is_held(weeks, start) }
    }
  }

  prove every start in reached { is_within_reach(person, start, rules) }
  prove every start in reached { rules.calendar.starts_week(start) }
  prove every start in reached { days.has(start) }
  prove every start in reached { starts.has(start) }
  proof closing.open_holds_are_shown(weeks, reviewed.problems, reached, since)
  proof holds_are_shown(weeks, reviewed.problems)
  weeks
}

// Returns the weeks that are held, and those that a missing punch could have reached but that
// aren't listed. `weeks` are all of one person's.
pub fn held_or_reached(weeks: [Week]) -> Set<Day> {
  claim every start: Day {
    result.has(start) == weeks.any(week => shows_hold(week, start))
  }

  var starts = Set<Day>()
  for done, week in weeks {
    invariant every start: Day {
      starts.has(start) == weeks[..done].any(each => shows_hold(each, start))
    }

    :held(problems) = week.outcome else continue
    starts.add(week.start)
    starts.extend(problems.flat_map(problem => problem.reachable))
  }

  starts
}

fn timecard(reviewed: Reviewed, clock: Rounding, workdays: Calendar) -> Timecard {
  claim is_timecard_of(result, reviewed, clock, workdays)

  // A clock that doesn't round leaves the shifts as they are.
  claim if clock.minutes == 1 and are_in_order(reviewed.shifts) {
    every day: Day, wanted: Position? {
      time_on(result, day, reviewed.positions, wanted) == reviewed.shifts.sum(
        shift => shift_minutes(shift, reviewed.positions, day, wanted, workdays)
      )
    }
  }

  var card = Timecard()
  spans = clock.spans(reviewed.shifts)
  for at, span in spans {
    invariant every day: Day, wanted: Position? {
      time_on(card, day, reviewed.positions, wanted)
        == range_list(0, at).sum(each => span_minutes(reviewed, spans, each, day, wanted, workdays))
    }

    add_stints(edit card, span, reviewed.shifts[at].position_index, workdays)
  }

  prove if clock.minutes == 1 and are_in_order(reviewed.shifts) {
    every day: Day, wanted: Position? {
      time_on(card, day, reviewed.positions, wanted) == reviewed.shifts.sum(
        shift => shift_minutes(shift, reviewed.positions, day, wanted, workdays)
      )
    }
  } by {
    prove every at in 0..spans.size {
      spans[at]
        == Span { start: reviewed.shifts[at].clock_in.at, end: reviewed.shifts[at].clock_out.at }
    }

    prove every day: Day, wanted: Position? {
      range_list(0, spans.size).sum(at => span_minutes(reviewed, spans, at, day, wanted, workdays))
        == reviewed.shifts.sum(
          shift => shift_minutes(shift, reviewed.positions, day, wanted, workdays)
        )
    }
  }

  card
}

fn add_stints(edit card: Timecard, span: Span, position_index: Size, workdays: Calendar) {
  claim every day: Day, positions: List<Position>, wanted: Position? {
    time_on(card, day, positions, wanted)
      == time_on(old card, day, positions, wanted)
        + if is_wanted(positions.get(position_index), wanted) {
          workdays.minutes_on(span, day)
        } else {
          0
        }
  }

  pieces = workdays.split(span)
  for done, piece in pieces {
    invariant every day: Day, positions: List<Position>, wanted: Position? {
      time_on(card, day, positions, wanted)
        == time_on(old card, day, positions, wanted)
          + if is_wanted(positions.get(position_index), wanted) {
            pieces[..done].sum(each => if each.day == day { each.minutes } else { 0 })
          } else {
            0
          }
    }

    card.get_or_insert(piece.day, []).push(Stint { position_index, minutes: piece.minutes })
  }
}

// Returns the weeks that these days are in and those that the problems hold, in order.
fn weeks_to_list(days: [Day], problems: [Problem], workdays: Calendar) -> List<Day> {
  proved require every problem in problems {
    every week in problem.held { workdays.starts_week(week) }
  }

  claim every at in 1..result.size { result[at - 1] < result[at] }
  claim every week in result { workdays.starts_week(week) }
  claim every day in days { result.any(week => week <= day < week + 7) }
  claim every problem in problems {
    every week in problem.held { result.has(week) }
  }

  var weeks = Set<Day>()
  for done, day in days {
    invariant every week in weeks { workdays.starts_week(week) }
    invariant every each in days[..done] {
      any week in weeks { week <= each < week + 7 }
    }

    weeks.add(workdays.week_of(day))
  }

  for done, problem in problems {
    invariant every week in weeks { workdays.starts_week(week) }
    invariant every each in days {
      any week in weeks { week <= each < week + 7 }
    }

    invariant every each in problems[..done] {
      every week in each.held { weeks.has(week) }
    }

    weeks.extend(problem.held)
  }

  weeks.keys().sorted()
}

fn outcome_of(
  week: Day,
  rounded: Timecard,
  actual: Timecard,
  person: Person,
  reviewed: Reviewed,
  rules: Policy,
) -> Outcome {
  proved require are_distinct(reviewed.positions)
  proved require is_timecard_of(rounded, reviewed, rules.rounding, rules.calendar)
  proved require reviewed.problems.any(problem => problem.held.has(week))
    or every day: Day, wanted: Position? {
      if week <= day < week + 7 {
        time_on(actual, day, reviewed.positions, wanted)
          == minutes_worked(person, day, wanted, rules)
      }
    }

  // **Held for review.** A week gets a figure just when no problem is in it or could reach it.
  claim if succeeds {
    (result is :held(_)) == reviewed.problems.any(problem => problem.holds(week))
  }

  claim if succeeds { has_its_problems(result, week, reviewed.problems) }
  claim if succeeds and result is :priced(pay) {
    is_priced_from(pay, week, person, reviewed, rules)
  }

  holding = reviewed.problems.filter(problem => problem.holds(week))
  if not holding.is_empty() { return :held(holding) }

  next_week = week + 7
  bonuses = person.bonuses.filter(dated => week <= dated.day < next_week).map(dated => dated.bonus)
  proof same_week(
    week,
    (day, wanted) => time_on(actual, day, reviewed.positions, wanted),
    (day, wanted) => minutes_worked(person, day, wanted, rules),
  )
  proof same_week(
    week,
    (day, wanted) => time_on(rounded, day, reviewed.positions, wanted),
    (day, wanted) => minutes_clocked(reviewed, rules.rounding, day, wanted, rules.calendar),
  )
  :priced(Comparison {
    rounded: price(week, rounded, bonuses, reviewed.positions, rules),
    actual: price(week, actual, bonuses, reviewed.positions, rules),
  })
}

fn price(
  week: Day,
  card: Timecard,
  bonuses: [Bonus],
  positions: [Position],
  rules: Policy,
) -> Payslip {
  proved require are_distinct(positions)

  claim if succeeds {
    is_payslip_for(result, week, rules, (day, wanted) => time_on(card, day, positions, wanted))
  }

  claim if succeeds { result.bonuses == bonuses }

  var workdays = List.filled_by(7, weekday => Workday {
    stints: card.get(week + weekday) else [],
    limits: rules.day_limits,
  })

  if workdays.all(day => day.stints.any(stint => stint.minutes > 0)) {
    workdays[6].limits = rules.seventh_day_limits
  }

  portions = overtime.classify(workdays, rules.weekly_limit)
  slip = Payslip.price(portions, positions, bonuses, rules.multipliers)
  prove every wanted: Position? {
    minutes_paid(slip, wanted)
      == range_list(0, 7).sum(weekday => time_on(card, week + weekday, positions, wanted))
  } by {
    same_time(portions, workdays, positions, wanted)
    lines_match(slip.wages, portions, positions, wanted)
    prove every weekday in 0..7 {
      time_in(workdays[weekday].stints, positions, wanted)
        == time_on(card, week + weekday, positions, wanted)
    }
  }

  spec days = by_day(week, (day, wanted) => time_on(card, day, positions, wanted))
  prove every weekday in 0..7 { days[weekday] == worked(workdays[weekday].stints) }
  prove every weekday in 0..7 {
    (days[weekday] > 0) == workdays[weekday].stints.any(stint => stint.minutes > 0)
  }

  prove every weekday in 0..7 { workdays[weekday].limits == limits_on(weekday, days, rules) }
  prove every category: Category {
    minutes_as(slip, category) == overtime.minutes_in(portions, category)
  }

  prove range_list(0, 7).sum(at => within_limits(days[at], limits_on(at, days, rules)))
    == workdays.sum(day => overtime.ordinary(day.stints, day.limits))
  prove range_list(0, 7)
      .sum(at => days[at] - capped(days[at], limits_on(at, days, rules).double_time))
    == workdays.sum(day => overtime.doubled(day.stints, day.limits))
  slip
}
