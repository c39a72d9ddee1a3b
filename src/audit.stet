// Works out each of a person's weeks twice, from rounded punches and from actual ones.
part claims/audit, proofs/audit

import time { Date }
import ./calendar { Calendar, Day, Period, Span }
import ./closing { show_open_holds }
import ./meaning {
  bonuses_in, by_day, could_reach, has_fault_in, is_payslip_for, is_wanted, is_within_reach,
  keeps_limits, limits_on, minutes_as, minutes_paid, minutes_worked, pays_for, reaches_ahead,
  reaches_back, row_reaches, rows_overlap, span_of,
}
import ./overtime {
  Category, DayLimits, Portion, Stint, Workday, capped, doubled, minutes_at, minutes_in, ordinary,
  within_limits, worked, worked_at,
}
import ./payslip { Bonus, Payslip, Position, WageLine }
import ./policy { Policy }
import ./pricing { Money }
import ./records { DatedBonus, Person }
import ./review { Problem, Reviewed, are_distinct, shift_minutes }
import ./rounding { Rounding, are_in_order }

pub data Comparison { rounded: Payslip, actual: Payslip }

pub type Outcome = priced(Comparison) | held(List<Problem>)

pub data Week { start: Day, period: Period, outcome: Outcome }

// What rounding cost the worker. It's negative if they gained.
pub fn Comparison.loss(self) -> Money { @actual.gross - @rounded.gross }

// Each workday's stints, in the order in which they were worked.
type Timecard = Map<Day, List<Stint>>

// Returns, in order, every week in which the person has a punch or a bonus, and every open one that
// a faulty row reaches from a closed one. That is all that `since` changes here.
pub fn audit(person: Person, rules: Policy, since: Date? = none) -> List<Week> {
  // claims/audit.stet defines these terms.
  claim if succeeds { are_calendar_weeks(result, rules.calendar) }
  claim if succeeds {
    list_all_work(result, person, rules) and list_all_bonuses(result, person)
  }

  // **Each minute once,** and **no unpaid overtime,** at the employer's multipliers.
  claim if succeeds and review.review(person, rules) returns reviewed {
    are_priced_from(result, person, reviewed, rules)
  }

  claim if succeeds { keep_weekly_limit(result, rules) }
  claim before Payslip.price(_, _, _, multipliers) { multipliers == rules.multipliers }

  // **Held for review.**
  claim if succeeds { hold_just_the_faulty(result, person, rules) }
  claim if succeeds {
    show_all_holds(result, person, rules) and show_open_holds(result, since)
  }

  // **No figure rests on a missing punch or an overlap.**
  claim if succeeds { hold_lone_punches(result, person, rules) }
  claim if succeeds { hold_overlaps(result, person, rules) }

  reviewed = review.review(person, rules)
  rounded = timecard(reviewed, rules.rounding, rules.calendar)
  actual = timecard(reviewed, rounding.exact, rules.calendar)
  reached = closing.reached_from_closed(reviewed.problems, since)
  var days = rounded.keys() + actual.keys() + person.bonuses.map(dated => dated.day)
  days.extend(reached)
  starts = weeks_to_list(days, reviewed.problems, rules.calendar)

  var weeks = List<Week>()
  for done, start in starts {
    invariant are_weeks_for(weeks, starts[..done], reviewed.problems, rules.calendar)
    invariant are_priced_from(weeks, person, reviewed, rules)

    outcome = outcome_of(start, rounded, actual, person, reviewed, rules)
    weeks.push(Week { start, period: rules.calendar.period_of(start), outcome })
  }

  // The lemmas on holds all start from this. Each lemma's comment names the claims that it serves.
  prove list_all_problems(weeks, reviewed.problems)
  proof work_is_listed(weeks, actual, person, reviewed, rules)
  proof faults_are_held(weeks, reviewed.problems, person, rules)
  proof holds_are_shown(weeks, reviewed.problems)
  proof closing.open_holds_are_shown(weeks, reviewed.problems, reached, since)
  weeks
}

// Returns the weeks that are held, and those that a missing punch could have reached but that
// aren't listed. `weeks` are all of one person's.
pub fn held_or_reached(weeks: [Week]) -> Set<Day> {
  claim every start: Day {
    result.has(start) == weeks.any(week => shows_hold(week, start))
  }

  var starts = Set<Day>()
  for done, week in weeks {
    invariant every start: Day {
      starts.has(start) == weeks[..done].any(each => shows_hold(each, start))
    }

    :held(problems) = week.outcome else continue
    starts.add(week.start)
    starts.extend(problems.flat_map(problem => problem.reachable))
  }

  starts
}

fn timecard(reviewed: Reviewed, clock: Rounding, workdays: Calendar) -> Timecard {
  claim is_timecard_of(result, reviewed, clock, workdays)

  // A clock that doesn't round leaves the shifts as they are.
  claim if clock.minutes == 1 and are_in_order(reviewed.shifts) {
    every day: Day, wanted: Position? {
      time_on(result, day, reviewed.positions, wanted) == reviewed.shifts.sum(
        shift => shift_minutes(shift, reviewed.positions, day, wanted, workdays)
      )
    }
  }

  var card = Timecard()
  spans = clock.spans(reviewed.shifts)
  for at, span in spans {
    invariant every day: Day, wanted: Position? {
      time_on(card, day, reviewed.positions, wanted)
        == range_list(0, at).sum(each => span_minutes(reviewed, spans, each, day, wanted, workdays))
    }

    add_stints(edit card, span, reviewed.shifts[at].position_index, workdays)
  }

  prove if clock.minutes == 1 and are_in_order(reviewed.shifts) {
    every day: Day, wanted: Position? {
      time_on(card, day, reviewed.positions, wanted) == reviewed.shifts.sum(
        shift => shift_minutes(shift, reviewed.positions, day, wanted, workdays)
      )
    }
  } by {
    prove every at in 0..spans.size {
      spans[at]
        == Span { start: reviewed.shifts[at].clock_in.at, end: reviewed.shifts[at].clock_out.at }
    }

    prove every day: Day, wanted: Position? {
      range_list(0, spans.size).sum(at => span_minutes(reviewed, spans, at, day, wanted, workdays))
        == reviewed.shifts.sum(
          shift => shift_minutes(shift, reviewed.positions, day, wanted, workdays)
        )
    }
  }

  card
}

fn add_stints(edit card: Timecard, span: Span, position_index: Size, workdays: Calendar) {
  claim every day: Day, positions: List<Position>, wanted: Position? {
    time_on(card, day, positions, wanted)
      == time_on(old card, day, positions, wanted)
        + if is_wanted(positions.get(position_index), wanted) {
          workdays.minutes_on(span, day)
        } else {
          0
        }
  }

  pieces = workdays.split(span)
  for done, piece in pieces {
    invariant every day: Day, positions: List<Position>, wanted: Position? {
      time_on(card, day, positions, wanted)
        == time_on(old card, day, positions, wanted)
          + if is_wanted(positions.get(position_index), wanted) {
            pieces[..done].sum(each => if each.day == day { each.minutes } else { 0 })
          } else {
            0
          }
    }

    card.get_or_insert(piece.day, []).push(Stint { position_index, minutes: piece.minutes })
  }
}

// Returns the weeks that these days are in and those that the problems hold, in order.
fn weeks_to_list(days: [Day], problems: [Problem], workdays: Calendar) -> List<Day> {
  proved require every problem in problems {
    every week in problem.held { workdays.starts_week(week) }
  }

  claim every at in 1..result.size { result[at - 1] < result[at] }
  claim every week in result { workdays.starts_week(week) }
  claim every day in days { result.any(week => week <= day < week + 7) }
  claim every problem in problems {
    every week in problem.held { result.has(week) }
  }

  var weeks = Set<Day>()
  for done, day in days {
    invariant every week in weeks { workdays.starts_week(week) }
    invariant every each in days[..done] {
      any week in weeks { week <= each < week + 7 }
    }

    weeks.add(workdays.week_of(day))
  }

  for done, problem in problems {
    invariant every week in weeks { workdays.starts_week(week) }
    invariant every each in days {
      any week in weeks { week <= each < week + 7 }
    }

    invariant every each in problems[..done] {
      every week in each.held { weeks.has(week) }
    }

    weeks.extend(problem.held)
  }

  weeks.keys().sorted()
}

fn outcome_of(
  week: Day,
  rounded: Timecard,
  actual: Timecard,
  person: Person,
  reviewed: Reviewed,
  rules: Policy,
) -> Outcome {
  proved require are_distinct(reviewed.positions)
  proved require is_timecard_of(rounded, reviewed, rules.rounding, rules.calendar)
  proved require reviewed.problems.any(problem => problem.held.has(week))
    or every day: Day, wanted: Position? {
      if week <= day < week + 7 {
        time_on(actual, day, reviewed.positions, wanted)
          == minutes_worked(person, day, wanted, rules)
      }
    }

  // **Held for review.** A week gets a figure just when no problem is in it or could reach it.
  claim if succeeds {
    (result is :held(_)) == reviewed.problems.any(problem => problem.holds(week))
  }

  claim if succeeds { has_its_problems(result, week, reviewed.problems) }
  claim if succeeds and result is :priced(pay) {
    is_priced_from(pay, week, person, reviewed, rules)
  }

  holding = reviewed.problems.filter(problem => problem.holds(week))
  if not holding.is_empty() { return :held(holding) }

  next_week = week + 7
  bonuses = person.bonuses.filter(dated => week <= dated.day < next_week).map(dated => dated.bonus)
  proof same_week(
    week,
    (day, wanted) => time_on(actual, day, reviewed.positions, wanted),
    (day, wanted) => minutes_worked(person, day, wanted, rules),
  )
  proof same_week(
    week,
    (day, wanted) => time_on(rounded, day, reviewed.positions, wanted),
    (day, wanted) => minutes_clocked(reviewed, rules.rounding, day, wanted, rules.calendar),
  )
  :priced(Comparison {
    rounded: price(week, rounded, bonuses, reviewed.positions, rules),
    actual: price(week, actual, bonuses, reviewed.positions, rules),
  })
}

fn price(
  week: Day,
  card: Timecard,
  bonuses: [Bonus],
  positions: [Position],
  rules: Policy,
) -> Payslip {
  proved require are_distinct(positions)

  claim if succeeds {
    is_payslip_for(result, week, rules, (day, wanted) => time_on(card, day, positions, wanted))
  }

  claim if succeeds { result.bonuses == bonuses }

  workdays = workdays_in(week, card, rules)
  portions = overtime.classify(workdays, rules.weekly_limit)
  slip = Payslip.price(portions, positions, bonuses, rules.multipliers)

  // These are the two halves of `is_payslip_for`.
  proof time_is_paid(slip, portions, workdays, week, card, positions)
  proof limits_are_kept(slip, portions, workdays, week, card, positions, rules)
  slip
}

fn workdays_in(week: Day, card: Timecard, rules: Policy) -> List<Workday> {
  claim have_stints_of(result, week, card) and have_limits_of(result, rules)

  var workdays = List.filled_by(7, weekday => Workday {
    stints: card.get(week + weekday) else [],
    limits: rules.day_limits,
  })

  if workdays.all(day => day.stints.any(stint => stint.minutes > 0)) {
    workdays[6].limits = rules.seventh_day_limits
  }

  workdays
}
