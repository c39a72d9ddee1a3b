// Works out each of a person's weeks twice, from rounded punches and from actual ones.
import ./calendar { Day, Period }
import ./meaning { has_fault_in, holds_week, rows_overlap, span_of }
import ./overtime { Stint, Workday }
import ./payslip { Bonus, Payslip, Position }
import ./policy { Policy }
import ./pricing { Money }
import ./records { DatedBonus, Person }
import ./review { Problem, Reviewed }
import ./rounding { Rounding, Shift }

// `cautions` are problems in a neighboring week whose work may have run into this one.
pub data Comparison { rounded: Payslip, actual: Payslip, cautions: List<Problem> }

pub type Outcome = priced(Comparison) | held(List<Problem>)

pub data Week { start: Day, period: Period, outcome: Outcome }

// What rounding cost the worker. It's negative if they gained.
pub fn Comparison.loss(self) -> Money { @actual.gross - @rounded.gross }

// The stints of each of a week's seven workdays.
type Days = [List<Stint>; 7]

// All that the records say about one week.
data Timecard { rounded: Days = [[]; 7], actual: Days = [[]; 7], bonuses: List<Bonus> = [] }

// The week is listed as held, and has no figure anywhere in the list.
spec fn is_held(weeks: [Week], start: Day) -> Bool {
  weeks.any(week => week.start == start)
    and every week in weeks { week.start != start or week.outcome is :held(_) }
}

// Returns every week in which the person has a punch or a bonus, in order.
pub fn audit(person: Person, rules: Policy) -> List<Week> {
  // No week comes twice, and each has its own pay period.
  claim if succeeds {
    (every at in 1..result.size { result[at - 1].start < result[at].start })
      and every week in result { week.period == rules.calendar.period_of(week.start) }
  }

  // **Held for review.** A week is held just when one of this person's faulty rows is in it.
  claim if succeeds {
    every start: Day { is_held(result, start) == has_fault_in(person, start, rules) }
  }

  // **No figure rests on a missing punch.**
  claim if succeeds {
    every entry in person.entries {
      match entry.punches {
        :only_in(punch) => is_held(result, rules.calendar.week_at(punch.at))
        :only_out(punch) => is_held(result, rules.calendar.week_of_clock_out(punch.at))
        :both(_, _) => true
      }
    }
  }

  // **No figure rests on an overlap,** whichever of the two rows it is, and whatever else is wrong.
  claim if succeeds {
    every row, entry in person.entries {
      every other_row, other in person.entries {
        if row != other_row and rows_overlap(entry, other) and span_of(entry) is some(span) {
          is_held(result, rules.calendar.week_at(span.start))
        }
      }
    }
  }

  reviewed = review.review(person, rules)
  cards = timecards(reviewed, person.bonuses, rules)

  var weeks = List<Week>()
  starts = cards.keys().sorted()
  for done, start in starts {
    invariant weeks.size == done
    invariant every at in 0..done {
      weeks[at].start == starts[at]
        and weeks[at].period == rules.calendar.period_of(starts[at])
        and (weeks[at].outcome is :held(_))
          == reviewed.problems.any(problem => problem.held.has(starts[at]))
    }

    card = cards.get(start) else panic("the week came from this map")
    outcome = card.outcome(start, reviewed.problems, reviewed.positions, rules)
    weeks.push(Week { start, period: rules.calendar.period_of(start), outcome })
  }

  prove every start: Day {
    is_held(weeks, start) == reviewed.problems.any(problem => problem.held.has(start))
  }

  prove every start: Day { is_held(weeks, start) == has_fault_in(person, start, rules) }
  prove every row in 0..person.entries.size {
    every start: Day {
      if holds_week(person, row, start, rules) { is_held(weeks, start) }
    }
  }

  weeks
}

fn timecards(reviewed: Reviewed, bonuses: [DatedBonus], rules: Policy) -> Map<Day, Timecard> {
  claim every problem in reviewed.problems {
    every week in problem.held { result.has(week) }
  }

  var cards = Map<Day, Timecard>()
  each_stint(reviewed.shifts, rules.rounding, rules, (week, weekday, stint) => {
    cards.get_or_insert(week, Timecard {}).rounded[weekday].push(stint)
  })

  each_stint(reviewed.shifts, rounding.exact, rules, (week, weekday, stint) => {
    cards.get_or_insert(week, Timecard {}).actual[weekday].push(stint)
  })

  for dated in bonuses {
    cards.get_or_insert(rules.calendar.week_of(dated.day), Timecard {}).bonuses.push(dated.bonus)
  }

  for problem in reviewed.problems {
    for week in problem.held { _ = cards.get_or_insert(week, Timecard {}) }
  }

  cards
}

// Passes the paid time to `visit` in order, with its week and its day within that week.
fn each_stint(shifts: [Shift], clock: Rounding, rules: Policy, visit: fn(Day, Int, Stint)) {
  for at, span in clock.spans(shifts) {
    for piece in rules.calendar.split(span) {
      week = rules.calendar.week_of(piece.day)
      visit(week, piece.day - week, Stint { position: shifts[at].position, minutes: piece.minutes })
    }
  }
}

fn Timecard.outcome(
  self,
  week: Day,
  problems: [Problem],
  positions: [Position],
  rules: Policy,
) -> Outcome {
  // **Held for review.** A week gets a figure just when no problem is in it.
  claim if succeeds {
    (result is :held(_)) == problems.any(problem => problem.held.has(week))
  }

  holding = problems.filter(problem => problem.held.has(week))
  if not holding.is_empty() { return :held(holding) }

  :priced(Comparison {
    rounded: price(@rounded, @bonuses, positions, rules),
    actual: price(@actual, @bonuses, positions, rules),
    cautions: problems.filter(problem => problem.reachable.has(week)),
  })
}

fn price(days: Days, bonuses: [Bonus], positions: [Position], rules: Policy) -> Payslip {
  var workdays = days.map(stints => Workday { stints, limits: rules.day_limits })
  if days.all(stints => not stints.is_empty()) { workdays[6].limits = rules.seventh_day_limits }

  portions = overtime.classify(workdays, rules.weekly_limit)
  Payslip.price(portions, positions, bonuses, rules.multipliers)
}
