// Works out each of a person's weeks twice, from rounded punches and from actual ones.
import ./calendar { Day, Period }
import ./overtime { Stint, Workday }
import ./payslip { Bonus, Payslip, Position }
import ./policy { Policy }
import ./pricing { Money }
import ./records { Person }
import ./review { Problem }
import ./rounding { Rounding, Shift }

// `cautions` are problems in a neighboring week whose work may have run into this one.
pub data Comparison { rounded: Payslip, actual: Payslip, cautions: List<Problem> }

pub type Outcome = priced(Comparison) | held(List<Problem>)

pub data Week { start: Day, period: Period, outcome: Outcome }

// What rounding cost the worker. It's negative if they gained.
pub fn Comparison.loss(self) -> Money { @actual.gross - @rounded.gross }

// The stints of each of a week's seven workdays.
type Days = [List<Stint>; 7]

// All that the records say about one week.
data Timecard { rounded: Days = [[]; 7], actual: Days = [[]; 7], bonuses: List<Bonus> = [] }

// Returns every week in which the person has a punch or a bonus, in order.
pub fn audit(person: Person, rules: Policy) -> List<Week> {
  reviewed = review.review(person, rules)
  var cards = Map<Day, Timecard>()

  each_stint(reviewed.shifts, rules.rounding, rules, (week, weekday, stint) => {
    cards.get_or_insert(week, Timecard {}).rounded[weekday].push(stint)
  })

  each_stint(reviewed.shifts, rounding.exact, rules, (week, weekday, stint) => {
    cards.get_or_insert(week, Timecard {}).actual[weekday].push(stint)
  })

  for dated in person.bonuses {
    cards.get_or_insert(rules.calendar.week_of(dated.day), Timecard {}).bonuses.push(dated.bonus)
  }

  for problem in reviewed.problems {
    for week in problem.held { _ = cards.get_or_insert(week, Timecard {}) }
  }

  cards.keys().sorted().map(start => {
    card = cards.get(start) else panic("the week came from this map")
    Week {
      start,
      period: rules.calendar.period_of(start),
      outcome: card.outcome(start, reviewed.problems, reviewed.positions, rules),
    }
  })
}

// Passes the paid time to `visit` in order, with its week and its day within that week.
fn each_stint(shifts: [Shift], clock: Rounding, rules: Policy, visit: fn(Day, Int, Stint)) {
  for at, span in clock.spans(shifts) {
    for piece in rules.calendar.split(span) {
      week = rules.calendar.week_of(piece.day)
      visit(week, piece.day - week, Stint { position: shifts[at].position, minutes: piece.minutes })
    }
  }
}

fn Timecard.outcome(
  self,
  week: Day,
  problems: [Problem],
  positions: [Position],
  rules: Policy,
) -> Outcome {
  // **Held for review.** A week gets a figure just when no problem is in it.
  claim if succeeds {
    (result is :held(_)) == problems.any(problem => problem.held.has(week))
  }

  holding = problems.filter(problem => problem.held.has(week))
  if not holding.is_empty() { return :held(holding) }

  :priced(Comparison {
    rounded: price(@rounded, @bonuses, positions, rules),
    actual: price(@actual, @bonuses, positions, rules),
    cautions: problems.filter(problem => problem.reachable.has(week)),
  })
}

fn price(days: Days, bonuses: [Bonus], positions: [Position], rules: Policy) -> Payslip {
  var workdays = days.map(stints => Workday { stints, limits: rules.day_limits })
  if days.all(stints => not stints.is_empty()) { workdays[6].limits = rules.seventh_day_limits }

  portions = overtime.classify(workdays, rules.weekly_limit)
  Payslip.price(portions, positions, bonuses, rules.multipliers)
}
