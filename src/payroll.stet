// Compares what payroll is about to pay with the audit's wages. It only reads the finished audit,
// so what payroll pays changes nobody's wages, holds or highlights.
import ./audit { Week }
import ./calendar { Period }
import ./policy { Policy, Tolerance }
import ./pricing { Money }
import ./records { Payment, Person }

pub type Verdict =
  | agreed
  | short
  | over
  | short_at_least  // A week is held, and the others already come to more than is paid.
  | held
  | no_weeks

// One person's pay for one period. `due` is the rounded gross of its priced weeks.
pub data Check {
  name: Text,
  period: Period,
  paid: Money,
  due: Money,
  held_weeks: Size,
  verdict: Verdict,
}

pub fn Check.shortfall(self) -> Money {
  if @verdict is :short | :short_at_least { @due - @paid } else { 0 }
}

pub fn Check.overpayment(self) -> Money {
  if @verdict is :over { @paid - @due } else { 0 }
}

// Returns the periods that the payroll file names.
pub fn checked_periods(people: [Person]) -> Set<Period> {
  Set.of(people.flat_map(person => person.payments.map(payment => payment.period)))
}

// Returns a check for each of the checked periods that covers this person. `weeks` are their own.
pub fn check(person: Person, weeks: [Week], checked: Set<Period>, rules: Policy) -> List<Check> {
  paid_in = paid_by_period(person.payments)
  held_in = audit.held_or_reached(weeks).map(start => rules.calendar.period_of(start))
  periods = Set.of(weeks.map(week => week.period) + held_in + paid_in.keys()).keys()

  var checks = List<Check>()
  for period in periods {
    if not checked.has(period) { continue }

    paid = paid_in.get(period) else 0
    held_weeks = held_in.count(each => each == period)
    has_weeks = held_weeks > 0 or weeks.any(week => week.period == period)
    if not has_weeks and paid == 0 { continue }

    due = due_for(period, weeks)
    verdict = if has_weeks {
      judge(paid, due, held_weeks, rules.payroll_tolerance)
    } else {
      :no_weeks
    }

    checks.push(Check { name: person.name, period, paid, due, held_weeks, verdict })
  }

  checks
}

fn paid_by_period(payments: [Payment]) -> Map<Period, Money> {
  var paid = Map<Period, Money>()
  for payment in payments { paid.get_or_insert(payment.period, 0) += payment.gross }
  paid
}

fn due_for(period: Period, weeks: [Week]) -> Money {
  var due: Money = 0
  for week in weeks {
    if week.period == period and week.outcome is :priced(pay) { due += pay.rounded.gross }
  }

  due
}

fn agree(a: Money, b: Money, tolerance: Tolerance) -> Bool { (a - b).abs() <= tolerance }

// A held week can only add to what's due, so a shortfall is certain and an overpayment isn't.
fn judge(paid: Money, due: Money, held_weeks: Size, tolerance: Tolerance) -> Verdict {
  is_short = due - paid > tolerance
  if held_weeks > 0 {
    return if is_short { :short_at_least } else { :held }
  }

  if agree(paid, due, tolerance) { :agreed } else if is_short { :short } else { :over }
}
