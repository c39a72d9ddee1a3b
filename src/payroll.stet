// Compares what payroll is about to pay with the audit's wages. It only reads the finished audit,
// so what payroll pays changes nobody's wages, holds or highlights.
import ./audit { Comparison, Week }
import ./calendar { Period }
import ./payslip { Bonus, Multipliers }
import ./policy { Policy, Tolerance }
import ./pricing { Money }
import ./records { Payment, Person }

pub type Verdict =
  | agreed
  | short
  | over
  | short_at_least  // A week is held, and the others already come to more than is paid.
  | held
  | no_weeks

// What payroll may have done differently, in the order in which these are tried.
pub table Explanation   | as_if: Str {
  actual_punches        | "from actual punches"
  discretionary_bonuses | "bonuses raised no overtime"
  no_bonuses            | "there were no bonuses"
  no_premium            | "overtime paid no premium"
}

// One person's pay for one period. `due` is the rounded gross of its priced weeks.
pub data Check {
  name: Text,
  period: Period,
  paid: Money,
  due: Money,
  held_weeks: Size,
  verdict: Verdict,
  explanation: Explanation?,
}

pub fn Check.shortfall(self) -> Money {
  if @verdict is :short | :short_at_least { @due - @paid } else { 0 }
}

pub fn Check.overpayment(self) -> Money {
  if @verdict is :over { @paid - @due } else { 0 }
}

// Returns the periods that the payroll file names.
pub fn checked_periods(people: [Person]) -> Set<Period> {
  Set.of(people.flat_map(person => person.payments.map(payment => payment.period)))
}

// Returns a check for each of the checked periods that covers this person. `weeks` are their own.
pub fn check(person: Person, weeks: [Week], checked: Set<Period>, rules: Policy) -> List<Check> {
  paid_in = paid_by_period(person.payments)
  held_in = audit.held_or_reached(weeks).map(start => rules.calendar.period_of(start))
  periods = Set.of(weeks.map(week => week.period) + held_in + paid_in.keys()).keys()

  var checks = List<Check>()
  for period in periods {
    if not checked.has(period) { continue }

    paid = paid_in.get(period) else 0
    held_weeks = held_in.count(each => each == period)
    has_weeks = held_weeks > 0 or weeks.any(week => week.period == period)
    if not has_weeks and paid == 0 { continue }

    priced = priced_in(period, weeks)
    due = priced.sum(pay => pay.rounded.gross)
    verdict = if has_weeks {
      judge(paid, due, held_weeks, rules.payroll_tolerance)
    } else {
      :no_weeks
    }

    explanation = if verdict is :short | :over { explain(paid, priced, rules) } else { none }
    checks.push(Check { name: person.name, period, paid, due, held_weeks, verdict, explanation })
  }

  checks
}

fn paid_by_period(payments: [Payment]) -> Map<Period, Money> {
  var paid = Map<Period, Money>()
  for payment in payments { paid.get_or_insert(payment.period, 0) += payment.gross }
  paid
}

fn priced_in(period: Period, weeks: [Week]) -> List<Comparison> {
  weeks.filter_map(week => if week.period == period and week.outcome is :priced(pay) {
    pay
  } else {
    none
  })
}

fn agree(a: Money, b: Money, tolerance: Tolerance) -> Bool { (a - b).abs() <= tolerance }

// A held week can only add to what's due, so a shortfall is certain and an overpayment isn't.
fn judge(paid: Money, due: Money, held_weeks: Size, tolerance: Tolerance) -> Verdict {
  is_short = due - paid > tolerance
  if held_weeks > 0 {
    return if is_short { :short_at_least } else { :held }
  }

  if agree(paid, due, tolerance) { :agreed } else if is_short { :short } else { :over }
}

fn explain(paid: Money, priced: [Comparison], rules: Policy) -> Explanation? {
  for explanation in Explanation.all {
    gross = priced.sum(pay => gross_as_if(explanation, pay, rules.multipliers))
    if agree(paid, gross, rules.payroll_tolerance) { return explanation }
  }

  none
}

fn gross_as_if(explanation: Explanation, pay: Comparison, multipliers: Multipliers) -> Money {
  slip = pay.rounded
  match explanation {
    :actual_punches => pay.actual.gross
    :discretionary_bonuses => {
      bonuses = slip.bonuses.map(bonus => Bonus { ..bonus, kind: :discretionary })
      slip.reprice(bonuses, multipliers).gross
    }
    :no_bonuses => slip.reprice([], multipliers).gross
    :no_premium => slip.reprice(slip.bonuses, Multipliers { overtime: 1, double_time: 1 }).gross
  }
}
