// Compares what payroll is about to pay with the audit's wages. It only reads the finished audit,
// so what payroll pays changes nobody's wages, holds or highlights.
import ./audit { Comparison, Week, show_all_holds }
import ./calendar { Day, Period }
import ./meaning { has_fault_in, is_within_reach }
import ./payslip { Bonus, Multipliers }
import ./policy { Policy, Tolerance }
import ./pricing { Money }
import ./records { Payment, Person }

pub type Verdict =
  | agreed
  | short
  | over
  | short_at_least  // A week is held, and the others already come to more than is paid.
  | held
  | no_weeks

// What payroll may have done differently, in the order in which these are tried.
pub table Explanation   | as_if: Str {
  actual_punches        | "from actual punches"
  discretionary_bonuses | "bonuses raised no overtime"
  no_bonuses            | "there were no bonuses"
  no_premium            | "overtime paid no premium"
}

// One person's pay for one period. `due` is the rounded gross of its priced weeks.
pub data Check {
  name: Text,
  period: Period,
  paid: Money,
  due: Money,
  held_weeks: Size,
  verdict: Verdict,
  explanation: Explanation?,
}

pub fn Check.shortfall(self) -> Money {
  if @verdict is :short | :short_at_least { @due - @paid } else { 0 }
}

pub fn Check.overpayment(self) -> Money {
  if @verdict is :over { @paid - @due } else { 0 }
}

// Returns the periods that the payroll file names.
pub fn checked_periods(people: [Person]) -> Set<Period> {
  claim every period: Period {
    result.has(period)
      == people.any(person => person.payments.any(payment => payment.period == period))
  }

  Set.of(people.flat_map(person => person.payments.map(payment => payment.period)))
}

spec fn cents_paid(period: Period, payments: [Payment]) -> Int {
  payments.sum(payment => if payment.period == period { payment.gross.units } else { 0 })
}

spec fn cents_due(period: Period, weeks: [Week]) -> Int {
  weeks.sum(week => if week.period == period and week.outcome is :priced(pay) {
    pay.rounded.gross.units
  } else {
    0
  })
}

// This goes by the person's rows, and not by which weeks are listed.
spec fn has_held_week(period: Period, person: Person, rules: Policy) -> Bool {
  opaque

  any start: Day {
    (has_fault_in(person, start, rules) or is_within_reach(person, start, rules))
      and rules.calendar.period_of(start) == period
  }
}

spec fn has_week(period: Period, person: Person, weeks: [Week], rules: Policy) -> Bool {
  has_held_week(period, person, rules) or weeks.any(week => week.period == period)
}

// The amounts and the verdict are those that README.md gives.
spec fn is_right(found: Check, person: Person, weeks: [Week], rules: Policy) -> Bool {
  (paid, due) = (cents_paid(found.period, person.payments), cents_due(found.period, weeks))
  tolerance = rules.payroll_tolerance.units
  is_held = has_held_week(found.period, person, rules)
  is_priced = has_week(found.period, person, weeks, rules) and not is_held
  found.name == person.name
    and found.paid.units == paid
    and found.due.units == due
    and match found.verdict {
      :agreed => is_priced and due - tolerance <= paid <= due + tolerance
      :short => is_priced and paid < due - tolerance
      :over => is_priced and paid > due + tolerance
      :short_at_least => is_held and paid < due - tolerance
      :held => is_held and paid >= due - tolerance
      :no_weeks => not is_held and not is_priced
    }
}

spec fn is_covered(period: Period, person: Person, weeks: [Week], rules: Policy) -> Bool {
  has_week(period, person, weeks, rules) or cents_paid(period, person.payments) != 0
}

// Returns a check for each of the checked periods that covers this person. `weeks` are their own.
pub fn check(person: Person, weeks: [Week], checked: Set<Period>, rules: Policy) -> List<Check> {
  proved require show_all_holds(weeks, person, rules)

  claim if succeeds {
    every found in result { is_right(found, person, weeks, rules) }
  }

  // Nobody who is covered is left out, and nobody is counted twice.
  claim if succeeds {
    every period: Period {
      result.count(found => found.period == period)
        == if checked.has(period) and is_covered(period, person, weeks, rules) { 1 } else { 0 }
    }
  }

  // **Never agreed** if it's off by more than the tolerance, or a week is held.
  claim if succeeds {
    every found in result {
      if found.verdict is :agreed {
        (cents_paid(found.period, person.payments) - cents_due(found.period, weeks)).abs()
            <= rules.payroll_tolerance.units
          and not has_held_week(found.period, person, rules)
      }
    }
  }

  // **Whoever is short is listed,** whatever they're paid for other periods.
  claim if succeeds {
    every period in checked {
      missing = cents_due(period, weeks) - cents_paid(period, person.payments)
      if missing > rules.payroll_tolerance.units {
        any found in result { found.period == period and found.verdict is not :agreed }
      }
    }
  }

  paid_in = paid_by_period(person.payments)
  held_in = audit.held_or_reached(weeks).map(start => rules.calendar.period_of(start))
  prove every period: Period { held_in.has(period) == has_held_week(period, person, rules) }
  periods = Set.of(weeks.map(week => week.period) + held_in + paid_in.keys()).keys()
  prove every period: Period {
    if is_covered(period, person, weeks, rules) { periods.has(period) }
  }

  var checks = List<Check>()
  for done, period in periods {
    invariant every found in checks { is_right(found, person, weeks, rules) }

    invariant every each: Period {
      checks.count(found => found.period == each)
        == if periods[..done].has(each)
            and checked.has(each)
            and is_covered(each, person, weeks, rules) {
              1
            } else {
              0
            }
    }

    if not checked.has(period) { continue }

    paid = paid_in.get(period) else 0
    held_weeks = held_in.count(each => each == period)
    if check_period(period, paid, held_weeks, person, weeks, rules) is some(found) {
      checks.push(found)
    }
  }

  checks
}

// Returns none if the period doesn't cover this person.
fn check_period(
  period: Period,
  paid: Money,
  held_weeks: Size,
  person: Person,
  weeks: [Week],
  rules: Policy,
) -> Check? {
  proved require paid.units == cents_paid(period, person.payments)
  proved require (held_weeks > 0) == has_held_week(period, person, rules)

  claim if succeeds {
    (result is not none) == is_covered(period, person, weeks, rules)
  }

  claim if succeeds and result is some(found) {
    found.period == period and is_right(found, person, weeks, rules)
  }

  has_weeks = held_weeks > 0 or weeks.any(week => week.period == period)
  if not has_weeks and paid == 0 { return none }

  priced = priced_in(period, weeks)
  due = priced.sum(pay => pay.rounded.gross)
  verdict = if has_weeks {
    judge(paid, due, held_weeks, rules.payroll_tolerance)
  } else {
    :no_weeks
  }

  explanation = if verdict is :short | :over { explain(paid, priced, rules) } else { none }
  Check { name: person.name, period, paid, due, held_weeks, verdict, explanation }
}

fn paid_by_period(payments: [Payment]) -> Map<Period, Money> {
  claim every period: Period {
    (result.get(period) else 0).units == cents_paid(period, payments)
  }

  var paid = Map<Period, Money>()
  for done, payment in payments {
    invariant every period: Period {
      (paid.get(period) else 0).units == cents_paid(period, payments[..done])
    }

    paid.get_or_insert(payment.period, 0) += payment.gross
  }

  paid
}

fn priced_in(period: Period, weeks: [Week]) -> List<Comparison> {
  claim result.sum(pay => pay.rounded.gross.units) == cents_due(period, weeks)

  weeks.filter_map(week => if week.period == period and week.outcome is :priced(pay) {
    pay
  } else {
    none
  })
}

fn agree(a: Money, b: Money, tolerance: Tolerance) -> Bool { (a - b).abs() <= tolerance }

// A held week can only add to what's due, so a shortfall is certain and an overpayment isn't.
fn judge(paid: Money, due: Money, held_weeks: Size, tolerance: Tolerance) -> Verdict {
  is_short = due - paid > tolerance
  if held_weeks > 0 {
    return if is_short { :short_at_least } else { :held }
  }

  if agree(paid, due, tolerance) { :agreed } else if is_short { :short } else { :over }
}

fn explain(paid: Money, priced: [Comparison], rules: Policy) -> Explanation? {
  for explanation in Explanation.all {
    gross = priced.sum(pay => gross_as_if(explanation, pay, rules.multipliers))
    if agree(paid, gross, rules.payroll_tolerance) { return explanation }
  }

  none
}

fn gross_as_if(explanation: Explanation, pay: Comparison, multipliers: Multipliers) -> Money {
  slip = pay.rounded
  match explanation {
    :actual_punches => pay.actual.gross
    :discretionary_bonuses => {
      bonuses = slip.bonuses.map(bonus => Bonus { ..bonus, kind: :discretionary })
      slip.reprice(bonuses, multipliers).gross
    }
    :no_bonuses => slip.reprice([], multipliers).gross
    :no_premium => slip.reprice(slip.bonuses, Multipliers { overtime: 1, double_time: 1 }).gross
  }
}
