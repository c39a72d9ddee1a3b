// Follows one person's losses to rounding across pay periods.
import ./audit { Week }
import ./calendar { Period }
import ./policy { PeriodCount, Policy }
import ./pricing { Money }

// The totals of a period's priced weeks. Held weeks are only counted.
pub data PeriodTotal {
  period: Period,
  rounded: Money = 0,
  actual: Money = 0,
  minutes_worked: Int = 0,
  minutes_lost: Int = 0,
  held_weeks: Int = 0,
}

pub fn PeriodTotal.loss(self) -> Money { @actual - @rounded }

// The counts are of the periods that have some priced work. One that has none says nothing about
// the clock, so it doesn't end a run either.
pub data Trend {
  totals: List<PeriodTotal>,
  compared: Int,
  losing: Int,
  longest_run: Int,
  net_loss: Money,
  is_persistent: Bool,
}

// The weeks have to be in order.
pub fn Trend.of(weeks: [Week], rules: Policy) -> Trend {
  totals = period_totals(weeks, rules)
  losses =
    totals.filter(total => total.minutes_worked > 0 or total.loss() != 0).map(total => total.loss())
  Trend {
    totals,
    compared: losses.size,
    losing: losses.count(loss => loss > 0),
    longest_run: longest_run(losses),
    net_loss: losses.sum(),
    is_persistent: is_persistent(losses, rules.persistent_periods),
  }
}

fn period_totals(weeks: [Week], rules: Policy) -> List<PeriodTotal> {
  var totals = List<PeriodTotal>()
  for week in weeks {
    period = rules.calendar.period_of(week.start)
    if totals.last()?.period != period { totals.push(PeriodTotal { period }) }

    edit total = totals[totals.size - 1]
    match week.outcome {
      :held(_) => total.held_weeks += 1
      :priced(pay) => {
        total.rounded += pay.rounded.gross
        total.actual += pay.actual.gross
        total.minutes_worked += pay.actual.minutes()
        total.minutes_lost += pay.actual.minutes() - pay.rounded.minutes()
      }
    }
  }

  totals
}

spec fn is_losing_run(losses: [Money], start: Int, end: Int) -> Bool {
  0 <= start <= end <= losses.size and every at in start..end { losses[at] > 0 }
}

// A run isn't the only sign, or an occasional gain of a cent would hide a steady loss.
fn is_persistent(losses: [Money], periods: PeriodCount) -> Bool {
  // **Nobody is missed** who is behind overall, and lost in enough periods running.
  claim every start: Int, end: Int {
    if losses.sum() > 0 and is_losing_run(losses, start, end) and end - start >= periods { result }
  }

  // **No false alarm** for someone who isn't behind, or who lost only now and then.
  claim if result {
    losses.sum() > 0 and losses.count(loss => loss > 0) >= periods
  }

  losing = losses.count(loss => loss > 0)
  gaining = losses.count(loss => loss < 0)
  run = longest_run(losses)
  losses.sum() > 0 and losing >= periods and (run >= periods or losing >= 2 * gaining)
}

fn longest_run(losses: [Money]) -> Int {
  claim result <= losses.count(loss => loss > 0)
  claim every start: Int, end: Int {
    if is_losing_run(losses, start, end) { end - start <= result }
  }

  var longest = 0, run = 0
  for at, loss in losses {
    invariant 0 <= run <= longest <= losses[..at].count(each => each > 0) and run <= at
    invariant run == at or losses[at - run - 1] <= 0

    run = if loss > 0 { run + 1 } else { 0 }
    longest = max(longest, run)
  }

  longest
}
