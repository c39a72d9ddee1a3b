// Follows one person's losses to rounding across pay periods. They're highlighted if two things
// hold, which NOTES.md gives under "Persistent losses": they keep losing, and chance is ruled out.
// Each spec function whose name ends in `_spec` says what the function of that name has to return.
import ./audit { Week }
import ./calendar { Period }
import ./policy { PeriodCount, Policy }
import ./pricing { Money }

// The totals of a period's priced weeks. Held weeks are only counted.
pub data PeriodTotal {
  period: Period,
  rounded: Money = 0,
  actual: Money = 0,
  minutes_worked: Int = 0,
  minutes_lost: Int = 0,
  held_weeks: Int = 0,
}

pub fn PeriodTotal.loss(self) -> Money { @actual - @rounded }

// The counts are of the periods that have some priced work. One that has none says nothing about
// the clock, so it doesn't end a run either.
pub data Trend {
  totals: List<PeriodTotal>,
  compared: Int,
  losing: Int,
  longest_run: Int,
  net_loss: Money,
  is_persistent: Bool,
  could_be_chance: Bool,  // They keep losing, but fair rounding could explain it.
}

// What rounding cost in a week, in cents. A held week has no figure, so it adds nothing.
spec fn cents_lost(week: Week) -> Int {
  if week.outcome is :priced(pay) { pay.actual.gross.units - pay.rounded.gross.units } else { 0 }
}

spec fn priced_minutes(week: Week) -> Int {
  if week.outcome is :priced(pay) { pay.actual.wages.sum(line => line.minutes) } else { 0 }
}

spec fn sum_in(period: Period, weeks: [Week], amount: fn(Week) -> Int) -> Int {
  weeks.sum(week => if week.period == period { amount(week) } else { 0 })
}

spec fn is_total_of(total: PeriodTotal, weeks: [Week]) -> Bool {
  total.actual.units - total.rounded.units == sum_in(total.period, weeks, cents_lost)
    and total.minutes_worked == sum_in(total.period, weeks, priced_minutes)
}

// Each week's period is there just once, in order of date, with the loss and the time of its weeks.
spec fn are_totals_of(totals: [PeriodTotal], weeks: [Week]) -> Bool {
  (every week in weeks { totals.any(total => total.period == week.period) })
    and (every total in totals { is_total_of(total, weeks) })
    and every i in 0..totals.size {
      every j in i + 1..totals.size {
        totals[i].period != totals[j].period
          and totals[i].period.first.day_number() <= totals[j].period.first.day_number()
      }
    }
}

// A period is judged if it has any priced work or any difference in pay, whatever else it has.
spec fn judged_cents(totals: [PeriodTotal]) -> [Int] {
  totals
    .filter(total => total.minutes_worked > 0 or total.actual != total.rounded)
    .map(total => total.actual.units - total.rounded.units)
}

spec fn is_losing_run(losses: [Int], start: Int, end: Int) -> Bool {
  0 <= start <= end <= losses.size and every at in start..end { losses[at] > 0 }
}

// They're behind overall, and lost in enough periods, either running or twice as often as they
// gained.
spec fn keeps_losing_spec(losses: [Int], periods: Int) -> Bool {
  (losing, gaining) = (losses.count(loss => loss > 0), losses.count(loss => loss < 0))
  has_run = any start in 0..=losses.size { is_losing_run(losses, start, start + periods) }
  losses.sum() > 0 and (has_run or losing >= periods and losing >= 2 * gaining)
}

// They gained in no period, or some stretch of weeks is beyond chance and no later week gained.
spec fn rules_out_chance_spec(losses: [Int], weeks: [Week]) -> Bool {
  (every loss in losses { loss >= 0 }) or any end in 0..=weeks.size {
    ends_beyond_chance_spec(weeks[..end])
      and every later in end..weeks.size { cents_lost(weeks[later]) >= 0 }
  }
}

// Some stretch that takes in the last of these weeks is beyond chance.
spec fn ends_beyond_chance_spec(weeks: [Week]) -> Bool {
  opaque

  any start in 0..weeks.size { is_beyond_chance(weeks[start..]) }
}

// The losses add up to at least twice the square root of the sum of their squares.
spec fn is_beyond_chance(stretch: [Week]) -> Bool {
  total = stretch.sum(cents_lost)
  total > 0 and total * total >= 4 * stretch.sum(week => cents_lost(week) * cents_lost(week))
}

// **Losing more takes away no highlight.** A later week's loss either adds to the last judged
// period's or begins another, so each period's loss is at least what it was.
pub proof fn one_more_loss(
  losses: [Int],
  weeks: [Week],
  later_losses: [Int],
  week: Week,
  periods: PeriodCount,
) {
  require keeps_losing_spec(losses, periods) and rules_out_chance_spec(losses, weeks)
  require cents_lost(week) > 0
  require later_losses == losses + [cents_lost(week)]
    or losses.last() is some(last)
      and later_losses == losses[..losses.size - 1] + [last + cents_lost(week)]

  claim keeps_losing_spec(later_losses, periods)
  claim rules_out_chance_spec(later_losses, weeks + [week])
}

pub fn Trend.of(weeks: [Week], rules: Policy) -> Trend {
  // **The losses come from the weeks' pay,** and are judged by the employer's number of periods.
  claim are_totals_of(result.totals, weeks)
  claim (result.is_persistent or result.could_be_chance)
    == keeps_losing_spec(judged_cents(result.totals), rules.persistent_periods)
  claim if result.is_persistent { rules_out_chance_spec(judged_cents(result.totals), weeks) }
  claim if result.could_be_chance {
    not rules_out_chance_spec(judged_cents(result.totals), weeks)
  }

  // **Nobody is missed** who lost in enough pay periods and gained in none.
  claim if result.totals.count(total => total.actual > total.rounded) >= rules.persistent_periods
      and (every total in result.totals { total.actual >= total.rounded }) {
    result.is_persistent
  }

  // **No false alarm.** The net loss is that of all the priced weeks, however they fall in periods,
  // and nobody is highlighted without one.
  claim result.net_loss.units == weeks.sum(cents_lost)
  claim if result.is_persistent { weeks.sum(cents_lost) > 0 }

  totals = period_totals(weeks)
  losses =
    totals.filter(total => total.minutes_worked > 0 or total.loss() != 0).map(total => total.loss())
  prove in_cents(losses) == judged_cents(totals)
  prove losses.count(loss => loss > 0) == totals.count(total => total.actual > total.rounded)
  prove losses.sum(loss => loss.units) == weeks.sum(cents_lost)
  prove losses.count(loss => loss < 0) == totals.count(total => total.actual < total.rounded)
  is_losing = keeps_losing(losses, rules.persistent_periods)
  is_persistent = is_losing and rules_out_chance(losses, weeks)
  Trend {
    totals,
    compared: losses.size,
    losing: losses.count(loss => loss > 0),
    longest_run: longest_run(losses),
    net_loss: losses.sum(),
    is_persistent,
    could_be_chance: is_losing and not is_persistent,
  }
}

// The stretch may end in any week back to the last gain, since one large loss adds so much to the
// squares that it can make a steady run look like chance.
fn rules_out_chance(losses: [Money], weeks: [Week]) -> Bool {
  claim result == rules_out_chance_spec(in_cents(losses), weeks)

  if losses.all(loss => loss >= 0) { return true }

  for at, week in reverse weeks {
    // No week so far gained, or ends a stretch that's beyond chance.
    invariant every later in at..weeks.size { cents_lost(weeks[later]) >= 0 }
    invariant every end in at + 1..=weeks.size { not ends_beyond_chance_spec(weeks[..end]) }

    if ends_beyond_chance(weeks[..at + 1]) { return true }
    if week.outcome is :priced(pay) and pay.loss() < 0 { break }
  }

  false
}

// Every starting week is tried, so that months of fair rounding can't hide a recent change. Both
// sides are squared to keep the comparison exact.
fn ends_beyond_chance(weeks: [Week]) -> Bool {
  claim result == ends_beyond_chance_spec(weeks)

  var total: i128 = 0, squares: i128 = 0
  for at, week in reverse weeks {
    invariant total == weeks[at..].sum(cents_lost)
    invariant squares == weeks[at..].sum(each => cents_lost(each) * cents_lost(each))
    invariant every start in at..weeks.size { not is_beyond_chance(weeks[start..]) }

    :priced(pay) = week.outcome else continue
    loss = i128(pay.loss().units)
    total += loss
    squares += loss * loss
    prove total == weeks[at..].sum(cents_lost)
    prove squares == weeks[at..].sum(each => cents_lost(each) * cents_lost(each))
    prove is_beyond_chance(weeks[at..]) == (total > 0 and total * total >= 4 * squares)
    if total > 0 and total * total >= 4 * squares { return true }
  }

  false
}

fn period_totals(weeks: [Week]) -> List<PeriodTotal> {
  claim are_totals_of(result, weeks)
  claim result.sum(total => total.actual.units - total.rounded.units) == weeks.sum(cents_lost)

  var totals = List<PeriodTotal>()
  for done, week in weeks {
    invariant every each in weeks[..done] { totals.any(total => total.period == each.period) }

    invariant every total in totals { is_total_of(total, weeks[..done]) }
    invariant every i in 0..totals.size {
      every j in i + 1..totals.size { totals[i].period != totals[j].period }
    }

    invariant totals.sum(total => total.actual.units - total.rounded.units)
      == weeks[..done].sum(cents_lost)

    at = totals.find_last_where(total => total.period == week.period) else totals.size
    if at == totals.size {
      prove every each in weeks[..done] { each.period != week.period }
      prove is_total_of(PeriodTotal { period: week.period }, weeks[..done])
      totals.push(PeriodTotal { period: week.period })
    }

    totals[at].add(week)
  }

  totals.sort_by(total => total.period.first.day_number())
  totals
}

fn PeriodTotal.add(edit self, week: Week) {
  match week.outcome {
    :held(_) => @held_weeks += 1
    :priced(pay) => {
      @rounded += pay.rounded.gross
      @actual += pay.actual.gross
      @minutes_worked += pay.actual.minutes()
      @minutes_lost += pay.actual.minutes() - pay.rounded.minutes()
    }
  }
}

spec fn in_cents(losses: [Money]) -> [Int] { losses.map(loss => loss.units) }

// A run isn't the only sign, or an occasional gain of a cent would hide a steady loss.
fn keeps_losing(losses: [Money], periods: PeriodCount) -> Bool {
  claim result == keeps_losing_spec(in_cents(losses), periods)

  // The next three follow from that, but only while the spec function is right. They don't use it,
  // so they'd catch a slip that was made both there and here.

  // It holds for anyone who is behind overall, and lost in enough periods running.
  claim every start: Int, end: Int {
    if losses.sum() > 0 and is_losing_run(in_cents(losses), start, end) and end - start >= periods {
      result
    }
  }

  // It holds for anyone who lost in enough periods, and gained in none.
  claim if losses.all(loss => loss >= 0) and losses.count(loss => loss > 0) >= periods { result }

  // **No false alarm** for someone who isn't behind, or who lost only now and then.
  claim if result {
    losses.sum() > 0 and losses.count(loss => loss > 0) >= periods
  }

  losing = losses.count(loss => loss > 0)
  gaining = losses.count(loss => loss < 0)
  run = longest_run(losses)
  losses.sum() > 0 and losing >= periods and (run >= periods or losing >= 2 * gaining)
}

fn longest_run(losses: [Money]) -> Int {
  claim result <= losses.count(loss => loss > 0)
  claim every start: Int, end: Int {
    if is_losing_run(in_cents(losses), start, end) { end - start <= result }
  }

  claim any start in 0..=losses.size { is_losing_run(in_cents(losses), start, start + result) }

  var longest = 0, run = 0
  spec var longest_start = 0
  for at, loss in losses {
    invariant is_losing_run(in_cents(losses), at - run, at)

    // The longest run so far really is one, so the result isn't only an upper bound.
    invariant is_losing_run(in_cents(losses), longest_start, longest_start + longest)
    invariant 0 <= run <= longest <= losses[..at].count(each => each > 0) and run <= at
    invariant run == at or losses[at - run - 1] <= 0

    run = if loss > 0 { run + 1 } else { 0 }
    spec longest_start = if run > longest { at + 1 - run } else { longest_start }
    longest = max(longest, run)
  }

  longest
}
