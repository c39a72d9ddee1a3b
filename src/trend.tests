import random
import ./audit { Comparison }
import ./calendar { Frequency }
import ./overtime { Portion }
import ./payslip { Bonus, Payslip, Position }
import ./pricing
import ./samples { Rules, ann }
import ./timesheets { pick }

fn trend_of(rows: [Str], rules: Policy, bonuses: Str = "") -> Trend {
  Trend.of(audit.audit(ann(rows, bonuses), rules), rules)
}

expect not keeps_losing([], 3)
expect not keeps_losing([500, 500], 3)
expect keeps_losing([500, 500], 2)
expect keeps_losing([0.01, 0.01, 0.01], 3)
expect longest_run([1, 1, 0, 1, 1, 1, -1, 1]) == 3

test "a run counts unless gains have made it up" {
  expect keeps_losing([5, 5, 5, -1, -1, -1, -1], 3)
  expect not keeps_losing([5, 5, 5, -15], 3)
}

test "small gains now and then don't hide a steady loss" {
  expect keeps_losing([5, 5, -0.01, 5, 5, -0.01], 3)
  expect keeps_losing([5, 0, 5, 0, 5], 3)
}

test "losses and gains by turns aren't persistent" { expect not keeps_losing([5, -4, 5, -4, 5], 3) }

test "a held week neither counts nor ends a run" {
  person = ann([
    "cook,01 07:54,01 09:00",
    "cook,04 07:54,04 09:00",
    "cook,11 07:54,",
    "cook,25 07:54,25 09:00",
  ])
  found = Trend.of(audit.audit(person, Rules {}.policy()), Rules {}.policy())
  expect found.totals.map(total => total.held_weeks) == [0, 0, 1, 0]
  expect found.compared == 3 and found.longest_run == 3 and found.net_loss == 6.20
  expect found.is_persistent
}

test "a period's weeks are added together" {
  rules = Rules { pay_period: "biweekly" }.policy()
  person = ann(["cook,04 07:54,04 09:00", "cook,11 08:03,11 09:00", "cook,18 08:00,18 09:00"])
  totals = Trend.of(audit.audit(person, rules), rules).totals
  expect totals.map(total => (total.minutes_lost, total.loss())) == [(3, Money(1)), (0, Money(0))]
}

test "a period with a held week counts for its other week" {
  rules = Rules { pay_period: "biweekly" }.policy()
  found = trend_of(
    [
      "cook,01 07:54,01 09:00",
      "cook,04 07:54,04 09:00",
      "cook,11 07:54,",
      "cook,18 07:54,18 09:00",
    ],
    rules,
  )

  expect found.totals.map(total => total.held_weeks) == [0, 1, 0]
  expect found.compared == 3 and found.net_loss == 6 and found.is_persistent
}

test "a period with only a bonus neither counts nor ends a run" {
  rows = ["cook,01 07:54,01 09:00", "cook,04 07:54,04 09:00", "cook,18 07:54,18 09:00"]
  found = trend_of(rows, Rules {}.policy(), "Ann,2027-01-11,25,{each("earned", "discretionary")}")
  expect found.totals.size == 4 and found.compared == 3 and found.longest_run == 3
}

test "a period whose work lost nothing ends a run" {
  rows = ["cook,04 07:54,04 09:00", "cook,11 08:00,11 09:00", "cook,18 07:54,18 09:00"]
  found = trend_of(rows, Rules {}.policy())
  expect found.compared == 3 and found.losing == 2 and found.longest_run == 1
}

test "the employer says how many losing periods it takes" {
  rows = ["cook,04 07:54,04 09:00", "cook,11 07:54,11 09:00", "cook,18 07:54,18 09:00"]
  expect trend_of(rows[..2], Rules { persistent_periods: 2 }.policy()).is_persistent
  expect not trend_of(rows[..2], Rules {}.policy()).is_persistent
  expect not trend_of(rows, Rules { persistent_periods: 4 }.policy()).is_persistent
}

// Ann cooks for an hour in each of four weeks, at one rate, and loses six minutes each time.
fn four_losses(rate: pricing.Rate) -> List<Week> {
  var person = ann([
    "cook,04 07:54,04 09:00",
    "cook,11 07:54,11 09:00",
    "cook,18 07:54,18 09:00",
    "cook,25 07:54,25 09:00",
  ])
  for edit each in person.rates { each.rate = rate }
  audit.audit(person, Rules {}.policy())
}

test "chance is ruled out exactly, at any rate" {
  weeks = four_losses(each(0.10, 20, 1_000_000))
  expect ends_beyond_chance(weeks) and not ends_beyond_chance(weeks[1..])
}

test "one cent breaks the tie, even at the highest rate" {
  expect not ends_beyond_chance(four_losses(1_000_000)[1..] + four_losses(999_999.90)[..1])
}

test "weeks that lose nothing aren't beyond chance" {
  expect not ends_beyond_chance(audit.audit(ann(["cook,04 08:00,04 09:00"]), Rules {}.policy()))
}

test "a week's gain doesn't count as one if its pay period lost" {
  rules = Rules { pay_period: "biweekly", persistent_periods: 2 }.policy()
  rows = ["cook,04 07:54,04 09:00", "cook,11 08:03,11 09:00", "cook,18 07:54,18 09:00"]
  expect trend_of(rows, rules).is_persistent
}

// An hour's pay, and this much more.
fn slip_with(extra: Money, rules: Policy) -> Payslip {
  Payslip.price(
    [Portion { category: :regular, position: 0, minutes: 60 }],
    [Position { job: "cook", rate: 20 }],
    [Bonus { kind: :discretionary, amount: extra }],
    rules.multipliers,
  )
}

test "whoever is highlighted still is after one more week's loss, of any size" (seed: u64) {
  set_time_limit(120s)
  var rng = random.new(seed), weeks = List<Week>()
  pay_period = pick(edit rng, Frequency.all).name
  rules = Rules { pay_period, persistent_periods: 2 + rng.below(3) }.policy()

  // Even losses are what rule out chance, and an uneven one is what could undo that.
  losses: [Money; 10] = [-4, -0.33, 0, 0.01, 1.50, 1.50, 1.50, 1.60, 17.50, 900]
  rounded = slip_with(5, rules)
  outcomes = losses.map(loss => {
    audit.Outcome.priced(Comparison { rounded, actual: slip_with(5 + loss, rules) })
  }) + [:held([])]

  var start = rules.calendar.week_start.day_number(), was_persistent = false
  for _ in 0..40 {
    outcome = pick(edit rng, outcomes)
    weeks.push(Week { start, period: rules.calendar.period_of(start), outcome })
    is_persistent = Trend.of(weeks, rules).is_persistent
    if was_persistent and outcome is :priced(pay) and pay.loss() > 0 { expect is_persistent }
    was_persistent = is_persistent
    start += 7 * pick(edit rng, [1, 1, 1, 2])
  }
}
