import random
import time { Date }
import server/scenarios
import ./audit { Comparison }
import ./calendar { Frequency }
import ./overtime { Portion }
import ./payslip { Bonus, Payslip, Position }
import ./pricing
import ./samples { Files, Rules, ann }
import ./timesheets { pick }

fn trend_of(rows: [Str], rules: Policy, bonuses: Str = "") -> Trend {
  Trend.of(audit.audit(ann(rows, bonuses), rules), rules)
}

expect not keeps_losing([], 3)
expect not keeps_losing([500, 500], 3)
expect keeps_losing([500, 500], 2)
expect keeps_losing([0.01, 0.01, 0.01], 3)
expect longest_run([1, 1, 0, 1, 1, 1, -1, 1]) == 3

test "a run counts unless gains have made it up" {
  expect keeps_losing([5, 5, 5, -1, -1, -1, -1], 3)
  expect not keeps_losing([5, 5, 5, -15], 3)
}

test "small gains now and then don't hide a steady loss" {
  expect keeps_losing([5, 5, -0.01, 5, 5, -0.01], 3)
  expect keeps_losing([5, 0, 5, 0, 5], 3)
}

test "losses and gains by turns aren't persistent" { expect not keeps_losing([5, -4, 5, -4, 5], 3) }

test "a held week neither counts nor ends a run" {
  person = ann([
    "cook,01 07:54,01 09:00",
    "cook,04 07:54,04 09:00",
    "cook,11 07:54,",
    "cook,25 07:54,25 09:00",
  ])
  found = Trend.of(audit.audit(person, Rules {}.policy()), Rules {}.policy())
  expect found.totals.map(total => total.held_weeks) == [0, 0, 1, 0]
  expect found.compared == 3 and found.longest_run == 3 and found.net_loss == 6.20
  expect found.is_persistent
}

test "a period's weeks are added together" {
  rules = Rules { pay_period: "biweekly" }.policy()
  person = ann(["cook,04 07:54,04 09:00", "cook,11 08:03,11 09:00", "cook,18 08:00,18 09:00"])
  totals = Trend.of(audit.audit(person, rules), rules).totals
  expect totals.map(total => (total.minutes_lost, total.loss())) == [(3, Money(1)), (0, Money(0))]
}

test "a period with a held week counts for its other week" {
  rules = Rules { pay_period: "biweekly" }.policy()
  found = trend_of(
    [
      "cook,01 07:54,01 09:00",
      "cook,04 07:54,04 09:00",
      "cook,11 07:54,",
      "cook,18 07:54,18 09:00",
    ],
    rules,
  )

  expect found.totals.map(total => total.held_weeks) == [0, 1, 0]
  expect found.compared == 3 and found.net_loss == 6 and found.is_persistent
}

test "a period with only a bonus neither counts nor ends a run" {
  rows = ["cook,01 07:54,01 09:00", "cook,04 07:54,04 09:00", "cook,18 07:54,18 09:00"]
  found = trend_of(rows, Rules {}.policy(), "Ann,2027-01-11,25,{each("earned", "discretionary")}")
  expect found.totals.size == 4 and found.compared == 3 and found.longest_run == 3
}

test "a period whose work lost nothing ends a run" {
  rows = ["cook,04 07:54,04 09:00", "cook,11 08:00,11 09:00", "cook,18 07:54,18 09:00"]
  found = trend_of(rows, Rules {}.policy())
  expect found.compared == 3 and found.losing == 2 and found.longest_run == 1
}

test "the employer says how many losing periods it takes" {
  rows = ["cook,04 07:54,04 09:00", "cook,11 07:54,11 09:00", "cook,18 07:54,18 09:00"]
  expect trend_of(rows[..2], Rules { persistent_periods: 2 }.policy()).is_persistent
  expect not trend_of(rows[..2], Rules {}.policy()).is_persistent
  expect not trend_of(rows, Rules { persistent_periods: 4 }.policy()).is_persistent
}

// Ann cooks for an hour in each of four weeks, at one rate, and loses six minutes each time.
fn four_losses(rate: pricing.Rate) -> List<Week> {
  var person = ann([
    "cook,04 07:54,04 09:00",
    "cook,11 07:54,11 09:00",
    "cook,18 07:54,18 09:00",
    "cook,25 07:54,25 09:00",
  ])
  for edit each in person.rates { each.rate = rate }
  audit.audit(person, Rules {}.policy())
}

test "chance is ruled out exactly, at any rate" {
  weeks = four_losses(each(0.10, 20, 1_000_000))
  expect ends_beyond_chance(weeks) and not ends_beyond_chance(weeks[1..])
}

test "one cent breaks the tie, even at the highest rate" {
  expect not ends_beyond_chance(four_losses(1_000_000)[1..] + four_losses(999_999.90)[..1])
}

test "weeks that lose nothing aren't beyond chance" {
  expect not ends_beyond_chance(audit.audit(ann(["cook,04 08:00,04 09:00"]), Rules {}.policy()))
}

test "a week's gain doesn't count as one if its pay period lost" {
  rules = Rules { pay_period: "biweekly", persistent_periods: 2 }.policy()
  rows = ["cook,04 07:54,04 09:00", "cook,11 08:03,11 09:00", "cook,18 07:54,18 09:00"]
  expect trend_of(rows, rules).is_persistent
}

// An hour's pay, and this much more.
fn slip_with(extra: Money, rules: Policy) -> Payslip {
  Payslip.price(
    [Portion { category: :regular, position_index: 0, minutes: 60 }],
    [Position { job: "cook", rate: 20 }],
    [Bonus { kind: :discretionary, amount: extra }],
    rules.multipliers,
  )
}

test "whoever is highlighted still is after one more week's loss, of any size" (seed: u64) {
  set_time_limit(120s)
  var rng = random.new(seed), weeks = List<Week>()
  pay_period = pick(edit rng, Frequency.all).name
  rules = Rules { pay_period, persistent_periods: 2 + rng.below(3) }.policy()

  // Even losses are what rule out chance, and an uneven one is what could undo that.
  losses: [Money; 10] = [-4, -0.33, 0, 0.01, 1.50, 1.50, 1.50, 1.60, 17.50, 900]
  rounded = slip_with(5, rules)
  outcomes = losses.map(loss => {
    audit.Outcome.priced(Comparison { rounded, actual: slip_with(5 + loss, rules) })
  }) + [:held([])]

  var start = rules.calendar.week_start.day_number(), was_persistent = false
  for _ in 0..40 {
    outcome = pick(edit rng, outcomes)
    weeks.push(Week { start, period: rules.calendar.period_of(start), outcome })
    is_persistent = Trend.of(weeks, rules).is_persistent
    if was_persistent and outcome is :priced(pay) and pay.loss() > 0 { expect is_persistent }
    was_persistent = is_persistent
    start += 7 * pick(edit rng, [1, 1, 1, 2])
  }
}

test "persistent losses are at the top, the largest first" with scenarios {
  var rows = ""
  for day in ["04", "11", "18"] {
    rows.add("Ann,cook,2027-01-{day} 07:59,2027-01-{day} 09:00\n")
    rows.add("Bo,cook,2027-01-{day} 07:55,2027-01-{day} 09:00\n")
  }

  result = Files { rates: "Ann,cook,20,\nBo,cook,18,", punches: rows }.run()
  expect result.exit_code == 1
  expect result.stdout.starts_with("""
    2 people: 6 weeks priced, 0 held for review.
    Gross pay is 114.00 from rounded punches, and 119.49 from actual ones.

    PERSISTENT ROUNDING LOSSES
      Bo: Lost in 3 of 3 pay periods, 3 in a row. Rounding took 4.50.
      Ann: Lost in 3 of 3 pay periods, 3 in a row. Rounding took 0.99.

    """)
}

// Ann cooks on each Monday from 2027-01-04, until 16:00. At 30 an hour, a minute is worth 0.50.
fn mondays(clock_ins: [Str]) -> Files {
  var rows = "", monday = Date { year: 2027, month: 1, day: 4 }
  for clock_in in clock_ins {
    rows.add("Ann,cook,{monday} {clock_in},{monday} 16:00\n")
    monday = Date.from_day_number(monday.day_number() + 7)
  }

  Files { rates: "Ann,cook,30,", punches: rows }
}

test "losses that could be chance are remarked on, and need no attention" with scenarios {
  result = mondays(["08:04", "07:54", "07:54", "07:54"]).run()
  expect result.exit_code == 0 and result.stdout.contains("No rounding losses persist")
  expect result.stdout.ends_with(
    "\n  Lost in 3 of 4 pay periods, 3 in a row. Rounding took 7.00. This could be chance.\n"
  )
}

test "after a gain, four final losses of 3.00 just qualify" with scenarios {
  result = mondays(["08:07", "07:54", "07:54", "07:54", "07:54"]).run()
  expect result.exit_code == 1
  expect result.stdout.ends_with(
    "\n  PERSISTENT: Lost in 4 of 5 pay periods, 4 in a row. Rounding took 8.50.\n"
  )
}

test "after a gain, three final losses of 3.00 and one of 3.50 don't" with scenarios {
  result = mondays(["08:07", "07:54", "07:54", "07:54", "07:53"]).run()
  expect result.exit_code == 0
  expect result.stdout.ends_with("4 in a row. Rounding took 9.00. This could be chance.\n")
}

test "someone who never gained is highlighted, however uneven their losses" with scenarios {
  files = mondays(["07:59", "08:00", "07:58", "07:53"])
  expect files.run().stdout
    .ends_with("\n  PERSISTENT: Lost in 3 of 4 pay periods, 2 in a row. Rounding took 5.00.\n")
}

test "a much larger loss in the last week doesn't take away a highlight" with scenarios {
  // She gains 0.33 in the first week, and loses 1.50 in each of the next 12.
  var rows = ""
  for week in 0..13 {
    monday = Date.from_day_number(Date { year: 2027, month: 1, day: 4 }.day_number() + 7 * week)
    rows.add("Ann,cook,{monday} 08:00,{monday} {if week == 0 { "15:59" } else { "16:03" }}\n")
  }

  for day in 5..=9 {
    rows.add("Ann,cook,2027-04-0{day} 08:00,2027-04-0{day} 16:07\n")
  }

  files = Files { rules: Rules { overtime: `"daily_hours": 8` }, punches: rows }
  result = files.run(each("", "--since 2027-04-04"))
  expect result.exit_code == 1
  expect result.stdout.ends_with(
    "\n  PERSISTENT: Lost in 13 of 14 pay periods, 13 in a row. Rounding took 35.17.\n"
  )
}

test "losses that a later week's gain follows could still be chance" with scenarios {
  result = mondays(["07:57", "07:57", "07:57", "07:57", "08:07", "07:57"]).run()
  expect result.exit_code == 0
  expect result.stdout.ends_with("4 in a row. Rounding took 4.00. This could be chance.\n")
}

test "chance is judged by weeks and not periods, and passes over a held week" with scenarios {
  var files = mondays(["08:07", "08:07", "07:54", "07:55", "17:00", "07:54", "07:55", "07:54"])
  files.rules.pay_period = "biweekly"
  expect files.run().stdout
    .ends_with("\n  PERSISTENT: Lost in 3 of 4 pay periods, 3 in a row. Rounding took 7.00.\n")
}
