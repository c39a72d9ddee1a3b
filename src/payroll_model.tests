// Compares the payroll check with a model, on generated files. For each explanation, the model
// changes the employer's records and works everything out again from the punches.
import random
import time { Date }
import server/scenarios { CommandResult }
import ./model { Week }
import ./printed { money }
import ./timesheets { Case, pick }

// The first three are the people of a Case, and the last is a stranger.
const names: [Str; 4] = ["Ann", "Bo", "Cy", "Dot"]

// `period` has its first and last dates, as the report shows them.
data PayrollRow { person: Size, period: Text, cents: Int }

// `held` has weeks that may not be listed, and `as_if` has the weeks under each explanation, in
// order.
data Wages { weeks: List<Week>, held: List<Int>, as_if: List<(Text, List<Week>)> }

fn wages_of(case: Case, person: Size) -> Wages {
  var gifts = copy case
  for edit bonus in gifts.bonuses { bonus.is_earned = false }
  flat = Case { ..case, overtime_percent: 100, double_time_percent: 100 }
  weeks = model.weeks_of(case, person)
  Wages {
    as_if: [
      ("from actual punches", weeks.map(week => Week { ..week, rounded: week.actual })),
      ("bonuses raised no overtime", model.weeks_of(gifts, person)),
      ("there were no bonuses", model.weeks_of(Case { ..case, bonuses: [] }, person)),
      ("overtime paid no premium", model.weeks_of(flat, person)),
    ],
    held: model.held_weeks(case, person),
    weeks,
  }
}

fn period_of(case: Case, week: Int) -> Text { model.period_dates(case, 7 * week + 6) }

fn gross_in(case: Case, period: Str, weeks: [Week]) -> Int {
  weeks
    .filter(week => week.holding.is_empty() and period_of(case, week.number) == period)
    .sum(week => week.rounded.gross)
}

// Most amounts are at or just past the tolerance from what's due, or from an explanation.
fn random_rows(
  edit rng: random.Rng,
  case: Case,
  wages: [Wages],
  tolerance: Int,
) -> List<PayrollRow> {
  var rows = List<PayrollRow>()
  for period in Set.of(List.filled_by(17, week => period_of(case, week - 1))) {
    if not rows.is_empty() and rng.below(4) == 0 { continue }
    rows.push(PayrollRow { person: rng.below(names.size), period, cents: 0 })

    for person, own in wages {
      if rng.below(8) == 0 { continue }
      amounts =
        [gross_in(case, period, own.weeks)] + own.as_if.map(each => gross_in(case, period, each.1))
      off = pick(edit rng, [0, 0, tolerance, tolerance + 1, rng.below(200_000)])
      cents = pick(edit rng, amounts) + pick(edit rng, [off, -off])
      correction = pick(edit rng, [0, rng.below(20_000) - 10_000])
      rows.push(PayrollRow { person, period, cents: cents - correction })
      if correction != 0 { rows.push(PayrollRow { person, period, cents: correction }) }
    }
  }

  rng.shuffle(edit rows)
  rows
}

fn payroll_rows(rows: [PayrollRow]) -> Text {
  lines = rows.map(
    row => "{names[row.person]},{row.period.last_bytes(10)},{money(row.cents).replace(",", "")}\n"
  )
  lines.join("")
}

fn block(case: Case, period: Str, wages: [Wages], rows: [PayrollRow], tolerance: Int) -> Text {
  var text = "PAYROLL, {period}\n", covered = 0, agreed = 0, short = 0, over = 0
  for person, own in wages {
    paid = rows.filter(row => row.person == person and row.period == period).sum(row => row.cents)
    due = gross_in(case, period, own.weeks)
    listed = own.weeks.count(week => period_of(case, week.number) == period)
    held = own.held.count(week => period_of(case, week) == period)
    if listed + held == 0 and paid == 0 { continue }

    covered += 1
    var line = "  {names[person]}: paid {money(paid)}, "
    with_held = "with {held.with_noun("held week", "held weeks")}"
    if held > 0 and paid < due - tolerance {
      line.add("short at least {money(due - paid)}, {with_held}")
      short += due - paid
    } else if held > 0 {
      line.add("unchecked, {with_held}")
    } else if listed == 0 {
      line.add("unchecked, with no punches or bonuses")
    } else if due - tolerance <= paid <= due + tolerance {
      agreed += 1
      continue
    } else {
      line.add(
        "due {money(due)}, {if paid < due { "short" } else { "over" }} {money((paid - due).abs())}"
      )
      short += max(due - paid, 0)
      over += max(paid - due, 0)
      fitting =
        own.as_if.first_where(each => (gross_in(case, period, each.1) - paid).abs() <= tolerance)
      if fitting is some(found) { line.add(", as if {found.0}") }
    }

    text.add("{line}\n")
  }

  text + "  Agreed: {agreed} of {covered}. Short {money(short)}, over {money(over)}.\n\n"
}

// Takes the itemized weeks of other periods out of a report.
fn itemizing_only(periods: [Text], report: Str, case: Case) -> Text {
  kept = report.split_text("\n\n").filter(paragraph => {
    (_, some(date)) = paragraph.cut('\n').0.cut_text(", week of ") else return true
    start = Date.parse(date) else panic("that's a date")
    periods.has(period_of(case, (start.day_number() - case.date(0).day_number()) / 7))
  })

  kept.join("\n\n")
}

test "the payroll blocks agree with the model, and the rest of the report is unchanged" (seed: u64)
    with scenarios {
  set_time_limit(120s)
  var rng = random.new(seed)
  case = Case.random(seed)
  tolerance = pick(edit rng, [0, 0, 2, 150, 10_000])
  wages = List.filled_by(names.size, person => wages_of(case, person))
  rows = random_rows(edit rng, case, wages, tolerance)
  periods = Set.of(rows.map(row => row.period)).keys().sorted()
  blocks = periods.map(period => block(case, period, wages, rows, tolerance)).join("")

  var files = case.files()
  files.rules.payroll_tolerance = money(tolerance)
  without = files.run()
  files.payroll = payroll_rows(rows)
  expect files.run() == CommandResult {
    exit_code: if blocks.contains(": paid") { 1 } else { without.exit_code },
    stdout: blocks + itemizing_only(periods, without.stdout, case),
  }
}
