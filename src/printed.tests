// Reads a printed report, and compares it with what the model says that it should hold.
import random
import server/scenarios
import ./model { History, Pay, Week }
import ./timesheets { Case, names, pick }

pub fn money(cents: Int) -> Text {
  sign = if cents < 0 { "-" } else { "" }
  "{sign}{(cents.abs() / 100).with_commas()}.{(cents.abs() % 100).zero_pad(2)}"
}

fn cents_in(cell: Str) -> Int {
  cell.replace(",", "").replace(".", "").to_int() else panic("{cell} isn't an amount")
}

fn rate(units: Int?) -> Text {
  if units is some(rate) { "{rate / 10_000}.{(rate % 10_000).zero_pad(4)}" } else { "-" }
}

fn hours(minutes: Int) -> Text { "{minutes / 60}:{(minutes % 60).zero_pad(2)}" }

fn effect(loss: Int) -> Text {
  if loss == 0 { return "Rounding made no difference." }
  "Rounding {if loss > 0 { "took" } else { "added" }} {money(loss.abs())}."
}

fn summary(history: History) -> Text {
  if history.losses.is_empty() { return "No priced work to compare." }
  losing = history.losses.count(loss => loss > 0)
  compared = history.losses.size.with_noun("pay period", "pay periods")
  run = if history.longest_run > 1 { ", {history.longest_run} in a row" } else { "" }
  "Lost in {losing} of {compared}{run}. {effect(history.losses.sum())}"
}

// Returns the report's paragraphs, with the spacing of their lines evened out.
fn paragraphs(report: Str) -> List<List<Text>> {
  report.split_text("\n\n").map(part => part.lines().map(line => line.words().list().join(" ")))
}

// The lines of the punches file that these lines of the report name.
fn lines_named(lines: [Text]) -> List<Int> {
  lines.filter_map(line => (try line.strip_prefix("line ")).cut(',').0.to_int()).sorted()
}

// A wage line ends with three cells for rounded punches and three for actual ones.
fn expect_column(wage_lines: [Text], cells_from_end: Int, pay: Pay, bonus_cents: Int) {
  var unprinted = copy pay.lines, total = bonus_cents
  for line in wage_lines {
    words = line.words().list()
    (title, cells) = (words[..words.size - 6].join(" "), words[words.size - cells_from_end..][..3])
    if cells == ["-", "-", "-"] { continue }

    name = unprinted.keys().first_where(each => {
      unprinted.get(each) is some(wanted)
        and title == "{each.0}, {each.1}"
        and cells[0] == hours(wanted.minutes)
        and cells[1] == rate(wanted.hourly)
        and wanted.floor <= cents_in(cells[2]) <= wanted.ceiling
    }) else panic("the model has no line like {line}")

    _ = unprinted.swap_remove(name)
    total += cents_in(cells[2])
  }

  expect unprinted.is_empty()
  expect total == pay.gross
}

fn expect_wages(lines: [Text], week: Week) {
  (rounded, actual) = (week.rounded, week.actual)
  expect lines[0] == "Rounded Rate Pay Actual Rate Pay"

  // The two payslips share a line wherever both have the same category, job and rate.
  line_count = Set.of(rounded.lines.keys() + actual.lines.keys()).size
  bonus_cents = week.bonuses.sum(bonus => bonus.cents)
  expect_column(lines[1..][..line_count], 6, rounded, bonus_cents)
  expect_column(lines[1..][..line_count], 3, actual, bonus_cents)

  var rest = week.bonuses.map(bonus => {
    kind = if bonus.is_earned { "earned" } else { "discretionary" }
    "Bonus, {kind} {money(bonus.cents)} {money(bonus.cents)}"
  })

  rest.push(
    "Gross {hours(rounded.minutes)} {money(rounded.gross)} {hours(actual.minutes)} {money(actual.gross)}"
  )
  rest.push("Blended rate {rate(rounded.blended_rate)} {rate(actual.blended_rate)}")
  rest.push(effect(actual.gross - rounded.gross))
  expect lines[1 + line_count..] == rest
}

fn period_lines(name: Str, history: History) -> List<Text> {
  var lines: List<Text> = ["{name}, by pay period", "Rounded Actual Minutes lost Pay lost"]
  for period in history.periods {
    var line = "{period.dates} {money(period.rounded)} {money(period.actual)} "
      + "{period.minutes_lost} {money(period.actual - period.rounded)}"
    if period.held_weeks > 0 {
      line.add(" without {period.held_weeks.with_noun("held week", "held weeks")}")
    }

    lines.push(line)
  }

  mark = if history.is_persistent { "PERSISTENT: " } else { "" }
  remark = if history.could_be_chance { " This could be chance." } else { "" }
  lines.push("{mark}{summary(history)}{remark}")
  lines
}

// Runs the command on the case's files. `since` is the day to give --since, if any.
fn expect_run(case: Case, since: Int? = none) {
  result = case.files().run(if since is some(day) { "--since {case.date(day)}" } else { "" })
  expect result.stderr == ""
  expect result.exit_code == if expect_report(result.stdout, case, since) { 1 } else { 0 }
}

// Returns whether the model has anything that needs attention.
fn expect_report(report: Str, case: Case, since: Int?) -> Bool {
  // This goes from the end, since the first paragraphs sum up the rest.
  var unread = paragraphs(report), priced = List<Week>()
  var held = List<Text>(), held_count = 0, persistent = List<(Int, Text)>()
  var people = 0, closed = List<Week>()
  by_person = List.filled_by(names.size, person => model.weeks_of(case, person, since))
  for person in reverse 0..names.size {
    (name, weeks) = (names[person], by_person[person])
    history = model.history_of(case, weeks)
    open = weeks.filter(week => not model.is_closed(week.number, since))
    closed.append(weeks.filter(week => model.is_closed(week.number, since)))
    if not open.is_empty() {
      people += 1
      expect unread.pop() == period_lines(name, history)
    }

    if history.is_persistent {
      persistent.insert(0, (history.losses.sum(), "{name}: {summary(history)}"))
    }

    for week in reverse open {
      lines = unread.pop() else panic("the report is too short")
      expect lines[0] == "{name}, week of {case.date(7 * week.number)}"
      if week.holding.is_empty() {
        expect_wages(lines[1..], week)
        priced.push(week)
      } else {
        expect lines[1] == "HELD FOR REVIEW" and lines.size == 2 + week.holding.size
        expect lines_named(lines) == week.holding
        held = lines[..1] + lines[2..] + held
        held_count += 1
      }
    }
  }

  doubts = model.doubts_of(case, by_person, since)
  if not doubts.is_empty() { expect unread.pop() == ["WORTH A LOOK"] + doubts }
  if held_count > 0 { expect unread.pop() == ["HELD FOR REVIEW"] + held }

  (rounded, actual) =
    (priced.sum(week => week.rounded.gross), priced.sum(week => week.actual.gross))
  var totals: List<Text> = [
    "{people.with_noun("person", "people")}: "
      + "{priced.size.with_noun("week", "weeks")} priced, {held_count} held for review.",
    "Gross pay is {money(rounded)} from rounded punches, and {money(actual)} from actual ones.",
  ]

  if since is some(day) {
    closed_held = closed.count(week => not week.holding.is_empty())
    closed_priced = (closed.size - closed_held).with_noun("week", "weeks")
    totals.push("Closed before {case.date(day)}: {closed_priced} priced, {closed_held} held.")
  }

  if persistent.is_empty() {
    totals.push("No rounding losses persist across pay periods.")
  } else {
    largest_first = persistent.sorted_by(each => -each.0).map(each => each.1)
    expect unread.pop() == ["PERSISTENT ROUNDING LOSSES"] + largest_first
  }

  expect unread == [totals]
  held_count > 0 or not persistent.is_empty() or not doubts.is_empty()
}

test "the printed report agrees with the model" (seed: u64) with scenarios {
  set_time_limit(120s)
  case = Case.random(seed)
  expect_run(case)

  // One person's weeks end near day 19, and the others' near day 90.
  var rng = random.new(seed)
  for day in [rng.below(35) - 7, 28 + rng.below(100)] {
    expect_run(case, model.period_start(case, day))
  }
}

// The other cases' weeks are too full for many of them to be only within a punch's reach.
test "the report on a few faulty rows agrees with the model, whatever is closed" (seed: u64)
    with scenarios {
  set_time_limit(120s)
  var rng = random.new(seed), case = Case { ..Case.random(seed), rows: [], bonuses: [] }
  case.pay_period = pick(edit rng, ["weekly", "weekly", case.pay_period])
  case.longest_shift_hours = pick(edit rng, [18, 168])
  for person in 0..names.size {
    for _ in 0..=rng.below(2) { case.add_row_between_weeks(edit rng, person) }
  }

  for since in Set.of(List.filled_by(5, week => model.period_start(case, 7 * (week + 1)))) {
    expect_run(case, since)
  }
}
