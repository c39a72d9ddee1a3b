// Lays out the audit as text: first what needs attention, and then everyone's wages.
import printf
import time { Date }
import unicode
import ./audit { Comparison, Week }
import ./calendar { Calendar, Period, date_of }
import ./closing { ClosedWeeks }
import ./doubts { Doubt, DoubtfulRow }
import ./overtime { Category }
import ./payroll { Check }
import ./payslip { Payslip, Position, WageLine }
import ./policy { Policy }
import ./pricing { Money }
import ./review { Fault, Problem }
import ./trend { Trend }

// `weeks` has only the open weeks, while `trend` covers the closed ones too.
pub data Findings { name: Text, weeks: List<Week>, trend: Trend }

// Someone who has left isn't counted and has no table, but is still highlighted (NOTES.md, rule 6).
fn Findings.has_left(self) -> Bool { @weeks.is_empty() }

fn Findings.needs_attention(self) -> Bool {
  @trend.is_persistent or @weeks.any(week => week.outcome is :held(_))
}

pub data Report {
  everyone: List<Findings>,
  since: Date?,
  closed: ClosedWeeks,
  doubtful_rates: List<DoubtfulRow>,
  doubtful_bonuses: List<DoubtfulRow>,
  checked: Set<Period>,  // empty just if there's no payroll file
  checks: List<Check>,   // in order of name
}

pub fn Report.needs_attention(self) -> Bool {
  @everyone.any(person => person.needs_attention())
    or not @doubtful_rates.is_empty()
    or not @doubtful_bonuses.is_empty()
    or @checks.any(check => check.verdict is not :agreed)
}

pub fn Report.render(self, rules: Policy) -> Text {
  var text = @payroll_blocks()
    + totals(@everyone)
    + @closed_weeks()
    + persistent_losses(@everyone)
    + held_weeks(@everyone, rules.calendar)
    + @worth_a_look()
  for person in @everyone {
    if person.has_left() { continue }
    name = printable(person.name)
    for week in person.weeks {
      if not @itemizes(week) { continue }
      text.add("\n{name}, week of {date_of(week.start)}\n")
      text.add(match week.outcome {
        :priced(pay) => wages(pay)
        :held(problems) => "  HELD FOR REVIEW\n" + list(problems, "  ", rules.calendar)
      })
    }

    text.add("\n{name}, by pay period\n{periods(person.trend)}")
  }

  text
}

fn Report.itemizes(self, week: Week) -> Bool { @checked.is_empty() or @checked.has(week.period) }

fn Report.payroll_blocks(self) -> Text {
  by_period = @checks.group_by(check => check.period)
  @checked.keys()
    .sorted_by(period => period.last)
    .map(period => payroll_block(period, by_period.get(period) else []))
    .join("")
}

fn payroll_block(period: Period, checks: [Check]) -> Text {
  var text = "PAYROLL, {period.first} to {period.last}\n"
  for check in checks {
    remark = disagreement(check) else continue
    why = if check.explanation is some(found) { ", as if {found.as_if}" } else { "" }
    text.add("  {printable(check.name)}: paid {money(check.paid)}, {remark}{why}\n")
  }

  agreed = checks.count(check => check.verdict is :agreed)
  short = checks.sum(check => check.shortfall())
  over = checks.sum(check => check.overpayment())
  text
    + "  Agreed: {agreed.with_commas()} of {checks.size.with_commas()}. "
    + "Short {money(short)}, over {money(over)}.\n\n"
}

fn disagreement(check: Check) -> Text? {
  held = check.held_weeks.with_noun("held week", "held weeks")
  match check.verdict {
    :agreed => none
    :short => "due {money(check.due)}, short {money(check.shortfall())}"
    :over => "due {money(check.due)}, over {money(check.overpayment())}"
    :short_at_least => "short at least {money(check.shortfall())}, with {held}"
    :held => "unchecked, with {held}"
    :no_weeks => "unchecked, with no punches or bonuses"
  }
}

fn totals(everyone: [Findings]) -> Text {
  var priced = 0, held = 0, rounded: Money = 0, actual: Money = 0
  for person in everyone {
    for week in person.weeks {
      match week.outcome {
        :held(_) => held += 1
        :priced(pay) => {
          priced += 1
          rounded += pay.rounded.gross
          actual += pay.actual.gross
        }
      }
    }
  }

  people = everyone.count(person => not person.has_left()).with_noun("person", "people")
  "{people}: {priced.with_noun("week", "weeks")} priced, {held.with_commas()} held for review.\n"
    + "Gross pay is {money(rounded)} from rounded punches, and {money(actual)} from actual ones.\n"
}

fn Report.closed_weeks(self) -> Text {
  since = @since else return ""
  priced = @closed.priced.with_noun("week", "weeks")
  "Closed before {since}: {priced} priced, {@closed.held.with_commas()} held.\n"
}

// The largest loss comes first.
fn persistent_losses(everyone: [Findings]) -> Text {
  var entries = List<(Money, Text)>()
  for person in everyone {
    if not person.trend.is_persistent { continue }
    entries.push((person.trend.net_loss, "  {printable(person.name)}: {summary(person.trend)}\n"))
  }

  if entries.is_empty() { return "No rounding losses persist across pay periods.\n" }

  entries.sort_by(entry => -entry.0)
  "\nPERSISTENT ROUNDING LOSSES\n" + entries.map(entry => entry.1).join("")
}

fn summary(history: Trend) -> Text {
  if history.compared == 0 { return "No priced work to compare." }

  compared = history.compared.with_noun("pay period", "pay periods")
  run = if history.longest_run > 1 { ", {history.longest_run} in a row" } else { "" }
  "Lost in {history.losing} of {compared}{run}. {effect_of_rounding(history.net_loss)}"
}

fn periods(history: Trend) -> Text {
  var rows: List<List<Text>> = [["", "Rounded", "Actual", "Minutes lost", "Pay lost"]]
  for total in history.totals {
    var row: List<Text> = [
      "  {total.period.first} to {total.period.last}",
      money(total.rounded),
      money(total.actual),
      "{total.minutes_lost}",
      money(total.loss()),
    ]

    if total.held_weeks > 0 {
      row.push("without {total.held_weeks.with_noun("held week", "held weeks")}")
    }

    rows.push(row)
  }

  mark = if history.is_persistent { "PERSISTENT: " } else { "" }
  remark = if history.could_be_chance { " This could be chance." } else { "" }
  unicode.format_table(rows, [:left, :right, :right, :right, :right])
    + "  {mark}{summary(history)}{remark}\n"
}

fn held_weeks(everyone: [Findings], workdays: Calendar) -> Text {
  var text = ""
  for person in everyone {
    for week in person.weeks {
      :held(problems) = week.outcome else continue
      text.add("  {printable(person.name)}, week of {date_of(week.start)}\n")
      text.add(list(problems, "    ", workdays))
    }
  }

  if text.is_empty() { text } else { "\nHELD FOR REVIEW\n{text}" }
}

fn list(problems: [Problem], prefix: Str, workdays: Calendar) -> Text {
  var text = ""
  for problem in problems {
    clock = workdays.clock_at(problem.at)
    when = "{clock.date} {clock.time.hour.zero_pad(2)}:{clock.time.minute.zero_pad(2)}"
    text.add("{prefix}line {problem.line}, {when}: {describe(problem.fault)}\n")
  }

  text
}

fn describe(fault: Fault) -> Text {
  match fault {
    :no_clock_out => "no clock-out"
    :no_clock_in => "no clock-in"
    :unclear_time => "the clocks skipped or repeated a time here, so add its offset from UTC"
    :out_not_after_in => "the clock-out isn't after the clock-in"
    :too_long => "longer than longest_shift_hours, so a punch may be missing"
    :no_rate(job) if job.is_empty() => "no rate on that day"
    :no_rate(job) => "no rate for {printable(job)} on that day"
    :overlaps(line) => "overlaps line {line}"
  }
}

fn Report.worth_a_look(self) -> Text {
  text = list_doubts("rates", @doubtful_rates) + list_doubts("bonuses", @doubtful_bonuses)
  if text.is_empty() { text } else { "\nWORTH A LOOK\n{text}" }
}

fn list_doubts(file: Str, rows: [DoubtfulRow]) -> Text {
  rows
    .sorted_by(row => row.line)
    .map(row => "  {file} line {row.line}: {explain(row.doubt)}\n")
    .join("")
}

fn explain(doubt: Doubt) -> Text {
  match doubt {
    :unused_rate => "no punch has this name and job"
    :repeats(line) => "repeats line {line}"
    :raises_no_overtime => "earned in a week with no work, so it raises no overtime"
  }
}

fn wages(pay: Comparison) -> Text {
  (rounded, actual) = (pay.rounded, pay.actual)
  var rows: List<List<Text>> = [["", "Rounded", "Rate", "Pay", "  Actual", "Rate", "Pay"]]

  for pair in side_by_side(rounded, actual) {
    var row: List<Text> = ["  {pair.title()}"]
    row.append(wage_cells(pair.rounded))
    row.append(wage_cells(pair.actual))
    rows.push(row)
  }

  for bonus in rounded.bonuses {
    amount = money(bonus.amount)
    rows.push(["  Bonus, {bonus.kind.name}", "", "", amount, "", "", amount])
  }

  rows.push([
    "  Gross",
    hours(rounded.minutes()),
    "",
    money(rounded.gross),
    hours(actual.minutes()),
    "",
    money(actual.gross),
  ])
  rows.push(["  Blended rate", "", blended_rate(rounded), "", "", blended_rate(actual)])

  unicode.format_table(rows, [:left, :right, :right, :right, :right, :right, :right])
    + "  {effect_of_rounding(pay.loss())}\n"
}

// What each payslip has, if anything, for one category of one job at one rate.
data LinePair {
  category: Category,
  position: Position,
  rounded: WageLine? = none,
  actual: WageLine? = none,
}

spec fn belongs_in(pair: LinePair, line: WageLine?) -> Bool {
  found = line else return true
  found.category == pair.category and found.position == pair.position
}

spec fn cents(line: WageLine?) -> Int {
  if line is some(found) { found.amount.units } else { 0 }
}

spec fn minutes(line: WageLine?) -> Int {
  if line is some(found) { found.minutes } else { 0 }
}

spec fn bonus_cents(slip: Payslip) -> Int { slip.bonuses.sum(bonus => bonus.amount.units) }

fn side_by_side(rounded: Payslip, actual: Payslip) -> List<LinePair> {
  // **The lines that are shown add up,** in each column, to its gross pay and its time.
  claim result.sum(pair => cents(pair.rounded)) + bonus_cents(rounded) == rounded.gross.units
  claim result.sum(pair => cents(pair.actual)) + bonus_cents(actual) == actual.gross.units
  claim result.sum(pair => minutes(pair.rounded)) == rounded.wages.sum(line => line.minutes)
  claim result.sum(pair => minutes(pair.actual)) == actual.wages.sum(line => line.minutes)

  // No line is shown under another category or job, or beside one with another rate.
  claim every pair in result {
    belongs_in(pair, pair.rounded) and belongs_in(pair, pair.actual)
  }

  var pairs = rounded.wages.map(line => {
    LinePair { category: line.category, position: line.position, rounded: line }
  })

  for done, line in actual.wages {
    invariant pairs.sum(pair => cents(pair.actual))
      == actual.wages[..done].sum(each => each.amount.units)

    found = pairs.find_where(pair => {
      pair.category == line.category and pair.position == line.position and pair.actual is none
    })

    if found is some(at) {
      pairs[at].actual = line
    } else {
      pairs.push(LinePair { category: line.category, position: line.position, actual: line })
    }
  }

  pairs.sort_by(pair => Int(pair.category))
  pairs
}

fn LinePair.title(self) -> Text {
  if @position.job.is_empty() { "{@category.title}" } else { "{@category.title}, {@position.job}" }
}

fn wage_cells(line: WageLine?) -> List<Text> {
  found = line else return ["-", "-", "-"]
  [hours(found.minutes), "{found.hourly}", money(found.amount)]
}

fn blended_rate(slip: Payslip) -> Text {
  if slip.blended_rate is some(rate) { "{rate}" } else { "-" }
}

fn effect_of_rounding(loss: Money) -> Text {
  if loss > 0 { return "Rounding took {money(loss)}." }
  if loss < 0 { return "Rounding added {money(-loss)}." }
  "Rounding made no difference."
}

fn hours(minutes: Int) -> Text { "{minutes / 60}:{(minutes % 60).zero_pad(2)}" }

fn money(amount: Money) -> Text { amount.text().with_commas() }

fn printable(text: Str) -> Text { printf.replace_control_chars(text) }
