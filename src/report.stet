// Lays out the audit as text: first what needs attention, and then everyone's wages.
import printf
import unicode
import ./audit { Comparison, Week }
import ./calendar { Calendar, date_of }
import ./overtime { Category }
import ./payslip { Payslip, Position }
import ./policy { Policy }
import ./pricing { Money }
import ./review { Fault, Problem }
import ./trend { Trend }

pub data Findings { name: Text, weeks: List<Week>, trend: Trend }

pub fn Findings.needs_attention(self) -> Bool {
  @trend.is_persistent or @weeks.any(week => week.outcome is :held(_))
}

pub fn render(everyone: [Findings], rules: Policy) -> Text {
  var text = totals(everyone) + persistent_losses(everyone) + held_weeks(everyone, rules.calendar)
  for person in everyone {
    name = printable(person.name)
    for week in person.weeks {
      text.add("\n{name}, week of {date_of(week.start)}\n")
      text.add(match week.outcome {
        :priced(pay) => wages(pay, rules.calendar)
        :held(problems) => "  HELD FOR REVIEW\n" + list(problems, "  ", rules.calendar)
      })
    }

    text.add("\n{name}, by pay period\n{periods(person.trend)}")
  }

  text
}

fn totals(everyone: [Findings]) -> Text {
  var priced = 0, held = 0, rounded: Money = 0, actual: Money = 0
  for person in everyone {
    for week in person.weeks {
      match week.outcome {
        :held(_) => held += 1
        :priced(pay) => {
          priced += 1
          rounded += pay.rounded.gross
          actual += pay.actual.gross
        }
      }
    }
  }

  people = everyone.size.with_noun("person", "people")
  "{people}: {priced.with_noun("week", "weeks")} priced, {held.with_commas()} held for review.\n"
    + "Gross pay is {money(rounded)} from rounded punches, and {money(actual)} from actual ones.\n"
}

// The largest loss comes first.
fn persistent_losses(everyone: [Findings]) -> Text {
  var entries = List<(Money, Text)>()
  for person in everyone {
    if not person.trend.is_persistent { continue }
    entries.push((person.trend.net_loss, "  {printable(person.name)}: {summary(person.trend)}\n"))
  }

  if entries.is_empty() { return "No rounding losses persist across pay periods.\n" }

  entries.sort_by(entry => -entry.0)
  "\nPERSISTENT ROUNDING LOSSES\n" + entries.map(entry => entry.1).join("")
}

fn summary(history: Trend) -> Text {
  if history.compared == 0 { return "No priced work to compare." }

  compared = history.compared.with_noun("pay period", "pay periods")
  run = if history.longest_run > 1 { ", {history.longest_run} in a row" } else { "" }
  "Lost in {history.losing} of {compared}{run}. {effect_of_rounding(history.net_loss)}"
}

fn periods(history: Trend) -> Text {
  var rows: List<List<Text>> = [["", "Rounded", "Actual", "Minutes lost", "Pay lost"]]
  for total in history.totals {
    var row: List<Text> = [
      "  {total.period.first} to {total.period.last}",
      money(total.rounded),
      money(total.actual),
      "{total.minutes_lost}",
      money(total.loss()),
    ]

    if total.held_weeks > 0 {
      row.push("without {total.held_weeks.with_noun("held week", "held weeks")}")
    }

    rows.push(row)
  }

  mark = if history.is_persistent { "PERSISTENT: " } else { "" }
  unicode.format_table(rows, [:left, :right, :right, :right, :right])
    + "  {mark}{summary(history)}\n"
}

fn held_weeks(everyone: [Findings], workdays: Calendar) -> Text {
  var text = ""
  for person in everyone {
    for week in person.weeks {
      :held(problems) = week.outcome else continue
      text.add("  {printable(person.name)}, week of {date_of(week.start)}\n")
      text.add(list(problems, "    ", workdays))
    }
  }

  if text.is_empty() { text } else { "\nHELD FOR REVIEW\n{text}" }
}

fn list(problems: [Problem], prefix: Str, workdays: Calendar) -> Text {
  var text = ""
  for problem in problems {
    clock = workdays.clock_at(problem.at)
    when = "{clock.date} {clock.time.hour.zero_pad(2)}:{clock.time.minute.zero_pad(2)}"
    text.add("{prefix}line {problem.line}, {when}: {describe(problem.fault)}\n")
  }

  text
}

fn describe(fault: Fault) -> Text {
  match fault {
    :no_clock_out => "no clock-out"
    :no_clock_in => "no clock-in"
    :unclear_time => "the clocks skipped or repeated a time here, so add its offset from UTC"
    :out_not_after_in => "the clock-out isn't after the clock-in"
    :too_long => "longer than longest_shift_hours, so a punch may be missing"
    :no_rate(job) if job.is_empty() => "no rate on that day"
    :no_rate(job) => "no rate for {printable(job)} on that day"
    :overlaps(line) => "overlaps line {line}"
  }
}

fn wages(pay: Comparison, workdays: Calendar) -> Text {
  (rounded, actual) = (pay.rounded, pay.actual)
  var rows: List<List<Text>> = [["", "Rounded", "Rate", "Pay", "  Actual", "Rate", "Pay"]]

  for (category, position) in line_names(pay) {
    title = if position.job.is_empty() {
      "{category.title}"
    } else {
      "{category.title}, {position.job}"
    }

    var row: List<Text> = ["  {title}"]
    row.append(wage_cells(rounded, category, position))
    row.append(wage_cells(actual, category, position))
    rows.push(row)
  }

  for bonus in rounded.bonuses {
    amount = money(bonus.amount)
    rows.push(["  Bonus, {bonus.kind.name}", "", "", amount, "", "", amount])
  }

  rows.push([
    "  Gross",
    hours(rounded.minutes()),
    "",
    money(rounded.gross),
    hours(actual.minutes()),
    "",
    money(actual.gross),
  ])
  rows.push(["  Blended rate", "", blended_rate(rounded), "", "", blended_rate(actual)])

  unicode.format_table(rows, [:left, :right, :right, :right, :right, :right, :right])
    + "  {effect_of_rounding(pay.loss())}\n"
    + list(pay.cautions, "  Caution, this may have run into the week: ", workdays)
}

// Lists the lines that either payslip has, so that the two can be shown side by side.
fn line_names(pay: Comparison) -> List<(Category, Position)> {
  var names = List<(Category, Position)>()
  for line in pay.rounded.wages + pay.actual.wages {
    names.push_unique((line.category, line.position))
  }

  names.sort_by(name => Int(name.0))
  names
}

fn wage_cells(slip: Payslip, category: Category, position: Position) -> List<Text> {
  line = slip.wages.first_where(each => each.category == category and each.position == position)
    else return ["-", "-", "-"]
  [hours(line.minutes), "{line.hourly}", money(line.amount)]
}

fn blended_rate(slip: Payslip) -> Text {
  if slip.blended_rate is some(rate) { "{rate}" } else { "-" }
}

fn effect_of_rounding(loss: Money) -> Text {
  if loss > 0 { return "Rounding took {money(loss)}." }
  if loss < 0 { return "Rounding added {money(-loss)}." }
  "Rounding made no difference."
}

fn hours(minutes: Int) -> Text { "{minutes / 60}:{(minutes % 60).zero_pad(2)}" }

fn money(amount: Money) -> Text { amount.text().with_commas() }

fn printable(text: Str) -> Text { printf.replace_control_chars(text) }
