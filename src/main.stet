// overtime-audit --rules FILE --rates FILE --punches FILE [--bonuses FILE] [--payroll FILE]
//   [--since DATE]
//
// Reads the files, audits each person, and prints the report.
import cli
import io
import system
import ./audit
import ./calendar { Day, Period, WorkDate }
import ./closing { ClosedWeeks }
import ./doubts { DoubtfulRow }
import ./payroll { Check }
import ./payslip { PricingError }
import ./policy { Policy }
import ./records { Person, Staff }
import ./report { Findings, Report }
import ./trend { Trend }

// Recomputes wages from rounded and actual punches. Exits with 1 if anything needs attention.
data Options {
  rules: cli.File,     // the employer's overtime and rounding rules, in JSON
  rates: cli.File,     // CSV with the columns employee, job, rate, from
  punches: cli.File,   // CSV with the columns employee, job, in, out
  bonuses: cli.File?,  // CSV with the columns employee, date, amount, kind
  payroll: cli.File?,  // CSV with the columns employee, period_end, gross
  since: WorkDate?,    // leave out the weeks that end before this first day of a pay period
}

Options is cli.Cli { since as "--since DATE" }

type Failure = bad_input(Text) | unfinished(Text)

fn read(file: cli.File) -> Text {
  io.read_text(file.path()) catch e { fail Failure.bad_input(e.unquoted()) }
}

fn invalid(file: cli.File, reason: Str) -> Failure { :bad_input("{file}: {reason}") }

fn read_policy(file: cli.File) -> Policy {
  text = read(file)
  Policy.read(text) catch e { fail invalid(file, e.message) }
}

fn read_people(options: Options, rules: Policy) -> List<Person> {
  (rates, punches) = (read(options.rates), read(options.punches))
  var staff = Staff.new()
  staff.read_rates(rates) catch e { fail invalid(options.rates, "{e}") }
  staff.read_punches(punches, rules.calendar) catch e { fail invalid(options.punches, "{e}") }
  if options.bonuses is some(file) {
    bonuses = read(file)
    staff.read_bonuses(bonuses) catch e { fail invalid(file, "{e}") }
  }

  if options.payroll is some(file) {
    payments = read(file)
    staff.read_payroll(payments, rules.calendar) catch e { fail invalid(file, "{e}") }
  }

  staff.into_people()
}

fn unfinished(person: Person, error: PricingError) -> Failure {
  :unfinished("{person.name}: {error}")
}

fn examine(people: [Person], rules: Policy, take checked: Set<Period>, since: WorkDate?) -> Report {
  var everyone = List<Findings>(), listed = Set<Day>(), doubtful_bonuses = List<DoubtfulRow>()
  var checks = List<Check>(), closed = ClosedWeeks {}
  for person in people {
    all_weeks = audit.audit(person, rules, since) catch e { fail unfinished(person, e) }

    // These two need the closed weeks as well: the payroll check for the reach of their missing
    // punches, and the trend for its history.
    checks.append(payroll.check(person, all_weeks, checked, rules) catch e {
      fail unfinished(person, e)
    })

    if all_weeks.is_empty() { continue }
    trend = Trend.of(all_weeks, rules)

    open_weeks = closed.set_aside(all_weeks, since)
    listed.extend(open_weeks.map(week => week.start))
    doubtful_bonuses.append(doubts.in_bonuses(person, open_weeks, rules.calendar))
    everyone.push(Findings { name: person.name, weeks: open_weeks, trend })
  }

  doubtful_rates = people.flat_map(person => doubts.in_rates(person, listed, rules.calendar))
  Report { everyone, since, closed, doubtful_rates, doubtful_bonuses, checked, checks }
}

// Returns whether anything needs attention. Nothing is printed until everyone has been audited, so
// a failure can't leave a report that looks whole.
fn run(options: Options) -> Bool {
  rules = read_policy(options.rules)
  closing.check_starts_period(options.since, rules.calendar) catch e {
    fail Failure.bad_input(e.message)
  }

  people = read_people(options, rules)
  checked = payroll.checked_periods(people)
  closing.check_leaves_open(options.since, checked) catch e { fail Failure.bad_input(e.message) }

  found = examine(people, rules, checked, options.since)
  io.write_stdout(found.render(rules)) catch e {
    fail Failure.unfinished("the report is incomplete: {e}")
  }

  found.needs_attention()
}

fn report_error(exit_code: u8, message: Str) -> u8 {
  io.report(exit_code, "overtime-audit: {system.unquoted_line(message)}")
}

fn main() -> u8 {
  options = cli.read<Options>("overtime-audit", reject_repeats: true) catch e {
    return cli.report(e)
  }

  needs_attention = run(options) catch failure {
    return match failure {
      :bad_input(message) => report_error(2, message)
      :unfinished(message) => report_error(3, message)
    }
  }

  if needs_attention { 1 } else { 0 }
}
