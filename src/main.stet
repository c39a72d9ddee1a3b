// overtime-audit --rules FILE --rates FILE --punches FILE [--bonuses FILE] [--payroll FILE]
//   [--since DATE]
//
// Reads the files, audits each person, and prints the report.
import cli
import io
import system
import ./audit
import ./calendar { Day, WorkDate }
import ./closing { Closed }
import ./doubts { DoubtfulRow }
import ./payroll { Check }
import ./payslip { PricingError }
import ./policy { Policy }
import ./records { Person, Staff }
import ./report { Findings, Report }
import ./trend { Trend }

// Recomputes wages from rounded and actual punches. Exits with 1 if anything needs attention.
data Options {
  rules: cli.File,     // the employer's overtime and rounding rules, in JSON
  rates: cli.File,     // CSV with the columns employee, job, rate, from
  punches: cli.File,   // CSV with the columns employee, job, in, out
  bonuses: cli.File?,  // CSV with the columns employee, date, amount, kind
  payroll: cli.File?,  // CSV with the columns employee, period_end, gross
  since: WorkDate?,    // leave out the weeks that end before this first day of a pay period
}

Options is cli.Cli { since as "--since DATE" }

type Failure = bad_input(Text) | unfinished(Text)

fn read(file: cli.File) -> Text {
  io.read_text(file.path()) catch e { fail Failure.bad_input(e.unquoted()) }
}

fn invalid(file: cli.File, reason: Str) -> Failure { :bad_input("{file}: {reason}") }

fn read_policy(file: cli.File) -> Policy {
  text = read(file)
  Policy.read(text) catch e { fail invalid(file, e.message) }
}

fn read_people(options: Options, rules: Policy) -> List<Person> {
  (rates, punches) = (read(options.rates), read(options.punches))
  var staff = Staff.new()
  staff.read_rates(rates) catch e { fail invalid(options.rates, "{e}") }
  staff.read_punches(punches, rules.calendar) catch e { fail invalid(options.punches, "{e}") }
  if options.bonuses is some(file) {
    bonuses = read(file)
    staff.read_bonuses(bonuses) catch e { fail invalid(file, "{e}") }
  }

  if options.payroll is some(file) {
    payments = read(file)
    staff.read_payroll(payments, rules.calendar) catch e { fail invalid(file, "{e}") }
  }

  staff.into_people()
}

fn unfinished(person: Person, error: PricingError) -> Failure {
  :unfinished("{person.name}: {error}")
}

fn examine(people: [Person], rules: Policy, since: WorkDate?) -> Report {
  var everyone = List<Findings>(), listed = Set<Day>(), doubtful_bonuses = List<DoubtfulRow>()
  var checks = List<Check>(), closed = since.map(date => Closed { since: date })
  checked = payroll.checked_periods(people)
  if since is some(date) and checked.keys().first_where(each => each.last < date) is some(period) {
    fail Failure.bad_input(
      "--since {date} closes {period.first} to {period.last}, which the payroll file names"
    )
  }

  for person in people {
    var weeks = audit.audit(person, rules, since) catch e { fail unfinished(person, e) }
    checks.append(payroll.check(person, weeks, checked, rules) catch e {
      fail unfinished(person, e)
    })

    if weeks.is_empty() { continue }

    // A trend needs its history. All that follows it goes by the open weeks.
    trend = Trend.of(weeks, rules)
    if edit closed is some(earlier) { earlier.take_from(edit weeks) }
    listed.extend(weeks.map(week => week.start))
    doubtful_bonuses.append(doubts.in_bonuses(person, weeks, rules.calendar))
    everyone.push(Findings { name: person.name, weeks, trend })
  }

  doubtful_rates = people.flat_map(person => doubts.in_rates(person, listed, rules.calendar))
  Report { everyone, closed, doubtful_rates, doubtful_bonuses, checked, checks }
}

// Returns whether anything needs attention. Nothing is printed until everyone has been audited, so
// a failure can't leave a report that looks whole.
fn run(options: Options) -> Bool {
  rules = read_policy(options.rules)
  if options.since is some(date) and not rules.calendar.starts_period(date) {
    fail Failure.bad_input("--since {date} isn't the first day of a pay period")
  }

  found = examine(read_people(options, rules), rules, options.since)
  io.write_stdout(found.render(rules)) catch e {
    fail Failure.unfinished("the report is incomplete: {e}")
  }

  found.needs_attention()
}

fn report_error(exit_code: u8, message: Str) -> u8 {
  io.report(exit_code, "overtime-audit: {system.unquoted_line(message)}")
}

fn main() -> u8 {
  options = cli.read<Options>("overtime-audit", reject_repeats: true) catch e {
    return cli.report(e)
  }

  needs_attention = run(options) catch failure {
    return match failure {
      :bad_input(message) => report_error(2, message)
      :unfinished(message) => report_error(3, message)
    }
  }

  if needs_attention { 1 } else { 0 }
}
