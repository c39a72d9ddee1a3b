// Reads the rates, punches, bonuses and payroll from CSV, and gathers them by person.
import csv
import ./calendar { Calendar, Day, Period, WorkDate }
import ./names { match_key }
import ./payslip { Bonus, BonusKind }
import ./pricing { Money, Rate }
import ./times { Reading }

// With these limits, thousands of years of pay still fit in a Money.
type HourlyRate = Rate where 0 < it <= 1_000_000, "must be above 0 and at most 1,000,000"
type BonusAmount = Money where 0 <= it <= 100_000_000, "must be from 0 to 100,000,000"

type Gross = Money
  where -100_000_000 <= it <= 100_000_000, "must be from -100,000,000 to 100,000,000"

// A rate with no `since` applies from the beginning.
pub type JobRate {
  pub line: Size,
  pub readonly job: Text,
  job_key: Text,  // This is slow to work out, and each punch is compared with it.
  pub rate: Rate,
  pub since: Day?,
}
  claim @job_key == match_key(@job)

pub type Punches = both(Reading, Reading) | only_in(Reading) | only_out(Reading)

// One row of the punches file.
pub data Entry { line: Size, job: Text, punches: Punches }

pub data DatedBonus { line: Size, day: Day, bonus: Bonus }

// One row of the payroll file.
pub data Payment { period: Period, gross: Money }

pub data Person {
  name: Text,
  rates: List<JobRate> = [],
  entries: List<Entry> = [],
  bonuses: List<DatedBonus> = [],
  payments: List<Payment> = [],
}

// Names and jobs are matched by how they read, so that "ann lee" and "Ann  Lee" share one week.
pub type Staff { by_key: Map<Text, Person> = Map() }

pub data InvalidRow { line: Size, message: Text }

InvalidRow is Shown {
  fn text(self) -> Text { "line {@line}: {@message}" }
}

data RateRow { employee: Text, job: Text = "", rate: HourlyRate, since: WorkDate? }
data PunchRow { employee: Text, job: Text = "", clock_in: Text?, clock_out: Text? }
data BonusRow { employee: Text, date: WorkDate, amount: BonusAmount, kind: BonusKind }
data PayrollRow { employee: Text, period_end: WorkDate, gross: Gross }

RateRow is csv.Csv { since as "from" }
PunchRow is csv.Csv { clock_in as "in", clock_out as "out" }
BonusRow is csv.Csv
PayrollRow is csv.Csv

pub fn Staff.new() -> Staff { Staff {} }

// Returns everyone, in order of name.
pub fn Staff.into_people(take self) -> List<Person> {
  var people = List<Person>()
  for key in @by_key.keys().sorted() {
    people.push(@by_key.swap_remove(key) else panic("the key came from this map"))
  }

  people
}

pub fn Staff.read_rates(edit self, text: Str) {
  var seen = Set<(Text, Text, Day?)>()
  each_row<RateRow>(text, ["job", "from"], (row, line) => {
    since: Day? = if row.since is some(date) { date.day_number() } else { none }
    (key, job_key) = (key_of(row.employee, line), match_key(row.job))
    if not seen.add((key, job_key, since)) {
      fail InvalidRow { line, message: "this person already has a rate for this job and date" }
    }

    edit person = @by_key.get_or_insert(key, Person { name: row.employee })
    person.rates.push(JobRate { line, job: row.job, job_key, rate: row.rate, since })
  })
}

pub fn Staff.read_punches(edit self, text: Str, workdays: Calendar) {
  each_row<PunchRow>(text, ["job"], (row, line) => {
    punches: Punches = match (row.clock_in, row.clock_out) {
      (some(start), some(end)) =>
        :both(reading(start, workdays, line), reading(end, workdays, line))
      (some(start), none) => :only_in(reading(start, workdays, line))
      (none, some(end)) => :only_out(reading(end, workdays, line))
      (none, none) => fail InvalidRow { line, message: "in and out are both empty" }
    }

    edit person = @by_key.get_or_insert(key_of(row.employee, line), Person { name: row.employee })
    person.entries.push(Entry { line, job: row.job, punches })
  })
}

// A bonus for a stranger is refused, since a misspelled name would lower someone's blended rate.
pub fn Staff.read_bonuses(edit self, text: Str) {
  each_row<BonusRow>(text, [], (row, line) => {
    edit person = @by_key.get(key_of(row.employee, line))
      else fail InvalidRow { line, message: "{row.employee} has no rates and no punches" }
    bonus = Bonus { kind: row.kind, amount: row.amount }
    person.bonuses.push(DatedBonus { line, day: row.date.day_number(), bonus })
  })
}

// Read this file last, so that it can't respell a name or let a stranger's bonus in.
pub fn Staff.read_payroll(edit self, text: Str, workdays: Calendar) {
  var has_rows = false
  each_row<PayrollRow>(text, [], (row, line) => {
    period = workdays.period_ending(row.period_end) else fail InvalidRow {
      line,
      message: "period_end {row.period_end} isn't the last day of a pay period",
    }

    edit person = @by_key.get_or_insert(key_of(row.employee, line), Person { name: row.employee })
    person.payments.push(Payment { period, gross: row.gross })
    has_rows = true
  })

  if not has_rows {
    fail InvalidRow { line: 1, message: "there are no rows below the header" }
  }
}

spec fn has_begun(rate: JobRate, job: Str, day: Day) -> Bool {
  match_key(rate.job) == match_key(job) and (rate.since else day) <= day
}

// Returns the index of the rate that's in force for a job on a workday.
pub fn Person.rate_on(self, job: Str, day: Day) -> Size? {
  // Of the job's rates that have begun, it's the one that began last.
  claim match result {
    none => every rate in @rates { not has_begun(rate, job, day) }
    some(at) => at < @rates.size and has_begun(@rates[at], job, day) and every rate in @rates {
      if has_begun(rate, job, day) and rate.since is some(since) {
        since <= (@rates[at].since else Int.min_value())
      }
    }
  }

  job_key = match_key(job)
  var found: Size? = none
  for at, each in @rates {
    if each.start() > day or each.job_key != job_key { continue }
    if found is some(best) and @rates[best].start() > each.start() { continue }
    found = at
  }

  found
}

// Returns the rates whose job is in no row of punches, even a faulty one.
pub fn Person.unused_rates(self) -> List<JobRate> {
  spellings = Set.of(@entries.map(entry => entry.job))
  punched = Set.of(spellings.map(job => match_key(job)))
  @rates.filter(rate => not punched.has(rate.job_key))
}

fn JobRate.start(self) -> Day { @since else Int.min_value() }

fn key_of(name: Str, line: Size) -> Text {
  key = match_key(name)
  if key.is_empty() { fail InvalidRow { line, message: "employee is empty" } }
  key
}

fn reading(text: Str, workdays: Calendar, line: Size) -> Reading {
  Reading.parse(text, workdays) catch problem {
    fail InvalidRow { line, message: "\"{text}\" {problem.message}" }
  }
}

// Passes each row that isn't blank to `handle`, with its line number.
fn each_row<Row: csv.Csv + Owned>(
  text: Str,
  optional_columns: [Str],
  handle: fn(Row, Size) fails InvalidRow,
) {
  var reader = csv.named_reader(text, ',')
  reader.rename_columns(name => name.trim().lower_ascii())
  for column in csv.column_names<Row>() {
    if not reader.names.has(column) and not optional_columns.has(column) {
      fail InvalidRow { line: 1, message: "there's no column named {column}" }
    }
  }

  options = csv.RecordOptions { allow_missing: optional_columns, trim_cells: true }
  while reader.next() {
    if reader.row.all(cell => cell.is_blank()) { continue }
    handle(reader.decode<Row>(options), reader.line)
  }
}
