// Sets up the tests' inputs. A test gives `Files` whatever differs from the usual, and then runs
// the command on them or reads the people in them.
import time
import server/scenarios { CommandResult, run_command }
import ./audit
import ./calendar { Minute }
import ./main
import ./policy { Policy }
import ./records { Person, Staff }

// The rules file. `overtime` and `rounding` are the JSON between their braces. A setting that's
// none is left out, so that it takes the program's default.
pub data Rules {
  time_zone: Text = "America/Chicago",
  week_start: Text = "2027-01-03",  // a Sunday
  pay_period: Text = "weekly",
  overtime: Text = "",
  rounding: Text = `"minutes": 15`,
  day_start: Text? = none,
  longest_shift_hours: Int? = none,
  persistent_periods: Int? = none,
  payroll_tolerance: Text? = none,
}

pub fn Rules.file(self) -> Text {
  var settings: List<Text> = [
    "\"time_zone\": \"{@time_zone}\"",
    "\"week_start\": \"{@week_start}\"",
    "\"pay_period\": \"{@pay_period}\"",
    "\"overtime\": \{{@overtime}}",
    "\"rounding\": \{{@rounding}}",
  ]

  if @day_start is some(start) { settings.push("\"day_start\": \"{start}\"") }
  if @longest_shift_hours is some(hours) { settings.push("\"longest_shift_hours\": {hours}") }
  if @persistent_periods is some(count) { settings.push("\"persistent_periods\": {count}") }
  if @payroll_tolerance is some(amount) { settings.push("\"payroll_tolerance\": {amount}") }
  "\{{settings.join(", ")}}"
}

pub fn Rules.policy(self) -> Policy { Policy.read(@file()) }

// Everyone cooks at 20, and Ann hosts at 15.
const usual_rates = """
  Ann,cook,20,
  Ann,host,15,
  Bo,cook,20,
  Cy,cook,20,
  Dee,cook,20,
  Ed,cook,20,
  Flo,cook,20,
  """

// Each CSV file is given as its rows, of which the first is on line 2.
pub data Files {
  rules: Rules = Rules {},
  rates: Text = usual_rates,
  punches: Text = "",
  bonuses: Text? = none,
  payroll: Text? = none,
  rates_header: Text = "employee,job,rate,from",
  punches_header: Text = "employee,job,in,out",
  bonuses_header: Text = "employee,date,amount,kind",
  payroll_header: Text = "employee,period_end,gross",
}

// Returns each file's text, by the name of its option.
fn Files.texts(self) -> List<(Str, Text)> {
  var texts: List<(Str, Text)> = [
    ("rules", @rules.file()),
    ("rates", "{@rates_header}\n{@rates}"),
    ("punches", "{@punches_header}\n{@punches}"),
  ]

  if @bonuses is some(rows) { texts.push(("bonuses", "{@bonuses_header}\n{rows}")) }
  if @payroll is some(rows) { texts.push(("payroll", "{@payroll_header}\n{rows}")) }
  texts
}

pub fn Files.arguments(self) -> Text { @texts().map(((name, _)) => "--{name} {name}").join(" ") }

// Runs `scene` on a simulated machine that has the real main and these files.
pub fn Files.on_machine(self, scene: fn()) {
  scenarios.run(main.main, autostart: false, () => {
    for (name, text) in @texts() { scenarios.write_file(name, text) }
    scene()
  })
}

// Runs the command on all of these files. The test needs `with scenarios`.
pub fn Files.run(self, options: Str = "") -> CommandResult {
  var result = CommandResult {}
  @on_machine(() => { result = run_command("{@arguments()} {options}") })
  result
}

// Reads the files in the same order as the command does.
pub fn Files.people(self) -> List<Person> {
  var staff = Staff.new()
  workdays = @rules.policy().calendar
  for (name, text) in @texts() {
    match name {
      "rates" => staff.read_rates(text)
      "punches" => staff.read_punches(text, workdays)
      "bonuses" => staff.read_bonuses(text)
      "payroll" => staff.read_payroll(text, workdays)
      else => {}
    }
  }

  staff.into_people()
}

// Says why the files can't be read.
pub fn Files.complaint(self) -> Text {
  _ = @people() catch e { return "{e}" }
  "accepted"
}

// Ann cooks at 20, or 22 from the 20th, and hosts at 15. Each of her rows is "job,in,out", with
// times in January 2027 as in "04 08:00". The first is on line 2.
pub fn ann(rows: [Str], bonuses: Str = "") -> Person {
  var punches = ""
  for row in rows {
    cells = row.split(',').map(cell => if cell.has(':') { "2027-01-{cell}" } else { "{cell}" })
    punches.add("Ann,{cells.join(",")}\n")
  }

  rates = "Ann,cook,20,\nAnn,cook,22,2027-01-20\nAnn,host,15,"
  Files { rates, punches, bonuses }.people()[0]
}

// `text` is as in "2027-01-04T14:53".
pub fn utc(text: Str) -> Minute {
  calendar.minute_of(time.parse("{text}:00Z") else panic("that's a time"))
}

// Describes each of Ann's weeks by its day of the month, and its rounded and actual pay.
pub fn ann_weeks(rows: [Str], overtime_rules: Str = "", bonuses: Str = "") -> Text {
  described = audit.audit(ann(rows, bonuses), Rules { overtime: overtime_rules }.policy())
    .map(week => {
      day = calendar.date_of(week.start).day
      match week.outcome {
        :held(_) => "{day}: held"
        :priced(pay) => "{day}: {pay.rounded.gross} {pay.actual.gross}"
      }
    })

  described.join(", ")
}
