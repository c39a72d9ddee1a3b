// Inputs that several modules' tests share.
import ./policy { Policy }
import ./records { Person, Staff }

// The rules file. `overtime` and `rounding` are the JSON between their braces. A setting that's
// none is left out, so that it takes the program's default.
pub data Rules {
  time_zone: Text = "America/Chicago",
  week_start: Text = "2027-01-03",  // a Sunday
  pay_period: Text = "weekly",
  overtime: Text = "",
  rounding: Text = `"minutes": 15`,
  day_start: Text? = none,
  longest_shift_hours: Int? = none,
  persistent_periods: Int? = none,
  payroll_tolerance: Text? = none,
}

pub fn Rules.file(self) -> Text {
  var settings: List<Text> = [
    "\"time_zone\": \"{@time_zone}\"",
    "\"week_start\": \"{@week_start}\"",
    "\"pay_period\": \"{@pay_period}\"",
    "\"overtime\": \{{@overtime}}",
    "\"rounding\": \{{@rounding}}",
  ]

  if @day_start is some(start) { settings.push("\"day_start\": \"{start}\"") }
  if @longest_shift_hours is some(hours) { settings.push("\"longest_shift_hours\": {hours}") }
  if @persistent_periods is some(count) { settings.push("\"persistent_periods\": {count}") }
  if @payroll_tolerance is some(amount) { settings.push("\"payroll_tolerance\": {amount}") }
  "\{{settings.join(", ")}}"
}

pub fn Rules.policy(self) -> Policy { Policy.read(@file()) }

// Ann cooks at 20, or 22 from the 20th, and hosts at 15. Each of her rows is "job,in,out", with
// times in January 2027 as in "04 08:00". The first is on line 2.
pub fn ann(rows: [Str], bonuses: Str = "") -> Person {
  var punches = "employee,job,in,out\n"
  for row in rows {
    cells = row.split(',').map(cell => if cell.has(':') { "2027-01-{cell}" } else { "{cell}" })
    punches.add("Ann,{cells.join(",")}\n")
  }

  var staff = Staff.new()
  staff.read_rates("employee,job,rate,from\nAnn,cook,20,\nAnn,cook,22,2027-01-20\nAnn,host,15,")
  staff.read_punches(punches, Rules {}.policy().calendar)
  staff.read_bonuses("employee,date,amount,kind\n{bonuses}")
  staff.into_people()[0]
}
