// Inputs that several modules' tests share.
import ./policy { Policy }
import ./records { Person, Staff }

// Weeks start on Sundays, one of which is 2027-01-03.
pub fn rules_text(overtime: Str = "", rounding: Str = `"minutes": 15`) -> Text {
  `{"time_zone": "America/Chicago", "week_start": "2027-01-03", "pay_period": "weekly", `
    + "\"overtime\": \{{overtime}}, \"rounding\": \{{rounding}}}"
}

pub fn policy(overtime: Str = "", rounding: Str = `"minutes": 15`) -> Policy {
  Policy.read(rules_text(overtime, rounding))
}

// The usual rules, with one more setting such as `"longest_shift_hours": 10`.
pub fn rules_with(setting: Str) -> Text {
  rules_text().replace(`"overtime"`, "{setting}, \"overtime\"")
}

pub fn policy_with(setting: Str) -> Policy { Policy.read(rules_with(setting)) }

// Ann cooks at 20, or 22 from the 20th, and hosts at 15. Each of her rows is "job,in,out", with
// times in January 2027 as in "04 08:00". The first is on line 2.
pub fn ann(rows: [Str], bonuses: Str = "") -> Person {
  var punches = "employee,job,in,out\n"
  for row in rows {
    cells = row.split(',').map(cell => if cell.has(':') { "2027-01-{cell}" } else { "{cell}" })
    punches.add("Ann,{cells.join(",")}\n")
  }

  var staff = Staff.new()
  staff.read_rates("employee,job,rate,from\nAnn,cook,20,\nAnn,cook,22,2027-01-20\nAnn,host,15,")
  staff.read_punches(punches, policy().calendar)
  staff.read_bonuses("employee,date,amount,kind\n{bonuses}")
  staff.into_people()[0]
}
