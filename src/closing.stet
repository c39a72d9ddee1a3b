// The rules of --since, which closes the pay periods before a date. Once the date has passed
// its two checks, it matters at two points:
// - Before a person's weeks are priced, the audit asks `reached_from_closed` for more to list.
// - Afterward, `ClosedWeeks.set_aside` takes the closed ones out.
// The audit still sees all the rows, so closing changes nobody's wages or holds in later periods.
part proofs/closing

import time { Date }
import ./audit { Week, list_all_problems, shows_hold }
import ./calendar { Calendar, Day, Period, WorkDate }
import ./review { Problem }

pub data InvalidSince { message: Text }

// A period is closed whole or not at all.
pub fn check_starts_period(since: WorkDate?, workdays: Calendar) {
  date = since else return
  if not workdays.starts_period(date) {
    fail InvalidSince { message: "--since {date} isn't the first day of a pay period" }
  }
}

// `checked` has the periods that the payroll file names.
pub fn check_leaves_open(since: Date?, checked: Set<Period>) {
  date = since else return
  period = checked.keys().first_where(each => each.last < date) else return
  fail InvalidSince {
    message: "--since {date} closes {period.first} to {period.last}, which the payroll file names",
  }
}

// Whether the week's last workday is before the date.
fn ends_before(week: Day, date: Date) -> Bool { week + 6 < date.day_number() }

// The claims go by this, and the code by `ends_before`. With no date, every week is open.
spec fn is_open(week: Day, since: Date?) -> Bool {
  date = since else return true
  week + 7 > date.day_number()
}

// It takes no closed week to tell that an open one is held.
pub spec fn show_open_holds(weeks: [Week], since: Date?) -> Bool {
  every start: Day {
    if is_open(start, since) and weeks.any(week => shows_hold(week, start)) {
      weeks.any(week => is_open(week.start, since) and shows_hold(week, start))
    }
  }
}

spec fn has_reach_of_closed(starts: [Day], problems: [Problem], since: Date?) -> Bool {
  every problem in problems {
    if problem.held.any(week => not is_open(week, since)) {
      every start in problem.reachable { not is_open(start, since) or starts.has(start) }
    }
  }
}

// Returns the open weeks that are reached by rows with a punch in a closed week. The report leaves
// that week out, so these may be the only place to show the row.
pub fn reached_from_closed(problems: [Problem], since: Date?) -> List<Day> {
  claim has_reach_of_closed(result, problems, since)
  claim every start in result { problems.any(problem => problem.reachable.has(start)) }

  date = since else return []
  problems
    .filter(problem => problem.held.any(week => ends_before(week, date)))
    .flat_map(problem => problem.reachable)
    .filter(week => not ends_before(week, date))
}

// Counts everyone's closed weeks.
pub data ClosedWeeks { priced: Int = 0, held: Int = 0 }

// Counts one person's closed weeks, and returns their open ones.
pub fn ClosedWeeks.set_aside(edit self, take weeks: List<Week>, since: Date?) -> List<Week> {
  proved require show_open_holds(weeks, since)

  // **The open weeks are kept as they were,** in order, and no others.
  claim result == (old weeks).filter(week => is_open(week.start, since))

  // **No week goes unmentioned.** A priced or a held one is either kept or counted as such.
  claim @priced + result.count(week => week.outcome is :priced(_))
    == old @priced + (old weeks).count(week => week.outcome is :priced(_))
  claim @held + result.count(week => week.outcome is :held(_))
    == old @held + (old weeks).count(week => week.outcome is :held(_))

  // **No missing punch is hidden.** If an open week is held, even one that isn't listed, a week
  // that's kept still tells of it.
  claim every start: Day {
    if is_open(start, since) and (old weeks).any(week => shows_hold(week, start)) {
      result.any(week => shows_hold(week, start))
    }
  }

  // **No later period loses a week,** even one that began before the date, and no earlier one keeps
  // any. This goes by the periods' dates, so it would catch a slip in `is_open`.
  claim if since is some(date) {
    every workdays: Calendar {
      every week in old weeks {
        if workdays.starts_week(week.start) and workdays.period_of(week.start) returns period {
          (if period.first.day_number() >= date.day_number() { result.has(week) })
            and (if period.last.day_number() < date.day_number() { not result.has(week) })
        }
      }
    }
  }

  date = since else return weeks
  @priced += weeks.count(week => ends_before(week.start, date) and week.outcome is :priced(_))
  @held += weeks.count(week => ends_before(week.start, date) and week.outcome is :held(_))
  weeks.retain(week => not ends_before(week.start, date))
  weeks
}
