// Sets aside the weeks of pay periods that are closed. It comes after the audit, which has seen all
// the rows, so closing changes nobody's wages or holds in the later periods.
import time { Date }
import ./audit { Week, show_open_holds, shows_hold }
import ./calendar { Calendar, Day, ends_before }

// Counts everyone's weeks that end before `since`.
pub data Closed { since: Date, priced: Int = 0, held: Int = 0 }

spec fn is_open(week: Week, since: Date) -> Bool { week.start + 7 > since.day_number() }

// Counts one person's closed weeks, and leaves them the open ones.
pub fn Closed.take_from(edit self, edit weeks: List<Week>) {
  proved require show_open_holds(weeks, @since)

  // **The open weeks are kept as they were,** in order, and no others.
  claim @since == old @since
  claim weeks == (old weeks).filter(week => is_open(week, @since))

  // **No week goes unmentioned.** A priced or a held one is either kept or counted as such.
  claim @priced + weeks.count(week => week.outcome is :priced(_))
    == old @priced + (old weeks).count(week => week.outcome is :priced(_))
  claim @held + weeks.count(week => week.outcome is :held(_))
    == old @held + (old weeks).count(week => week.outcome is :held(_))

  // **No missing punch is hidden.** If an open week is held, even one that isn't listed, a week
  // that's kept still tells of it.
  claim every start: Day {
    if start + 7 > @since.day_number() and (old weeks).any(week => shows_hold(week, start)) {
      weeks.any(week => shows_hold(week, start))
    }
  }

  // **No later period loses a week,** even one that began before the date, and no earlier one keeps
  // any.
  claim every workdays: Calendar {
    every week in old weeks {
      if workdays.starts_week(week.start) and workdays.period_of(week.start) returns period {
        (if period.first.day_number() >= @since.day_number() { weeks.has(week) })
          and (if period.last.day_number() < @since.day_number() { not weeks.has(week) })
      }
    }
  }

  since = @since
  @priced += weeks.count(week => ends_before(week.start, since) and week.outcome is :priced(_))
  @held += weeks.count(week => ends_before(week.start, since) and week.outcome is :held(_))
  weeks.retain(week => not ends_before(week.start, since))
}
