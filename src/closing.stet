// Sets aside the weeks of pay periods that are closed. It comes after the audit, which has seen all
// the rows, so closing changes nobody's wages or holds in the later periods.
import time { Date }
import ./audit { Week }

// Counts everyone's weeks that end before `since`.
pub data Closed { since: Date, priced: Int = 0, held: Int = 0 }

// Counts one person's closed weeks, and leaves them the open ones.
pub fn Closed.take_from(edit self, edit weeks: List<Week>) {
  since = @since
  @priced += weeks.count(week => ends_before(week, since) and week.outcome is :priced(_))
  @held += weeks.count(week => ends_before(week, since) and week.outcome is :held(_))
  weeks.retain(week => not ends_before(week, since))
}

fn ends_before(week: Week, date: Date) -> Bool { week.start + 6 < date.day_number() }
