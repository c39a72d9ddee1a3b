// The employer's workdays, workweeks and pay periods, in its own time zone.
import time { Date, TimeOfDay }
import zone { LocalTime, Zone }

// An instant, in minutes since 1970 in UTC.
pub type Minute = Int

// A workday, by the number of the date on which it starts. A week goes by its first workday.
pub type Day = Int

// Every zone has been a whole number of minutes from UTC since 1973, and a date's pay period has to
// end within the year 9999.
pub type WorkDate = Date where is_supported(it), "must be in the years 1973 to 9998"

pub fn is_supported(date: Date) -> Bool { 1973 <= date.year <= 9998 }

pub type Frequency = weekly | biweekly | semimonthly | monthly

// `week_start` is the first day of any one workweek. If pay is biweekly, it also opens a period.
pub data Calendar { zone: Zone, week_start: WorkDate, day_start: TimeOfDay, frequency: Frequency }

// The time from `start` up to, but not including, `end`.
pub data Span { start: Minute, end: Minute }

pub data Piece { day: Day, minutes: Size }

pub data Period { first: Date, last: Date }

pub fn minute_of(moment: Moment) -> Minute { moment.ms().floor_div(60_000) }

pub fn date_of(day: Day) -> Date { Date.from_day_number(day) }

pub fn Calendar.clock_at(self, minute: Minute) -> LocalTime {
  @zone.to_local(Moment.from_seconds(minute * 60))
}

// If the clocks show the starting time twice, the day starts at the first. If they skip it, the day
// starts when it would have without the change.
fn Calendar.start_of(self, day: Day) -> Minute {
  match @zone.to_moment(LocalTime { date: date_of(day), time: @day_start }) {
    :unique(moment) | :ambiguous(moment, _) | :skipped(_, moment) => minute_of(moment)
  }
}

pub fn Calendar.day_at(self, minute: Minute) -> Day {
  claim @start_of(result) <= minute < @start_of(result + 1)

  var day = date_number(minute)
  while @start_of(day + 1) <= minute { day += 1 }
  while @start_of(day) > minute { day -= 1 }
  day
}

fn date_number(minute: Minute) -> Day { time.date(Moment.from_seconds(minute * 60)).day_number() }

pub spec fn Calendar.starts_week(self, day: Int) -> Bool {
  (day - @week_start.day_number()) % 7 == 0
}

pub fn Calendar.week_of(self, day: Day) -> Day {
  claim @starts_week(result) and result <= day < result + 7

  day - (day - @week_start.day_number()).floor_mod(7)
}

pub fn Calendar.week_at(self, minute: Minute) -> Day { @week_of(@day_at(minute)) }

// A clock-out belongs to the week of the minute before it, since that's the last one worked.
pub fn Calendar.week_of_clock_out(self, minute: Minute) -> Day { @week_at(minute - 1) }

// Cuts a span wherever a new workday starts.
pub fn Calendar.split(self, span: Span) -> List<Piece> {
  require span.start <= span.end

  // No minute is lost or repeated, even on a night when the clocks change.
  claim result.sum(piece => piece.minutes) == span.end - span.start

  // No workday gets more of the span than falls within it, and none comes twice.
  claim every piece in result {
    0
      < piece.minutes
      <= min(span.end, @start_of(piece.day + 1)) - max(span.start, @start_of(piece.day))
  }

  claim every at in 1..result.size { result[at - 1].day < result[at].day }
  claim if span.start < span.end { result.first()?.day == @day_at(span.start) }

  var pieces = List<Piece>(), at = span.start, day = @day_at(span.start)
  while at < span.end {
    invariant span.start <= at <= span.end and (at == span.end or @start_of(day) <= at)

    // The pieces so far reach up to `at`, and are all of earlier days.
    invariant pieces.sum(piece => piece.minutes) == at - span.start
    invariant every piece in pieces { piece.day < day }
    invariant if pieces.is_empty() {
      at == span.start and day == @day_at(span.start)
    } else {
      pieces[0].day == @day_at(span.start)
    }

    until = min(@start_of(day + 1), span.end)
    if until > at {  // A zone that crosses the date line can skip a whole day.
      pieces.push(Piece { day, minutes: until - at })
      at = until
    }

    day += 1
  }

  pieces
}

// Claims call `split` through this, since a proof reads a call that may not return as none.
fn Calendar.pieces_of(self, span: Span) -> List<Piece>? { @split(span) }

pub spec fn Calendar.minutes_on(self, span: Span, day: Int) -> Int {
  claim result >= 0

  pieces = @pieces_of(span) else return 0
  pieces.sum(piece => if piece.day == day { piece.minutes } else { 0 })
}

pub spec fn Calendar.is_partly_in(self, span: Span, week: Day) -> Bool {
  pieces = @pieces_of(span) else return false
  @starts_week(week) and pieces.any(piece => week <= piece.day < week + 7)
}

// Returns the week of each workday in which the span has a minute.
pub fn Calendar.weeks_in(self, span: Span) -> List<Day> {
  require span.start <= span.end

  claim every week: Day { result.has(week) == @is_partly_in(span, week) }

  @split(span).map(piece => @week_of(piece.day))
}

// Overtime isn't known until a week is over, so a week belongs to the period in which it ends.
pub fn Calendar.period_of(self, week: Day) -> Period {
  claim if @starts_week(week) {
    result.first.day_number() <= week + 6 <= result.last.day_number()
  }

  last = date_of(week + 6)
  month = last.year_month()
  match @frequency {
    :weekly => Period { first: date_of(week), last }
    :biweekly => {
      first = week - (week - @week_start.day_number()).floor_mod(14)
      Period { first: date_of(first), last: date_of(first + 13) }
    }
    :semimonthly if last.day <= 15 => Period { first: month.first_day(), last: last.with_day(15) }
    :semimonthly => Period { first: last.with_day(16), last: month.last_day() }
    :monthly => Period { first: month.first_day(), last: month.last_day() }
  }
}

// Returns the pay period whose last day this is, if there is one.
pub fn Calendar.period_ending(self, date: WorkDate) -> Period? {
  // Some week ends in every period, so a period has the last week that's over when it ends.
  period = @period_of(@week_of(date.day_number() - 6))
  if period.last == date { period } else { none }
}

pub fn Calendar.starts_period(self, date: WorkDate) -> Bool {
  // No period is shorter than a week, so the week with its first day ends in it.
  @period_of(@week_of(date.day_number())).first == date
}
