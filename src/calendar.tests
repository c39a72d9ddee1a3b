import ./samples { Rules }

fn calendar_in(
  time_zone: Str,
  day_start: Str = "00:00",
  frequency: Frequency = :weekly,
) -> Calendar {
  Rules { time_zone, day_start, pay_period: frequency.name }.policy().calendar
}

fn day(text: Str) -> Day { (Date.parse(text) else panic("that's a date")).day_number() }

fn minute(text: Str) -> Minute { minute_of(time.parse(text) else panic("that's a timestamp")) }

fn Calendar.pieces(self, start: Str, end: Str) -> Text {
  pieces = @split(Span { start: minute(start), end: minute(end) })
  pieces.map(piece => "{date_of(piece.day)} {piece.minutes}").join(", ")
}

fn period(frequency: Frequency, week: Str) -> Text {
  found = calendar_in("UTC", frequency: frequency).period_of(day(week))
  "{found.first} {found.last}"
}

test "a night shift is cut where the workday starts" {
  (start, end) = ("2027-01-04T22:00:00-06:00", "2027-01-05T07:00:00-06:00")
  expect calendar_in("America/Chicago").pieces(start, end) == "2027-01-04 120, 2027-01-05 420"
  expect calendar_in("America/Chicago", "06:00").pieces(start, end)
    == "2027-01-04 480, 2027-01-05 60"
  expect calendar_in("America/Chicago").pieces(start, start) == ""
}

test "a day on which the clocks change has 23 or 25 hours" {
  chicago = calendar_in("America/Chicago")
  expect chicago.pieces("2027-03-14T00:00:00-06:00", "2027-03-15T00:00:00-05:00")
    == "2027-03-14 1380"
  expect chicago.pieces("2027-11-07T00:00:00-05:00", "2027-11-08T00:00:00-06:00")
    == "2027-11-07 1500"
}

test "a workday may start at a time that's skipped or repeated" {
  expect calendar_in("America/Chicago", "02:30")
      .pieces("2027-03-14T01:00:00-06:00", "2027-03-14T04:00:00-05:00")
    == "2027-03-13 90, 2027-03-14 30"
  expect calendar_in("America/Chicago", "01:30")
      .pieces("2027-11-07T01:00:00-05:00", "2027-11-07T02:00:00-06:00")
    == "2027-11-06 30, 2027-11-07 90"
}

test "the day that Samoa skipped has no minutes" {
  expect calendar_in("Pacific/Apia")
      .pieces("2011-12-29T23:00:00-10:00", "2011-12-31T01:00:00+14:00")
    == "2011-12-29 60, 2011-12-31 60"
}

test "weeks run both ways from the one that the rules name" {
  utc = calendar_in("UTC")
  expect utc.week_at(minute("2027-01-02T23:59:00Z")) == day("2026-12-27")
  expect utc.week_at(minute("2027-01-10T00:00:00Z")) == day("2027-01-10")
}

expect period(:weekly, "2027-01-10") == "2027-01-10 2027-01-16"
expect period(:biweekly, "2027-01-10") == "2027-01-03 2027-01-16"
expect period(:biweekly, "2026-12-27") == "2026-12-20 2027-01-02"
expect period(:semimonthly, "2027-05-09") == "2027-05-01 2027-05-15"
expect period(:semimonthly, "2027-01-10") == "2027-01-16 2027-01-31"
expect period(:monthly, "2027-01-31") == "2027-02-01 2027-02-28"

test "a period is found by its last day, and by no other" {
  frequency = each(Frequency.all)
  workdays = calendar_in("UTC", frequency: frequency)
  year = each(1973, 2027, 2028, 9998)
  for number in day("{year}-01-01")..=day("{year}-12-31") {
    (date, since_start) = (date_of(number), number - day("2027-01-03"))
    ends_month = date_of(number + 1).day == 1
    length: Int? = match frequency {
      :weekly if since_start.floor_mod(7) == 6 => 7
      :biweekly if since_start.floor_mod(14) == 13 => 14
      :semimonthly if date.day == 15 => 15
      :semimonthly if ends_month => date.day - 15
      :monthly if ends_month => date.day
      else => none
    }

    expect workdays.period_ending(date)
      == length.map(days => Period { first: date_of(number - days + 1), last: date })
  }
}

test "a period starts on its first day, and on no other" {
  frequency = each(Frequency.all)
  workdays = calendar_in("UTC", frequency: frequency)
  year = each(1973, 2027, 2028, 9998)
  for number in day("{year}-01-01")..=day("{year}-12-31") {
    (date, since_start) = (date_of(number), number - day("2027-01-03"))
    expect workdays.starts_period(date) == match frequency {
      :weekly => since_start % 7 == 0
      :biweekly => since_start % 14 == 0
      :semimonthly => date.day is 1 | 16
      :monthly => date.day == 1
    }
  }
}
