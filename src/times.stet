// Reads the time of a punch, as clocks and spreadsheets write it.
import zone { ParsedTime }
import ./calendar { Calendar, Minute }

// `is_clear` is false for a time that the clocks skipped or showed twice, so `at` is only a guess.
// If they showed it twice, `at` is the first, and the second came `repeated_after` minutes later.
pub data Reading { at: Minute, is_clear: Bool = true, repeated_after: u16 = 0 }

pub fn Reading.latest(self) -> Minute { @at + @repeated_after }

pub table InvalidTime | message: Str {
  unreadable          | "isn't a time such as 2027-01-04 08:53"
  out_of_range        | "isn't in the years 1973 to 9998"
}

// Seconds are dropped, so a punch counts as the minute that the clock showed. Only :60 has already
// been taken as the next minute.
pub fn Reading.parse(text: Str, workdays: Calendar) -> Reading {
  parsed = parse_time(text) else fail InvalidTime.unreadable
  if not calendar.is_supported(parsed.local_time().date) { fail InvalidTime.out_of_range }

  match parsed.moment_in(workdays.zone) {
    :unique(moment) => Reading { at: calendar.minute_of(moment) }
    :skipped(_, moment) => Reading { at: calendar.minute_of(moment), is_clear: false }
    :ambiguous(first, second) => Reading {
      at: calendar.minute_of(first),
      is_clear: false,
      repeated_after: u16(calendar.minute_of(second) - calendar.minute_of(first)),
    }
  }
}

// A time is in one of three forms. In all of them, what follows the hour has to be ISO 8601, since
// minutes with one digit have lost the other.
fn parse_time(text: Str) -> ParsedTime? {
  // ISO 8601 would take a bare date as midnight.
  (date_and_hour, some(rest)) = text.cut(':') else return none

  parse_standard(text) else parse_unpadded(text) else parse_loosely_spaced(date_and_hour, rest)
}

// ISO 8601, with one space or a T before the hour: "2027-01-04 08:53", "2027-004T08:53:07Z" or
// "2027-W01-1 24:00".
fn parse_standard(text: Str) -> ParsedTime? { zone.parse_iso8601(text) }

const separators = ascii_set(" Tt")

// Any standard form, once a spreadsheet has dropped the zero before a month, a day or an hour:
// "2027-1-4 8:53", "2027-004T8:53:07Z" or "2027-1-4 24:00".
fn parse_unpadded(text: Str) -> ParsedTime? {
  at = try text.find_in(separators)
  (date, time) = (text[..at], text[at + 1..])

  // The last digit of a date such as 2027-W01-1 is a weekday.
  parts = date.split('-').map(part => if date.has('W') { "{part}" } else { part.pad_start(2, '0') })
  zero = if time.bytes.find_where(byte => not byte.is_digit()) == 1 { "0" } else { "" }
  parse_standard("{parts.join("-")}{Char(text[at])}{zero}{time}")
}

// A year, month and day with any other spacing before the day or the hour, such as a tab, two
// spaces or none: "2027-1-4  8:53", "2027-01- 4 08:53" or "2027-01-0408:53". The pattern reads
// numbers, so their zeros don't matter. It takes no T, no other kind of date and no 24:00, and so
// it can't replace `parse_unpadded`.
fn parse_loosely_spaced(date_and_hour: Str, rest: Str) -> ParsedTime? {
  start = (try zone.parse("%Y-%m-%d %H", date_and_hour)).local_time()
  parse_standard("{start.date} {start.time.hour.zero_pad(2)}:{rest}")
}
