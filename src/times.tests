import server/scenarios { CommandResult }
import ./samples { Files, Rules, utc }

test "a time can be written in several ways" {
  text =
    each("2027-01-04 8:53", "2027-01-04T08:53:59", "2027-01-04 14:53Z", "2027-01-04 08:53-06:00")
  expect Reading.parse(text, Rules {}.policy().calendar) == Reading { at: utc("2027-01-04T14:53") }
}

test "each way to write the hour goes with each ending" {
  start = each("2027-01-04 08", "2027-01-04T08", "2027-01-04 8", "2027-1-4 08", "2027-1-4  8")
  text = "{start}:53{each("", ":00", ":59", ":59.999")}{each("", "-06:00", " -06:00", "-0600")}"
  expect Reading.parse(text, Rules {}.policy().calendar) == Reading { at: utc("2027-01-04T14:53") }
}

fn try_reading(text: Str, workdays: Calendar) -> Reading? {
  Reading.parse(text, workdays) catch _ { return none }
}

// Each date comes with its zeros, and then without some.
const short_dates: [(Str, Str); 10] = [
  ("2027-01-04", "2027-01-04"),
  ("2027-01-04", "2027-1-04"),
  ("2027-01-04", "2027-01-4"),
  ("2027-01-04", "2027-1-4"),
  ("2027-01-31", "2027-1-31"),
  ("2027-11-07", "2027-11-7"),
  ("2027-02-29", "2027-2-29"),
  ("2027-W01-1", "2027-W01-1"),
  ("2027-004", "2027-004"),
  ("20270104", "20270104"),
]

test "in every form, a month, day or hour means the same with one digit as with two" {
  (date, short_date) = each(short_dates)
  workdays = Rules {}.policy().calendar
  for separator in [" ", "T", "t", "  ", "\t", "\u{a0}"] {
    for hour in [0, 1, 8, 10, 24, 25] {
      for minutes in ["", ":00", ":53", ":5", ":53:07", ":00:00.000"] {
        for offset in ["", "Z", "-06:00", " -0600", "-6", "+01:00[Europe/Paris]"] {
          padded = try_reading("{date}{separator}{hour.zero_pad(2)}{minutes}{offset}", workdays)
          expect try_reading("{short_date}{separator}{hour}{minutes}{offset}", workdays) == padded
          if minutes == ":5" or offset == "-6" { expect padded is none }
        }
      }
    }
  }
}

test "a local time that's cut short is refused, or is still the same minute" {
  workdays = Rules {}.policy().calendar
  for minute in 0..1440 {
    whole = "2027-01-04 {minute / 60}:{(minute % 60).zero_pad(2)}:30"
    for size in 0..whole.size {
      found = Reading.parse(whole[..size], workdays) catch _ { continue }
      expect found.at == utc("2027-01-04T06:00") + minute
    }
  }
}

test "a time that the clocks skip or repeat is unclear without its offset" {
  workdays = Rules {}.policy().calendar
  expect not Reading.parse(each("2027-03-14 02:30", "2027-11-07 01:30"), workdays).is_clear
  expect Reading.parse("2027-11-07 01:30-06:00", workdays)
    == Reading { at: utc("2027-11-07T07:30") }
}

test "a time needs a real date and a time of day" {
  text = each("2027-01-04", "2027-02-30 08:00", "8:00", "2027-01-04 05:00 PM")
  expect Files { punches: "Ann,cook,{text}," }.complaint().contains("isn't a time")
}

// The forms differ in what they take, so these are at the edges of each.
test "loose spacing goes with a year, month and day" {
  text = each("2027-1-4\t8:53", "2027-01-04\u{a0}08:53", "2027-01- 4 08:53", "2027-01-0408:53")
  expect Reading.parse(text, Rules {}.policy().calendar) == Reading { at: utc("2027-01-04T14:53") }
}

test "loose spacing doesn't go with a T, another kind of date or 24:00" {
  text = each("2027-01-04 T08:53", "2027-W01-1  08:53", "2027-004\t08:53", "2027-01-04  24:00")
  expect Reading.parse(text, Rules {}.policy().calendar) fails :unreadable
}

test "seconds of 60 count as the next minute" {
  text = "{each("2027-01-04 08", "2027-1-4T8", "2027-1-4  8")}:53:60"
  expect Reading.parse(text, Rules {}.policy().calendar) == Reading { at: utc("2027-01-04T14:54") }
}

test "a month, day or hour with one digit goes with a T, an offset or 24:00" with scenarios {
  rows = """
    Ann,cook,2027-1-4 16:00,2027-1-4 24:00
    Ann,cook,2027-1-6T08:00,2027-1-6T16:00
    Ann,cook,2027-01-07T8:00,2027-1-7T9:00-06:00
    Ann,cook,2027-1-8T20:00,2027-1-8T24:00
    """
  var files = Files { punches: rows }
  result = files.run()
  expect result.exit_code == 0
  expect result.stdout.contains("Gross pay is 420.00 from rounded punches, and 420.00 from")

  files.punches = "Ann,cook,2027-1-4T8:5,2027-1-4 16:00"
  expect files.run() == CommandResult {
    exit_code: 2,
    stderr: "overtime-audit: punches: line 2: \"2027-1-4T8:5\" isn't a time such as "
      + "2027-01-04 08:53\n",
  }
}

test "a time that has lost its last digit isn't priced" with scenarios {
  files = Files { punches: "Ann,cook,2027-01-04 09:00,2027-01-04 17:5" }
  expect files.run() == CommandResult {
    exit_code: 2,
    stderr: "overtime-audit: punches: line 2: \"2027-01-04 17:5\" isn't a time such as "
      + "2027-01-04 08:53\n",
  }
}

test "adding the offset that the report asks for releases the week" with scenarios {
  row = "Ann,cook,2027-11-07 0:30,2027-11-07 1:30"
  var files = Files { punches: row }
  expect files.run().stdout.contains("add its offset from UTC")

  files.punches = "{row}-06:00"
  expect files.run().stdout.contains("Gross pay is 40.00 from rounded punches")
}

test "a night when the clocks change has its real minutes, or is held if a time is unclear"
    with scenarios {
  files = Files {
    punches: """
      Ann,cook,2027-03-14 00:00,2027-03-14 08:00
      Ann,cook,2027-11-07 00:00,2027-11-07 08:00
      Bo,cook,2027-11-07 00:30,2027-11-07 01:30
      Cy,cook,2027-11-07 00:30,2027-11-07 01:30-06:00
      Dee,cook,2027-03-14 00:30,2027-03-14 02:30
      """,
  }

  expect files.run() == CommandResult {
    exit_code: 1,
    stdout: """
      4 people: 3 weeks priced, 2 held for review.
      Gross pay is 360.00 from rounded punches, and 360.00 from actual ones.
      No rounding losses persist across pay periods.

      HELD FOR REVIEW
        Bo, week of 2027-11-07
          line 4, 2027-11-07 00:30: the clocks skipped or repeated a time here, so add its offset from UTC
        Dee, week of 2027-03-14
          line 6, 2027-03-14 00:30: the clocks skipped or repeated a time here, so add its offset from UTC

      Ann, week of 2027-03-14
                       Rounded     Rate     Pay    Actual     Rate     Pay
        Regular, cook     7:00  20.0000  140.00      7:00  20.0000  140.00
        Gross             7:00           140.00      7:00           140.00
        Blended rate            20.0000                    20.0000
        Rounding made no difference.

      Ann, week of 2027-11-07
                       Rounded     Rate     Pay    Actual     Rate     Pay
        Regular, cook     9:00  20.0000  180.00      9:00  20.0000  180.00
        Gross             9:00           180.00      9:00           180.00
        Blended rate            20.0000                    20.0000
        Rounding made no difference.

      Ann, by pay period
                                  Rounded  Actual  Minutes lost  Pay lost
        2027-03-14 to 2027-03-20   140.00  140.00             0      0.00
        2027-11-07 to 2027-11-13   180.00  180.00             0      0.00
        Lost in 0 of 2 pay periods. Rounding made no difference.

      Bo, week of 2027-11-07
        HELD FOR REVIEW
        line 4, 2027-11-07 00:30: the clocks skipped or repeated a time here, so add its offset from UTC

      Bo, by pay period
                                  Rounded  Actual  Minutes lost  Pay lost
        2027-11-07 to 2027-11-13     0.00    0.00             0      0.00  without 1 held week
        No priced work to compare.

      Cy, week of 2027-11-07
                       Rounded     Rate    Pay    Actual     Rate    Pay
        Regular, cook     2:00  20.0000  40.00      2:00  20.0000  40.00
        Gross             2:00           40.00      2:00           40.00
        Blended rate            20.0000                   20.0000
        Rounding made no difference.

      Cy, by pay period
                                  Rounded  Actual  Minutes lost  Pay lost
        2027-11-07 to 2027-11-13    40.00   40.00             0      0.00
        Lost in 0 of 1 pay period. Rounding made no difference.

      Dee, week of 2027-03-14
        HELD FOR REVIEW
        line 6, 2027-03-14 00:30: the clocks skipped or repeated a time here, so add its offset from UTC

      Dee, by pay period
                                  Rounded  Actual  Minutes lost  Pay lost
        2027-03-14 to 2027-03-20     0.00    0.00             0      0.00  without 1 held week
        No priced work to compare.

      """,
  }
}

test "a spreadsheet's file may mix the forms of time" with scenarios {
  files = Files {
    punches_header: "\u{feff}Employee, Job ,In,Out,Note\r",
    punches: """
      Ann,cook,2027-W01-1T8:00,2027-004 9:00,"on time, again"\r
      Ann,cook,2027-1-5 8:00,2027-1-5  10:00,"on time, again"\r
      Ann,cook,2027-01-06T14:00Z,2027-1-6 11:00 -0600,"on time, again"\r
      Ann,cook,2027-1-7 7:53:59,2027-01-07t12:00:00.000,"on time, again"\r
      ,,,,\r

      """,
  }

  expect files.run() == CommandResult {
    stdout: """
      1 person: 1 week priced, 0 held for review.
      Gross pay is 200.00 from rounded punches, and 202.33 from actual ones.
      No rounding losses persist across pay periods.

      Ann, week of 2027-01-03
                       Rounded     Rate     Pay    Actual     Rate     Pay
        Regular, cook    10:00  20.0000  200.00     10:07  20.0000  202.33
        Gross            10:00           200.00     10:07           202.33
        Blended rate            20.0000                    20.0000
        Rounding took 2.33.

      Ann, by pay period
                                  Rounded  Actual  Minutes lost  Pay lost
        2027-01-03 to 2027-01-09   200.00  202.33             7      2.33
        Lost in 1 of 1 pay period. Rounding took 2.33.

      """,
  }
}
