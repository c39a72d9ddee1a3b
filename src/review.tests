import server/scenarios { CommandResult }
import ./samples { Files, Rules, ann, ann_weeks }

fn faults(rows: [Str], rules: Policy = Rules {}.policy()) -> List<(Size, Fault)> {
  review(ann(rows), rules).problems.map(problem => (problem.line, problem.fault))
}

// Returns the days of the month on which a row's held and reachable weeks start.
fn problem_weeks(row: Str) -> Text {
  problem = review(ann([row]), Rules {}.policy()).problems[0]
  days = [problem.held, problem.reachable].map(
    each => Set.of(each).map(week => calendar.date_of(week).day)
  )
  "{days[0]} {days[1]}"
}

expect faults(["cook,04 08:00,"]) == [(2, :no_clock_out)]
expect faults(["cook,,04 08:00"]) == [(2, :no_clock_in)]
expect faults(["cook,04 22:00,04 06:00"]) == [(2, :out_not_after_in)]
expect faults(["cook,04 08:00,04 08:00"]) == [(2, :out_not_after_in)]
expect faults(["cook,04 06:00,05 00:00"]) == []
expect faults(["cook,04 06:00,05 00:01"]) == [(2, :too_long)]
expect faults(["chef,04 08:00,04 09:00"]) == [(2, :no_rate("chef"))]

expect fault_in_punches(:both(Reading { at: 0 }, Reading { at: 60, is_clear: false }), 600)
  == :unclear_time

expect pair_up(:both(Reading { at: 60 }, Reading { at: 0, is_clear: false }))
  == :unpaired(:unclear_time)

test "the employer says how long a shift may be" {
  strict = Rules { longest_shift_hours: 10 }.policy()
  expect faults(["cook,04 06:00,04 16:00"], strict) == []
  expect faults(["cook,04 06:00,04 16:01"], strict) == [(2, :too_long)]

  on_call = Rules { longest_shift_hours: 24 }.policy()
  expect faults(["cook,04 06:00,05 06:00"], on_call) == []
  expect faults(["cook,04 06:00,05 06:01"], on_call) == [(2, :too_long)]
}

test "shifts may touch, but not overlap" {
  expect faults(["host,04 12:00,04 16:00", "cook,04 08:00,04 12:00"]) == []
  expect faults(["host,04 12:00,04 16:00", "cook,04 08:00,04 12:01"])
    == [(3, :overlaps(2)), (2, :overlaps(3))]
}

test "a repeated row overlaps itself" {
  expect faults(["cook,04 08:00,04 12:00", "cook,04 08:00,04 12:00"]).size == 2
}

test "a long shift overlaps everything inside it" {
  expect faults(["cook,04 08:00,04 20:00", "host,04 09:00,04 10:00", "host,04 11:00,04 12:00"])
    == [(2, :overlaps(3)), (3, :overlaps(2)), (4, :overlaps(2))]
}

test "a shift overlaps a row that has a fault of its own" {
  expect faults(["cook,04 06:00,05 06:00", "host,04 09:00,04 10:00"])
    == [(2, :too_long), (3, :overlaps(2))]

  // This is how 01:30 is read on a night when the clocks show it twice.
  var person = ann(["cook,09 22:00,10 06:00", "host,10 01:30,10 08:00"])
  :both(start, end) = person.entries[1].punches else panic("it has both punches")
  person.entries[1].punches = :both(Reading { ..start, is_clear: false }, end)
  expect review(person, Rules {}.policy()).problems.map(problem => problem.fault)
    == [:overlaps(3), :unclear_time]
}

test "a problem holds the weeks that its punches are in" {
  expect problem_weeks("cook,06 08:00,") == "[3] [3]"
  expect problem_weeks("cook,09 22:00,") == "[3] [3, 10]"
  expect problem_weeks("cook,,10 00:00") == "[3] [3]"
  expect problem_weeks("cook,,10 06:00") == "[10] [3, 10]"
  expect problem_weeks("cook,06 08:00,20 17:00") == "[3, 17] [3, 17]"
  expect problem_weeks("chef,09 22:00,10 06:00") == "[3, 10] []"
}

test "a shift has the rate of the workday on which it began" {
  reviewed = review(ann(["cook,20 22:00,21 06:00", "cook,19 22:00,20 06:00"]), Rules {}.policy())
  expect reviewed.shifts.map(shift => reviewed.positions[shift.position_index].rate) == [20, 22]
}

test "a missing punch holds its own week, with its bonus, and no other" {
  rows = ["cook,04 08:00,04 09:00", "cook,06 08:00,", "cook,11 08:00,11 09:00"]
  expect ann_weeks(rows, bonuses: "Ann,2027-01-04,25,earned") == "3: held, 10: 20.00 20.00"
}

test "an overlap holds every week that its shifts are in" {
  expect ann_weeks(["cook,09 22:00,10 06:00", "host,09 20:00,09 22:01"]) == "3: held, 10: held"
}

test "a shift that overlaps an overlong row is held, in weeks that the row doesn't hold" {
  expect ann_weeks(["cook,09 22:00,10 06:00", "host,10 01:00,10 23:00"]) == "3: held, 10: held"
  expect ann_weeks(["cook,06 08:00,20 09:00", "host,12 08:00,12 17:00"])
    == "3: held, 10: held, 17: held"
}

test "a week that an unfinished shift may have reached is held, if it's listed anyway" {
  expect ann_weeks(["cook,09 22:00,", "cook,11 08:00,11 09:00"]) == "3: held, 10: held"
  expect ann_weeks(["cook,09 22:00,"], bonuses: "Ann,2027-01-15,25,earned") == "3: held, 10: held"
  expect ann_weeks(["cook,09 22:00,"]) == "3: held"
}

test "a row that's too long or backward reaches as far as lone punches would" {
  expect ann_weeks(["cook,08 08:00,08 09:00", "cook,10 06:00,10 05:00"]) == "3: held, 10: held"
  expect ann_weeks(
    ["cook,09 22:00,20 06:00", "cook,27 08:00,27 09:00"],
    bonuses: "Ann,2027-01-15,25,earned",
  ) == "3: held, 10: held, 17: held, 24: 22.00 22.00"
}

test "one person's missing punch holds nobody else's week" with scenarios {
  files = Files {
    rates: "Ann,cook,20,\nBo,cook,18,",
    punches: "Ann,cook,2027-01-04 08:00,\nBo,cook,2027-01-04 08:00,2027-01-04 09:00",
  }

  result = files.run()
  expect result.exit_code == 1
  expect result.stdout.starts_with("""
    2 people: 1 week priced, 1 held for review.
    Gross pay is 18.00 from rounded punches, and 18.00 from actual ones.
    No rounding losses persist across pay periods.

    HELD FOR REVIEW
      Ann, week of 2027-01-03
        line 2, 2027-01-04 08:00: no clock-out

    Ann, week of 2027-01-03
      HELD FOR REVIEW
      line 2, 2027-01-04 08:00: no clock-out

    Ann, by pay period
                                Rounded  Actual  Minutes lost  Pay lost
      2027-01-03 to 2027-01-09     0.00    0.00             0      0.00  without 1 held week
      No priced work to compare.

    Bo, week of 2027-01-03
    """)
}

test "a missing punch leaves no short figure in the next week" with scenarios {
  var rows = "Ann,cook,2027-01-09 22:00,\n"
  for day in 11..=15 {
    rows.add("Ann,cook,2027-01-{day} 08:00,2027-01-{day} 16:00\n")
  }

  // Bo's shift would have ended by midnight, and Cy has nothing in the next week.
  rows.add("Bo,cook,2027-01-09 06:00,\nBo,cook,2027-01-11 08:00,2027-01-11 16:00\n")
  rows.add("Cy,cook,2027-01-09 22:00,")
  result = Files { rates: "Ann,cook,20,\nBo,cook,18,", punches: rows }.run()
  expect result.exit_code == 1
  expect result.stdout.starts_with("""
    3 people: 1 week priced, 4 held for review.
    Gross pay is 144.00 from rounded punches, and 144.00 from actual ones.
    No rounding losses persist across pay periods.

    HELD FOR REVIEW
      Ann, week of 2027-01-03
        line 2, 2027-01-09 22:00: no clock-out
      Ann, week of 2027-01-10
        line 2, 2027-01-09 22:00: no clock-out
      Bo, week of 2027-01-03
        line 8, 2027-01-09 06:00: no clock-out
      Cy, week of 2027-01-03
        line 10, 2027-01-09 22:00: no clock-out

    """)
}

test "each week in a missing punch's reach lists its row, in order of time" with scenarios {
  rows = "Ann,cook,2027-01-04 08:00,2027-01-04 16:00\nAnn,cook,,2027-01-10 06:00\n"
    + "Bo,cook,2027-01-12 08:00,\nBo,cook,2027-01-09 06:01,"
  expect Files { punches: rows }.run().stdout.contains("""
    HELD FOR REVIEW
      Ann, week of 2027-01-03
        line 3, 2027-01-10 06:00: no clock-in
      Ann, week of 2027-01-10
        line 3, 2027-01-10 06:00: no clock-in
      Bo, week of 2027-01-03
        line 5, 2027-01-09 06:01: no clock-out
      Bo, week of 2027-01-10
        line 5, 2027-01-09 06:01: no clock-out
        line 4, 2027-01-12 08:00: no clock-out

    """)
}

test "a missing punch holds a week that its shift could have run right across" with scenarios {
  // The clocks go forward on the 14th, so that week is shorter than the longest shift.
  lone = each("2027-03-13 23:30,", ",2027-03-21 00:30")
  files = Files {
    rules: Rules { longest_shift_hours: 168 },
    punches: "Ann,cook,{lone}\nAnn,cook,2027-03-17 08:00,2027-03-17 09:00",
  }

  expect files.run().stdout.starts_with("1 person: 0 weeks priced, 2 held")
}

test "a lone punch that the clocks showed twice reaches as far as either time" with scenarios {
  // Weeks start on Monday, which is 23:30 after the first 01:30, and 22:30 after the second.
  files = Files {
    rules: Rules { week_start: "2027-01-04", longest_shift_hours: 23 },
    punches: "Ann,cook,2027-11-07 01:30,\nAnn,cook,2027-11-09 08:00,2027-11-09 09:00",
  }

  expect files.run().stdout.starts_with("1 person: 0 weeks priced, 2 held")
}

test "each fault gives its own reason, and a shift of just the longest length is priced"
    with scenarios {
  files = Files {
    rules: Rules { longest_shift_hours: 12 },
    rates: "Ann,cook,20,\nBo,cook,20,\nCy,cook,20,\nDee,cook,20,2027-01-06\nEd,cook,20,",
    punches: """
      Ann,cook,2027-01-05 08:00,2027-01-05 12:01
      Ann,cook,2027-01-05 12:00,2027-01-05 16:00
      Bo,cook,2027-01-05 16:00,2027-01-05 08:00
      Cy,cook,2027-01-05 08:00,2027-01-05 20:01
      Dee,cook,2027-01-05 08:00,2027-01-05 16:00
      Ed,cook,2027-01-05 08:00,2027-01-05 20:00
      """,
  }

  expect files.run() == CommandResult {
    exit_code: 1,
    stdout: """
      5 people: 1 week priced, 4 held for review.
      Gross pay is 240.00 from rounded punches, and 240.00 from actual ones.
      No rounding losses persist across pay periods.

      HELD FOR REVIEW
        Ann, week of 2027-01-03
          line 2, 2027-01-05 08:00: overlaps line 3
          line 3, 2027-01-05 12:00: overlaps line 2
        Bo, week of 2027-01-03
          line 4, 2027-01-05 16:00: the clock-out isn't after the clock-in
        Cy, week of 2027-01-03
          line 5, 2027-01-05 08:00: longer than longest_shift_hours, so a punch may be missing
        Dee, week of 2027-01-03
          line 6, 2027-01-05 08:00: no rate for cook on that day

      Ann, week of 2027-01-03
        HELD FOR REVIEW
        line 2, 2027-01-05 08:00: overlaps line 3
        line 3, 2027-01-05 12:00: overlaps line 2

      Ann, by pay period
                                  Rounded  Actual  Minutes lost  Pay lost
        2027-01-03 to 2027-01-09     0.00    0.00             0      0.00  without 1 held week
        No priced work to compare.

      Bo, week of 2027-01-03
        HELD FOR REVIEW
        line 4, 2027-01-05 16:00: the clock-out isn't after the clock-in

      Bo, by pay period
                                  Rounded  Actual  Minutes lost  Pay lost
        2027-01-03 to 2027-01-09     0.00    0.00             0      0.00  without 1 held week
        No priced work to compare.

      Cy, week of 2027-01-03
        HELD FOR REVIEW
        line 5, 2027-01-05 08:00: longer than longest_shift_hours, so a punch may be missing

      Cy, by pay period
                                  Rounded  Actual  Minutes lost  Pay lost
        2027-01-03 to 2027-01-09     0.00    0.00             0      0.00  without 1 held week
        No priced work to compare.

      Dee, week of 2027-01-03
        HELD FOR REVIEW
        line 6, 2027-01-05 08:00: no rate for cook on that day

      Dee, by pay period
                                  Rounded  Actual  Minutes lost  Pay lost
        2027-01-03 to 2027-01-09     0.00    0.00             0      0.00  without 1 held week
        No priced work to compare.

      Ed, week of 2027-01-03
                       Rounded     Rate     Pay    Actual     Rate     Pay
        Regular, cook    12:00  20.0000  240.00     12:00  20.0000  240.00
        Gross            12:00           240.00     12:00           240.00
        Blended rate            20.0000                    20.0000
        Rounding made no difference.

      Ed, by pay period
                                  Rounded  Actual  Minutes lost  Pay lost
        2027-01-03 to 2027-01-09   240.00  240.00             0      0.00
        Lost in 0 of 1 pay period. Rounding made no difference.

      """,
  }
}
