import ./samples { Rules, ann }

fn faults(rows: [Str], rules: Policy = Rules {}.policy()) -> List<(Size, Fault)> {
  review(ann(rows), rules).problems.map(problem => (problem.line, problem.fault))
}

// Returns the days of the month on which a row's held and reachable weeks start.
fn weeks(row: Str) -> Text {
  problem = review(ann([row]), Rules {}.policy()).problems[0]
  days = [problem.held, problem.reachable].map(
    each => Set.of(each).map(week => calendar.date_of(week).day)
  )
  "{days[0]} {days[1]}"
}

expect faults(["cook,04 08:00,"]) == [(2, :no_clock_out)]
expect faults(["cook,,04 08:00"]) == [(2, :no_clock_in)]
expect faults(["cook,04 22:00,04 06:00"]) == [(2, :out_not_after_in)]
expect faults(["cook,04 08:00,04 08:00"]) == [(2, :out_not_after_in)]
expect faults(["cook,04 06:00,05 00:00"]) == []
expect faults(["cook,04 06:00,05 00:01"]) == [(2, :too_long)]
expect faults(["chef,04 08:00,04 09:00"]) == [(2, :no_rate("chef"))]

expect doubt_about(:both(Reading { at: 0 }, Reading { at: 60, is_clear: false }), 600)
  == :unclear_time

expect pair_up(:both(Reading { at: 60 }, Reading { at: 0, is_clear: false }))
  == :unpaired(:unclear_time)

test "the employer says how long a shift may be" {
  strict = Rules { longest_shift_hours: 10 }.policy()
  expect faults(["cook,04 06:00,04 16:00"], strict) == []
  expect faults(["cook,04 06:00,04 16:01"], strict) == [(2, :too_long)]

  on_call = Rules { longest_shift_hours: 24 }.policy()
  expect faults(["cook,04 06:00,05 06:00"], on_call) == []
  expect faults(["cook,04 06:00,05 06:01"], on_call) == [(2, :too_long)]
}

test "shifts may touch, but not overlap" {
  expect faults(["host,04 12:00,04 16:00", "cook,04 08:00,04 12:00"]) == []
  expect faults(["host,04 12:00,04 16:00", "cook,04 08:00,04 12:01"])
    == [(3, :overlaps(2)), (2, :overlaps(3))]
}

test "a repeated row overlaps itself" {
  expect faults(["cook,04 08:00,04 12:00", "cook,04 08:00,04 12:00"]).size == 2
}

test "a long shift overlaps everything inside it" {
  expect faults(["cook,04 08:00,04 20:00", "host,04 09:00,04 10:00", "host,04 11:00,04 12:00"])
    == [(2, :overlaps(3)), (3, :overlaps(2)), (4, :overlaps(2))]
}

test "a shift overlaps a row that has a fault of its own" {
  expect faults(["cook,04 06:00,05 06:00", "host,04 09:00,04 10:00"])
    == [(2, :too_long), (3, :overlaps(2))]

  // This is how 01:30 is read on a night when the clocks show it twice.
  var person = ann(["cook,09 22:00,10 06:00", "host,10 01:30,10 08:00"])
  :both(start, end) = person.entries[1].punches else panic("it has both punches")
  person.entries[1].punches = :both(Reading { ..start, is_clear: false }, end)
  expect review(person, Rules {}.policy()).problems.map(problem => problem.fault)
    == [:overlaps(3), :unclear_time]
}

test "a problem holds the weeks that its punches are in" {
  expect weeks("cook,06 08:00,") == "[3] [3]"
  expect weeks("cook,09 22:00,") == "[3] [3, 10]"
  expect weeks("cook,,10 00:00") == "[3] [3]"
  expect weeks("cook,,10 06:00") == "[10] [3, 10]"
  expect weeks("cook,06 08:00,20 17:00") == "[3, 17] [3, 17]"
  expect weeks("chef,09 22:00,10 06:00") == "[3, 10] []"
}

test "a shift has the rate of the workday on which it began" {
  reviewed = review(ann(["cook,20 22:00,21 06:00", "cook,19 22:00,20 06:00"]), Rules {}.policy())
  expect reviewed.shifts.map(shift => reviewed.positions[shift.position].rate) == [20, 22]
}
