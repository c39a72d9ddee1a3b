// Separates a person's sound shifts from the punches that someone has to look at.
part proofs/review

import ./calendar { Calendar, Day, Minute, Span }
import ./meaning {
  could_reach, has_fault_in, holds_week, is_complete, is_faulty, is_in_week, is_wanted,
  is_within_reach, minutes_worked, overlaps_another, row_minutes, row_reaches, span_of,
}
import ./payslip { Position }
import ./policy { Policy }
import ./records { Entry, Person, Punches }
import ./rounding { Punch, Shift, are_in_order }
import ./times { Reading }

pub type Fault =
  | no_clock_out
  | no_clock_in
  | unclear_time
  | out_not_after_in
  | too_long
  | no_rate(job: Text)
  | overlaps(line: Size)

// `held` has the weeks that this row's punches are in. `reachable` has those that its work could
// have run into, if a punch is missing. They're held too, but may not be listed.
pub data Problem {
  line: Size,
  at: Minute,
  fault: Fault,
  held: List<Day>,
  reachable: List<Day> = [],
}

pub fn Problem.holds(self, week: Day) -> Bool { @held.has(week) or @reachable.has(week) }

// Each shift's `position_index` is into `positions`.
pub data Reviewed { shifts: List<Shift>, positions: List<Position>, problems: List<Problem> }

// A row whose clock-out is after its clock-in. `row` is its index among the person's entries.
data Pair { row: Size, span: Span } where span.start < span.end

pub spec fn are_distinct(positions: [Position]) -> Bool {
  every i in 0..positions.size {
    every j in 0..positions.size { i == j or positions[i] != positions[j] }
  }
}

pub spec fn shift_minutes(
  shift: Shift,
  positions: [Position],
  day: Int,
  wanted: Position?,
  workdays: Calendar,
) -> Int {
  span = Span { start: shift.clock_in.at, end: shift.clock_out.at }
  if is_wanted(positions.get(shift.position_index), wanted) {
    workdays.minutes_on(span, day)
  } else {
    0
  }
}

pub fn review(person: Person, rules: Policy) -> Reviewed {
  // Every row is either a shift or a problem, so none is passed over in silence.
  claim result.shifts.size + result.problems.size == person.entries.size

  // No two of the shifts share a minute.
  claim are_in_order(result.shifts)

  // **Held for review.** A week has a problem just when a faulty row is in it.
  claim every week: Day {
    result.problems.any(problem => problem.held.has(week)) == has_fault_in(person, week, rules)
  }

  claim every week: Day {
    result.problems.any(problem => problem.reachable.has(week))
      == is_within_reach(person, week, rules)
  }

  // In a week with no faulty row, the shifts have all the time that the rows have, at the same jobs
  // and rates.
  claim every week: Day, day: Int, wanted: Position? {
    if rules.calendar.starts_week(week)
        and week <= day < week + 7
        and not has_fault_in(person, week, rules) {
      result.shifts.sum(
        shift => shift_minutes(shift, result.positions, day, wanted, rules.calendar)
      ) == minutes_worked(person, day, wanted, rules)
    }
  }

  claim are_distinct(result.positions)
  claim every problem in result.problems { not problem.held.is_empty() }
  claim every problem in result.problems {
    every week in problem.held { rules.calendar.starts_week(week) }
  }

  // A row with a fault of its own still takes part in the search for overlaps.
  var pairs = List<Pair>(), problems = List<Problem>()
  for row, entry in person.entries {
    invariant pairs.size + problems.size == row
    invariant are_pairs_of(pairs, person.entries, row)
    invariant every week: Day {
      problems.count(problem => problem.held.has(week))
          + pairs.count(pair => holds_week(person, pair.row, week, rules))
        == range_list(0, row).count(each => holds_week(person, each, week, rules))
    }

    invariant every week: Day {
      problems.count(problem => problem.reachable.has(week))
          + pairs.count(pair => row_reaches(person, pair.row, week, rules))
        == range_list(0, row).count(each => row_reaches(person, each, week, rules))
    }

    invariant every day: Int, wanted: Position? {
      pairs.sum(pair => sound_minutes(person, pair.row, day, wanted, rules))
        == range_list(0, row).sum(each => sound_minutes(person, each, day, wanted, rules))
    }

    match pair_up(entry.punches) {
      :paired(span) => pairs.push(Pair { row, span })
      :unpaired(fault) => problems.push(punch_problem(entry, fault, rules))
    }
  }

  pairs.sort_by(pair => pair.span.start)
  prove are_pairs_of(pairs, person.entries, person.entries.size)
  spans = pairs.map(pair => pair.span)
  overlaps = find_overlaps(spans)

  var shifts = List<Shift>(), positions = List<Position>()
  for at, pair in pairs {
    invariant shifts.size + problems.size + pairs.size - at == person.entries.size
    invariant every week: Day {
      problems.count(problem => problem.held.has(week))
          + pairs[at..].count(each => holds_week(person, each.row, week, rules))
        == range_list(0, person.entries.size).count(row => holds_week(person, row, week, rules))
    }

    invariant every week: Day {
      problems.count(problem => problem.reachable.has(week))
          + pairs[at..].count(each => row_reaches(person, each.row, week, rules))
        == range_list(0, person.entries.size).count(row => row_reaches(person, row, week, rules))
    }

    invariant are_distinct(positions)
      and every shift in shifts { shift.position_index < positions.size }
    invariant every day: Int, wanted: Position? {
      shifts.sum(shift => shift_minutes(shift, positions, day, wanted, rules.calendar))
        == pairs[..at].sum(each => sound_minutes(person, each.row, day, wanted, rules))
    }

    invariant if shifts.last() is some(last) {
      every later in at..pairs.size { last.clock_out.at <= pairs[later].span.start }
    }

    proof overlap_by_row(pairs, spans, person.entries, at, overlaps[at])
    match soundness_of(pair, overlaps[at].map(other => pairs[other].row), person, rules) {
      :faulty(problem) => problems.push(problem)
      :sound(position) =>
        add_shift(edit shifts, edit positions, pair.span, position, rules.calendar)
    }
  }

  prove every week: Day, day: Int, wanted: Position? {
    if rules.calendar.starts_week(week)
        and week <= day < week + 7
        and not has_fault_in(person, week, rules) {
      shifts.sum(shift => shift_minutes(shift, positions, day, wanted, rules.calendar))
        == minutes_worked(person, day, wanted, rules)
    }
  } by {
    faulty_rows_are_elsewhere(person, week, day, wanted, rules)
    prove pairs.sum(pair => sound_minutes(person, pair.row, day, wanted, rules))
      == range_list(0, person.entries.size)
        .sum(row => sound_minutes(person, row, day, wanted, rules))
  }

  problems.sort_by(problem => problem.at)
  prove every week: Day {
    problems.any(problem => problem.held.has(week)) == has_fault_in(person, week, rules)
  } by {
    prove problems.count(problem => problem.held.has(week))
      == range_list(0, person.entries.size).count(row => holds_week(person, row, week, rules))
    prove problems.any(problem => problem.held.has(week))
      == (problems.count(problem => problem.held.has(week)) > 0)
  }

  prove every week: Day {
    problems.any(problem => problem.reachable.has(week)) == is_within_reach(person, week, rules)
  } by {
    prove problems.count(problem => problem.reachable.has(week))
      == range_list(0, person.entries.size).count(row => row_reaches(person, row, week, rules))
    prove problems.any(problem => problem.reachable.has(week))
      == (problems.count(problem => problem.reachable.has(week)) > 0)
  }

  Reviewed { shifts, positions, problems }
}

type Soundness = sound(Position) | faulty(Problem)

// `overlapped` is another row that shares a minute with this one.
fn soundness_of(pair: Pair, overlapped: Size?, person: Person, rules: Policy) -> Soundness {
  proved require pair.row < person.entries.size and span_of(person.entries[pair.row]) == pair.span
  proved require (overlapped is not none) == overlaps_another(person.entries, pair.row)

  claim if result is :sound(_) { overlapped is none }
  claim every week: Day {
    (result is :faulty(problem) and problem.held.has(week))
      == holds_week(person, pair.row, week, rules)
  }

  claim every week: Day {
    (result is :faulty(problem) and problem.reachable.has(week))
      == row_reaches(person, pair.row, week, rules)
  }

  claim every day: Int, wanted: Position? {
    sound_minutes(person, pair.row, day, wanted, rules)
      == if result is :sound(position) and is_wanted(position, wanted) {
        rules.calendar.minutes_on(pair.span, day)
      } else {
        0
      }
  }

  entry = person.entries[pair.row]
  if fault_in_punches(entry.punches, rules.longest_shift) is some(fault) {
    return :faulty(punch_problem(entry, fault, rules))
  }

  if overlapped is some(other) {
    fault: Fault = :overlaps(person.entries[other].line)
    return :faulty(shift_problem(entry.line, pair.span, fault, rules.calendar))
  }

  index = person.rate_on(entry.job, rules.calendar.day_at(pair.span.start))
    else return :faulty(shift_problem(entry.line, pair.span, :no_rate(entry.job), rules.calendar))
  :sound(Position { job: person.rates[index].job, rate: person.rates[index].rate })
}

type Pairing = paired(Span) | unpaired(Fault)

fn pair_up(punches: Punches) -> Pairing {
  match punches {
    :only_in(_) => :unpaired(:no_clock_out)
    :only_out(_) => :unpaired(:no_clock_in)
    :both(start, end) if start.at < end.at => :paired(Span { start: start.at, end: end.at })
    :both(start, end) if start.is_clear and end.is_clear => :unpaired(:out_not_after_in)
    :both(_, _) => :unpaired(:unclear_time)
  }
}

// Says why two punches that are in order can't be taken as a shift. Many clocks pair a forgotten
// punch's partner with the next day's, so a very long shift is taken as a missing punch too.
fn fault_in_punches(punches: Punches, longest_shift: Size) -> Fault? {
  match punches {
    :both(start, end) if not (start.is_clear and end.is_clear) => :unclear_time
    :both(start, end) if end.at - start.at > longest_shift => :too_long
    else => none
  }
}

spec fn overlap(a: Span, b: Span) -> Bool { a.start < b.end and b.start < a.end }

// Returns, for each span, the index of another that it overlaps.
fn find_overlaps(spans: [Span]) -> List<Size?> {
  proved require every span in spans { span.start < span.end }
  proved require every i in 0..spans.size {
    every j in i..spans.size { spans[i].start <= spans[j].start }
  }

  // Both sides of every overlap are found, and nothing else.
  claim result.size == spans.size
  claim every at in 0..spans.size { is_overlap_of(spans, at, result[at]) }

  var found = List<Size?>(), latest_ending: Size = 0
  for at, span in spans {
    invariant found.size == at and (latest_ending < at or at == 0 and latest_ending == 0)
    invariant every earlier in 0..at { spans[earlier].end <= spans[latest_ending].end }

    if at > 0 and spans[latest_ending].end > span.start {
      found.push(latest_ending)
    } else if spans.get(at + 1) is some(next) and next.start < span.end {
      found.push(at + 1)
    } else {
      found.push(none)
    }

    if span.end > spans[latest_ending].end { latest_ending = at }
  }

  found
}

spec fn is_overlap_of(spans: [Span], at: Int, found: Size?) -> Bool {
  span = spans.get(at) else return false
  match found {
    some(other) => other != at and other < spans.size and overlap(span, spans[other])
    none => every other in 0..spans.size { other == at or not overlap(span, spans[other]) }
  }
}

fn shift_problem(line: Size, span: Span, take fault: Fault, workdays: Calendar) -> Problem {
  proved require span.start < span.end

  claim every week: Day { result.held.has(week) == workdays.is_partly_in(span, week) }
  claim result.held.has(workdays.week_at(span.start))

  Problem { line, at: span.start, fault, held: workdays.weeks_in(span) }
}

// Each punch is taken as the only one that's known of some shift.
fn punch_problem(entry: Entry, take fault: Fault, rules: Policy) -> Problem {
  proved require not is_complete(entry, rules)

  claim every week: Day { result.held.has(week) == is_in_week(entry, week, rules) }
  claim every week: Day {
    result.reachable.has(week) == could_reach(entry, week, rules)
  }

  (at, clock_in, clock_out): (Minute, Reading?, Reading?) = match entry.punches {
    :both(start, end) => (start.at, start, end)
    :only_in(start) => (start.at, start, none)
    :only_out(end) => (end.at, none, end)
  }

  var problem = Problem { line: entry.line, at, fault, held: [] }
  if clock_in is some(start) {
    reach = Span { start: start.at, end: start.latest() + rules.longest_shift }
    problem.held.push(rules.calendar.week_at(start.at))
    problem.reachable.append(rules.calendar.weeks_in(reach))
  }

  if clock_out is some(end) {
    reach = Span { start: end.at - rules.longest_shift, end: end.latest() }
    problem.held.push(rules.calendar.week_of_clock_out(end.at))
    problem.reachable.append(rules.calendar.weeks_in(reach))
  }

  problem
}

fn add_shift(
  edit shifts: List<Shift>,
  edit positions: List<Position>,
  span: Span,
  take position: Position,
  workdays: Calendar,
) {
  proved require span.start < span.end
  proved require are_distinct(positions)
    and every shift in shifts { shift.position_index < positions.size }

  claim are_distinct(positions) and every shift in shifts { shift.position_index < positions.size }
  claim shifts.last() is some(last)
    and shifts == old shifts + [last]
    and last.clock_in.at == span.start
    and last.clock_out.at == span.end
  claim every day: Int, wanted: Position? {
    shifts.sum(shift => shift_minutes(shift, positions, day, wanted, workdays))
      == (old shifts).sum(shift => shift_minutes(shift, old positions, day, wanted, workdays))
        + if is_wanted(old position, wanted) { workdays.minutes_on(span, day) } else { 0 }
  }

  shifts.push(Shift {
    clock_in: punch_at(span.start, workdays),
    clock_out: punch_at(span.end, workdays),
    position_index: index_of(position, edit positions),
  })
}

fn punch_at(at: Minute, workdays: Calendar) -> Punch {
  Punch { at, past_hour: workdays.clock_at(at).time.minute }
}

fn index_of(take position: Position, edit positions: List<Position>) -> Size {
  if positions.find(position) is some(index) { return index }
  positions.push(position)
  positions.size - 1
}
