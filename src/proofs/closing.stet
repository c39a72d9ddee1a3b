// Shows that listing the weeks from `reached_from_closed` leaves no open week's hold untold.
part of closing

// A problem is listed under an open week of its own, or else under each open one that it reaches.
pub proof fn open_holds_are_shown(
  weeks: [Week],
  problems: [Problem],
  reached: [Day],
  since: Date?,
) {
  require list_all_problems(weeks, problems)
  require has_reach_of_closed(reached, problems, since)
  require every start in reached { weeks.any(week => week.start == start) }

  claim show_open_holds(weeks, since)

  prove every start: Day {
    if is_open(start, since) and weeks.any(week => shows_hold(week, start)) {
      weeks.any(week => is_open(week.start, since) and shows_hold(week, start))
    }
  } by {
    if not weeks.any(week => week.start == start) {
      prove problems.any(problem => problem.reachable.has(start))
      if problems.first_where(problem => problem.reachable.has(start)) is some(problem) {
        prove is_open(problem.held[0], since)
        prove weeks.any(week => week.start == problem.held[0] and shows_hold(week, start))
      }
    }
  }
}
