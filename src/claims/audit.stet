// The terms in which `audit` makes its claims about one person's weeks. They build on those in
// meaning.stet, and none of them runs.
part of audit

// No week comes twice, and each has its own pay period.
spec fn are_calendar_weeks(weeks: [Week], workdays: Calendar) -> Bool {
  (every at in 1..weeks.size { weeks[at - 1].start < weeks[at].start }) and every week in weeks {
    workdays.starts_week(week.start) and week.period == workdays.period_of(week.start)
  }
}

// No week with any work is left out.
spec fn list_all_work(weeks: [Week], person: Person, rules: Policy) -> Bool {
  every start: Day, day: Day {
    if rules.calendar.starts_week(start)
        and start <= day < start + 7
        and minutes_worked(person, day, none, rules) > 0 {
      weeks.any(week => week.start == start)
    }
  }
}

spec fn list_all_bonuses(weeks: [Week], person: Person) -> Bool {
  every dated in person.bonuses { weeks.any(week => week.start <= dated.day < week.start + 7) }
}

spec fn span_minutes(
  reviewed: Reviewed,
  spans: [Span],
  at: Int,
  day: Int,
  wanted: Position?,
  workdays: Calendar,
) -> Int {
  (some(shift), some(span)) = (reviewed.shifts.get(at), spans.get(at)) else return 0
  if is_wanted(reviewed.positions.get(shift.position_index), wanted) {
    workdays.minutes_on(span, day)
  } else {
    0
  }
}

// The time on a workday that lies between the shifts' punches, once the clock has rounded them.
spec fn minutes_clocked(
  reviewed: Reviewed,
  clock: Rounding,
  day: Int,
  wanted: Position?,
  workdays: Calendar,
) -> Int {
  opaque

  spans = clock.spans(reviewed.shifts)
  range_list(0, reviewed.shifts.size)
    .sum(at => span_minutes(reviewed, spans, at, day, wanted, workdays))
}

// The two payslips have the same rules and bonuses. One has the time between the rows' own punches,
// and the other the time between rounded ones.
spec fn is_priced_from(
  pay: Comparison,
  week: Day,
  person: Person,
  reviewed: Reviewed,
  rules: Policy,
) -> Bool {
  opaque

  (clock, workdays) = (rules.rounding, rules.calendar)
  is_payslip_for(
    pay.actual,
    week,
    rules,
    (day, wanted) => minutes_worked(person, day, wanted, rules),
  )
    and is_payslip_for(
      pay.rounded,
      week,
      rules,
      (day, wanted) => minutes_clocked(reviewed, clock, day, wanted, workdays),
    )
    and pay.actual.bonuses == bonuses_in(week, person)
    and pay.rounded.bonuses == bonuses_in(week, person)
}

// A priced week pays for just the time that was worked in it.
spec fn are_priced_from(weeks: [Week], person: Person, reviewed: Reviewed, rules: Policy) -> Bool {
  every week in weeks {
    if week.outcome is :priced(pay) { is_priced_from(pay, week.start, person, reviewed, rules) }
  }
}

// Whichever punches are used, regular time stays within the weekly limit.
spec fn keep_weekly_limit(weeks: [Week], rules: Policy) -> Bool {
  most = rules.weekly_limit else return true
  every week in weeks {
    if week.outcome is :priced(pay) {
      max(minutes_as(pay.rounded, :regular), minutes_as(pay.actual, :regular)) <= most
    }
  }
}

// The week is listed as held, and has no figure anywhere in the list.
spec fn is_held(weeks: [Week], start: Day) -> Bool {
  weeks.any(week => week.start == start)
    and every week in weeks { week.start != start or week.outcome is :held(_) }
}

// A week with a faulty row in it is listed and held. Any other week that's listed is held just when
// a missing punch could have reached it.
spec fn hold_just_the_faulty(weeks: [Week], person: Person, rules: Policy) -> Bool {
  (every start: Day {
    if has_fault_in(person, start, rules) { is_held(weeks, start) }
  })
    and every week in weeks {
      (week.outcome is :held(_))
        == (has_fault_in(person, week.start, rules) or is_within_reach(person, week.start, rules))
    }
}

// This listed week is held, and either it starts on that day or one of its rows reaches that week.
pub spec fn shows_hold(week: Week, start: Day) -> Bool {
  week.outcome is :held(problems)
    and (week.start == start or problems.any(problem => problem.reachable.has(start)))
}

// The held weeks tell of every week in a missing punch's reach, even one that isn't listed.
pub spec fn show_all_holds(weeks: [Week], person: Person, rules: Policy) -> Bool {
  every start: Day {
    weeks.any(week => shows_hold(week, start))
      == (has_fault_in(person, start, rules) or is_within_reach(person, start, rules))
  }
}

// A lone punch's week is held, and no week is priced in which the longest shift with that punch
// would have had a minute.
spec fn hold_lone_punches(weeks: [Week], person: Person, rules: Policy) -> Bool {
  every entry in person.entries {
    match entry.punches {
      :only_in(punch) => is_held(weeks, rules.calendar.week_at(punch.at)) and every week in weeks {
        if week.outcome is :priced(_) { not reaches_ahead(punch, week.start, rules) }
      }
      :only_out(punch) => is_held(weeks, rules.calendar.week_of_clock_out(punch.at))
        and every week in weeks {
          if week.outcome is :priced(_) { not reaches_back(punch, week.start, rules) }
        }
      :both(_, _) => true
    }
  }
}

// An overlapping row's week is held, whichever of the two it is, and whatever else is wrong.
spec fn hold_overlaps(weeks: [Week], person: Person, rules: Policy) -> Bool {
  every row, entry in person.entries {
    every other_row, other in person.entries {
      if row != other_row and rows_overlap(entry, other) and span_of(entry) is some(span) {
        is_held(weeks, rules.calendar.week_at(span.start))
      }
    }
  }
}
