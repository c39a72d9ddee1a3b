// Sorts a workweek's minutes into pay categories.

pub type Minutes = Size

pub table Category | title: Str {
  regular          | "Regular"
  daily_overtime   | "Daily overtime"
  weekly_overtime  | "Weekly overtime"
  double_time      | "Double time"
}

// How long someone may work in a day before each category begins. None means that it never does.
pub data DayLimits { overtime: Minutes? = none, double_time: Minutes? = none }

// Unbroken work within one workday. The index is into the caller's list of positions, each of which
// is a job at one rate.
pub data Stint { position_index: Size, minutes: Minutes }

// The stints are in the order in which they were worked.
pub data Workday { stints: List<Stint>, limits: DayLimits }

// Minutes of one position that are all in one category.
pub data Portion { category: Category, position_index: Size, minutes: Minutes }

pub spec fn minutes_in(portions: [Portion], category: Category) -> Int {
  portions.sum(portion => if portion.category == category { portion.minutes } else { 0 })
}

pub spec fn minutes_at(portions: [Portion], position_index: Int) -> Int {
  portions.sum(portion => if portion.position_index == position_index {
    portion.minutes
  } else {
    0
  })
}

pub spec fn worked(stints: [Stint]) -> Int {
  claim result >= 0

  stints.sum(stint => stint.minutes)
}

pub spec fn worked_at(stints: [Stint], position_index: Int) -> Int {
  stints.sum(stint => if stint.position_index == position_index { stint.minutes } else { 0 })
}

pub spec fn capped(minutes: Int, limit: Minutes?) -> Int {
  if limit is some(most) and most < minutes { most } else { minutes }
}

// The part of a day's work that's within both of its limits.
pub spec fn within_limits(minutes: Int, limits: DayLimits) -> Int {
  capped(capped(minutes, limits.double_time), limits.overtime)
}

pub spec fn ordinary(stints: [Stint], limits: DayLimits) -> Int {
  within_limits(worked(stints), limits)
}

pub spec fn doubled(stints: [Stint], limits: DayLimits) -> Int {
  worked(stints) - capped(worked(stints), limits.double_time)
}

pub fn classify(days: [Workday], weekly_limit: Minutes?) -> List<Portion> {
  // **Each minute once.** Every position's portions add up to the time that was worked in it.
  claim every position_index: Size {
    minutes_at(result, position_index) == days.sum(day => worked_at(day.stints, position_index))
  }

  claim result.sum(portion => portion.minutes) == days.sum(day => worked(day.stints))

  // Regular time is what's within the daily limits, up to the weekly limit. Only the rest of that
  // is weekly overtime, so a minute of daily overtime never counts toward the weekly limit.
  claim minutes_in(result, :regular)
    == capped(days.sum(day => ordinary(day.stints, day.limits)), weekly_limit)

  claim minutes_in(result, :regular) + minutes_in(result, :weekly_overtime)
    == days.sum(day => ordinary(day.stints, day.limits))

  claim minutes_in(result, :double_time) == days.sum(day => doubled(day.stints, day.limits))

  // **No unpaid overtime.** However the days fall, regular time stays within the weekly limit.
  claim if weekly_limit is some(most) { minutes_in(result, :regular) <= most }

  var portions = List<Portion>(), regular_so_far: Minutes = 0
  for at, today in days {
    invariant every position_index: Size {
      minutes_at(portions, position_index)
        == days[..at].sum(day => worked_at(day.stints, position_index))
    }

    invariant regular_so_far == minutes_in(portions, :regular)
    invariant regular_so_far
      == capped(days[..at].sum(day => ordinary(day.stints, day.limits)), weekly_limit)

    invariant regular_so_far + minutes_in(portions, :weekly_overtime)
      == days[..at].sum(day => ordinary(day.stints, day.limits))

    regular_so_far += add_day(edit portions, today, weekly_limit.map(most => most - regular_so_far))
  }

  portions
}

// Returns the day's regular minutes. `regular_left` is what remains of the weekly limit.
fn add_day(edit portions: List<Portion>, day: Workday, regular_left: Minutes?) -> Minutes {
  // **No unpaid overtime.** A day's regular time stays within that day's limit.
  claim if day.limits.overtime is some(most) { result <= most }

  claim result == capped(ordinary(day.stints, day.limits), regular_left)
  claim minutes_in(portions, :regular) == minutes_in(old portions, :regular) + result
  claim minutes_in(portions, :weekly_overtime)
    == minutes_in(old portions, :weekly_overtime) + ordinary(day.stints, day.limits) - result

  claim minutes_in(portions, :double_time)
    == minutes_in(old portions, :double_time) + doubled(day.stints, day.limits)

  claim portions.sum(portion => portion.minutes)
    == (old portions).sum(portion => portion.minutes) + worked(day.stints)
  claim every position_index: Size {
    minutes_at(portions, position_index)
      == minutes_at(old portions, position_index) + worked_at(day.stints, position_index)
  }

  var worked_today: Minutes = 0, regular_today: Minutes = 0
  for at, stint in day.stints {
    invariant worked_today == worked(day.stints[..at])
    invariant regular_today == capped(ordinary(day.stints[..at], day.limits), regular_left)

    // The portions have gained just the day's regular time so far.
    invariant minutes_in(portions, :regular) == minutes_in(old portions, :regular) + regular_today

    // What's within the day's limits, and isn't regular, is weekly overtime.
    invariant minutes_in(portions, :weekly_overtime) + regular_today
      == minutes_in(old portions, :weekly_overtime) + ordinary(day.stints[..at], day.limits)

    // Each limit cuts off the end of what the one before it left.
    before_double_time = fitting(day.limits.double_time, worked_today, stint.minutes)
    before_overtime = fitting(day.limits.overtime, worked_today, before_double_time)
    regular = fitting(regular_left, regular_today, before_overtime)

    add(edit portions, :regular, stint.position_index, regular)
    add(edit portions, :weekly_overtime, stint.position_index, before_overtime - regular)
    add(edit portions, :daily_overtime, stint.position_index, before_double_time - before_overtime)
    add(edit portions, :double_time, stint.position_index, stint.minutes - before_double_time)

    worked_today += stint.minutes
    regular_today += regular
  }

  regular_today
}

// Returns how many of these minutes fit within the limit, when some of it is already used.
fn fitting(limit: Minutes?, used: Minutes, minutes: Minutes) -> Minutes {
  most = limit else return minutes
  min(minutes, max(most - used, 0))
}

// Keeps one portion for each category and position, and none that's empty.
fn add(edit portions: List<Portion>, category: Category, position_index: Size, minutes: Minutes) {
  claim every other: Category {
    minutes_in(portions, other)
      == minutes_in(old portions, other) + if other == category { minutes } else { 0 }
  }

  claim portions.sum(portion => portion.minutes)
    == (old portions).sum(portion => portion.minutes) + minutes
  claim every other: Size {
    minutes_at(portions, other)
      == minutes_at(old portions, other) + if other == position_index { minutes } else { 0 }
  }

  if minutes == 0 { return }

  found =
    portions.find_where(each => each.category == category and each.position_index == position_index)
  if found is some(at) {
    portions[at].minutes += minutes
  } else {
    portions.push(Portion { category, position_index, minutes })
  }
}
