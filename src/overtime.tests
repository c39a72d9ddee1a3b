const federal = DayLimits {}
const california = DayLimits { overtime: 8 * 60, double_time: 12 * 60 }

// Classifies days of one job in a 40-hour week, and returns the hours of regular time, daily
// overtime, weekly overtime and double time.
fn hours_by_category(hours: [Size], limits: DayLimits) -> List<Int> {
  days =
    hours.map(each => Workday { stints: [Stint { position_index: 0, minutes: each * 60 }], limits })
  portions = classify(days, 40 * 60)
  Category.all.map(category => {
    portions.filter(portion => portion.category == category).sum(portion => portion.minutes) / 60
  })
}

expect hours_by_category([], california) == [0, 0, 0, 0]
expect hours_by_category([8, 8, 8, 8, 8], california) == [40, 0, 0, 0]
expect hours_by_category([10, 10, 10, 10], federal) == [40, 0, 0, 0]
expect hours_by_category([14, 14, 14], federal) == [40, 0, 2, 0]
expect hours_by_category([14], california) == [8, 4, 0, 2]
expect hours_by_category([14], DayLimits { double_time: 12 * 60 }) == [12, 0, 0, 2]

test "daily overtime doesn't count toward the weekly limit" {
  expect hours_by_category([10, 10, 10, 10, 10], california) == [40, 10, 0, 0]
  expect hours_by_category([10, 10, 10, 10, 10, 13], california) == [40, 14, 8, 1]
}

test "overtime falls on the job that was being done" {
  stints: List<Stint> = [
    Stint { position_index: 0, minutes: 420 },
    Stint { position_index: 1, minutes: 61 },
  ]
  expect classify([Workday { stints, limits: california }], none) == [
    Portion { category: :regular, position_index: 0, minutes: 420 },
    Portion { category: :regular, position_index: 1, minutes: 60 },
    Portion { category: :daily_overtime, position_index: 1, minutes: 1 },
  ]
}
