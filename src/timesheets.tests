// Makes up a small employer's records, and writes them out as the files that the program reads.
// They're in Chicago, and begin a week before its clocks change.
import random
import time { Date }
import ./samples { Files, Rules }

pub const names: [Str; 3] = ["Ann", "Bo", "Cy"]
pub const jobs: [Str; 3] = ["cook", "host", "driver"]

// Times are real minutes since the first midnight, and days are counted from the first Sunday.
pub table Season | first_sunday: Str | offset: Str | minutes_forward: Int {
  spring         | "2027-03-07"      | "-06:00"    | 60
  autumn         | "2027-10-31"      | "-05:00"    | -60
}

const clock_change = 7 * 1440 + 120

// `person` is an index into `names`.
pub data Row { person: Size, job: Str, start: Int?, end: Int? }

// A rate is in ten-thousandths.
pub data RateRow { person: Size, job: Str, rate: Int, since: Int? }

pub data BonusRow { person: Size, day: Int, cents: Int, is_earned: Bool }

pub data Case {
  season: Season,
  has_offsets: Bool,  // If not, the punches are written as the clock on the wall showed them.
  day_start: Int,
  pay_period: Str,
  opening_week: Int,  // the week that the rules name
  weekly_hours: Int?,
  daily_hours: Int?,
  double_time_hours: Int?,
  seventh_day_hours: Int?,
  overtime_percent: Int,
  double_time_percent: Int,
  step: Int,
  clock_in: Str,
  clock_out: Str,
  longest_shift_hours: Int,
  persistent_periods: Int,
  rates: List<RateRow> = [],
  rows: List<Row> = [],
  bonuses: List<BonusRow> = [],
}

pub fn pick<T: Copy>(edit rng: random.Rng, choices: [T]) -> T { choices[rng.below(choices.size)] }

pub fn Case.random(seed: u64) -> Case {
  var rng = random.new(seed)
  directions: [Str; 3] = ["nearest", "up", "down"]
  pay_periods: [Str; 5] = ["weekly", "weekly", "biweekly", "semimonthly", "monthly"]
  var case = Case {
    season: pick(edit rng, Season.all),
    has_offsets: rng.below(2) == 0,
    day_start: pick(edit rng, [0, 0, 360, 370]),
    pay_period: pick(edit rng, pay_periods),
    opening_week: rng.below(8) - 4,
    weekly_hours: if rng.below(4) == 0 { none } else { 30 + rng.below(15) },
    daily_hours: if rng.below(3) == 0 { none } else { 7 + rng.below(4) },
    double_time_hours: if rng.below(3) == 0 { none } else { 10 + rng.below(3) },
    seventh_day_hours: if rng.below(2) == 0 { none } else { 4 + rng.below(9) },
    overtime_percent: pick(edit rng, [150, 125, 175, 100, 250]),
    double_time_percent: pick(edit rng, [200, 180, 110, 300]),
    step: pick(edit rng, [1, 5, 6, 10, 15, 30, 60]),
    clock_in: pick(edit rng, directions),
    clock_out: pick(edit rng, directions),
    longest_shift_hours: pick(edit rng, [14, 18, 26]),
    persistent_periods: 2 + rng.below(3),
  }

  // Rules whose double time pays less than overtime are refused.
  if case.double_time_hours is not none or case.seventh_day_hours is not none {
    case.double_time_percent = max(case.double_time_percent, case.overtime_percent)
  }

  // One person works hard enough to reach the limits, and the others long enough to show a trend.
  busy = rng.below(names.size)
  for person in 0..names.size {
    day_count = if person == busy { 19 } else { 90 }
    case.add_rates(edit rng, person, day_count)
    case.add_rows(edit rng, person, day_count, person == busy)
    for _ in 0..rng.below(5) {
      (day, cents) = (rng.below(day_count), rng.below(50_000))
      case.bonuses.push(BonusRow { person, day, cents, is_earned: rng.below(3) > 0 })
    }
  }

  for _ in 0..rng.below(4) { case.repeat_a_bonus(edit rng) }

  rng.shuffle(edit case.bonuses)
  rng.shuffle(edit case.rates)
  rng.shuffle(edit case.rows)
  case
}

// Half the copies differ in one column.
fn Case.repeat_a_bonus(edit self, edit rng: random.Rng) {
  var row = copy (rng.choice(@bonuses) else return)
  match rng.below(8) {
    0 => row.person = (row.person + 1) % names.size
    1 => row.day += 1
    2 => row.cents += 1
    3 => row.is_earned = not row.is_earned
    else => {}
  }

  @bonuses.push(row)
}

// Now and then a job has no rate at first, or goes back to one that it had before.
fn Case.add_rates(edit self, edit rng: random.Rng, person: Size, day_count: Int) {
  for job in jobs {
    first_rate = 72_500 + rng.below(500_000)
    if rng.below(20) > 0 {
      @rates.push(RateRow { person, job, rate: first_rate, since: none })
    }

    var since = 0
    for _ in 0..rng.below(3) {
      since += 1 + rng.below(day_count / 2)
      rate = if rng.below(4) == 0 { first_rate } else { 72_500 + rng.below(500_000) }
      @rates.push(RateRow { person, job, rate, since })
    }
  }

  // A misspelled raise may begin in anyone's week, or in nobody's.
  if rng.below(3) == 0 {
    since: Int? = if rng.below(5) == 0 { none } else { rng.below(120) - 10 }
    @rates.push(RateRow { person, job: "cok", rate: 220_000, since })
  }
}

fn Case.add_rows(edit self, edit rng: random.Rng, person: Size, day_count: Int, is_busy: Bool) {
  longest = @longest_shift_hours * 60
  longest_break = if is_busy { pick(edit rng, [600, 1200, 2400]) } else { 12 * 1440 }
  var at = 600
  while at < day_count * 1440 {
    end = at + 1 + rng.below(pick(edit rng, [20, 400, if is_busy { longest } else { 200 }]))
    var row = Row { person, job: pick(edit rng, jobs), start: at, end }
    at = end + rng.below(pick(edit rng, [1, 20, longest_break, longest_break]))

    // Many rules only show at the turn of a week, or as the clocks change.
    if not is_busy and rng.below(4) == 0 {
      at = max(end, at.round_up(7 * 1440) - 150 + rng.below(500))
    }

    match rng.below(if is_busy { 400 } else { 60 }) {
      0 => row.end = none
      1 => row.start = none
      2 => (row.start, row.end) = (row.end, row.start)
      3 => row.end = end + longest - rng.below(20) + pick(edit rng, [0, 0, 15 * 1440])
      4 => at = end - 1
      5 => @rows.push(@as_read(row))
      else => {}
    }

    @rows.push(@as_read(row))
  }
}

// Each punch is near the turn of one of the first weeks. One may be missing, and they may be in
// either order.
pub fn Case.add_row_between_weeks(edit self, edit rng: random.Rng, person: Size) {
  punches = List.filled_by(2, _ => {
    (2 + rng.below(3)) * 7 * 1440 + @day_start + pick(edit rng, [-1200, -120, -60, 0, 60, 360])
  })

  var row = Row { person, job: "cook", start: punches[0], end: punches[1] }
  match rng.below(3) {
    0 => row.end = none
    1 => row.start = none
    else => {}
  }

  @rows.push(row)
}

// Without its offset, a time that the clocks show twice is taken as the first.
fn Case.as_read(self, row: Row) -> Row {
  Row {
    ..row,
    start: row.start.map(at => @first_showing(at)),
    end: row.end.map(at => @first_showing(at)),
  }
}

fn Case.first_showing(self, minute: Int) -> Int {
  if @is_unclear(minute - 60) { minute - 60 } else { minute }
}

pub fn Case.is_unclear(self, minute: Int) -> Bool {
  not @has_offsets and @season == :autumn and clock_change - 60 <= minute < clock_change
}

pub fn Case.on_the_wall(self, minute: Int) -> Int {
  if minute >= clock_change { minute + @season.minutes_forward } else { minute }
}

// The latest time that the clock has shown so far, even if it has since gone back.
pub fn Case.latest_shown(self, minute: Int) -> Int {
  max(@on_the_wall(minute), min(minute, clock_change - 1))
}

pub fn Case.date(self, day: Int) -> Date {
  first = Date.parse(@season.first_sunday) else panic("that's a date")
  Date.from_day_number(first.day_number() + day)
}

fn time_of_day(minute: Int) -> Text { "{(minute / 60).zero_pad(2)}:{(minute % 60).zero_pad(2)}" }

pub fn Case.wall_time(self, minute: Int) -> Text {
  shown = @on_the_wall(minute)
  "{@date(shown / 1440)} {time_of_day(shown % 1440)}"
}

fn Case.timestamp(self, punch: Int?) -> Text {
  minute = punch else return ""
  if not @has_offsets { return @wall_time(minute) }
  "{@date(minute / 1440)} {time_of_day(minute % 1440)}{@season.offset}"
}

fn or_null(hours: Int?) -> Text {
  if hours is some(number) { "{number}" } else { "null" }
}

pub fn Case.files(self) -> Files {
  Files { rules: @rules(), rates: @rate_rows(), punches: @punch_rows(), bonuses: @bonus_rows() }
}

fn Case.rules(self) -> Rules {
  Rules {
    week_start: "{@date(7 * @opening_week)}",
    pay_period: @pay_period,
    overtime: """
      "weekly_hours": {or_null(@weekly_hours)}, "daily_hours": {or_null(@daily_hours)},
      "double_time_hours": {or_null(@double_time_hours)},
      "seventh_day_hours": {or_null(@seventh_day_hours)},
      "multiplier": {@overtime_percent}e-2, "double_time_multiplier": {@double_time_percent}e-2
      """,
    rounding: """
      "minutes": {@step}, "clock_in": "{@clock_in}", "clock_out": "{@clock_out}"
      """,
    day_start: time_of_day(@day_start),
    longest_shift_hours: @longest_shift_hours,
    persistent_periods: @persistent_periods,
  }
}

fn Case.rate_rows(self) -> Text {
  var text = ""
  for row in @rates {
    since = if row.since is some(day) { "{@date(day)}" } else { "" }
    text.add(
      "{names[row.person]},{row.job},{row.rate / 10_000}.{(row.rate % 10_000).zero_pad(4)},{since}\n"
    )
  }

  text
}

// A row's line is two more than its index.
fn Case.punch_rows(self) -> Text {
  var text = ""
  for row in @rows {
    text.add("{names[row.person]},{row.job},{@timestamp(row.start)},{@timestamp(row.end)}\n")
  }

  text
}

fn Case.bonus_rows(self) -> Text {
  var text = ""
  for row in @bonuses {
    kind = if row.is_earned { "earned" } else { "discretionary" }
    text.add(
      "{names[row.person]},{@date(row.day)},{row.cents / 100}.{(row.cents % 100).zero_pad(2)},{kind}\n"
    )
  }

  text
}
