import ./pricing { Price, Priced }

// Prices minutes of work, each at its own rate, with time and a half and double time.
fn payslip(work: [(Category, Minutes, Rate)], bonuses: [Bonus] = []) -> Payslip {
  positions = work.map(item => Position { job: "cook", rate: item.2 })
  portions = List.filled_by(work.size, at => {
    Portion { category: work[at].0, position_index: at, minutes: work[at].1 }
  })

  Payslip.price(portions, positions, bonuses, Multipliers { overtime: 1.5, double_time: 2 })
}

fn Payslip.amounts(self) -> Text { @wages.map(line => "{line.amount}").join(" ") }

test "overtime and double time at one rate" {
  slip = payslip([(:regular, 480, 20), (:daily_overtime, 240, 20), (:double_time, 60, 20)])
  expect slip.amounts() == "160.00 120.00 40.00" and slip.gross == 320
}

test "the overtime premium is on the blended rate" {
  // (30 × 20 + 20 × 15) / 50 is 18, so an overtime hour pays 15 + 9.
  slip = payslip([(:regular, 1800, 20), (:regular, 600, 15), (:weekly_overtime, 600, 15)])
  expect slip.blended_rate == 18 and slip.wages[2].hourly == 24 and slip.gross == 990
}

test "only an earned bonus raises the blended rate" {
  work: List<(Category, Minutes, Rate)> = [(:regular, 2400, 10), (:weekly_overtime, 600, 10)]
  earned = payslip(work, [Bonus { kind: :earned, amount: 100 }])
  expect earned.blended_rate == 12 and earned.gross == 660

  gift = payslip(work, [Bonus { kind: :discretionary, amount: 100 }])
  expect gift.blended_rate == 10 and gift.gross == 650
}

test "a bonus is paid in a week with no work" {
  slip = payslip([], [Bonus { kind: :earned, amount: 75.25 }])
  expect slip.blended_rate is none and slip.gross == 75.25
}

test "the gross is rounded once, and its cents are shared among the lines" {
  slip = payslip([(:regular, 1, 10), (:regular, 1, 10), (:regular, 1, 10)])
  expect slip.amounts() == "0.17 0.17 0.16" and slip.gross == 0.50
  expect payslip([(:regular, 1, 10), (:regular, 1, 10.1)]).amounts() == "0.17 0.17"
  expect payslip([(:regular, 1, 9.8), (:regular, 1, 10)]).amounts() == "0.16 0.17"
}

test "half a cent goes to the worker" {
  expect payslip([(:regular, 30, 10.01)]).gross == 5.01
  expect payslip([(:regular, 30, 10.0099)]).gross == 5
}

test "an answer whose lines don't add up is refused" {
  prices: List<Price> = [Price { hourly: 10, amount: 10 }]
  Pricing.price_week.answer_next(Priced { blended_rate: 10, prices, gross: 10.01 })
  expect payslip([(:regular, 60, 10)]) fails PricingError.wrong_total
}

test "an answer that leaves out a line is refused" {
  Pricing.price_week.answer_next(Priced { blended_rate: 10, prices: [], gross: 0 })
  expect payslip([(:regular, 60, 10)]) fails PricingError.lines_missing
}

test "an answer below the job's rate is refused" {
  prices: List<Price> = [Price { hourly: 9, amount: 9 }]
  Pricing.price_week.answer_next(Priced { blended_rate: 9, prices, gross: 9 })
  expect payslip([(:regular, 60, 10)]) fails PricingError.rate_too_low
}

test "an answer that shows the right rate and pays something else is refused" {
  amount = each(Money(0), Money(9.98), Money(10.02))
  prices: List<Price> = [Price { hourly: 10, amount }]
  Pricing.price_week.answer_next(Priced { blended_rate: 10, prices, gross: amount })
  expect payslip([(:regular, 60, 10)]) fails PricingError.wrong_amount
}

test "Python's own answer is never refused" (items: [(Category, u16, u32); 6], bonus_cents: u32) {
  work = items.map(item => (item.0, Minutes(item.1), Rate.units(Int(item.2) + 1)))
  slip = payslip(work.filter(item => item.1 > 0), [
    Bonus { kind: :earned, amount: Money.units(bonus_cents) },
  ])
  expect slip.minutes() == work.sum(item => item.1)
}

test "a blended rate that's too large to hold is refused" {
  bonus = Bonus { kind: :earned, amount: 20_000_000_000_000 }
  expect payslip([(:regular, 1, 10)], [bonus]) fails PricingError.failed(_)
}
