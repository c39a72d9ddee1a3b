// A week's itemized wages. Nothing can be proved about the Python that prices them, so its answer
// is checked here, and the claim says that no Payslip can skip the check.
import ./overtime { Category, Minutes, Portion }
import ./pricing { Money, Multiplier, Pricing, Rate, Work }

// A job at one hourly rate. The same job after a raise is another position.
pub data Position { job: Text, rate: Rate }

pub data Multipliers { overtime: Multiplier, double_time: Multiplier }

// An earned bonus was promised for the work, so it raises the blended rate.
pub type BonusKind = earned | discretionary
pub data Bonus { kind: BonusKind, amount: Money }

pub data WageLine {
  category: Category,
  position: Position,
  minutes: Minutes,
  hourly: Rate,
  amount: Money,
}

// The amount is the time at the hourly rate, give or take a cent and the rounding of that rate.
fn WageLine.pays_its_rate(self) -> Bool {
  // These are in 6,000ths of a cent, which is what a minute earns at a rate of 0.0001.
  (paid, due) = (i128(@amount.units) * 6000, i128(@hourly.units) * @minutes)
  leeway = 6000 + @minutes / 2
  due - leeway <= paid <= due + leeway
}

pub type Payslip {
  pub readonly wages: List<WageLine>,
  pub readonly bonuses: List<Bonus>,
  pub readonly blended_rate: Rate?,  // none if no time was worked
  pub readonly gross: Money,
}
  // **The lines add up** to the gross, to the cent.
  claim @wages.sum(line => line.amount) + @bonuses.sum(bonus => bonus.amount) == @gross

  // No time is priced below its job's own rate. Nor is it paid below that, by more than a cent and
  // the rounding of a rate.
  claim every line in @wages { line.hourly >= line.position.rate }
  claim every line in @wages {
    6000 * (line.amount.units + 1) + line.minutes / 2 >= line.position.rate.units * line.minutes
  }

pub type PricingError =
  | failed(message: Text)
  | lines_missing
  | wrong_total
  | rate_too_low
  | wrong_amount

PricingError is Shown {
  fn text(self) -> Text {
    match self {
      :failed(message) => "Python couldn't work out the pay: {message}"
      :lines_missing => "Python didn't give one price for each pay line"
      :wrong_total => "Python's pay lines don't add up to its gross pay"
      :rate_too_low => "Python priced some time below its job's rate"
      :wrong_amount => "Python's pay for a line isn't its time at its rate"
    }
  }
}

fn Multipliers.of(self, category: Category) -> Multiplier {
  match category {
    :regular => 1
    :daily_overtime | :weekly_overtime => @overtime
    :double_time => @double_time
  }
}

spec fn is_work_for(
  work: Work,
  portion: Portion,
  positions: [Position],
  multipliers: Multipliers,
) -> Bool {
  work.minutes == portion.minutes
    and positions.get(portion.position_index)?.rate == work.rate
    and match portion.category {
      :regular => work.multiplier == 1
      :daily_overtime | :weekly_overtime => work.multiplier == multipliers.overtime
      :double_time => work.multiplier == multipliers.double_time
    }
}

spec fn cents_of(bonuses: [Bonus], kind: BonusKind) -> Int {
  bonuses.sum(bonus => if bonus.kind == kind { bonus.amount.units } else { 0 })
}

// Each portion's `position_index` is into `positions`.
pub fn Payslip.price(
  portions: [Portion],
  positions: [Position],
  bonuses: [Bonus],
  multipliers: Multipliers,
) -> Payslip {
  // Every portion gets a line of its own, which keeps its job and rate, and every bonus is kept.
  claim if succeeds {
    result.wages.size == portions.size and result.bonuses == bonuses
  }

  claim if succeeds {
    every at in 0..portions.size {
      result.wages[at].minutes == portions[at].minutes
        and result.wages[at].category == portions[at].category
        and positions.get(portions[at].position_index) == result.wages[at].position
    }
  }

  // Python is asked about just this work and these bonuses, with the employer's own multipliers.
  claim before Pricing.price_week(asked, earned, discretionary) {
    asked.size == portions.size
      and (every at in 0..portions.size {
        is_work_for(asked[at], portions[at], positions, multipliers)
      })
      and earned.sum(amount => amount.units) == cents_of(bonuses, :earned)
      and discretionary.sum(amount => amount.units) == cents_of(bonuses, :discretionary)
  }

  work = portions.map(portion => Work {
    minutes: portion.minutes,
    rate: positions[portion.position_index].rate,
    multiplier: multipliers.of(portion.category),
  })

  priced = Pricing.price_week(
    work,
    amounts(bonuses, :earned),
    amounts(bonuses, :discretionary),
  ) catch e {
    fail PricingError.failed("{e.message}")
  }

  if priced.prices.size != portions.size { fail PricingError.lines_missing }

  wages = List.filled_by(portions.size, at => WageLine {
    category: portions[at].category,
    position: positions[portions[at].position_index],
    minutes: portions[at].minutes,
    hourly: priced.prices[at].hourly,
    amount: priced.prices[at].amount,
  })

  if wages.sum(line => line.amount) + bonuses.sum(bonus => bonus.amount) != priced.gross {
    fail PricingError.wrong_total
  }

  if wages.any(line => line.hourly < line.position.rate) { fail PricingError.rate_too_low }
  if not wages.all(line => line.pays_its_rate()) { fail PricingError.wrong_amount }

  Payslip { wages, bonuses: copy bonuses, blended_rate: priced.blended_rate, gross: priced.gross }
}

// Prices the same time again, with other bonuses or multipliers.
pub fn Payslip.reprice(self, bonuses: [Bonus], multipliers: Multipliers) -> Payslip {
  claim if succeeds {
    result.bonuses == bonuses and result.wages.size == @wages.size and every at in 0..@wages.size {
      result.wages[at].minutes == @wages[at].minutes
        and result.wages[at].category == @wages[at].category
        and result.wages[at].position == @wages[at].position
    }
  }

  portions = List.filled_by(@wages.size, at => {
    Portion { category: @wages[at].category, position_index: at, minutes: @wages[at].minutes }
  })

  Payslip.price(portions, @wages.map(line => line.position), bonuses, multipliers)
}

fn amounts(bonuses: [Bonus], kind: BonusKind) -> List<Money> {
  bonuses.filter(bonus => bonus.kind == kind).map(bonus => bonus.amount)
}

pub fn Payslip.minutes(self) -> Int { @wages.sum(line => line.minutes) }
