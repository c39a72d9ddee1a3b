// Asks Python's decimal module what a week's work comes to. pricing.py answers the port.
import glue

pub type Money = Decimal(2)
pub type Rate = Decimal(4)
pub type Multiplier = Decimal(4)

// Minutes that are all paid alike. The multiplier is 1 for regular time.
pub data Work { minutes: Int, rate: Rate, multiplier: Multiplier }

// `hourly` is rounded, to be shown. The amount comes from the exact rate.
pub data Price { hourly: Rate, amount: Money }

// There's a price for each item of work, in order. The gross includes the bonuses.
pub data Priced { blended_rate: Rate?, prices: List<Price>, gross: Money }

pub port Pricing {
  // Earned bonuses raise the blended rate, and discretionary ones don't.
  price_week(work: [Work], earned: [Money], discretionary: [Money]) readonly -> Priced
    fails glue.LibraryError
}
