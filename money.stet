// Amounts of money, and rates.

// The largest amount that can be passed in. It keeps a year of daily paychecks within 64 bits.
export const max_cents = 1_000_000_000_000_000

// An amount in the currency's smallest unit.
pub type Cents = Int where 0 <= it <= max_cents

// The rate that stands for 100%.
export const whole_rate = 1_000_000

// A rate in millionths, so 6.2% is 62000.
pub type Rate = Int where 0 <= it <= whole_rate

// Returns a rate's share of an amount.
pub fn share_of(amount: Cents, rate: Rate, rounding: Round) -> Cents {
  amount.mul_div(rate, whole_rate, rounding) else never
}
