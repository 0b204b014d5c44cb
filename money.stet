// Amounts of money.

// The largest amount that can be passed in. It keeps a year of daily paychecks within 64 bits.
export const max_cents = 1_000_000_000_000_000

// An amount in the currency's smallest unit.
pub type Cents = Int where 0 <= it <= max_cents
