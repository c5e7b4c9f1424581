// A billion, in cents. It keeps thousands of years of daily charges within an Int.
pub const max_cents = 100_000_000_000

// An amount that someone pays, or that a tariff or a debt names.
pub type Cents = Int where 0 <= it <= max_cents
