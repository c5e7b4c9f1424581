// Money, energy, prices and shares, as people write them. Each is kept as a whole number of its
// smallest step.

// A billion, in cents. It keeps thousands of years of daily charges within an Int.
pub const max_cents = 100_000_000_000

// An amount that someone pays, or that a tariff or a debt names.
pub type Cents = Int where 0 <= it <= max_cents

pub type WattHours = Int where 0 <= it <= 1_000_000_000_000

// Millionths of the currency for one kWh.
pub type Price = Int where 0 < it <= 1_000_000_000_000

// Hundredths of a percent.
pub const whole = 10_000
pub type Share = Int where 1 <= it <= whole

// The claims about a tariff's percentages use this and not `whole`, on purpose, so that a slip in
// `whole` would break them. The slow model has its own for the same reason.
pub spec fn hundred_percent() -> Int { 100 * 100 }

pub const cents_wanted = "an amount from 0 to 1000000000, with at most 2 decimal places"
pub const kwh_wanted = "a number of kWh from 0 to 1000000000, with at most 3 decimal places"
pub const price_wanted = "a price above 0 and up to 1000000, with at most 6 decimal places"
pub const share_wanted = "a percentage above 0 and up to 100, with at most 2 decimal places"

type Hundredths = Decimal(2)
type Thousandths = Decimal(3)
type Millionths = Decimal(6)

// What to make of zeros past a number's last decimal place. They're refused in anything that a
// person has just written, since 1.500 may mean 1500.
pub type ExtraZeros = refused | ignored

pub fn read_cents(text: Str, zeros: ExtraZeros = :refused) -> Cents? {
  Cents.of(try read_steps<Hundredths>(text, zeros))
}

pub fn read_kwh(text: Str, zeros: ExtraZeros = :refused) -> WattHours? {
  WattHours.of(try read_steps<Thousandths>(text, zeros))
}

pub fn read_price(text: Str, zeros: ExtraZeros = :refused) -> Price? {
  Price.of(try read_steps<Millionths>(text, zeros))
}

pub fn read_share(text: Str, zeros: ExtraZeros = :refused) -> Share? {
  Share.of(try read_steps<Hundredths>(text, zeros))
}

// A sign or an exponent is more likely a slip than what was meant, so neither is accepted.
fn read_steps<D: Decimal>(text: Str, zeros: ExtraZeros) -> Int? {
  if not text.bytes.all(byte => byte.is_digit() or byte == '.') { return none }
  (_, fraction) = text.cut('.')
  if zeros == :refused and (fraction?.size else 0) > D.places { return none }
  (try D.read(text)).units
}

pub fn cents_text(cents: i128) -> Text { decimal_text(cents, 2, 2) }
pub fn price_text(price: Price) -> Text { decimal_text(price, 6, 2) }
pub fn share_text(share: Share) -> Text { "{decimal_text(share, 2, 0)}%" }

// Shows meter units in kWh, with as many decimal places as one unit has.
pub fn kwh_text(units: i128, unit: WattHours) -> Text {
  places = if unit % 1000 == 0 {
    0
  } else if unit % 100 == 0 {
    1
  } else if unit % 10 == 0 {
    2
  } else {
    3
  }

  "{decimal_text(units * unit, 3, places)} kWh"
}

// Shows a number that has `places` decimal places, without the zeros past `least_places`.
fn decimal_text(steps: i128, places: Size, least_places: Size) -> Text {
  digits = steps.abs().text().pad_start(places + 1, '0')
  point = digits.size - places
  var end = digits.size
  while end > point + least_places and digits[end - 1] == '0' { end -= 1 }
  sign = if steps < 0 { "-" } else { "" }
  if end == point {
    "{sign}{digits[..point]}"
  } else {
    "{sign}{digits[..point]}.{digits[point..end]}"
  }
}
