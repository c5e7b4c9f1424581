expect read_cents("12") == 1200
expect read_cents("0.5") == 50
expect read_cents("1000000000.00") == max_cents
expect read_kwh("0.001") == 1
expect read_price("1.852") == 1_852_000
expect read_share("12.5") == 1250
expect read_price("0") is none
expect read_share(each("0", "100.01")) is none

test "an amount is never rounded or guessed at" {
  text = each(
    "",
    ".",
    "1.005",
    "-1",
    "+1",
    "1e3",
    "1,000",
    "1.2.3",
    " 1",
    "1000000000.01",
    "99999999999999999999",
  )
  expect read_cents(text) is none
}

expect cents_text(0) == "0.00"
expect cents_text(-5) == "-0.05"
expect price_text(1_852_000) == "1.852"
expect price_text(3_000_000) == "3.00"
expect share_text(10_000) == "100%"
expect share_text(1250) == "12.5%"
expect kwh_text(500, 100) == "50.0 kWh"
expect kwh_text(50, 1000) == "50 kWh"
expect kwh_text(2, 250) == "0.50 kWh"
expect kwh_text(-7, 1) == "-0.007 kWh"

test "what's shown reads back" (cents: Cents, price: Price, energy: WattHours) {
  expect read_cents(cents_text(cents)) == cents
  expect read_price(price_text(price)) == price
  expect read_kwh(kwh_text(energy, 1).trim_suffix(" kWh")) == energy
}

type Digit = Int where 0 <= it <= 9

table Reader | places: Size | least: Int | most: Int {
  cents      | 2            | 0          | 100_000_000_000
  kwh        | 3            | 0          | 1_000_000_000_000
  price      | 6            | 1          | 1_000_000_000_000
  share      | 2            | 1          | 10_000
}

fn Reader.read(self, text: Str) -> Int? {
  match self {
    :cents => Int(try read_cents(text))
    :kwh => Int(try read_kwh(text))
    :price => Int(try read_price(text))
    :share => Int(try read_share(text))
  }
}

test "a number is read exactly if its size and its places fit, and otherwise refused" (
  reader: Reader,
  integer: u32,
  digits: [Digit; 8],
) {
  // The fraction is every length up to 8 digits, and ends in every number of zeros.
  for length in 0..=8 {
    for zeros_from in 0..=length {
      fraction = List.filled_by(length, i => if i < zeros_from { Int(digits[i]) } else { 0 })
      var steps = Int(integer)
      for i in 0..reader.places { steps = steps * 10 + (fraction.get(i) else 0) }

      fits = length <= reader.places and reader.least <= steps <= reader.most
      text = "{integer}.{fraction.map(digit => "{digit}").join("")}"
      expect reader.read(text) == if fits { steps } else { none }
    }
  }
}
