expect read_cents("12") == 1200
expect read_cents("0.5") == 50
expect read_cents("1000000000.00") == max_cents
expect read_kwh("0.001") == 1
expect read_price("1.852") == 1_852_000
expect read_share("12.5") == 1250
expect read_price("0") is none
expect read_share(each("0", "100.01")) is none

test "an amount is never rounded or guessed at" {
  text = each(
    "",
    ".",
    "1.005",
    "-1",
    "+1",
    "1e3",
    "1,000",
    "1.2.3",
    " 1",
    "1000000000.01",
    "99999999999999999999",
  )
  expect read_cents(text) is none
}

expect cents_text(0) == "0.00"
expect cents_text(-5) == "-0.05"
expect price_text(1_852_000) == "1.852"
expect price_text(3_000_000) == "3.00"
expect share_text(10_000) == "100%"
expect share_text(1250) == "12.5%"
expect kwh_text(500, 100) == "50.0 kWh"
expect kwh_text(50, 1000) == "50 kWh"
expect kwh_text(2, 250) == "0.50 kWh"
expect kwh_text(-7, 1) == "-0.007 kWh"

test "what's shown reads back" (cents: Cents, price: Price, energy: WattHours) {
  expect read_cents(cents_text(cents)) == cents
  expect read_price(price_text(price)) == price
  expect read_kwh(kwh_text(energy, 1).trim_suffix(" kWh")) == energy
}
