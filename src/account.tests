import ./language

const lifeline: [u8] = embed "../examples/lifeline.tariff"

fn day(text: Str) -> Date { Date.read(text) else panic("that's a date") }

fn opened(date: Str, arrears: Cents) -> Account {
  Account(language.parse(lifeline.utf8_lossy()), [arrears, 0, 0], day(date))
}

test "the month's charge and free units come with its first purchase only" {
  var account = opened("2025-03-01", 0)
  first = account.buy(day("2025-03-01"), 10_000)
  expect first.taken == [0, 320, 4500]
  expect first.units == 500 + 279

  second = account.buy(day("2025-03-31"), 10_000)
  expect second.taken == [0, 9600, 0]
  expect second.units == 22

  third = account.buy(day("2025-04-01"), 10_000)
  expect third.taken == [0, 320, 4500]
  expect third.units == 500 + 279
}

test "the same month of another year is a new month, and missed free units are lost" {
  var account = opened("2024-03-01", 0)
  expect account.buy(day("2024-03-01"), 0).units == 500
  expect account.buy(day("2024-03-02"), 0).units == 0
  expect account.buy(day("2025-03-02"), 0).units == 500
  expect account.curve.dues[2].owed() == 13 * 4500
}

test "a debt stops taking its share once it's cleared" {
  var account = opened("2025-03-01", 3000)
  expect account.buy(day("2025-03-01"), 10_000).taken[0] == 2500
  expect account.buy(day("2025-03-01"), 10_000).taken[0] == 500
  expect account.buy(day("2025-04-01"), 10_000).taken[0] == 0
  expect account.still_owed(0) == 0
}

test "a purchase can't go back to an earlier month for its free units" {
  var account = opened("2025-03-01", 0)
  _ = account.buy(day("2025-04-01"), 0)
  expect account.buy(day("2025-03-31"), 0) fails TooEarly { earliest: day("2025-04-01") }
}

test "a month's payments buy the same, however they're split" (payments: List<u16>, arrears: u16) {
  // The last payment is enough to clear the month's daily charges, whenever the others came.
  var split = opened("2025-03-01", arrears), joined = copy split
  var units = split.buy(day("2025-03-01"), 20_000).units
  for index, payment in payments {
    units += split.buy(day("2025-03-{min(index + 1, 31).zero_pad(2)}"), payment).units
  }

  units += split.buy(day("2025-03-31"), 20_000).units
  expect joined.buy(day("2025-03-31"), 40_000 + payments.sum(payment => Int(payment))).units
    == units
  expect split == joined
}
