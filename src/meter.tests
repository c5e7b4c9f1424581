const lifeline: [u8] = embed "../examples/lifeline.tariff"

fn march(day: time.Day) -> Date { Date { year: 2025, month: 3, day } }

fn with_debt(name: Str) -> Meter {
  Meter.open(lifeline.utf8_lossy(), march(1), Map.of_pairs([(name, 50_000)]))
}

test "a saved meter reads back with the same account" (payments: List<Cents>) {
  var meter = with_debt("Arrears")
  for index, payment in payments { _ = meter.buy(march(min(index + 1, 31)), payment) }
  expect Meter.decode(meter.encode()) == meter
}

test "a debt needs a clause that recovers it" {
  name = each("arrears", "Service charge")
  expect with_debt(name) fails NoSuchDebt { name }
}

// Why a file with one purchase is refused, once this part of it has been replaced.
fn reason_after_edit(from: Str, to: Str) -> Text {
  var meter = with_debt("Arrears")
  _ = meter.buy(march(2), 20_000)
  _ = Meter.decode(meter.encode().replace(from, to)) catch Damaged(damage) { return damage.reason }
  "accepted"
}

test "a file that no longer agrees with its receipts is refused" {
  expect reason_after_edit("1.852", "1.952") == "the units of purchase 1 don't match its payment"
  expect reason_after_edit("2025-03-02", "2025-02-02") == "purchase 1 is out of order"
  expect reason_after_edit(`"Arrears":`, `"Loan":`) == `its tariff has no debt named "Loan"`
  expect reason_after_edit("a day", "a week") == `in its tariff, expected "a day" or "a month"`
  expect reason_after_edit("20000", "-1").contains("purchases[0].cents")
}
