import time { Date }
import ./language

const lifeline: [u8] = embed "../examples/lifeline.tariff"

fn receipts(payments: [amounts.Cents]) -> List<Text> {
  date = Date { year: 2025, month: 3, day: 1 }
  var customer = Account(language.parse(lifeline.utf8_lossy()), [50_000, 0, 0], date)
  payments.map(payment => {
    sale = customer.buy(date, payment)
    text("purchase", sale, customer)
  })
}

test "a receipt shows the units, and each clause that took money" {
  expect receipts([20_000, 30_000]) == [
    """
      Home Lifeline: purchase on 2025-03-01

      Paid                                         200.00

      Arrears                 25% of each payment   50.00
      Service charge          3.20 a day             3.20
      Network charge          45.00 a month         45.00
      Free basic electricity  50.0 kWh free          0.00
      Block 1                 54.9 kWh at 1.852    101.68
      Change for next time                           0.12

      Units: 104.9 kWh
      This month so far: 104.9 kWh
      Still owed for Arrears: 450.00

      """,
    """
      Home Lifeline: purchase on 2025-03-01

      Paid                                        300.00
      Change from last time                         0.12

      Arrears                25% of each payment   75.00
      Block 1                95.1 kWh at 1.852    176.12
      Block 2                18.5 kWh at 2.641     48.86
      Change for next time                          0.14

      Units: 113.6 kWh
      This month so far: 218.5 kWh
      Still owed for Arrears: 375.00

      """,
  ]
}

test "a payment that doesn't clear the charges says what's left of them" {
  expect receipts([1000])[0].ends_with("Still owed for Network charge: 40.70\n")
}

// The total of the last column of a part of a receipt.
fn column_total(part: Str) -> Int {
  part.lines()
    .sum(line => Int(amounts.read_cents(line.cut_last(' ').1 else "") else panic("{line}")))
}

test "the printed parts add up to the printed payment and old change" (payments: List<u16>) {
  for printed in receipts(payments.map(payment => Int(payment))) {
    parts = printed.split_text("\n\n").list()
    expect column_total(parts[1]) == column_total(parts[2])
  }
}
