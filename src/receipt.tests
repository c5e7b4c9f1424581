import ./account { Switch }
import ./language
import ./meter { Meter }
import ./model {
  Gap, ModelMeter, ModelTariff, Payment, Plan, Threshold, billionths_per_cent, decimal,
  hundred_percent,
}
import ./samples { lifeline, march, small_tariff }

fn receipts(payments: [amounts.Cents]) -> List<Text> {
  date = march(1)
  var customer = Account(language.parse(lifeline), [50_000, 0, 0], date)
  payments.map(payment => {
    sale = customer.buy(date, payment)
    text("purchase", sale, customer)
  })
}

test "a receipt shows the units, and each clause that took money" {
  expect receipts([20_000, 30_000]) == [
    """
      Home Lifeline: purchase on 2025-03-01

      Paid                                         200.00

      Arrears                 25% of each payment   50.00
      Service charge          3.20 a day             3.20
      Network charge          45.00 a month         45.00
      Free basic electricity  50.0 kWh free          0.00
      Block 1                 54.9 kWh at 1.852    101.68
      Change for next time                           0.12

      Units: 104.9 kWh
      This month so far: 104.9 kWh
      Still owed for Arrears: 450.00

      """,
    """
      Home Lifeline: purchase on 2025-03-01

      Paid                                        300.00
      Change from last time                         0.12

      Arrears                25% of each payment   75.00
      Block 1                95.1 kWh at 1.852    176.12
      Block 2                18.5 kWh at 2.641     48.86
      Change for next time                          0.14

      Units: 113.6 kWh
      This month so far: 218.5 kWh
      Still owed for Arrears: 375.00

      """,
  ]
}

test "a payment that doesn't clear the charges says what's left of them" {
  expect receipts([1000])[0].ends_with("Still owed for Network charge: 40.70\n")
}

test "a dropped charge is taken last, as from an earlier tariff" {
  date = march(2)
  later = language.parse(lifeline.replace("Service charge", "Daily charge"))
  var customer = Account(language.parse(lifeline), [0, 0, 0], date.with_day(1))
      .switched(Switch { day: date, source: "", tariff: later, added: [0, 0, 0] })
    else panic("it's later")
  sale = customer.buy(date, 5000)
  expect text("purchase", sale, customer) == """
    Home Lifeline: purchase on 2025-03-02

    Paid                                            50.00

    Daily charge            3.20 a day               3.20
    Network charge          45.00 a month           45.00
    Service charge          from an earlier tariff   1.80
    Free basic electricity  50.0 kWh free            0.00
    Change for next time                             0.00

    Units: 50.0 kWh
    This month so far: 50.0 kWh
    Still owed for Service charge: 1.40

    """
}

// The total of the last column of a part of a receipt.
fn column_total(part: Str) -> Int {
  part.lines()
    .sum(line => Int(amounts.read_cents(line.cut_last(' ').1 else "") else panic("{line}")))
}

test "the printed parts add up to the printed payment and old change" (payments: List<u16>) {
  for printed in receipts(payments.map(payment => Int(payment))) {
    parts = printed.split_text("\n\n").list()
    expect column_total(parts[1]) == column_total(parts[2])
  }
}

// A printed line's first word and last word, which for a clause are its name and its amount.
fn name_and_amount(line: Str) -> Text {
  words = line.words().list()
  "{words[0]} {words[words.size - 1]}"
}

fn line_of(printed: Str, start: Str) -> Text {
  printed.lines().first_where(line => line.starts_with(start)) else panic("no {start}")
}

// The watt-hours of the first amount in kWh on the line that begins this way.
fn energy_on(printed: Str, start: Str) -> Int {
  line = line_of(printed, start)
  number = line.cut_text(" kWh").0.cut_last(' ').1 else panic("{line}")
  amounts.read_kwh(number) else panic("{line}")
}

test "a printed receipt agrees with the slow model" (
  terms: ModelTariff,
  purchases: List<(Plan?, Gap, Payment)>,
) {
  expect_model_receipts(terms, purchases)
}

// A generated tariff seldom has a share that's held back, so these always have a threshold.
test "a receipt with a threshold agrees with the slow model" (
  terms: ModelTariff,
  over: Threshold,
  payments: List<Payment>,
) {
  purchases: List<(Plan?, Gap, Payment)> = payments.map(payment => (none, 0, payment))
  expect_model_receipts(terms.with_share(over), purchases)
}

fn expect_model_receipts(terms: ModelTariff, purchases: [(Plan?, Gap, Payment)]) {
  var slow = ModelMeter(terms)
  var made = Meter.open(terms.source(), slow.date, terms.debts())
  for (plan, gap, payment) in purchases {
    if plan.map(chosen => slow.planned(chosen)) is some(move) and slow.switch(move) {
      _ = made.switch(move.tariff.source(), move.day, move.tariff.debts())
    }

    slow.wait(gap)
    old_change = slow.purse / billionths_per_cent
    expected = slow.buy(payment)
    sale = made.buy(slow.date, payment)
    printed = text("purchase", sale, made.account)

    var rows: List<Text> = ["Paid {decimal(payment, 2)}"], owed = List<Text>()
    if old_change > 0 { rows.push("Change {decimal(old_change, 2)}") }
    for index, due in slow.dues {
      if expected.taken[index] > 0 {
        rows.push("{due.name} {decimal(expected.taken[index], 2)}")
        expect line_of(printed, "{due.name} ").contains("  {due.terms(index)}  ")
      }

      left = due.owed + due.debt_not_due
      if left > 0 { owed.push("Still owed for {due.name}: {decimal(left, 2)}") }
    }

    // The model doesn't round a tier's cost, so meter.tests checks these cents against it.
    for index, tier in expected.units.entry_list() {
      rows.push("{tier.key} {decimal(Int(sale.portions[index].cents), 2)}")
      expect energy_on(printed, "{tier.key} ") == tier.value * terms.unit
    }

    rows.push("Change {decimal(slow.purse / billionths_per_cent, 2)}")
    parts = printed.split_text("\n\n").list()
    expect parts[0] == "Model: purchase on {slow.date}"
    expect "{parts[1]}\n{parts[2]}".lines().map(name_and_amount) == rows
    expect energy_on(printed, "Units:") == expected.units.values().sum() * terms.unit
    expect energy_on(printed, "This month") == slow.month_units * terms.unit
    expect parts[3].lines()[2..].join("\n") == owed.join("\n")
  }
}

test "a share's amount can be checked from its receipt alone" (
  share: amounts.Share,
  over: Threshold,
  debt: Payment,
  payments: List<Payment>,
) {
  clause = "debt \"Loan\" {decimal(share, 2)}% of each payment if over {decimal(over, 2)}"
  date = march(1)
  var customer = Account(language.parse(small_tariff(clause)), [debt], date)
  for payment in payments {
    sale = customer.buy(date, payment)
    printed = text("purchase", sale, customer)
    if not printed.contains("\nLoan ") { continue }

    line = line_of(printed, "Loan ")
    cents = column_total(line)
    if line.contains("  just the part over {decimal(over, 2)}  ") {
      expect cents == payment - over
    } else if printed.contains("Still owed") {
      // It's the percentage, to a cent.
      expect (cents * hundred_percent - payment * share).abs() < hundred_percent
    }
  }
}
