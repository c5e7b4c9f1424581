const lifeline: [u8] = embed "../examples/lifeline.tariff"

fn march(day: time.Day) -> Date { Date { year: 2025, month: 3, day } }

fn with_debt(name: Str) -> Meter {
  Meter.open(lifeline.utf8_lossy(), march(1), Map.of_pairs([(name, 50_000)]))
}

test "a saved meter reads back with the same account" (payments: List<Cents>) {
  var meter = with_debt("Arrears")
  for index, payment in payments { _ = meter.buy(march(min(index + 1, 31)), payment) }
  expect Meter.decode(meter.encode()) == meter
}

test "a debt needs a clause that recovers it" {
  name = each("arrears", "Service charge")
  expect with_debt(name) fails NoSuchDebt { name }
}

// Why a file with one purchase is refused, once this part of it has been replaced.
fn reason_after_edit(from: Str, to: Str) -> Text {
  var meter = with_debt("Arrears")
  _ = meter.buy(march(2), 20_000)
  _ = Meter.decode(meter.encode().replace(from, to)) catch Damaged(damage) { return damage.reason }
  "accepted"
}

test "a file that no longer agrees with its receipts is refused" {
  expect reason_after_edit("1.852", "1.952") == "the units of purchase 1 don't match its payment"
  expect reason_after_edit("2025-03-02", "2025-02-02") == "purchase 1 is out of order"
  expect reason_after_edit(`"Arrears":`, `"Loan":`) == `its tariff has no debt named "Loan"`
  expect reason_after_edit("a day", "a week") == `in its tariff, expected "a day" or "a month"`
  expect reason_after_edit("20000", "-1").contains("purchases[0].cents")
}

test "an edit that leaves the units alone is still refused" {
  (from, to) = each(
    ("50000", "50001"),
    ("45.00", "44.99"),
    ("1.852", "1.852001"),
    ("20000", "20001"),
    ("Block 1", "Block A"),
    ("Home Lifeline", "Home"),
  )
  expect reason_after_edit(from, to) == changed_receipts
}

const changed_receipts = "its terms and purchases no longer give the receipts that were issued"

test "a purchase can't be dropped from a file, or moved to another day" {
  flat = "tariff \"Flat\"\nunit 1 kWh\nblock \"All\" 1 per kWh"
  var meter = Meter.open(flat, march(1), Map())
  for day in 1..=3 { _ = meter.buy(march(day), 100) }
  var edited = copy meter.record
  match each(0..5) {
    0 => edited.purchases.truncate(2)
    1 => edited.purchases.remove_range(0, 1)
    2 => edited.purchases.clear()
    3 => edited.purchases[1].date = march(3)
    else => edited.opened.month = 2
  }

  expect Meter.decode(json.encode(edited)) fails Damaged { reason: changed_receipts }
}

test "no digit of a saved file can be changed unnoticed" {
  var meter = with_debt("Arrears")
  for day in [1, 8] { _ = meter.buy(march(day), 30_000) }
  saved = meter.encode().into_bytes()
  for index, byte in saved {
    if not byte.is_digit() { continue }
    var edited = copy saved
    edited[index] = if byte == '9' { '8' } else { byte + 1 }
    expect Meter.decode(edited) fails Damaged { .. }
  }
}

// The rest of this file compares a meter with a slow model of README.md's rules, which lives one
// day, one cent and one unit at a time. Its meter unit is 0.1 kWh.

type Small = Int where 1 <= it <= 40
type Percent = Int where 1 <= it <= 100
type Kind = daily_charge | monthly_charge | daily_instalment | monthly_instalment | share
type Payment = Int where 0 <= it <= 400
type Gap = Int where 0 <= it <= 45
type Thousandths = Int where 1 <= it <= 999

data ModelClause { kind: Kind, number: Percent, debt: u8 }
data ModelBlock { units: Small, price: Thousandths }

data ModelTariff {
  clauses: List<ModelClause>,
  free: Small?,
  blocks: List<ModelBlock>,
  top_price: Thousandths,
}

fn tenths(units: Int) -> Text { "{units / 10}.{units % 10} kWh" }

fn ModelTariff.source(self) -> Text {
  var lines: List<Text> = [`tariff "Model"`, "unit 0.1 kWh"]
  for index, clause in @clauses {
    amount = "{clause.number / 100}.{(clause.number % 100).zero_pad(2)}"
    lines.push(match clause.kind {
      :daily_charge => "charge \"{index}\" {amount} a day"
      :monthly_charge => "charge \"{index}\" {amount} a month"
      :daily_instalment => "debt \"{index}\" {amount} a day"
      :monthly_instalment => "debt \"{index}\" {amount} a month"
      :share => "debt \"{index}\" {clause.number}% of {if index == 0 { "each payment" } else { "the rest" }}"
    })
  }

  var end: Int = @free else 0
  if end > 0 { lines.push("free \"Free\" {tenths(end)} a month") }
  for index, block in @blocks {
    end += block.units
    lines.push("block \"B{index}\" 0.{block.price.zero_pad(3)} per kWh up to {tenths(end)}")
  }

  lines.push("block \"Top\" 0.{@top_price.zero_pad(3)} per kWh")
  lines.join("\n")
}

// Which tier a unit of the month is in, and its price in hundredths of a cent.
fn ModelTariff.unit_at(self, position: Int) -> (Int, Int) {
  var end: Int = @free else 0
  if position < end { return (0, 0) }
  first_block = if @free is none { 0 } else { 1 }
  for index, block in @blocks {
    end += block.units
    if position < end { return (first_block + index, block.price) }
  }

  (first_block + @blocks.size, @top_price)
}

data ModelDue { clause: ModelClause, owed: Int = 0, debt_not_due: Int, cents_seen: Int = 0 }

fn ModelDue.start_day(edit self, is_new_month: Bool) {
  amount: Int = match @clause.kind {
    :daily_charge | :daily_instalment => @clause.number
    :monthly_charge | :monthly_instalment => if is_new_month { @clause.number } else { 0 }
    :share => @debt_not_due
  }

  if @clause.kind is :daily_charge | :monthly_charge {
    @owed += amount
  } else {
    @owed += min(amount, @debt_not_due)
    @debt_not_due -= min(amount, @debt_not_due)
  }
}

// Offers the clause one cent. A share takes it if that keeps it within its percentage.
fn ModelDue.takes_cent(edit self) -> Bool {
  @cents_seen += 1
  is_due = @clause.kind != :share
    or @cents_seen * @clause.number / 100 > (@cents_seen - 1) * @clause.number / 100
  if @owed == 0 or not is_due { return false }
  @owed -= 1
  true
}

test "a meter agrees with the slow model" (terms: ModelTariff, purchases: List<(Gap, Payment)>) {
  var date = Date { year: 2023, month: 12, day: 20 }
  var debts = Map<Text, Cents>()
  for index, clause in terms.clauses {
    if clause.kind is not :daily_charge | :monthly_charge { debts["{index}"] = clause.debt }
  }

  var meter = Meter.open(terms.source(), date, debts)
  var model_dues = terms.clauses.map(clause => ModelDue { clause, debt_not_due: clause.debt })
  var month_units = 0, purse = 0  // The purse is in hundredths of a cent.
  for edit due in model_dues { due.start_day(true) }

  for (gap, payment) in purchases {
    for _ in 0..gap {
      date = date.plus_days(1) else panic("a date")
      if date.day == 1 { month_units = 0 }
      for edit due in model_dues { due.start_day(date.day == 1) }
    }

    var taken = List.filled(model_dues.size, 0)
    for _ in 0..payment {
      var index = 0
      while index < model_dues.size and not model_dues[index].takes_cent() { index += 1 }
      if index < model_dues.size { taken[index] += 1 } else { purse += 100 }
    }

    var units = Map<Int, Int>(), costs = Map<Int, Int>()
    loop {
      (tier, price) = terms.unit_at(month_units)
      if price > purse { break }
      purse -= price
      month_units += 1
      units.increment(tier)
      costs.get_or_insert(tier, 0) += price
    }

    sale = meter.buy(date, payment)
    expect sale.taken.map(cents => Int(cents)) == taken
    expect sale.units == units.values().sum()
    expect Map.of(sale.portions, portion => (Int(portion.band), Int(portion.units))) == units
    expect sale.change_after == purse / 100
    for portion in sale.portions {
      exact = costs.get(portion.band) else panic("it has units")
      expect (portion.cents * 100 - exact).abs() < 100
    }
  }

  expect Meter.decode(meter.encode()) == meter
}
