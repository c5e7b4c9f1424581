import ./model { Gap, ModelMeter, ModelTariff, Payment, Plan, billionths_per_cent, decimal }
import ./samples { lifeline, march, small_tariff }
import ./tariff

fn flat_meter() -> Meter { Meter.open(small_tariff(), march(1), Map()) }

fn with_debt(name: Str) -> Meter {
  Meter.open(lifeline, march(1), Map.of_pairs([(name, 50_000)]))
}

test "a saved meter reads back with the same account" (payments: List<Cents>) {
  var meter = with_debt("Arrears")
  for index, payment in payments { _ = meter.buy(march(min(index + 1, 31)), payment) }
  expect Meter.decode(meter.encode()) == meter
}

test "a debt needs a clause that recovers it" {
  name = each("arrears", "Service charge")
  expect with_debt(name) fails NoSuchDebt { name }
}

// Why a file with one purchase is refused, once this part of it has been replaced.
fn reason_after_edit(from: Str, to: Str) -> Text {
  var meter = with_debt("Arrears")
  _ = meter.buy(march(2), 20_000)
  _ = Meter.decode(meter.encode().replace(from, to)) catch Damaged(damage) { return damage.reason }
  "accepted"
}

test "a file that no longer agrees with its receipts is refused" {
  expect reason_after_edit("1.852", "1.952") == "the units of purchase 1 don't match its payment"
  expect reason_after_edit("2025-03-02", "2025-02-02") == "purchase 1 is out of order"
  expect reason_after_edit(`"Arrears":`, `"Loan":`) == `its tariff has no debt named "Loan"`
  expect reason_after_edit("a day", "a week") == `in its tariff, expected "a day" or "a month"`
  expect reason_after_edit("20000", "-1").contains("purchases[0].cents")
}

test "an edit that leaves the units alone is still refused" {
  (from, to) = each(
    ("50000", "50001"),
    ("45.00", "44.99"),
    ("1.852", "1.852001"),
    ("20000", "20001"),
    ("Block 1", "Block A"),
    ("Home Lifeline", "Home"),
  )
  expect reason_after_edit(from, to) == changed_receipts
}

const changed_receipts = "its terms and purchases no longer give the receipts that were issued"

test "a purchase can't be dropped from a file, or moved to another day" {
  var meter = flat_meter()
  for day in 1..=3 { _ = meter.buy(march(day), 100) }
  var edited = copy meter.record
  match each(0..5) {
    0 => edited.purchases.truncate(2)
    1 => edited.purchases.remove_range(0, 1)
    2 => edited.purchases.clear()
    3 => edited.purchases[1].date = march(3)
    else => edited.opened.month = 2
  }

  expect Meter.decode(json.encode(edited)) fails Damaged { reason: changed_receipts }
}

test "no digit of a saved file can be changed unnoticed" {
  var meter = with_debt("Arrears")
  for day in [1, 8] { _ = meter.buy(march(day), 30_000) }
  saved = meter.encode().into_bytes()
  for index, byte in saved {
    if not byte.is_digit() { continue }
    var edited = copy saved
    edited[index] = if byte == '9' { '8' } else { byte + 1 }
    expect Meter.decode(edited) fails Damaged { .. }
  }
}

test "a meter agrees with the slow model" (terms: ModelTariff, purchases: List<(Gap, Payment)>) {
  var slow = ModelMeter(terms)
  var meter = Meter.open(terms.source(), slow.date, terms.debts())
  tiers = copy meter.account.tariff.tiers
  for (gap, payment) in purchases {
    slow.wait(gap)
    expected = slow.buy(payment)
    sale = meter.buy(slow.date, payment)
    expect sale.taken.map(cents => Int(cents)) == expected.taken
    expect sale.units == expected.units.values().sum()
    expect Map.of(sale.portions, portion => (tiers[portion.band].name, Int(portion.units)))
      == expected.units
    expect sale.change_after == slow.purse / billionths_per_cent
    for portion in sale.portions {
      exact = expected.costs.get(tiers[portion.band].name) else panic("it has units")
      expect (portion.cents * billionths_per_cent - exact).abs() < billionths_per_cent
    }
  }

  expect Meter.decode(meter.encode()) == meter
}

test "a flat price is exact at sizes that the model can't count" (
  unit: tariff.MeterUnit,
  price: amounts.Price,
  payment: Cents,
) {
  source = """
    tariff "Flat"
    unit {decimal(unit, 3)} kWh
    block "All" {decimal(price, 6)} per kWh
    """
  var meter = Meter.open(source, march(1), Map())
  expect meter.buy(march(1), payment).units == payment * billionths_per_cent / (price * unit)
}

const loan = `debt "Loan" 100% of each payment`

fn lent(cents: Cents) -> Map<Text, Cents> { Map.of_pairs([("Loan", cents)]) }

test "a purchase is on the tariff of its own day, and replays on it" {
  var meter = flat_meter()
  for (day, price) in [(5, 2), (6, 3), (7, 4), (9, 6)] {
    _ = meter.switch(small_tariff(price: price), march(day), Map())
  }

  sales = [4, 5, 8, 9].map(day => meter.buy(march(day), 1200))
  expect sales.map(sale => sale.units) == [12, 6, 3, 2]
  for index, sale in sales { expect meter.replay(index + 1)?.sale == sale }
  expect Meter.decode(meter.encode()) == meter
}

test "a switch has to come after the opening and the latest purchase" {
  var meter = flat_meter()
  expect meter.switch(small_tariff(price: 2), march(1), Map()) fails :too_early(march(1))
  _ = meter.buy(march(5), 0)
  expect meter.switch(small_tariff(price: 2), march(each(4, 5)), Map()) fails :too_early(march(5))
  expect meter.switch(small_tariff(price: 2), march(6), Map()) == []
}

test "a switch cancels those on its day or later, as if they'd never been" {
  var mended = flat_meter(), direct = flat_meter()
  _ = mended.switch(small_tariff(price: 2), march(4), Map())
  _ = mended.switch(small_tariff(loan, name: "At 3", price: 3), march(5), lent(100))
  _ = mended.switch(small_tariff(loan, name: "At 4", price: 4), march(6), lent(100))
  charged = small_tariff(`charge "Loan" 1 a day`, price: 5)
  expect mended.switch(charged, march(5), Map()).map(switch => switch.tariff.name)
    == ["At 3", "At 4"]

  _ = direct.switch(small_tariff(price: 2), march(4), Map())
  _ = direct.switch(charged, march(5), Map())
  expect mended.encode() == direct.encode()
}

test "a pending switch's debt and names count, and a refusal cancels nothing" {
  var meter = flat_meter()
  _ = meter.switch(small_tariff("{loan}\ncharge \"Levy\" 0 a day", price: 2), march(5), lent(100))
  _ = meter.switch(small_tariff(loan, price: 3), march(9), Map())
  before = meter.encode()
  expect meter.switch(small_tariff(price: 4), march(6), Map()) fails :drops_debts(["Loan"])
  expect meter.switch(
    small_tariff("{loan}\ndebt \"Levy\" 1 a day", price: 4),
    march(10),
    Map(),
  ) fails :reuses_name(_)
  expect meter.encode() == before

  _ = meter.buy(march(5), 100)
  expect meter.switch(small_tariff(price: 4), march(6), Map()).size == 1
  expect Meter.decode(meter.encode()) == meter
}

// It has a purchase under one switch, and another switch to come.
fn switched_meter() -> Meter {
  var meter = flat_meter()
  _ = meter.switch(small_tariff(loan, price: 2), march(5), lent(100))
  _ = meter.buy(march(7), 1000)
  _ = meter.switch(small_tariff(loan, price: 3), march(20), lent(250))
  meter
}

test "a switch can't be edited, added or dropped by hand, even while it's pending" {
  var edited = copy switched_meter().record
  match each(0..7) {
    0 => edited.switches.truncate(1)
    1 => edited.switches.push(SavedSwitch { ..edited.switches[1], date: march(21) })
    2 => edited.switches[0].date = march(6)
    3 => edited.switches[1].date = march(21)
    4 => edited.switches[1].debts_in_cents = Map()
    5 => edited.switches[1].tariff = small_tariff(loan)
    else => edited.switches[1].tariff.add("  # A comment.")
  }

  expect Meter.decode(json.encode(edited)) fails Damaged { reason: changed_receipts }
}

test "a file with a switch that makes no sense, or with no checksum for it, is refused" {
  var edited = copy switched_meter().record
  reason = match each(0..5) {
    0 => {
      edited.checksum = none
      "it has a switch, but no checksum"
    }
    1 => {
      edited.switches[0].date = march(1)
      "switch 1 is out of order"
    }
    2 => {
      edited.switches[1].date = march(5)
      "switch 2 is out of order"
    }
    3 => {
      edited.switches[1].tariff = small_tariff(price: 3)
      `switch 2 has no debt named "Loan"`
    }
    else => {
      edited.switches[1].tariff.add("!")
      `in switch 2, expected "up to"`
    }
  }

  expect Meter.decode(json.encode(edited)) fails Damaged { reason }
}

test "a refusal names each charge that would change its period, and no debt or new name" {
  clauses = """
    charge "A" 1 a day
    debt "Loan" 1 a day
    charge "B" 1 a day
    charge "Old" 1 a day
    """
  var meter = Meter.open(small_tariff(clauses), march(1), lent(100))
  monthly = small_tariff(clauses.replace("day", "month").replace("Old", "New"))
  expect meter.switch(monthly, march(31), Map()) fails :mixes_periods(["A", "B"])
  expect meter.accepts(monthly, Date { year: 2026, month: 3, day: 1 }, Map())
  expect meter.accepts(monthly, Date { year: 2026, month: 3, day: 2 }, Map())
}

test "of two old charges whose names read the same, the one that's continued keeps its period" {
  twins = "charge \"A  b\" 1 a month\ncharge \"A b\" 1 a day"
  var meter = Meter.open(small_tariff(twins), march(1), Map())
  expect meter.accepts(small_tariff(`charge "A b" 2 a day`), march(2), Map())
  expect not meter.accepts(small_tariff(`charge "A b" 2 a month`), march(2), Map())
}

test "a month that an earlier release let have a charge both ways takes no new switch with it" {
  var meter = Meter.open(small_tariff(Fee.monthly.clause), march(1), Map())
  saved = SavedSwitch {
    date: march(2),
    tariff: small_tariff(Fee.daily.clause),
    debts_in_cents: Map(),
  }

  meter.set_switches([saved], [read_switch(saved)])
  fee = each(Fee.all)
  expect meter.accepts(small_tariff(fee.clause), march(3), Map()) == (fee == :absent)
  expect meter.accepts(small_tariff(Fee.monthly.clause), march(2), Map())
}

// One charge, in each form that it can take. The extra space doesn't make it another.
table Fee | clause: Str {
  absent  | ""
  daily   | `charge "Meter fee" 1 a day`
  monthly | `charge "Meter  fee" 31 a month`
}

// Days after 2024-12-20, as far as the start of February.
const last_offset = 45
type Offset = Int where 0 <= it <= last_offset

fn after_opening(days: Offset) -> Date {
  Date { year: 2024, month: 12, day: 20 }.plus_days(days) else panic("a date")
}

fn has_mixed_month(fee_by_day: [Fee]) -> Bool {
  seen = List.filled_by(fee_by_day.size, i => (after_opening(i).month, fee_by_day[i]))
  seen.any(((month, fee)) => fee == :daily and seen.has((month, :monthly)))
}

test "a switch is refused just if some month would have a charge both ways" (
  first: Fee,
  steps: List<(Offset, Fee, Bool)>,
) {
  var meter = Meter.open(small_tariff(first.clause), after_opening(0), Map())
  var calendar = List.filled(last_offset + 1, first)
  for (offset, fee, then_buys) in steps {
    day = after_opening(offset)
    if day <= meter.account.today { continue }

    planned = List.filled_by(calendar.size, i => if i < offset { calendar[i] } else { fee })
    is_accepted = meter.accepts(small_tariff(fee.clause), day, Map())
    expect is_accepted == not has_mixed_month(planned)
    if is_accepted { calendar = planned }
    if then_buys { _ = meter.buy(day, 0) }
  }
}

// Records the switch, unless it's refused.
fn Meter.accepts(edit self, source: Str, day: Date, debts: Map<Text, Cents>) -> Bool {
  _ = @switch(source, day, debts) catch _ { return false }
  true
}

type Step = buy(Gap, Payment) | switch(Plan)

test "a meter that switches agrees with the slow model, and keeps its receipts" (
  terms: ModelTariff,
  steps: List<Step>,
) {
  var slow = ModelMeter(terms), issued = List<Replay?>()
  var meter = Meter.open(terms.source(), slow.date, terms.debts())
  for step in steps {
    match step {
      :buy(gap, payment) => {
        slow.wait(gap)
        expected = slow.buy(payment)
        sale = meter.buy(slow.date, payment)
        expect sale.taken.map(cents => Int(cents)) == expected.taken
        expect sale.units == expected.units.values().sum()
        for index, due in slow.dues {
          expect meter.account.deductions[index].name == due.name
          expect meter.account.still_owed(index) == due.owed + due.debt_not_due
        }

        issued.push(meter.replay(issued.size + 1))
      }
      :switch(plan) => {
        move = slow.planned(plan)
        is_accepted = meter.accepts(move.tariff.source(), move.day, move.tariff.debts())
        expect is_accepted == slow.switch(move)
      }
    }
  }

  expect Meter.decode(meter.encode()) == meter
  for index, past in issued { expect meter.replay(index + 1) == past }
}

test "switching to the same tariff changes nothing that's paid or got" (
  terms: ModelTariff,
  purchases: List<(Gap, Gap, Payment)>,
) {
  var date = march(30)
  var stayed = Meter.open(terms.source(), date, terms.debts()), moved = copy stayed
  for (delay, gap, payment) in purchases {
    _ = moved.switch(terms.source(), date.plus_days(1 + delay) else panic("a date"), Map())
    date = date.plus_days(gap) else panic("a date")
    expect moved.buy(date, payment) == stayed.buy(date, payment)
    expect moved.account.curve == stayed.account.curve
  }
}
