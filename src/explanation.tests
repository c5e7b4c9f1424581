import time { Date }
import ./amounts { Cents }
import ./meter { Meter }
import ./model {
  Gap, ModelMeter, ModelTariff, Payment, Plan, Threshold, billionths_per_cent, decimal,
}
import ./receipt
import ./samples { date_of, lifeline, march, small_tariff }

// Makes these purchases, each a number of days after 2025-03-01 and a payment.
fn meter_with(arrears: Cents, purchases: [(Int, Cents)]) -> Meter {
  opened = march(1)
  var made = Meter.open(lifeline, opened, Map.of_pairs([("Arrears", arrears)]))
  for (days, payment) in purchases {
    _ = made.buy(opened.plus_days(days) else panic("a date"), payment)
  }

  made
}

fn Meter.past(self, number: Int) -> Replay { @replay(number) else panic("it was made") }

test "the same money buys less later in the month" {
  weekly = meter_with(0, [(0, 32_600), (7, 32_600)])

  // 277.80 bought Block 1 exactly. The second time, 303.60 is left, and it all meets Block 2.
  expect text(weekly.past(1), weekly.past(2)) == """
    Purchase 1 on 2025-03-01 got 200.0 kWh for 326.00.
    Purchase 2 on 2025-03-08 got 114.9 kWh for 326.00, which is 85.1 kWh less.

    -10.4 kWh  Service charge          22.40 was owed, against 3.20
    +20.1 kWh  Network charge          0.00 was owed, against 45.00
    -50.0 kWh  Free basic electricity  50.0 kWh was already used that month, against 0.0 kWh
    -44.8 kWh  Block 1                 150.0 kWh was already used that month, against 0.0 kWh

    """
}

test "a new month gives the free units back" {
  monthly = meter_with(0, [(0, 32_600), (30, 32_600), (31, 32_600)])
  expect text(monthly.past(2), monthly.past(3))
    .contains("\n+50.0 kWh  Free basic electricity  0.0 kWh was")
}

test "a cleared debt and a different payment are named" {
  cleared = meter_with(5000, [(0, 20_000), (0, 10_000)])
  explanation = text(cleared.past(1), cleared.past(2))
  expect explanation.contains("  100.00 was paid, against 200.00\n")
  expect explanation.contains("  0.00 was owed, against 50.00\n")
  expect text(cleared.past(1), cleared.past(1)).ends_with("which is the same.\n")
}

test "the last step is left with no more than change can explain" (
  arrears: u16,
  payments: [u16; 3],
  gaps: [u8; 3],
) {
  days = [gaps[0] % 20, gaps[0] % 20 + gaps[1] % 20, gaps[0] % 20 + gaps[1] % 20 + gaps[2] % 20]
  made = meter_with(arrears, List.filled_by(3, i => (Int(days[i]), Cents(payments[i]))))
  rows = comparison.compare(made.past(each(1..=3)), made.past(each(1..=3))).rows

  // The change is under 31 cents, rounding adds one, and no paid unit costs less than 18.
  expect rows[rows.size - 1].units.abs() <= 2
}

// Opens on 03-01 and switches on 03-02. It buys for 100.00 on 03-01, 03-03 and 03-04. Units cost
// 1.00, and a debt named Loan is 500.00.
fn switched_between(before: Str, after: Str) -> Meter {
  debts: Map<Text, Cents> = if before.contains("Loan") {
    Map.of_pairs([("Loan", 50_000)])
  } else {
    Map()
  }

  var made = Meter.open(small_tariff(before, name: "Old"), march(1), debts)
  _ = made.switch(small_tariff(after, name: "New"), march(2), Map())
  for day in [1, 3, 4] { _ = made.buy(march(day), 10_000) }
  made
}

// The rows that explain one purchase against another, with single spaces.
fn Meter.rows(self, number: Int, against: Int) -> List<Text> {
  lines = text(@past(against), @past(number)).lines()
  lines[min(3, lines.size)..].map(line => line.words().list().join(" "))
}

const new_tariff = "Tariff New from 2025-03-02, against Old from 2025-03-01"

test "a new share is down to the tariff, and what a charge had run up isn't" {
  made = switched_between(
    "debt \"Loan\" 10% of each payment\ncharge \"Daily\" 1 a day",
    "debt \"Loan\" 30% of each payment\ncharge \"Daily\" 5 a day",
  )
  expect made.rows(2, 1) == ["-20 kWh {new_tariff}", "-9 kWh Daily 10.00 was owed, against 1.00"]
  expect made.rows(1, 2) == [
    "+20 kWh Tariff Old from 2025-03-01, against New from 2025-03-02",
    "+9 kWh Daily 1.00 was owed, against 10.00",
  ]
}

test "a clause that only one purchase had, or that became instalments, is down to the tariff" {
  (before, after, gain) = each(
    ("", `charge "Daily" 5 a day`, "-10"),
    (`charge "Daily" 5 a day`, "", "+5"),
    (`debt "Loan" 10% of each payment`, `debt "Loan" 2 a day`, "+6"),
    (`debt "Loan" 2 a day`, `debt "Loan" 10% of each payment`, "-8"),
  )
  expect switched_between(before, after).rows(2, 1) == ["{gain} kWh {new_tariff}"]
}

test "a threshold that's added, changed or removed is down to the tariff" {
  (before, after, gain) = each(
    ("", " if over 100", "+30"),
    (" if over 50", " if over 100", "+30"),
    (" if over 50", " if over 90", "+20"),
    (" if over 100", "", "-30"),
  )
  share = `debt "Loan" 30% of each payment`
  expect switched_between(share + before, share + after).rows(2, 1) == ["{gain} kWh {new_tariff}"]
}

test "what a small payment is spared is down to the payment" {
  source = small_tariff(`debt "Loan" 25% of each payment if over 40`)
  var made = Meter.open(source, march(1), Map.of_pairs([("Loan", 50_000)]))
  for payment in [10_000, 4000] { _ = made.buy(march(1), payment) }
  expect made.rows(2, 1) == ["-35 kWh Payment 40.00 was paid, against 100.00"]
  expect made.rows(1, 2) == ["+35 kWh Payment 100.00 was paid, against 40.00"]
}

test "a dropped charge has its own row until it's paid off" {
  made = switched_between(`charge "Monthly" 130 a month`, "")
  expect made.rows(2, 1) == ["+70 kWh Monthly 30.00 was owed, against 130.00"]
  expect made.rows(3, 2) == ["+30 kWh Monthly 0.00 was owed, against 30.00"]
  expect made.rows(3, 1) == ["+100 kWh {new_tariff}"]
}

test "what the month's count takes from a new allowance is down to the tariff too" {
  expect switched_between("", `free "Free" 120 kWh a month`).rows(2, 1) == ["+20 kWh {new_tariff}"]
  expect switched_between("", `free "Free" 100 kWh a month`).rows(2, 1) == []
}

test "a tier keeps its row and its reason under a name that reads the same, of either kind" {
  made = switched_between(
    `block "First  units" 1 per kWh up to 120 kWh`,
    `free "First units" 120 kWh a month`,
  )
  expect made.rows(2, 1) == [
    "+120 kWh {new_tariff}",
    "-100 kWh First units 100 kWh was already used that month, against 0 kWh",
  ]
}

test "a row gives the month's total even if the switch came before both purchases" {
  made = switched_between("", `free "Free" 120 kWh a month`)
  expect made.rows(3, 2) == ["-20 kWh Free the month's total so far was 220 kWh, against 100 kWh"]
}

test "two old allowances whose names read the same each keep their own reason" {
  twins = "free \"A b\" 5 kWh a month\nfree \"A  b\" 7 kWh a month"
  var made = Meter.open(small_tariff(twins), march(1), Map())
  for _ in 0..2 { _ = made.buy(march(1), 0) }
  expect made.rows(2, 1) == [
    "-5 kWh A b 5 kWh was already used that month, against 0 kWh",
    "-7 kWh A b 7 kWh was already used that month, against 0 kWh",
  ]
}

// Makes these purchases in March, each a day and a payment. On 04-01 it switches, and repeats the
// last payment.
fn switched_in_april(before: Str, purchases: [(time.Day, Cents); 2], after: Str) -> Meter {
  april = date_of("2025-04-01")
  var made = Meter.open(before, march(1), Map())
  for (day, payment) in purchases { _ = made.buy(march(day), payment) }
  _ = made.switch(after, april, Map())
  _ = made.buy(april, purchases[1].1)
  made
}

test "an allowance that the other purchase's tariff lacked is down to the tariff" {
  made = switched_in_april(
    small_tariff(name: "Flat", price: 2),
    [(1, 20_000), (20, 10_000)],
    small_tariff(`free "Free units" 50 kWh a month`, name: "Basic", price: 2),
  )
  expect text(made.past(2), made.past(3)) == """
    Purchase 2 on 2025-03-20 got 50 kWh for 100.00.
    Purchase 3 on 2025-04-01 got 100 kWh for 100.00, which is 50 kWh more.

    +50 kWh  Tariff  Basic from 2025-04-01, against Flat from 2025-03-01

    """
}

fn with_free(kwh: Int) -> Text {
  clauses = "free \"Free units\" {kwh} kWh a month\nblock \"Low\" 1.00 per kWh up to 200 kWh"
  small_tariff(clauses, name: "Free {kwh}", price: 4)
}

test "a row gives the month's total where the receipts don't show what it would say was used" {
  made = switched_in_april(with_free(100), [(1, 0), (2, 20_000)], with_free(50))
  expect text(made.past(2), made.past(3)) == """
    Purchase 2 on 2025-03-02 got 125 kWh for 200.00.
    Purchase 3 on 2025-04-01 got 212 kWh for 200.00, which is 87 kWh more.

    +37 kWh  Low         the month's total so far was 0 kWh, against 100 kWh
    +50 kWh  Free units  the month's total so far was 0 kWh, against 100 kWh

    """
}

// A tariff with three of four names, so that a switch can resize, reorder, add or drop a tier, or
// turn an allowance into a block.
data Layout { first_name: NameIndex, is_free: Bool, sizes: [TierSize; 2] }

type NameIndex = Int where 0 <= it < 4
type TierSize = Int where 1 <= it <= 40

fn Layout.source(self) -> Text {
  names = List.filled_by(3, i => "\"N{(@first_name + i) % 4}\"")
  first = if @is_free {
    "free {names[0]} {@sizes[0]} kWh a month"
  } else {
    "block {names[0]} 0.05 per kWh up to {@sizes[0]} kWh"
  }

  """
    tariff "T"
    unit 1 kWh
    {first}
    block {names[1]} 0.10 per kWh up to {@sizes[0] + @sizes[1]} kWh
    block {names[2]} 0.30 per kWh
    """
}

// What the printed receipts of a purchase's month show under this name, before that purchase.
fn Meter.shown_before(self, number: Int, name: Str) -> Text {
  month = @past(number).after.today.year_month()
  var kwh = 0
  for earlier in List.filled_by(number - 1, i => @past(i + 1)) {
    if earlier.after.today.year_month() != month { continue }
    for line in receipt.text("purchase", earlier.sale, earlier.after).lines() {
      words = line.words().list()
      if words.first() == name { kwh += words[1].to_int() else panic("{line}") }
    }
  }

  "{kwh} kWh"
}

test "what's said to have been used already is what the printed receipts show" (
  first: Layout,
  purchases: [(Layout?, Bool, Payment); 5],
) {
  var date = march(1)
  var made = Meter.open(first.source(), date, Map())
  for (layout, is_next_month, payment) in purchases {
    date = date.plus_days(if is_next_month { 31 } else { 1 }) else panic("a date")
    if layout is some(next) { _ = made.switch(next.source(), date, Map()) }
    _ = made.buy(date, payment)
  }

  for number in 1..=purchases.size {
    for against in 1..=purchases.size {
      for row in made.rows(number, against).filter(row => row.contains("used")) {
        name = row.words().get(2) else panic("{row}")
        (now, then) = (made.shown_before(number, name), made.shown_before(against, name))
        expect row.ends_with(" {now} was already used that month, against {then}")
      }
    }
  }
}

// A purchase in the slow model, just before it's made.
data Trial { meter: ModelMeter, payment: Payment }

fn Trial.units(self) -> Int {
  var meter = copy @meter
  meter.buy(@payment).units.values().sum()
}

fn Trial.kwh(self, units: Int) -> Text { amounts.kwh_text(units, @meter.tariff.unit) }
fn Trial.tier_at(self, position: Int) -> Text { @meter.tariff.unit_at(position).0 }

fn Trial.issued_under(self, tier: Str) -> Text { @kwh(@meter.month_tiers.get(tier) else 0) }

fn Trial.used(self, tier: Str) -> Text {
  var count = 0
  for position in 0..@meter.month_units {
    if @tier_at(position) == tier { count += 1 }
  }

  @kwh(count)
}

// The rows that `why` should print, with single spaces, by NOTES.md's order of changes.
fn model_rows(other: Trial, subject: Trial) -> List<Text> {
  var trial = Trial { ..other, payment: subject.payment }
  paid = "{decimal(subject.payment, 2)} was paid, against {decimal(other.payment, 2)}"
  var steps: List<(Int, Text)> = [(trial.units(), "Payment {paid}")]

  tariff_row = "Tariff Model from {subject.meter.since}, against Model from {other.meter.since}"
  if subject.meter.since != other.meter.since {
    trial.meter.tariff = subject.meter.tariff
    trial.meter.dues = subject.meter.dues.map(due => {
      source = other.meter.dues.first_where(own => own.name == due.name) else return due
      is_in_both = [due, source].all(one => not one.is_dropped or one.owed > 0)
      if not is_in_both or due.is_share() != source.is_share() { return due }
      model.ModelDue { ..due, owed: source.owed, fraction: source.fraction }
    })

    steps.push((trial.units(), tariff_row))
  }

  restated = copy trial

  for index, due in subject.meter.dues {
    was = replace(edit trial.meter.dues[index].owed, due.owed)
    steps.push(
      (trial.units(), "{due.name} {decimal(due.owed, 2)} was owed, against {decimal(was, 2)}")
    )
  }

  // The count moves one unit at a time, and each tier answers for its own units.
  target = subject.meter.month_units
  (direction, offset) = if trial.meter.month_units < target { (1, 0) } else { (-1, -1) }
  while trial.meter.month_units != target {
    tier = trial.tier_at(trial.meter.month_units + offset)
    while trial.meter.month_units != target
        and trial.tier_at(trial.meter.month_units + offset) == tier {
      trial.meter.month_units += direction
    }

    (now, then) = (subject.issued_under(tier), other.issued_under(tier))
    row = if not other.meter.tariff.has_tier(tier) {
      tariff_row
    } else if subject.used(tier) == now and restated.used(tier) == then {
      "{tier} {now} was already used that month, against {then}"
    } else {
      "{tier} the month's total so far was {other.kwh(target)}, against {other.kwh(other.meter.month_units)}"
    }

    steps.push((trial.units(), row))
  }

  kept = decimal(subject.meter.purse / billionths_per_cent, 2)
  kept_before = decimal(other.meter.purse / billionths_per_cent, 2)
  steps.push(
    (subject.units(), "Change and rounding {kept} was brought forward, against {kept_before}")
  )

  var gains = Map<Text, Int>(), before = other.units()
  for (after, row) in steps {
    gains.get_or_insert(row, 0) += after - before
    before = after
  }

  var rows = List<Text>()
  for row, gain in gains {
    if gain != 0 {
      rows.push("{if gain > 0 { "+" } else { "" }}{other.kwh(gain)} {row}")
    }
  }

  rows
}

test "a printed explanation agrees with the slow model" (
  terms: ModelTariff,
  purchases: [(Plan?, Gap, Payment); 3],
) {
  expect_model_explanations(terms, purchases)
}

// Two generated tariffs seldom have a share in common, so these always do.
test "an explanation agrees with the slow model when a switch changes a threshold" (
  terms: ModelTariff,
  before: Threshold?,
  after: Threshold?,
  payments: [Payment; 3],
) {
  plan = Plan { gap: 1, waits_for_first: false, tariff: terms.with_share(after) }
  expect_model_explanations(terms.with_share(before), [
    (none, 0, payments[0]),
    (none, 1, payments[1]),
    (plan, 0, payments[2]),
  ])
}

fn expect_model_explanations(terms: ModelTariff, purchases: [(Plan?, Gap, Payment)]) {
  var slow = ModelMeter(terms), trials = List<Trial>()
  var made = Meter.open(terms.source(), slow.date, terms.debts())
  for (plan, gap, payment) in purchases {
    if plan.map(chosen => slow.planned(chosen)) is some(move) and slow.switch(move) {
      _ = made.switch(move.tariff.source(), move.day, move.tariff.debts())
      while slow.date < move.day { slow.wait(1) }  // So that the purchase is under it.
    }

    slow.wait(gap)
    trials.push(Trial { meter: slow, payment })
    _ = slow.buy(payment)
    _ = made.buy(slow.date, payment)
  }

  for i, other in trials {
    for j, subject in trials {
      expect made.rows(j + 1, i + 1) == model_rows(other, subject)

      gain = subject.units() - other.units()
      verdict = "{other.kwh(gain.abs())} {if gain < 0 { "less" } else { "more" }}"
      printed = text(made.past(i + 1), made.past(j + 1))
      expect printed.lines()[1]
        .ends_with("which is {if gain == 0 { "the same" } else { verdict }}.")
    }
  }
}
