// A tariff's clauses, and what they mean.
import time { Date }
import ./amounts { Cents, Price, Share, WattHours }
import ./ladder { Band, Ladder, Units }

pub type MeterUnit = WattHours where 0 < it <= 1_000_000

pub data Tariff {
  name: Text,
  unit: MeterUnit,
  deductions: List<Deduction>,  // In the order that a payment meets them.
  tiers: Tiers,                 // In the order that a month's units are issued.
}

pub data Deduction { name: Text, rule: Rule }

pub type Rule = charge(Cents, Period) | debt_instalment(Cents, Period) | debt_share(Share)

pub type Period = day | month

// A price block, or a free allowance if it has no price. It lasts until the month's units reach
// `end`.
pub data Tier { name: Text, price: Price?, end: Units? } where end is not none or price is not none

pub type Tiers = List<Tier> where it.size > 0 and it[it.size - 1].end is none

pub fn Tariff.ladder(self) -> Ladder {
  // A millionth of the currency per kWh is one ten-millionth of a cent per Wh.
  @tiers.map(tier => Band { end: tier.end, rate: i128(tier.price else 0) * @unit })
}

pub fn Tariff.kwh_text(self, units: i128) -> Text { amounts.kwh_text(units, @unit) }

pub fn Tariff.debt_names(self) -> List<Text> {
  @deductions.filter(deduction => deduction.rule.is_debt()).map(deduction => deduction.name)
}

// A deduction's terms, as the tariff language words them.
pub fn Tariff.deduction_terms(self, index: Size) -> Text {
  match @deductions[index].rule {
    :charge(amount, period) | :debt_instalment(amount, period) =>
      "{amounts.cents_text(amount)} a {period.name}"
    :debt_share(share) => "{amounts.share_text(share)} {share_wording(index)}"
  }
}

// A share is of what the earlier deductions leave, and its wording has to be honest about that.
pub fn share_wording(index: Size) -> Str {
  if index == 0 { "of each payment" } else { "of the rest" }
}

pub fn Tier.terms(self) -> Text {
  if @price is some(price) { "at {amounts.price_text(price)}" } else { "free" }
}

pub fn Rule.is_debt(self) -> Bool {
  match self {
    :charge(_, _) => false
    :debt_instalment(_, _) | :debt_share(_) => true
  }
}

// The share of what reaches the clause that it takes, while anything is owed under it.
pub fn Rule.share(self) -> Share {
  match self {
    :charge(_, _) | :debt_instalment(_, _) => amounts.whole
    :debt_share(share) => share
  }
}

// All that has fallen due under the clause by the end of `today`, for a meter that was opened with
// this debt. It depends on the calendar alone, and not on when the customer buys.
pub fn Rule.levied(self, debt: Cents, opened: Date, today: Date) -> Int {
  require opened <= today
  claim result >= 0
  claim if @is_debt() { result <= debt }
  claim if self is :charge(amount, :day) {
    result == amount * (time.days_between(opened, today) + 1)
  }

  claim if self is :charge(amount, :month) {
    result == amount * ((today.year - opened.year) * 12 + today.month - opened.month + 1)
  }

  match self {
    :charge(amount, period) => amount * period.count(opened, today)
    :debt_instalment(amount, period) => min(debt, amount * period.count(opened, today))
    :debt_share(_) => debt
  }
}

// How many days or calendar months have begun, counting both the first and the last.
fn Period.count(self, first: Date, last: Date) -> Int {
  match self {
    :day => time.days_between(first, last) + 1
    :month => first.year_month().months_until(last.year_month()) + 1
  }
}

pub proof fn time_never_lowers_a_levy(
  rule: Rule,
  debt: Cents,
  opened: Date,
  early: Date,
  late: Date,
) {
  require opened <= early <= late
  claim rule.levied(debt, opened, early) <= rule.levied(debt, opened, late)
}
