// A tariff's clauses, and what they mean.
import time { Date }
import ./amounts { Cents, Price, Share, WattHours }
import ./ladder { Band, Ladder, Units, exact_per_cent }

pub type MeterUnit = WattHours where 0 < it <= 1_000_000

pub data Tariff {
  name: Text,
  unit: MeterUnit,
  deductions: List<Deduction>,  // In the order that a payment meets them.
  tiers: Tiers,                 // In the order that a month's units are issued.
}

// Names that read the same have the same key, which is `matching.name_key`. A deduction keeps its
// key, since every command matches deductions at each switch in a meter's file. A tier doesn't,
// since only `why` and a new switch match tiers, and keying them all would slow the other commands.
pub data Deduction { name: Text, key: Text, rule: Rule }

pub type Rule =
  | charge(Cents, Period)
  | debt_instalment(Cents, Period)
  | debt_share(Share, threshold: Cents)  // The threshold is the `if over` amount, or else 0.

pub type Period = day | month

// A price block, or a free allowance if it has no price. It lasts until the month's units reach
// `end`.
pub data Tier { name: Text, price: Price?, end: Units? } where end is not none or price is not none

// The free allowances come first, and each tier ends after the one before.
pub type Tiers = List<Tier>
  where it.size > 0
    and it[it.size - 1].end is none
    and every i in 1..it.size { ladder.is_before(it[i - 1].end, it[i].end) }
    and every i in 1..it.size { it[i].price is not none or it[i - 1].price is none }

// Whether each band is its tier, with a rate that is just what one meter unit costs at its price.
pub spec fn Tariff.is_priced_by(self, bands: [Band]) -> Bool {
  bands.size == @tiers.size and every i in 0..bands.size {
    // In cents, rate / exact_per_cent == 100 * (price / 1_000_000) * (unit / 1000).
    bands[i].end == @tiers[i].end
      and bands[i].rate * 1_000_000 * 1000
        == 100 * (@tiers[i].price else 0) * @unit * exact_per_cent
  }
}

pub fn Tariff.ladder(self) -> Ladder {
  claim @is_priced_by(result)

  // A millionth of the currency per kWh is one ten-millionth of a cent per Wh.
  @tiers.map(tier => Band { end: tier.end, rate: i128(tier.price else 0) * @unit })
}

pub fn Tariff.kwh_text(self, units: i128) -> Text { amounts.kwh_text(units, @unit) }

pub fn Tariff.debt_names(self) -> List<Text> {
  @deductions.filter(deduction => deduction.rule.is_debt()).map(deduction => deduction.name)
}

// A deduction's terms, as the tariff language words them.
pub fn Tariff.deduction_terms(self, index: Size) -> Text {
  match @deductions[index].rule {
    :charge(amount, period) | :debt_instalment(amount, period) =>
      "{amounts.cents_text(amount)} a {period.name}"
    :debt_share(share, threshold) => {
      condition = if threshold > 0 { " if over {amounts.cents_text(threshold)}" } else { "" }
      "{amounts.share_text(share)} {share_wording(index)}{condition}"
    }
  }
}

// A share is of what the earlier deductions leave, and its wording has to be honest about that.
pub fn share_wording(index: Size) -> Str {
  if index == 0 { "of each payment" } else { "of the rest" }
}

pub fn Tier.terms(self) -> Text {
  if @price is some(price) { "at {amounts.price_text(price)}" } else { "free" }
}

pub fn Rule.is_debt(self) -> Bool {
  match self {
    :charge(_, _) => false
    :debt_instalment(_, _) | :debt_share(..) => true
  }
}

// What stands in for the rule once a tariff has dropped its clause. It's of the same kind, levies
// nothing more, and takes whatever is unpaid.
pub fn Rule.lapsed(self) -> Rule {
  if @is_debt() { :debt_instalment(0, :month) } else { :charge(0, :month) }
}

// The share of what reaches the clause that it takes, while anything is owed under it.
pub fn Rule.share(self) -> Share {
  claim result == if self is :debt_share(share, _) { share } else { amounts.hundred_percent() }

  match self {
    :charge(_, _) | :debt_instalment(_, _) => amounts.whole
    :debt_share(share, _) => share
  }
}

// The clause takes nothing unless more than this reaches it.
pub fn Rule.threshold(self) -> Cents {
  claim result == if self is :debt_share(_, threshold) { threshold } else { 0 }

  match self {
    :charge(_, _) | :debt_instalment(_, _) => 0
    :debt_share(_, threshold) => threshold
  }
}

// What NOTES.md says that a customer has come to owe under the clause, in all.
pub spec fn Rule.due_by(self, debt: Int, opened: Date, today: Date) -> Int {
  days = time.days_between(opened, today) + 1
  months = (today.year - opened.year) * 12 + today.month - opened.month + 1
  match self {
    :charge(amount, :day) => amount * days
    :charge(amount, :month) => amount * months
    :debt_instalment(amount, :day) => min(amount * days, debt)
    :debt_instalment(amount, :month) => min(amount * months, debt)
    :debt_share(..) => debt
  }
}

// How many days and calendar months begin in some stretch of time.
pub data Span { days: Size, months: Size }

// A meter's first day counts as the start of a month, whatever its date.
pub const opening_day = Span { days: 1, months: 1 }

// From the end of one day to the end of another.
pub fn Span.between(first: Date, last: Date) -> Span {
  require first <= last
  claim result.days == time.days_between(first, last)
  claim result.months == months_between(first, last)

  Span {
    days: time.days_between(first, last),
    months: first.year_month().months_until(last.year_month()),
  }
}

// What NOTES.md says has fallen due under the clause in all, once this many more days and months
// have begun.
pub spec fn Rule.due_after(self, debt: Int, earlier: Int, days: Int, months: Int) -> Int {
  match self {
    :charge(amount, :day) => earlier + amount * days
    :charge(amount, :month) => earlier + amount * months
    :debt_instalment(amount, :day) => min(earlier + amount * days, debt)
    :debt_instalment(amount, :month) => min(earlier + amount * months, debt)
    :debt_share(..) => debt
  }
}

// The same, from the end of one day to the end of another.
pub spec fn Rule.due_between(self, debt: Int, earlier: Int, first: Date, last: Date) -> Int {
  @due_after(debt, earlier, time.days_between(first, last), months_between(first, last))
}

pub spec fn months_between(first: Date, last: Date) -> Int {
  (last.year - first.year) * 12 + last.month - first.month
}

// All that has fallen due under the clause by the end of a span, given what had before it.
pub fn Rule.levied(self, debt: Int, earlier: Int, span: Span) -> Int {
  claim if debt >= 0 and earlier >= 0 { result >= 0 }
  claim if self is not :charge(..) { result <= debt }
  claim result == @due_after(debt, earlier, span.days, span.months)

  match self {
    :charge(amount, period) => earlier + amount * span.count(period)
    :debt_instalment(amount, period) => min(debt, earlier + amount * span.count(period))
    :debt_share(..) => debt
  }
}

fn Span.count(self, period: Period) -> Size {
  match period {
    :day => @days
    :month => @months
  }
}

// It makes no difference where a stretch of time is cut in two.
pub proof fn spans_add_up(
  rule: Rule,
  debt: Int,
  earlier: Int,
  days: Int,
  months: Int,
  more_days: Int,
  more_months: Int,
) {
  require more_days >= 0 and more_months >= 0
  claim rule.due_after(debt, rule.due_after(debt, earlier, days, months), more_days, more_months)
    == rule.due_after(debt, earlier, days + more_days, months + more_months)
}

pub proof fn levies_add_up(
  rule: Rule,
  debt: Int,
  earlier: Int,
  first: Date,
  middle: Date,
  last: Date,
) {
  require middle <= last
  claim rule.due_between(debt, rule.due_between(debt, earlier, first, middle), middle, last)
    == rule.due_between(debt, earlier, first, last)
  claim rule.due_between(debt, rule.due_by(debt, first, middle), middle, last)
    == rule.due_by(debt, first, last)

  (days, months) = (time.days_between(first, middle), months_between(first, middle))
  (more_days, more_months) = (time.days_between(middle, last), months_between(middle, last))
  spans_add_up(rule, debt, earlier, days, months, more_days, more_months)
  spans_add_up(rule, debt, 0, days + 1, months + 1, more_days, more_months)
}

// This serves the rule that no clause takes more than is owed under it. history.stet proves that as
// of the latest purchase, and this says that what was due by then is still due on any later day.
pub proof fn time_never_lowers_a_levy(
  rule: Rule,
  debt: Cents,
  opened: Date,
  early: Date,
  late: Date,
) {
  require opened <= early <= late
  claim rule.due_by(debt, opened, early) <= rule.due_by(debt, opened, late)
}

pub proof fn allowances_come_first(tiers: Tiers, index: Size) {
  require index < tiers.size and tiers[index].price is none
  claim every i in 0..=index { tiers[i].price is none }

  if index > 0 { allowances_come_first(tiers, index - 1) }
}
