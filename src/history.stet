// The harm that must never happen, stated of the receipts that a customer has collected, over any
// purchases on any days. No command runs any of this.
import ./account { Account, Outcome }
import ./ladder
import ./tariff

// Whether these purchases were made in turn on a new account.
pub spec fn is_history(opening: Account, history: [Outcome]) -> Bool {
  if history.size == 0 { return account.is_new(opening) }
  earlier = history[..history.size - 1]
  last = history[history.size - 1]
  is_history(opening, earlier)
    and account.is_outcome(latest(opening, earlier), last.after.today, last.sale.payment, last)
}

pub spec fn latest(opening: Account, history: [Outcome]) -> Account {
  if history.size == 0 { opening } else { history[history.size - 1].after }
}

// A month's receipts never total more units from an allowance or a block than it holds.
pub proof fn no_tier_gives_more_than_it_holds(
  opening: Account,
  history: [Outcome],
  tier: Size,
  month: Int,
) {
  require is_history(opening, history) and tier < opening.tariff.tiers.size
  claim if size_of(opening, tier) is some(size) { month_units(history, tier, month) <= size }

  month_is_counted(opening, history, tier, month)
}

// A month with any purchase at all gets each free allowance in full, and only once.
pub proof fn an_allowance_comes_once(opening: Account, history: [Outcome], tier: Size, month: Int) {
  require is_history(opening, history) and tier < opening.tariff.tiers.size
  require opening.tariff.tiers[tier].price is none
  claim if any outcome in history { month_of(outcome.after) == month } {
    size_of(opening, tier) is some(size) and month_units(history, tier, month) == size
  }

  if history.size > 0 {
    earlier = history[..history.size - 1]
    last = history[history.size - 1]
    an_allowance_comes_once(opening, earlier, tier, month)
    month_is_counted(opening, history, tier, month)
    tariff.allowances_come_first(opening.tariff.tiers, tier)
    ladder.free_units_are_covered(last.terms.bands, tier, last.after.curve.issued)
  }
}

// The receipts never total more under a clause than has fallen due under it. So a monthly charge
// comes once a month, an instalment isn't taken early, and a debt isn't recovered twice.
pub proof fn no_clause_takes_more_than_is_due(opening: Account, history: [Outcome], clause: Size) {
  require is_history(opening, history) and clause < opening.debts.size
  claim total_taken(history, clause) <= opening.tariff.deductions[clause].rule.due_by(
    opening.debts[clause],
    opening.opened,
    latest(opening, history).today,
  )

  payments_are_counted(opening, history, clause)
}

// A debt's share never totals more than its percentage of the money that reached it.
pub proof fn no_share_exceeds_its_percentage(opening: Account, history: [Outcome], clause: Size) {
  require is_history(opening, history) and clause < opening.debts.size
  claim if opening.tariff.deductions[clause].rule is :debt_share(hundredths) {
    total_taken(history, clause) * 100 * 100 <= hundredths * total_reaching(history, clause)
  }

  payments_are_counted(opening, history, clause)
}

// Numbers the calendar months in order.
spec fn month_of(customer: Account) -> Int { customer.today.year * 12 + customer.today.month }

// The units in a tier. It's none for the last block.
spec fn size_of(customer: Account, tier: Int) -> Int? {
  tiers = customer.tariff.tiers
  (try tiers.get(tier)?.end) - (tiers.get(tier - 1)?.end else 0)
}

spec fn month_units(history: [Outcome], tier: Int, month: Int) -> Int {
  history.sum(outcome => {
    if month_of(outcome.after) == month {
      ladder.units_from(outcome.sale.portions, tier)
    } else {
      0
    }
  })
}

spec fn total_taken(history: [Outcome], clause: Int) -> Int {
  history.sum(outcome => outcome.sale.taken.get(clause) else 0)
}

spec fn total_reaching(history: [Outcome], clause: Int) -> Int {
  history.sum(outcome => outcome.sale.reaching(clause))
}

// The account's count of the month's units is the total of that month's receipts.
proof fn month_is_counted(opening: Account, history: [Outcome], tier: Size, month: Int) {
  require is_history(opening, history) and tier < opening.tariff.tiers.size

  now = latest(opening, history)
  total = month_units(history, tier, month)
  claim now.tariff == opening.tariff
  claim if month > month_of(now) { total == 0 }
  claim if month == month_of(now) {
    total == ladder.units_in(now.curve.bands, tier, now.curve.issued)
  }

  claim if size_of(opening, tier) is some(size) { total <= size }

  if history.size > 0 {
    month_is_counted(opening, history[..history.size - 1], tier, month)
  }
}

// The account's record of what a clause has been paid is the total of the receipts.
proof fn payments_are_counted(opening: Account, history: [Outcome], clause: Size) {
  require is_history(opening, history) and clause < opening.debts.size

  now = latest(opening, history)
  claim now.tariff == opening.tariff and now.debts == opening.debts and now.opened == opening.opened
  claim now.curve.dues[clause].paid == total_taken(history, clause)
  claim now.curve.dues[clause].paid * 10_000 + now.curve.dues[clause].carry
    <= now.curve.dues[clause].share * total_reaching(history, clause)

  if history.size > 0 {
    payments_are_counted(opening, history[..history.size - 1], clause)
  }
}
