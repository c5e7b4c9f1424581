// The harm that must never happen, stated of the receipts that a customer has collected, over any
// purchases on any days. No command runs any of this.
import ./account { Account, Outcome, Switch }
import ./amounts { hundred_percent }
import ./ladder
import ./tariff

// Whether these purchases were made in turn on a new account, each after the switches up to its
// day.
pub spec fn is_history(opening: Account, switches: [Switch], history: [Outcome]) -> Bool {
  if history.size == 0 { return account.is_new(opening) }
  earlier = history[..history.size - 1]
  last = history[history.size - 1]
  is_history(opening, switches, earlier)
    and account.is_outcome(
      met_by(opening, switches, history, history.size - 1),
      last.after.today,
      last.sale.payment,
      last,
    )
}

// The account that the purchase with this index was made on.
spec fn met_by(opening: Account, switches: [Switch], history: [Outcome], index: Int) -> Account {
  outcome = history.get(index) else return opening
  account.followed(history.get(index - 1)?.after else opening, switches, outcome.after.today)
}

// However often it switches, a month's receipts never total more free units than the most generous
// of their tariffs allows.
pub proof fn no_month_is_more_generous_than_its_tariffs(
  opening: Account,
  switches: [Switch],
  history: [Outcome],
  month: Int,
  most: Int,
) {
  require is_history(opening, switches, history) and most >= 0
  require every outcome in history {
    if month_of(outcome.after) == month { allows_at_most(outcome.after.tariff, most) }
  }

  now = latest(opening, history)
  total = month_free_units(history, month)
  claim total <= most
  claim if month > month_of(now) { total == 0 }
  claim if month == month_of(now) { total <= now.curve.issued }

  if history.last() is some(last) {
    no_month_is_more_generous_than_its_tariffs(
      opening,
      switches,
      history[..history.size - 1],
      month,
      most,
    )
    if month_of(last.after) == month {
      free_units_come_first(last, last.after.tariff.tiers.size, most)
    }
  }
}

// The purchases from `first` on are a run if no switch came between them, so the rules below hold
// of them. Until there's a switch, the run starts from the new account.
pub proof fn one_tariff_makes_a_run(
  opening: Account,
  switches: [Switch],
  history: [Outcome],
  first: Size,
) {
  require is_history(opening, switches, history) and first < history.size
  require every i in first..history.size { history[i].after.since == history[first].after.since }

  start = met_by(opening, switches, history, first)
  claim is_run(start, history[first..])
  claim if first == 0 and history[0].after.since == opening.opened { start == opening }

  if first + 1 < history.size {
    one_tariff_makes_a_run(opening, switches, history[..history.size - 1], first)
  }
}

// Whether these purchases were made in turn on this account, with no switch.
pub spec fn is_run(start: Account, run: [Outcome]) -> Bool {
  if run.size == 0 { return true }
  earlier = run[..run.size - 1]
  last = run[run.size - 1]
  is_run(start, earlier)
    and account.is_outcome(latest(start, earlier), last.after.today, last.sale.payment, last)
}

pub spec fn latest(start: Account, run: [Outcome]) -> Account {
  if run.size == 0 { start } else { run[run.size - 1].after }
}

// A month's receipts never total more units from an allowance or a block than it holds.
pub proof fn no_tier_gives_more_than_it_holds(
  start: Account,
  run: [Outcome],
  tier: Size,
  month: Int,
) {
  require is_run(start, run) and tier < start.tariff.tiers.size
  claim if size_of(start, tier) is some(size) { month_units(run, tier, month) <= size }

  month_is_counted(start, run, tier, month)
}

// A month with any purchase at all gets each free allowance in full, and only once, less any
// of it that the month's count had passed at the start.
pub proof fn an_allowance_comes_once(start: Account, run: [Outcome], tier: Size, month: Int) {
  require is_run(start, run) and tier < start.tariff.tiers.size
  require start.tariff.tiers[tier].price is none
  claim if any outcome in run { month_of(outcome.after) == month } {
    size_of(start, tier) is some(size)
      and used_at(start, tier, month) + month_units(run, tier, month) == size
  }

  if run.size > 0 {
    earlier = run[..run.size - 1]
    last = run[run.size - 1]
    an_allowance_comes_once(start, earlier, tier, month)
    month_is_counted(start, run, tier, month)
    tariff.allowances_come_first(start.tariff.tiers, tier)
    ladder.free_units_are_covered(last.terms.bands, tier, last.after.curve.issued)
  }
}

// The receipts never total more under a clause than has fallen due under it. So a monthly charge
// comes once a month, an instalment isn't taken early, and a debt isn't recovered twice.
pub proof fn no_clause_takes_more_than_is_due(start: Account, run: [Outcome], clause: Size) {
  require is_run(start, run) and clause < start.debts.size

  today = latest(start, run).today
  claim start.levied_by(clause, today) is some(levied)
    and start.curve.dues[clause].paid + total_taken(run, clause) <= levied
  claim if account.is_new(start) {
    total_taken(run, clause)
      <= start.deductions[clause].rule.due_by(start.debts[clause], start.opened, today)
  }

  payments_are_counted(start, run, clause)
}

// A debt's share never totals more than its percentage of the money that reached it, with the
// fraction of a cent that it started with.
pub proof fn no_share_exceeds_its_percentage(start: Account, run: [Outcome], clause: Size) {
  require is_run(start, run) and clause < start.debts.size
  claim if start.deductions[clause].rule is :debt_share(hundredths, _) {
    total_taken(run, clause) * hundred_percent()
      <= hundredths * total_reaching(run, clause) + start.curve.dues[clause].carry
  }

  payments_are_counted(start, run, clause)
}

// If no more than its `if over` amount reaches a clause, it takes nothing, its fraction of a cent
// stays as it was, and the whole of its debt is still owed.
pub proof fn a_small_payment_is_spared(before: Account, purchase: Outcome, clause: Size) {
  (sale, after) = (purchase.sale, purchase.after)

  require account.is_outcome(before, after.today, sale.payment, purchase)
  require clause < before.debts.size

  claim if before.deductions[clause].rule is :debt_share(_, amount)
      and sale.reaching(clause) <= amount {
    sale.taken[clause] == 0
      and after.curve.dues[clause].carry == before.curve.dues[clause].carry
      and after.still_owed(clause) == before.still_owed(clause)
  }
}

// If more reaches it, it takes its share of all that money, up to the debt, and carries the
// fraction of a cent. It takes less only so as to leave the amount, which a smaller payment would.
pub proof fn a_larger_payment_gives_its_share(before: Account, purchase: Outcome, clause: Size) {
  (sale, after) = (purchase.sale, purchase.after)

  require account.is_outcome(before, after.today, sale.payment, purchase)
  require clause < before.debts.size

  claim if before.deductions[clause].rule is :debt_share(hundredths, amount)
      and sale.reaching(clause) > amount {
    money = sale.reaching(clause)
    exact = money * hundredths + before.curve.dues[clause].carry
    share = min(exact / hundred_percent(), before.still_owed(clause))
    sale.taken[clause] == (if money - share >= amount { share } else { money - amount })
      and after.curve.dues[clause].carry == exact % hundred_percent()
      and after.still_owed(clause) == before.still_owed(clause) - sale.taken[clause]
  }
}

// Numbers the calendar months in order.
spec fn month_of(customer: Account) -> Int { customer.today.year * 12 + customer.today.month }

// The units in a tier. It's none for the last block.
spec fn size_of(customer: Account, tier: Int) -> Int? {
  tiers = customer.tariff.tiers
  (try tiers.get(tier)?.end) - (tiers.get(tier - 1)?.end else 0)
}

// How much of a tier this month had used when the account stood like this.
spec fn used_at(customer: Account, tier: Int, month: Int) -> Int {
  if month == month_of(customer) {
    ladder.units_in(customer.curve.bands, tier, customer.curve.issued)
  } else {
    0
  }
}

spec fn allows_at_most(terms: tariff.Tariff, most: Int) -> Bool {
  every tier in terms.tiers {
    if tier.price is none { tier.end is some(end) and end <= most }
  }
}

// The free units on a receipt, from the first `count` tiers.
spec fn free_units(outcome: Outcome, count: Int) -> Int {
  tier = outcome.after.tariff.tiers.get(count - 1) else return 0
  units = if tier.price is none { ladder.units_from(outcome.sale.portions, count - 1) } else { 0 }
  free_units(outcome, count - 1) + units
}

spec fn month_free_units(history: [Outcome], month: Int) -> Int {
  history.sum(outcome => {
    if month_of(outcome.after) == month {
      free_units(outcome, outcome.after.tariff.tiers.size)
    } else {
      0
    }
  })
}

// A purchase's free units are all among the month's first `most`.
proof fn free_units_come_first(outcome: Outcome, count: Size, most: Int) {
  (bands, from, to) = (outcome.after.curve.bands, outcome.terms.issued, outcome.after.curve.issued)

  require count <= bands.size and most >= 0 and allows_at_most(outcome.after.tariff, most)
  require from <= to and ladder.is_itemized(bands, from, to, outcome.sale.portions)

  end = if count == 0 { 0 } else { min(bands[count - 1].end else most, most) }
  claim free_units(outcome, count) <= min(to, end) - min(from, end)

  if count > 0 { free_units_come_first(outcome, count - 1, most) }
}

spec fn month_units(run: [Outcome], tier: Int, month: Int) -> Int {
  run.sum(outcome => {
    if month_of(outcome.after) == month {
      ladder.units_from(outcome.sale.portions, tier)
    } else {
      0
    }
  })
}

spec fn total_taken(run: [Outcome], clause: Int) -> Int {
  run.sum(outcome => outcome.sale.taken.get(clause) else 0)
}

spec fn total_reaching(run: [Outcome], clause: Int) -> Int {
  run.sum(outcome => outcome.sale.reaching(clause))
}

// The account's count of the month's units is the total of that month's receipts.
proof fn month_is_counted(start: Account, run: [Outcome], tier: Size, month: Int) {
  require is_run(start, run) and tier < start.tariff.tiers.size

  now = latest(start, run)
  total = month_units(run, tier, month)
  claim now.tariff == start.tariff
    and now.curve.bands == start.curve.bands
    and start.today <= now.today
  claim if month > month_of(now) { total == 0 }
  claim if month == month_of(now) {
    used_at(start, tier, month) + total == used_at(now, tier, month)
  }

  claim if size_of(start, tier) is some(size) { total <= size }

  if run.size > 0 { month_is_counted(start, run[..run.size - 1], tier, month) }
}

// The account's record of what a clause has been paid is the total of the receipts.
proof fn payments_are_counted(start: Account, run: [Outcome], clause: Size) {
  require is_run(start, run) and clause < start.debts.size

  now = latest(start, run)
  claim account.has_same_terms(now, start) and start.today <= now.today
  claim start.levied_by(clause, now.today) == now.curve.dues[clause].levied
  claim now.curve.dues[clause].paid == start.curve.dues[clause].paid + total_taken(run, clause)
  claim total_taken(run, clause) * hundred_percent() + now.curve.dues[clause].carry
    <= now.curve.dues[clause].share * total_reaching(run, clause) + start.curve.dues[clause].carry

  if run.size > 0 {
    earlier = run[..run.size - 1]
    payments_are_counted(start, earlier, clause)
    tariff.levies_add_up(
      start.deductions[clause].rule,
      start.debts[clause],
      start.curve.dues[clause].levied,
      start.today,
      latest(start, earlier).today,
      now.today,
    )
  }
}
