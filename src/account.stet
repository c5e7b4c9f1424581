// One customer's standing under a tariff, which each purchase and each switch carries forward.
part switching, switching_rules

import time { Date }
import ./amounts { Cents }
import ./curve { Curve, Sale }
import ./dues { Due }
import ./matching
import ./tariff { Deduction, Rule, Span, Tariff, opening_day }

// All that a clause has been given to recover, paid or not. Switches can add to it without limit.
pub type Debt = Int where it >= 0

pub type Account {
  pub readonly tariff: Tariff,

  // The tariff's own, and then those that earlier tariffs had and it doesn't.
  pub readonly deductions: List<Deduction>,
  pub readonly debts: List<Debt>,  // One for each deduction, which a charge ignores.
  pub readonly opened: Date,
  pub readonly since: Date,  // The tariff's first day.
  pub readonly today: Date,  // The day of the latest purchase or switch, or else of the opening.
  pub readonly curve: Curve,
}
  claim @opened <= @since <= @today
  claim @tariff.deductions.size <= @deductions.size
  claim @debts.size == @deductions.size and @curve.dues.size == @debts.size
  claim @tariff.is_priced_by(@curve.bands)
  claim every i in 0..@deductions.size {
    if i < @tariff.deductions.size {
      @deductions[i] == @tariff.deductions[i]
    } else {
      @deductions[i].rule == @deductions[i].rule.lapsed()
    }
  }

  claim every i in 0..@debts.size { is_under(@curve.dues[i], @deductions[i].rule, @debts[i]) }

  // However the purchases fell, no clause has taken more than the calendar has levied under it.
  claim if @since == @opened {
    @deductions.size == @tariff.deductions.size and every i in 0..@debts.size {
      @curve.dues[i].levied == @deductions[i].rule.due_by(@debts[i], @opened, @today)
    }
  }

// Whether the due has the rule's share and threshold, and has levied no more of a debt than there
// is.
spec fn is_under(due: Due, rule: Rule, debt: Int) -> Bool {
  due.share == rule.share()
    and due.threshold == rule.threshold()
    and due.paid <= due.levied
    and match rule {
      :charge(..) => true
      :debt_instalment(..) => due.levied <= debt
      :debt_share(..) => due.levied == debt
    }
}

pub data TooEarly { earliest: Date }

// Whether nothing has happened since the account was opened.
pub spec fn is_new(account: Account) -> Bool {
  account.today == account.opened
    and account.curve.issued == 0
    and account.curve.change == 0
    and every due in account.curve.dues { due.paid == 0 and due.carry == 0 }
}

pub fn Account.new(take tariff: Tariff, take debts: List<Debt>, opened: Date) -> Account {
  require debts.size == tariff.deductions.size
  claim result.tariff == old tariff and result.debts == old debts
  claim result.opened == opened and is_new(result)

  opening_dues = List.filled_by(debts.size, i => {
    rule = tariff.deductions[i].rule
    Due {
      share: rule.share(),
      threshold: rule.threshold(),
      levied: rule.levied(debts[i], 0, opening_day),
    }
  })

  opening_curve = Curve { dues: opening_dues, bands: tariff.ladder() }
  deductions = copy tariff.deductions
  Account { tariff, deductions, debts, opened, since: opened, today: opened, curve: opening_curve }
}

// The terms that a purchase on this date would get.
pub fn Account.curve_on(self, date: Date) -> Curve {
  claim fails == (date < @today)
  claim if succeeds { is_carried_to(self, date, result) }

  if date < @today { fail TooEarly { earliest: @today } }
  span = Span.between(@today, date)
  dues_now = List.filled_by(@debts.size, i => {
    due = @curve.dues[i]
    Due { ..due, levied: @deductions[i].rule.levied(@debts[i], due.levied, span) }
  })

  Curve { ..@curve, dues: dues_now, issued: if span.months == 0 { @curve.issued } else { 0 } }
}

// Time brings new charges, and a new month starts the count of units again. Nothing else changes.
spec fn is_carried_to(account: Account, date: Date, later: Curve) -> Bool {
  later.issued == account.issued_on(date)
    and later.bands == account.curve.bands
    and later.change == account.curve.change
    and later.dues.size == account.curve.dues.size
    and every i in 0..later.dues.size {
      later.dues[i].levied == account.levied_by(i, date)
        and later.dues[i].paid == account.curve.dues[i].paid
        and later.dues[i].share == account.curve.dues[i].share
        and later.dues[i].threshold == account.curve.dues[i].threshold
        and later.dues[i].carry == account.curve.dues[i].carry
    }
}

spec fn Account.issued_on(self, date: Date) -> Int {
  if date.year == @today.year and date.month == @today.month { @curve.issued } else { 0 }
}

// All that will have fallen due under a deduction by the end of this day, if the tariff stays.
pub spec fn Account.levied_by(self, index: Int, date: Date) -> Int? {
  rule = (try @deductions.get(index)).rule
  rule.due_between(try @debts.get(index), (try @curve.dues.get(index)).levied, @today, date)
}

// Whether they have the same clauses and debts, from the same days.
pub spec fn has_same_terms(one: Account, other: Account) -> Bool {
  one.tariff == other.tariff
    and one.deductions == other.deductions
    and one.debts == other.debts
    and one.opened == other.opened
    and one.since == other.since
}

pub fn Account.buy(edit self, date: Date, payment: Cents) -> Sale {
  claim fails == (date < old @today)
  claim if fails { self == old self }
  claim has_same_terms(self, old self)
  claim if succeeds {
    @today == date
      and curve.is_sold((old self).curve_on(date), payment, result.units, @curve)
      and result.payment == payment
      and curve.adds_up(result)
      and curve.is_itemized((old self).curve_on(date), result, @curve)
  }

  // Each receipt's deductions count toward what has been paid under their clauses.
  claim if succeeds {
    every i in 0..@debts.size {
      @curve.dues[i].paid == (old @curve).dues[i].paid + result.taken[i]
    }
  }

  var terms = @curve_on(date)
  prove every i in 0..@debts.size {
    if @since == @opened {
      terms.dues[i].levied == @deductions[i].rule.due_by(@debts[i], @opened, date)
    }
  } by {
    tariff.levies_add_up(@deductions[i].rule, @debts[i], 0, @opened, @today, date)
  }

  sale = terms.sell(payment)
  @today = date
  @curve = terms
  sale
}

// A purchase: the terms that it met, where its money went, and the account that it left.
pub data Outcome { terms: Curve, sale: Sale, after: Account }

// What `buy` would do. It's none if the date is too early.
pub fn Account.outcome(self, date: Date, payment: Cents) -> Outcome? {
  claim (result is none) == (date < @today)
  claim if result is some(outcome) { is_outcome(self, date, payment, outcome) }

  terms = @curve_on(date) catch _ { return none }
  var after = copy self
  sale = after.buy(date, payment) catch _ { return none }
  Outcome { terms, sale, after }
}

// Every rule about one purchase.
pub spec fn is_outcome(before: Account, date: Date, payment: Int, outcome: Outcome) -> Bool {
  (terms, sale, after) = (outcome.terms, outcome.sale, outcome.after)
  before.today <= date
    and after.today == date
    and has_same_terms(after, before)
    and is_carried_to(before, date, terms)
    and sale.payment == payment
    and curve.is_sold(terms, payment, sale.units, after.curve)
    and curve.adds_up(sale)
    and curve.is_itemized(terms, sale, after.curve)
}

// What later payments have to clear under this deduction. For a debt, that's all that's left of it,
// whether or not it has fallen due.
pub fn Account.still_owed(self, index: Size) -> Int {
  require index < @debts.size
  claim result >= 0
  claim result + @curve.dues[index].paid == match @deductions[index].rule {
    :charge(..) => @curve.dues[index].levied
    :debt_instalment(..) | :debt_share(..) => @debts[index]
  }

  due = @curve.dues[index]
  if @deductions[index].rule.is_debt() { @debts[index] - due.paid } else { due.owed() }
}
