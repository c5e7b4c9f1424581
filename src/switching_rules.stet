// What a switch has to do to an account. No command runs any of this.
part of account

// Whether each switch is for a later day than the opening and the switch before it.
pub spec fn are_in_order(opened: Date, switches: [Switch]) -> Bool {
  every i in 0..switches.size {
    opened < switches[i].day and every j in 0..i { switches[j].day < switches[i].day }
  }
}

// A switch keeps the change, and the month's count unless it's in a later month.
spec fn is_moved(before: Account, switch: Switch, after: Account) -> Bool {
  after.tariff == switch.tariff
    and after.opened == before.opened
    and after.since == switch.day
    and after.today == switch.day
    and after.curve.change == before.curve.change
    and after.curve.issued == before.issued_on(switch.day)
}

// `matching.sources`, in a form that claims can name. AGENTS.md explains the `known_` functions.
fn known_sources(before: Account, switch: Switch) -> List<Size?>? {
  matching.sources(before.deductions, switch.tariff.deductions)
}

spec fn is_carried_over(before: Account, sources: [Size?], switch: Switch, after: Account) -> Bool {
  after.deductions.size == sources.size and every i in 0..sources.size {
    is_continued(
      before,
      sources[i],
      switch,
      i,
      after.deductions[i],
      after.debts[i],
      after.curve.dues[i],
    )
  }
}

// Whether this is what the deduction at `index` has to be on the switch's day, given the earlier
// one that it continues. Each day before that is levied by the old rule, and that day by the new.
spec fn is_continued(
  before: Account,
  source: Size?,
  switch: Switch,
  index: Int,
  deduction: Deduction,
  debt: Int,
  due: Due,
) -> Bool {
  (day, rule) = (switch.day, deduction.rule)
  firsts = if day.day == 1 { 1 } else { 0 }
  added = switch.added.get(index) else 0
  i = source
    else return switch.tariff.deductions.get(index) == deduction
      and debt == added
      and due.paid == 0
      and due.carry == 0
      and due.levied == rule.due_after(debt, 0, 1, firsts)

  if i >= before.deductions.size { return false }
  (old_clause, old_due) = (before.deductions[i], before.curve.dues[i])
  by_eve = if old_clause.rule is :debt_share(..) {
    old_due.paid
  } else {
    old_clause.rule.due_after(
      before.debts[i],
      old_due.levied,
      time.days_between(before.today, day) - 1,
      tariff.months_between(before.today, day) - firsts,
    )
  }

  deduction == (switch.tariff.deductions.get(index)
      else Deduction { ..old_clause, rule: old_clause.rule.lapsed() })
    and debt == before.debts[i] + added
    and due.paid == old_due.paid
    and due.carry == old_due.carry
    and due.levied == rule.due_after(debt, by_eve, 1, firsts)
}

// The account after each of these switches that falls after its day and by this date.
pub spec fn followed(start: Account, switches: [Switch], date: Date) -> Account {
  claim result == start or start.today < result.since and result.today <= date
  claim result.opened == start.opened and result.curve.issued == start.issued_on(result.today)

  last = switches.last() else return start
  before = followed(start, switches[..switches.size - 1], date)
  if last.day <= date { before.switched(last) else before } else { before }
}

// Each earlier charge or debt goes on in just one place, with what had been paid under it. A debt
// grows only by what's added. A charge keeps all that it had levied, and is at most one day's or
// month's new charge above what it would have been.
pub proof fn nothing_is_forgiven_or_doubled(before: Account, switch: Switch, index: Size) {
  require before.today < switch.day and index < before.deductions.size

  claim if before.switched(switch) returns some(after) {
    known_sources(before, switch) is some(sources)
      and sources.count(source => source == index) == 1
      and every i in 0..sources.size {
        if sources[i] == index { is_kept(before, index, switch, after, i) }
      }
  }

  if known_sources(before, switch) is some(sources) {
    prove matching.are_sources(before.deductions, switch.tariff.deductions, sources)
    if before.switched(switch) is some(after) {
      prove every i in 0..sources.size {
        if sources[i] == index { is_kept(before, index, switch, after, i) }
      }
    }
  }
}

spec fn is_kept(before: Account, from: Int, switch: Switch, after: Account, to: Int) -> Bool {
  (due, later_due) = (before.curve.dues[from], after.curve.dues[to])
  matching.is_match(before.deductions[from], after.deductions[to])
    and later_due.paid == due.paid
    and if after.deductions[to].rule is :charge(amount, _) {
      before.levied_by(from, switch.day) is some(unswitched)
        and due.levied <= later_due.levied <= unswitched + amount
    } else {
      after.debts[to] == before.debts[from] + (switch.added.get(to) else 0)
    }
}

// With the same tariff and no added debt, a switch does only what time would have done, so a
// purchase on any later day meets the same terms.
pub proof fn the_same_tariff_changes_nothing(
  before: Account,
  switch: Switch,
  after: Account,
  date: Date,
  terms: Curve,
) {
  require before.switched(switch) == after and switch.day <= date
  require switch.tariff == before.tariff and every cents in switch.added { cents == 0 }
  claim if known_sources(before, switch) returns _ {
    after.deductions == before.deductions
      and after.debts == before.debts
      and is_carried_to(after, date, terms) == is_carried_to(before, date, terms)
  }

  if known_sources(before, switch) is some(sources) {
    prove every i in 0..sources.size {
      after.deductions[i] == before.deductions[i]
        and after.debts[i] == before.debts[i]
        and after.curve.dues[i].paid == before.curve.dues[i].paid
        and after.curve.dues[i].carry == before.curve.dues[i].carry
        and after.curve.dues[i].share == before.curve.dues[i].share
        and after.curve.dues[i].threshold == before.curve.dues[i].threshold
        and after.levied_by(i, date) == before.levied_by(i, date)
    } by {
      one_rule_runs_on(
        before,
        switch,
        i,
        after.deductions[i],
        after.debts[i],
        after.curve.dues[i],
        date,
      )
    }
  }
}

proof fn one_rule_runs_on(
  before: Account,
  switch: Switch,
  index: Size,
  deduction: Deduction,
  debt: Int,
  due: Due,
  date: Date,
) {
  require before.today < switch.day <= date and switch.tariff == before.tariff
  require index < before.debts.size and (switch.added.get(index) else 0) == 0
  require is_continued(before, index, switch, index, deduction, debt, due)
  claim deduction == before.deductions[index] and debt == before.debts[index]
  claim deduction.rule.due_between(debt, due.levied, switch.day, date)
    == before.levied_by(index, date)

  (rule, levied) = (deduction.rule, before.curve.dues[index].levied)
  tariff.levies_add_up(rule, debt, levied, before.today, switch.day, date)
}
