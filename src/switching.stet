// Moving an account to another tariff, with all that it owes and has been given.
part of account

// A move to this tariff from the start of this day.
pub data Switch {
  day: Date,
  source: Text,  // The tariff as it was written.
  tariff: Tariff,
  added: List<Cents>,  // What it adds to the debt of each of the tariff's deductions.
} where added.size == tariff.deductions.size

// The account on the switch's day, before any purchase. It's none if that isn't a later day.
pub fn Account.switched(self, switch: Switch) -> Account? {
  claim (result is none) == (switch.day <= @today)
  claim if result is some(next) { is_moved(self, switch, next) }
  claim if result is some(next) {
    known_sources(self, switch) is some(sources) and is_carried_over(self, sources, switch, next)
  }

  if switch.day <= @today { return none }
  span = Span.between(@today, switch.day)
  on_new = Span { days: 1, months: if switch.day.day == 1 { 1 } else { 0 } }
  on_old = Span { days: span.days - on_new.days, months: span.months - on_new.months }

  var deductions = List<Deduction>(), debts = List<Debt>(), moved = List<Due>()
  sources = matching.sources(@deductions, switch.tariff.deductions)
  for index, source in sources {
    invariant deductions.size == index and debts.size == index and moved.size == index
    invariant every i in 0..index {
      is_continued(self, sources[i], switch, i, deductions[i], debts[i], moved[i])
    }

    deduction = switch.tariff.deductions.get(index) else {
      dropped = @deductions[source else panic("only the new tariff's clauses can be new")]
      Deduction { ..dropped, rule: dropped.rule.lapsed() }
    }

    rule = deduction.rule
    var debt: Debt = switch.added.get(index) else 0
    var due = Due { share: rule.share(), threshold: rule.threshold(), levied: 0 }
    if source is some(earlier) {
      debt += @debts[earlier]
      due = @handed_over(earlier, on_old, rule)
    }

    deductions.push(deduction)
    debts.push(debt)
    moved.push(Due { ..due, levied: rule.levied(debt, due.levied, on_new) })
  }

  Account {
    tariff: switch.tariff,
    deductions,
    debts,
    opened: @opened,
    since: switch.day,
    today: switch.day,
    curve: Curve {
      dues: moved,
      bands: switch.tariff.ladder(),
      issued: if span.months == 0 { @curve.issued } else { 0 },
      change: @curve.change,
    },
  }
}

// A deduction's due once its own rule has run for this span, as the next rule takes it on.
fn Account.handed_over(self, index: Size, span: Span, next: Rule) -> Due {
  (rule, due) = (@deductions[index].rule, @curve.dues[index])

  // Under a share the whole debt is due, but none of it is a missed instalment.
  levied = if rule is :debt_share(..) {
    due.paid
  } else {
    rule.levied(@debts[index], due.levied, span)
  }

  Due { ..due, share: next.share(), threshold: next.threshold(), levied }
}

// Makes each of these switches that comes after the account's day, up to and including this one.
pub fn Account.follow(edit self, switches: [Switch], date: Date) {
  claim self == followed(old self, switches, date)

  for switch in switches {
    if switch.day <= date and @switched(switch) is some(next) { self = next }
  }
}
