// The terms that objections.stet's claims use. No command runs any of this.
part of objections

// Whether a switch for this day can follow these.
spec fn lead_up_to(opening: Account, switches: [Switch], day: Date) -> Bool {
  account.are_in_order(opening.opened, switches) and every switch in switches { switch.day < day }
}

// Whether the next tariff has each debt that isn't cleared.
pub spec fn keeps_debts(before: Account, next: Tariff) -> Bool {
  every i in 0..before.deductions.size {
    if before.deductions[i].rule.is_debt() and before.curve.dues[i].paid < before.debts[i] {
      any later in next.deductions { matching.is_match(before.deductions[i], later) }
    }
  }
}

// Whether each charge that both tariffs have is daily in both, or monthly in both.
pub spec fn keeps_periods(earlier: Tariff, later: Tariff) -> Bool {
  every charge in later.deductions { keeps_period(earlier, charge) }
}

spec fn keeps_period(earlier: Tariff, charge: Deduction) -> Bool {
  :charge(_, period) = charge.rule else return true
  charges(earlier, charge.key, period)
    or not (charges(earlier, charge.key, :day) or charges(earlier, charge.key, :month))
}

// Whether the charge keeps its period from each tariff that lasts into this day's month.
spec fn suits_month(first: Tariff, switches: [Switch], day: Date, charge: Deduction) -> Bool {
  month_start = Date { ..day, day: 1 }
  ((switches.first()?.day else day) <= month_start or keeps_period(first, charge))
    and every i in 0..switches.size {
      (switches.get(i + 1)?.day else day) <= month_start or keeps_period(switches[i].tariff, charge)
    }
}

spec fn charges(terms: Tariff, key: Str, period: Period) -> Bool {
  any charge in terms.deductions {
    charge.key == key and charge.rule is :charge(_, own) and own == period
  }
}
