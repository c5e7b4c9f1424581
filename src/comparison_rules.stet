// What each step of a comparison has to be. No command runs any of this.
part of comparison

// Owing more under a clause is never shown as a gain, nor owing less as a loss. So a clause under
// which the same was owed gets no blame.
pub proof fn a_deduction_is_blamed_fairly(
  other: Curve,
  other_payment: Cents,
  restated: Curve,
  subject: Curve,
  payment: Cents,
  index: Size,
) {
  require index < restated.dues.size == subject.dues.size and restated.bands == subject.bands
  require restated.dues[index].share == subject.dues[index].share
  require restated.dues[index].threshold == subject.dues[index].threshold
  claim if steps_between(other, other_payment, restated, subject, payment) returns steps {
    (was, now) = (restated.dues[index].owed(), subject.dues[index].owed())
    (if now >= was { steps.deductions[index].units <= 0 })
      and (if now <= was { steps.deductions[index].units >= 0 })
  }

  pair = Pair { restated, subject, payment }
  before = pair.blend(index, restated.issued)
  after = pair.blend(index + 1, restated.issued)
  if known_units(before, payment) is some(from) and known_units(after, payment) is some(to) {
    curve.owing_more_never_buys_more(before, after, payment, from, to)
    curve.owing_more_never_buys_more(after, before, payment, to, from)
  }
}

// An allowance or a block of which as much had been used both times gets no blame.
pub proof fn a_tier_is_blamed_fairly(
  other: Curve,
  other_payment: Cents,
  restated: Curve,
  subject: Curve,
  payment: Cents,
  step: Size,
) {
  require restated.dues.size == subject.dues.size and restated.bands == subject.bands
  require step < restated.bands.size
  claim if steps_between(other, other_payment, restated, subject, payment) returns steps {
    effect = steps.tiers[step]
    effect.cause is :tier(index)
      and if ladder.units_in(restated.bands, index, restated.issued)
          == ladder.units_in(restated.bands, index, subject.issued) {
            effect.units == 0
          }
  }
}

// Two purchases on one meter, and the payment that every step after the first is tried with.
spec data Pair { restated: Curve, subject: Curve, payment: Cents }

// The restated terms, with the subject's debts under the first `changed` dues, and this many of the
// month's units gone. The fractions of a cent are still the other's.
spec fn Pair.blend(self, changed: Int, issued: Units) -> Curve {
  blended = range_list(0, @restated.dues.size).map(i => {
    own = @restated.dues[i]
    if i < changed and @subject.dues.get(i) is some(due) {
      Due { ..due, carry: own.carry }
    } else {
      own
    }
  })

  Curve { ..@restated, dues: blended, issued }
}

// The month's count once it has moved from the other's toward the subject's through this many
// tiers.
spec fn Pair.issued_after(self, steps: Int) -> Units {
  (from, to, tiers) = (@restated.issued, @subject.issued, @restated.bands.size)
  if steps <= 0 { return from }
  if steps >= tiers { return to }
  if from <= to {
    min(max(from, ladder.start_of(@restated.bands, steps)), to)
  } else {
    max(min(from, ladder.start_of(@restated.bands, tiers - steps)), to)
  }
}

spec fn Pair.units_after(self, changed_dues: Int, changed_tiers: Int) -> Units? {
  known_units(@blend(changed_dues, @issued_after(changed_tiers)), @payment)
}

// `Curve.units_for`, in a form that claims can name. AGENTS.md explains the `known_` functions.
fn known_units(terms: Curve, payment: Cents) -> Units? {
  claim if result is some(units) { curve.is_most(terms, payment, units) }

  terms.units_for(payment)
}

spec fn is_gain(units: Int, before: Units?, after: Units?) -> Bool {
  before is some(from) and after is some(to) and units == to - from
}

// A deduction's step is what changing that one clause's debt gains or loses.
spec fn Pair.is_deduction_step(self, index: Int, effect: Effect) -> Bool {
  effect.cause is :deduction(named)
    and named == index
    and is_gain(effect.units, @units_after(index, 0), @units_after(index + 1, 0))
}

// A tier's step is what moving the month's count through that one tier gains or loses.
spec fn Pair.is_tier_step(self, step: Int, effect: Effect) -> Bool {
  all = @restated.dues.size
  effect.cause is :tier(named)
    and named
      == (if @restated.issued <= @subject.issued { step } else { @restated.bands.size - 1 - step })
    and is_gain(effect.units, @units_after(all, step), @units_after(all, step + 1))
}

spec fn total_of(effects: [Effect]) -> Int { effects.sum(effect => effect.units) }

spec fn Steps.total(self) -> Int {
  @payment + @tariff + total_of(@deductions) + total_of(@tiers) + @change
}

// Whether the rows are the steps in their order, with the new tiers' units in the tariff's row.
spec fn are_rows(steps: Steps, in_other: [Size?], rows: [Effect]) -> Bool {
  new_tiers = steps.tiers.filter(tier => is_new(tier, in_other))
  shared_tiers = steps.tiers.filter(tier => not is_new(tier, in_other))
  last = rows.size - 1
  last >= 2
    and is_row(rows[0], :payment, steps.payment)
    and is_row(rows[1], :tariff, steps.tariff + total_of(new_tiers))
    and rows[2..last] == steps.deductions + shared_tiers
    and is_row(rows[last], :change, steps.change)
}

spec fn is_row(row: Effect, cause: Cause, units: Int) -> Bool {
  row.cause == cause and row.units == units
}

// Whether it's the step of a tier that the other's tariff lacks.
spec fn is_new(step: Effect, in_other: [Size?]) -> Bool {
  step.cause is :tier(tier) and tier < in_other.size and in_other[tier] is none
}
