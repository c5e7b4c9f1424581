// Works out why one purchase, the subject, bought more or fewer units than another.
//
// It starts from the other's terms, restates them on the subject's tariff, and then changes them a
// clause at a time into the subject's. The units that each step gains or loses are put down to what
// it changed. The exception is an allowance or a block that the other's tariff lacked, whose units
// are put down to the tariff.
part comparison_rules

import ./amounts { Cents }
import ./curve { Curve }
import ./dues { Due }
import ./ladder { Units }
import ./matching
import ./meter { Replay }
import ./tariff { Tariff }

// An index is of one of the subject's clauses.
pub type Cause = payment | tariff | deduction(Size) | tier(Size) | change

pub data Effect { cause: Cause, units: i128 }

pub data Comparison {
  rows: List<Effect>,        // They add up to the difference in units. Some may come to nothing.
  restated: Curve,           // The other's terms, on the subject's tariff.
  already_used: List<Use?>,  // One for each of the subject's tiers.
}

// How much of one tier each purchase's month had used.
pub data Use { subject: Units, other: Units }

pub fn compare(other: Replay, subject: Replay) -> Comparison {
  restated = restate(other, subject)
  steps =
    steps_between(other.terms, other.sale.payment, restated, subject.terms, subject.sale.payment)
  tier_names = subject.after.tariff.tiers.map(tier => tier.name)
  in_other = matching.find_tiers(other.after.tariff.tiers, tier_names)
  rows = steps.rows(in_other)
  already_used = confirmed_uses(other, restated, subject)
  Comparison { rows, restated, already_used }
}

// The other's terms as they'd be on the subject's tariff. The amounts owed, the month's count and
// the change are still the other's, except under a clause that has no like in the other.
fn restate(other: Replay, subject: Replay) -> Curve {
  if subject.after.since == other.after.since { return other.terms }

  sources = matching.sources(other.after.deductions, subject.after.deductions)
  restated_dues = List.filled_by(subject.terms.dues.size, index => {
    due = subject.terms.dues[index]
    source = sources[index] else return due
    is_like = had(other, source)
      and had(subject, index)
      and is_share(other, source) == is_share(subject, index)
    if is_like {
      Due { ..other.terms.dues[source], share: due.share, threshold: due.threshold }
    } else {
      due
    }
  })

  Curve { ..other.terms, dues: restated_dues, bands: subject.terms.bands }
}

// A purchase had its tariff's clauses, and any dropped charge that was still unpaid.
fn had(purchase: Replay, index: Size) -> Bool {
  index < purchase.after.tariff.deductions.size or purchase.terms.dues[index].owed() > 0
}

fn is_share(purchase: Replay, index: Size) -> Bool {
  purchase.after.deductions[index].rule is :debt_share(..)
}

// The units that each step gains or loses, in the order that they're taken.
data Steps {
  payment: i128,
  tariff: i128,
  deductions: List<Effect>,
  tiers: List<Effect>,
  change: i128,
}

// `restated` is the `other` terms on the subject's tariff, so it has the subject's clauses.
fn steps_between(
  other: Curve,
  other_payment: Cents,
  restated: Curve,
  subject: Curve,
  payment: Cents,
) -> Steps {
  require restated.dues.size == subject.dues.size and restated.bands == subject.bands
  claim result.total() == subject.units_for(payment) - other.units_for(other_payment)

  // Each step changes only what it's put down to, so the last is left with only the change and the
  // fractions of a cent.
  spec pair = Pair { restated, subject, payment }
  spec due_count = restated.dues.size
  spec tier_count = restated.bands.size
  claim result.payment == other.units_for(payment) - other.units_for(other_payment)
  claim result.tariff == restated.units_for(payment) - other.units_for(payment)
  claim result.deductions.size == due_count and result.tiers.size == tier_count
  claim every i in 0..due_count { pair.is_deduction_step(i, result.deductions[i]) }
  claim every i in 0..tier_count { pair.is_tier_step(i, result.tiers[i]) }
  claim is_gain(
    result.change,
    pair.units_after(due_count, tier_count),
    known_units(subject, payment),
  )

  var terms = copy restated, units: Units = other.units_for(other_payment)
  by_payment = step_to(edit units, other.units_for(payment))
  by_tariff = step_to(edit units, terms.units_for(payment))
  spec start = units

  var deductions = List<Effect>()
  for index, due in subject.dues {
    invariant units == start + total_of(deductions)
    invariant terms == pair.blend(index, restated.issued) and known_units(terms, payment) == units
    invariant deductions.size == index
    invariant every i in 0..index { pair.is_deduction_step(i, deductions[i]) }

    terms.dues[index] = Due { ..due, carry: terms.dues[index].carry }
    gain = step_to(edit units, terms.units_for(payment))
    deductions.push(Effect { cause: :deduction(index), units: gain })
  }

  // The month's count moves through the tiers in turn, which is downward if it has to fall.
  var tiers = List<Effect>()
  for step in 0..restated.bands.size {
    invariant units == start + total_of(deductions) + total_of(tiers)
    invariant terms == pair.blend(due_count, pair.issued_after(step))
    invariant known_units(terms, payment) == units
    invariant tiers.size == step
    invariant every i in 0..step { pair.is_tier_step(i, tiers[i]) }

    index = if subject.issued >= restated.issued { step } else { restated.bands.size - 1 - step }
    terms.issued += calculated_use(subject, index) - calculated_use(restated, index)
    gain = step_to(edit units, terms.units_for(payment))
    tiers.push(Effect { cause: :tier(index), units: gain })
  }

  by_change = step_to(edit units, subject.units_for(payment))
  Steps { payment: by_payment, tariff: by_tariff, deductions, tiers, change: by_change }
}

// Moves the units on to what the next step buys, and returns the gain.
fn step_to(edit units: Units, next: Units) -> i128 { next - replace(edit units, next) }

// Each step has a row, except that a new tier's units go in the tariff's row. A tier is new if
// `in_other` has no namesake for it in the other's tariff.
fn Steps.rows(self, in_other: [Size?]) -> List<Effect> {
  claim total_of(result) == @total()
  claim are_rows(self, in_other, result)

  var by_tariff = @tariff, shared_tiers = List<Effect>()
  for done, step in @tiers {
    invariant shared_tiers == @tiers[..done].filter(tier => not is_new(tier, in_other))
    invariant by_tariff == @tariff + total_of(@tiers[..done].filter(tier => is_new(tier, in_other)))
    invariant by_tariff + total_of(shared_tiers) == @tariff + total_of(@tiers[..done])

    if step.cause is :tier(index) and in_other[index] is none {
      by_tariff += step.units
    } else {
      shared_tiers.push(step)
    }
  }

  var rows: List<Effect> = [
    Effect { cause: :payment, units: @payment },
    Effect { cause: :tariff, units: by_tariff },
  ]

  rows.extend(@deductions)
  rows.extend(shared_tiers)
  rows.push(Effect { cause: :change, units: @change })
  rows
}

// For each of the subject's tiers, the use that the steps were calculated with. It's none unless
// both months' receipts show just that.
fn confirmed_uses(other: Replay, restated: Curve, subject: Replay) -> List<Use?> {
  tariff = subject.after.tariff
  (on_subjects, on_others) = (use_on_receipts(tariff, subject), use_on_receipts(tariff, other))
  List.filled_by(tariff.tiers.size, index => {
    calculated = Use {
      subject: calculated_use(subject.terms, index),
      other: calculated_use(restated, index),
    }

    on_receipts = Use { subject: on_subjects[index], other: on_others[index] }
    if calculated == on_receipts { calculated } else { none }
  })
}

// What the month's receipts before this purchase show under the name of each of the tariff's tiers.
fn use_on_receipts(tariff: Tariff, purchase: Replay) -> List<Units> {
  var totals = List.filled(tariff.tiers.size, Units(0))
  places = matching.find_tiers(tariff.tiers, purchase.units_on_receipts.keys())
  for index, units in purchase.units_on_receipts.values() {
    if places[index] is some(tier) { totals[tier] += units }
  }

  totals
}

// How much of the month's count falls in this tier. Units that were issued on another tariff may
// have come under other names.
fn calculated_use(terms: Curve, index: Size) -> Units {
  claim result == ladder.units_in(terms.bands, index, terms.issued)

  start = if index == 0 {
    0
  } else {
    terms.bands[index - 1].end else panic("only the last tier has no end")
  }

  end = terms.bands[index].end else terms.issued
  max(min(terms.issued, end) - start, 0)
}
