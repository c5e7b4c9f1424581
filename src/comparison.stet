// Works out why one purchase, the subject, bought more or fewer units than another.
//
// It starts from the other's terms, restates them on the subject's tariff, and then changes them a
// clause at a time into the subject's. The units that each step gains or loses are put down to what
// it changed. The exception is an allowance or a block that the other's tariff lacked, whose units
// are put down to the tariff.
part comparison_rules

import ./amounts { Cents }
import ./curve { Curve }
import ./dues { Due }
import ./ladder { Units }
import ./matching
import ./meter { Replay }
import ./tariff { Tariff }

// An index is of one of the subject's clauses.
pub type Cause = payment | tariff | deduction(Size) | tier(Size) | change

pub data Effect { cause: Cause, units: i128 }

pub data Comparison {
  rows: List<Effect>,        // They add up to the difference in units. Some may come to nothing.
  restated: Curve,           // The other's terms, on the subject's tariff.
  already_used: List<Use?>,  // One for each of the subject's tiers.
}

// How much of one tier each purchase's month had used.
pub data Use { subject: Units, other: Units }

pub fn compare(other: Replay, subject: Replay) -> Comparison {
  restated = restate(other, subject)
  var rows = effects(other.terms, other.sale.payment, restated, subject.terms, subject.sale.payment)
  tier_names = subject.after.tariff.tiers.map(tier => tier.name)
  put_new_tiers_down_to_tariff(edit rows, matching.find_tiers(other.after.tariff.tiers, tier_names))
  already_used = confirmed_uses(other, restated, subject)
  Comparison { rows, restated, already_used }
}

// The other's terms as they'd be on the subject's tariff. The amounts owed, the month's count and
// the change are still the other's, except under a clause that has no like in the other.
fn restate(other: Replay, subject: Replay) -> Curve {
  if subject.after.since == other.after.since { return other.terms }

  sources = matching.sources(other.after.deductions, subject.after.deductions)
  restated_dues = List.filled_by(subject.terms.dues.size, index => {
    due = subject.terms.dues[index]
    source = sources[index] else return due
    is_like = had(other, source)
      and had(subject, index)
      and is_share(other, source) == is_share(subject, index)
    if is_like {
      Due { ..other.terms.dues[source], share: due.share, threshold: due.threshold }
    } else {
      due
    }
  })

  Curve { ..other.terms, dues: restated_dues, bands: subject.terms.bands }
}

// A purchase had its tariff's clauses, and any dropped charge that was still unpaid.
fn had(purchase: Replay, index: Size) -> Bool {
  index < purchase.after.tariff.deductions.size or purchase.terms.dues[index].owed() > 0
}

fn is_share(purchase: Replay, index: Size) -> Bool {
  purchase.after.deductions[index].rule is :debt_share(..)
}

// `restated` is the `other` terms on the subject's tariff, so it has the subject's clauses.
fn effects(
  other: Curve,
  other_payment: Cents,
  restated: Curve,
  subject: Curve,
  payment: Cents,
) -> List<Effect> {
  require restated.dues.size == subject.dues.size and restated.bands == subject.bands
  claim result.sum(effect => effect.units)
    == subject.units_for(payment) - other.units_for(other_payment)

  // Each step changes only what it's put down to, so the last is left with only the change and the
  // fractions of a cent.
  spec pair = Pair { restated, subject, payment }
  spec due_count = restated.dues.size
  spec tier_count = restated.bands.size
  claim result.size == due_count + tier_count + 3
  claim result[0].cause == :payment
    and result[0].units == other.units_for(payment) - other.units_for(other_payment)
  claim result[1].cause == :tariff
    and result[1].units == restated.units_for(payment) - other.units_for(payment)
  claim every i in 0..due_count { pair.is_deduction_step(i, result[2 + i]) }
  claim every i in 0..tier_count { pair.is_tier_step(i, result[2 + due_count + i]) }
  claim result[result.size - 1].cause == :change
    and is_gain(
      result[result.size - 1].units,
      pair.units_after(due_count, tier_count),
      known_units(subject, payment),
    )

  var terms = copy restated
  var tally = Tally { units: other.units_for(other_payment), effects: [] }
  spec start = tally.units
  tally.record(:payment, other.units_for(payment))
  tally.record(:tariff, terms.units_for(payment))
  spec first = tally.effects[0]
  spec second = tally.effects[1]

  for index, due in subject.dues {
    invariant tally.start() == start
    invariant terms == pair.blend(index, restated.issued)
      and known_units(terms, payment) == tally.units
    invariant tally.effects.size == 2 + index
    invariant tally.effects[0] == first and tally.effects[1] == second
    invariant every i in 0..index { pair.is_deduction_step(i, tally.effects[2 + i]) }

    terms.dues[index] = Due { ..due, carry: terms.dues[index].carry }
    tally.record(:deduction(index), terms.units_for(payment))
  }

  // The month's count moves through the tiers in turn, which is downward if it has to fall.
  for step in 0..restated.bands.size {
    invariant tally.start() == start
    invariant terms == pair.blend(due_count, pair.issued_after(step))
    invariant known_units(terms, payment) == tally.units
    invariant tally.effects.size == 2 + due_count + step
    invariant tally.effects[0] == first and tally.effects[1] == second
    invariant every i in 0..due_count { pair.is_deduction_step(i, tally.effects[2 + i]) }
    invariant every i in 0..step { pair.is_tier_step(i, tally.effects[2 + due_count + i]) }

    index = if subject.issued >= restated.issued { step } else { restated.bands.size - 1 - step }
    terms.issued += calculated_use(subject, index) - calculated_use(restated, index)
    tally.record(:tier(index), terms.units_for(payment))
  }

  tally.record(:change, subject.units_for(payment))
  tally.effects
}

// The steps so far, and the units that they've led to.
type Tally { units: Units, effects: List<Effect> }

spec fn Tally.start(self) -> Int { @units - @effects.sum(effect => effect.units) }

fn Tally.record(edit self, cause: Cause, units: Units) {
  @effects.push(Effect { cause, units: units - @units })
  @units = units
}

// Moves to the tariff's step the units of each tier that has no namesake in the other's tariff.
fn put_new_tiers_down_to_tariff(edit steps: List<Effect>, in_other: [Size?]) {
  require steps.size >= 2 and steps[1].cause == :tariff
  claim steps.sum(step => step.units) == (old steps).sum(step => step.units)
  claim steps.size == (old steps).size
  claim every i in 0..steps.size {
    i == 1 or is_kept_unless_new((old steps)[i], in_other, steps[i])
  }

  claim steps[1].cause == :tariff

  for index in 0..steps.size {
    invariant every i in index..steps.size { i == 1 or steps[i] == (old steps)[i] }

    if steps[index].cause is :tier(tier) and in_other[tier] is none {
      units = replace(edit steps[index].units, 0)
      steps[1].units += units
    }
  }
}

// For each of the subject's tiers, the use that the steps were calculated with. It's none unless
// both months' receipts show just that.
fn confirmed_uses(other: Replay, restated: Curve, subject: Replay) -> List<Use?> {
  tariff = subject.after.tariff
  (on_subjects, on_others) = (use_on_receipts(tariff, subject), use_on_receipts(tariff, other))
  List.filled_by(tariff.tiers.size, index => {
    calculated = Use {
      subject: calculated_use(subject.terms, index),
      other: calculated_use(restated, index),
    }

    on_receipts = Use { subject: on_subjects[index], other: on_others[index] }
    if calculated == on_receipts { calculated } else { none }
  })
}

// What the month's receipts before this purchase show under the name of each of the tariff's tiers.
fn use_on_receipts(tariff: Tariff, purchase: Replay) -> List<Units> {
  var totals = List.filled(tariff.tiers.size, Units(0))
  places = matching.find_tiers(tariff.tiers, purchase.units_on_receipts.keys())
  for index, units in purchase.units_on_receipts.values() {
    if places[index] is some(tier) { totals[tier] += units }
  }

  totals
}

// How much of the month's count falls in this tier. Units that were issued on another tariff may
// have come under other names.
fn calculated_use(terms: Curve, index: Size) -> Units {
  claim result == ladder.units_in(terms.bands, index, terms.issued)

  start = if index == 0 {
    0
  } else {
    terms.bands[index - 1].end else panic("only the last tier has no end")
  }

  end = terms.bands[index].end else terms.issued
  max(min(terms.issued, end) - start, 0)
}
