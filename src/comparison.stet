// Explains why one purchase bought more or fewer units than another.
//
// It starts from the terms of one, and changes them a clause at a time into those of the other. The
// units that each step gains or loses are put down to that clause.
part comparison_rules

import unicode
import ./amounts { Cents, cents_text }
import ./curve { Curve }
import ./dues { Due }
import ./ladder { Units }
import ./matching
import ./meter { Replay }
import ./tariff { Tariff }

type Cause = payment | tariff | deduction(Size) | tier(Size) | change

data Effect { cause: Cause, units: i128 }

// For each of the subject's tiers, what the earlier receipts of each purchase's month show.
data Received { base: List<Units>, subject: List<Units> }

pub fn text(base: Replay, subject: Replay) -> Text {
  tariff = subject.after.tariff
  var rows = List<List<Text>>()
  moved = on_tariff_of(subject, base)
  var steps = effects(base.terms, base.sale.payment, moved, subject.terms, subject.sale.payment)
  in_base = matching.find_tiers(base.after.tariff.tiers, tariff.tiers.map(tier => tier.name))
  put_new_tiers_down_to_tariff(edit steps, in_base)
  received = Received { base: received_from(tariff, base), subject: received_from(tariff, subject) }
  for effect in steps {
    if effect.units == 0 { continue }
    sign = if effect.units > 0 { "+" } else { "" }
    (name, reason) = describe(effect.cause, base, moved, subject, received)
    rows.push(["{sign}{tariff.kwh_text(effect.units)}", name, reason])
  }

  difference = subject.sale.units - base.sale.units
  verdict = if difference == 0 {
    "the same"
  } else {
    "{tariff.kwh_text(difference.abs())} {if difference < 0 { "less" } else { "more" }}"
  }

  reasons = if rows.is_empty() { "" } else { "\n{unicode.format_table(rows, [:right])}" }
  "{summary(base)}.\n{summary(subject)}, which is {verdict}.\n{reasons}"
}

// The base's terms as they'd be on the subject's tariff. The amounts owed, the month's count and
// the change are still the base's, except under a clause that has no like in the base.
fn on_tariff_of(subject: Replay, base: Replay) -> Curve {
  if subject.after.since == base.after.since { return base.terms }

  sources = matching.sources(base.after.deductions, subject.after.deductions)
  moved = List.filled_by(subject.terms.dues.size, index => {
    due = subject.terms.dues[index]
    source = sources[index] else return due
    is_like = had(base, source)
      and had(subject, index)
      and is_share(base, source) == is_share(subject, index)
    if is_like {
      Due { ..base.terms.dues[source], share: due.share, threshold: due.threshold }
    } else {
      due
    }
  })

  Curve { ..base.terms, dues: moved, bands: subject.terms.bands }
}

// A purchase had its tariff's clauses, and any dropped charge that was still unpaid.
fn had(purchase: Replay, index: Size) -> Bool {
  index < purchase.after.tariff.deductions.size or purchase.terms.dues[index].owed() > 0
}

fn is_share(purchase: Replay, index: Size) -> Bool {
  purchase.after.deductions[index].rule is :debt_share(..)
}

// `base` is the `original` terms on the subject's tariff, so it has the subject's clauses.
fn effects(
  original: Curve,
  original_payment: Cents,
  base: Curve,
  subject: Curve,
  payment: Cents,
) -> List<Effect> {
  require base.dues.size == subject.dues.size and base.bands == subject.bands
  claim result.sum(effect => effect.units)
    == subject.units_for(payment) - original.units_for(original_payment)

  // Each step changes only what it's put down to, so the last is left with only the change and the
  // fractions of a cent.
  spec pair = Pair { base, subject, payment }
  spec due_count = base.dues.size
  spec tier_count = base.bands.size
  claim result.size == due_count + tier_count + 3
  claim result[0].cause == :payment
    and result[0].units == original.units_for(payment) - original.units_for(original_payment)
  claim result[1].cause == :tariff
    and result[1].units == base.units_for(payment) - original.units_for(payment)
  claim every i in 0..due_count { pair.is_deduction_step(i, result[2 + i]) }
  claim every i in 0..tier_count { pair.is_tier_step(i, result[2 + due_count + i]) }
  claim result[result.size - 1].cause == :change
    and is_gain(
      result[result.size - 1].units,
      pair.units_after(due_count, tier_count),
      known_units(subject, payment),
    )

  var terms = copy base
  var tally = Tally { units: original.units_for(original_payment), effects: [] }
  spec start = tally.units
  tally.record(:payment, original.units_for(payment))
  tally.record(:tariff, terms.units_for(payment))
  spec first = tally.effects[0]
  spec second = tally.effects[1]

  for index, due in subject.dues {
    invariant tally.start() == start
    invariant terms == pair.blend(index, base.issued) and known_units(terms, payment) == tally.units
    invariant tally.effects.size == 2 + index
    invariant tally.effects[0] == first and tally.effects[1] == second
    invariant every i in 0..index { pair.is_deduction_step(i, tally.effects[2 + i]) }

    terms.dues[index] = Due { ..due, carry: terms.dues[index].carry }
    tally.record(:deduction(index), terms.units_for(payment))
  }

  // The month's count moves through the tiers in turn, which is downward if it has to fall.
  for step in 0..base.bands.size {
    invariant tally.start() == start
    invariant terms == pair.blend(due_count, pair.issued_after(step))
    invariant known_units(terms, payment) == tally.units
    invariant tally.effects.size == 2 + due_count + step
    invariant tally.effects[0] == first and tally.effects[1] == second
    invariant every i in 0..due_count { pair.is_deduction_step(i, tally.effects[2 + i]) }
    invariant every i in 0..step { pair.is_tier_step(i, tally.effects[2 + due_count + i]) }

    index = if subject.issued >= base.issued { step } else { base.bands.size - 1 - step }
    terms.issued += used(subject, index) - used(base, index)
    tally.record(:tier(index), terms.units_for(payment))
  }

  tally.record(:change, subject.units_for(payment))
  tally.effects
}

// The steps so far, and the units that they've led to.
type Tally { units: Units, effects: List<Effect> }

spec fn Tally.start(self) -> Int { @units - @effects.sum(effect => effect.units) }

fn Tally.record(edit self, cause: Cause, units: Units) {
  @effects.push(Effect { cause, units: units - @units })
  @units = units
}

// Moves to the tariff's step the units of each tier that has no namesake in the base's tariff.
fn put_new_tiers_down_to_tariff(edit steps: List<Effect>, in_base: [Size?]) {
  require steps.size >= 2 and steps[1].cause == :tariff
  claim steps.sum(step => step.units) == (old steps).sum(step => step.units)
  claim steps.size == (old steps).size
  claim every i in 0..steps.size {
    i == 1 or is_kept_unless_new((old steps)[i], in_base, steps[i])
  }

  claim steps[1].cause == :tariff

  for index in 0..steps.size {
    invariant every i in index..steps.size { i == 1 or steps[i] == (old steps)[i] }

    if steps[index].cause is :tier(tier) and in_base[tier] is none {
      units = replace(edit steps[index].units, 0)
      steps[1].units += units
    }
  }
}

// What the month's receipts before this purchase show under the name of each of the tariff's tiers.
fn received_from(tariff: Tariff, purchase: Replay) -> List<Units> {
  var totals = List.filled(tariff.tiers.size, Units(0))
  places = matching.find_tiers(tariff.tiers, purchase.units_on_receipts.keys())
  for index, units in purchase.units_on_receipts.values() {
    if places[index] is some(tier) { totals[tier] += units }
  }

  totals
}

// How much of the month's count falls in this tier. Units that were issued on another tariff may
// have come under other names.
fn used(terms: Curve, index: Size) -> Units {
  claim result == ladder.units_in(terms.bands, index, terms.issued)

  start = if index == 0 {
    0
  } else {
    terms.bands[index - 1].end else panic("only the last tier has no end")
  }

  end = terms.bands[index].end else terms.issued
  max(min(terms.issued, end) - start, 0)
}

fn summary(purchase: Replay) -> Text {
  units = purchase.after.tariff.kwh_text(purchase.sale.units)
  "Purchase {purchase.number} on {purchase.after.today} got {units} for {cents_text(purchase.sale.payment)}"
}

// Returns what to call a cause, and how it differed between the purchases. `moved` is the base's
// terms on the subject's tariff.
fn describe(
  cause: Cause,
  base: Replay,
  moved: Curve,
  subject: Replay,
  received: Received,
) -> (Text, Text) {
  tariff = subject.after.tariff
  match cause {
    :payment => (
      "Payment",
      "{cents_text(subject.sale.payment)} was paid, against {cents_text(base.sale.payment)}",
    )
    :tariff => (
      "Tariff",
      "{tariff.name} from {subject.after.since}, against {base.after.tariff.name} from {base.after.since}",
    )
    :deduction(index) => {
      owed = cents_text(subject.terms.dues[index].owed())
      (
        subject.after.deductions[index].name,
        "{owed} was owed, against {cents_text(moved.dues[index].owed())}",
      )
    }
    :tier(index) => {
      (now, then) = (received.subject[index], received.base[index])
      reason = if now == used(subject.terms, index) and then == used(moved, index) {
        "{tariff.kwh_text(now)} was already used that month, against {tariff.kwh_text(then)}"
      } else {
        total = tariff.kwh_text(subject.terms.issued)
        "the month's total so far was {total}, against {tariff.kwh_text(base.terms.issued)}"
      }

      (tariff.tiers[index].name, reason)
    }
    :change => {
      kept = cents_text(subject.sale.change_before)
      (
        "Change and rounding",
        "{kept} was brought forward, against {cents_text(base.sale.change_before)}",
      )
    }
  }
}
