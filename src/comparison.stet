// Explains why one purchase bought more or fewer units than another.
//
// It starts from the terms of one, and changes them a clause at a time into those of the other. The
// units that each step gains or loses are put down to that clause.
part comparison_rules

import unicode
import ./amounts { Cents, cents_text }
import ./curve { Curve }
import ./dues { Due }
import ./ladder { Units }
import ./meter { Replay }

type Cause = payment | deduction(Size) | tier(Size) | change

data Effect { cause: Cause, units: i128 }

pub fn text(base: Replay, subject: Replay) -> Text {
  tariff = subject.after.tariff
  var rows = List<List<Text>>()
  for effect in effects(base.terms, base.sale.payment, subject.terms, subject.sale.payment) {
    if effect.units == 0 { continue }
    sign = if effect.units > 0 { "+" } else { "" }
    (name, reason) = describe(effect.cause, base, subject)
    rows.push(["{sign}{tariff.kwh_text(effect.units)}", name, reason])
  }

  difference = subject.sale.units - base.sale.units
  verdict = if difference == 0 {
    "the same"
  } else {
    "{tariff.kwh_text(difference.abs())} {if difference < 0 { "less" } else { "more" }}"
  }

  reasons = if rows.is_empty() { "" } else { "\n{unicode.format_table(rows, [:right])}" }
  "{summary(base)}.\n{summary(subject)}, which is {verdict}.\n{reasons}"
}

// Both curves come from one meter, so they have the same clauses.
fn effects(base: Curve, base_payment: Cents, subject: Curve, payment: Cents) -> List<Effect> {
  require base.dues.size == subject.dues.size and base.bands == subject.bands
  claim result.sum(effect => effect.units)
    == subject.units_for(payment) - base.units_for(base_payment)

  // Each step changes only what it's put down to, so the last is left with only the change and the
  // fractions of a cent.
  spec pair = Pair { base, subject, payment }
  spec due_count = base.dues.size
  spec tier_count = base.bands.size
  claim result.size == due_count + tier_count + 2
  claim result[0].cause == :payment
    and result[0].units == base.units_for(payment) - base.units_for(base_payment)
  claim every i in 0..due_count { pair.is_deduction_step(i, result[1 + i]) }
  claim every i in 0..tier_count { pair.is_tier_step(i, result[1 + due_count + i]) }
  claim result[result.size - 1].cause == :change
    and is_gain(
      result[result.size - 1].units,
      pair.units_after(due_count, tier_count),
      known_units(subject, payment),
    )

  var terms = copy base
  var tally = Tally { units: base.units_for(base_payment), effects: [] }
  spec start = tally.units
  tally.record(:payment, terms.units_for(payment))
  spec first = tally.effects[0]

  for index, due in subject.dues {
    invariant tally.start() == start
    invariant terms == pair.blend(index, base.issued) and known_units(terms, payment) == tally.units
    invariant tally.effects.size == 1 + index and tally.effects[0] == first
    invariant every i in 0..index { pair.is_deduction_step(i, tally.effects[1 + i]) }

    terms.dues[index] = Due { ..due, carry: terms.dues[index].carry }
    tally.record(:deduction(index), terms.units_for(payment))
  }

  // The month's count moves through the tiers in turn, which is downward if it has to fall.
  for step in 0..base.bands.size {
    invariant tally.start() == start
    invariant terms == pair.blend(due_count, pair.issued_after(step))
    invariant known_units(terms, payment) == tally.units
    invariant tally.effects.size == 1 + due_count + step and tally.effects[0] == first
    invariant every i in 0..due_count { pair.is_deduction_step(i, tally.effects[1 + i]) }
    invariant every i in 0..step { pair.is_tier_step(i, tally.effects[1 + due_count + i]) }

    index = if subject.issued >= base.issued { step } else { base.bands.size - 1 - step }
    terms.issued += used(subject, index) - used(base, index)
    tally.record(:tier(index), terms.units_for(payment))
  }

  tally.record(:change, subject.units_for(payment))
  tally.effects
}

// The steps so far, and the units that they've led to.
type Tally { units: Units, effects: List<Effect> }

spec fn Tally.start(self) -> Int { @units - @effects.sum(effect => effect.units) }

fn Tally.record(edit self, cause: Cause, units: Units) {
  @effects.push(Effect { cause, units: units - @units })
  @units = units
}

// How many of the month's units have come from this tier.
fn used(terms: Curve, index: Size) -> Units {
  claim result == ladder.units_in(terms.bands, index, terms.issued)

  start = if index == 0 {
    0
  } else {
    terms.bands[index - 1].end else panic("only the last tier has no end")
  }

  end = terms.bands[index].end else terms.issued
  max(min(terms.issued, end) - start, 0)
}

fn summary(purchase: Replay) -> Text {
  units = purchase.after.tariff.kwh_text(purchase.sale.units)
  "Purchase {purchase.number} on {purchase.after.today} got {units} for {cents_text(purchase.sale.payment)}"
}

// Returns what to call a cause, and how it differed between the purchases.
fn describe(cause: Cause, base: Replay, subject: Replay) -> (Text, Text) {
  tariff = subject.after.tariff
  match cause {
    :payment => (
      "Payment",
      "{cents_text(subject.sale.payment)} was paid, against {cents_text(base.sale.payment)}",
    )
    :deduction(index) => {
      owed = cents_text(subject.terms.dues[index].owed())
      (
        tariff.deductions[index].name,
        "{owed} was owed, against {cents_text(base.terms.dues[index].owed())}",
      )
    }
    :tier(index) => {
      gone = tariff.kwh_text(used(subject.terms, index))
      (
        tariff.tiers[index].name,
        "{gone} was already used that month, against {tariff.kwh_text(used(base.terms, index))}",
      )
    }
    :change => {
      kept = cents_text(subject.sale.change_before)
      (
        "Change and rounding",
        "{kept} was brought forward, against {cents_text(base.sale.change_before)}",
      )
    }
  }
}
