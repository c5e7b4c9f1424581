// The rules about a curve that compare several calls. No command runs any of this.
part of curve

pub proof fn paying_more_never_buys_less(curve: Curve, less: Cents, more: Cents) {
  require less <= more
  claim curve.units_for(less) <= curve.units_for(more)

  dues.more_never_leaves_less(curve.dues, curve.dues.size, less, more)
}

pub proof fn owing_more_never_buys_more(
  lighter: Curve,
  heavier: Curve,
  payment: Cents,
  lighter_units: Units,
  heavier_units: Units,
) {
  require lighter == Curve { ..heavier, dues: lighter.dues }
  require is_most(lighter, payment, lighter_units) and is_most(heavier, payment, heavier_units)
  claim if dues.owes_no_more(lighter.dues, heavier.dues) { heavier_units <= lighter_units }

  if dues.owes_no_more(lighter.dues, heavier.dues) {
    dues.owing_more_never_leaves_more(lighter.dues, heavier.dues, lighter.dues.size, payment)

    // The heavier has no more money for units, so it can't reach a unit that the lighter can't.
    next = lighter.issued + lighter_units + 1
    ladder.more_never_costs_less(lighter.bands, next, lighter.issued + heavier_units)
  }
}

// The two directions agree: a payment buys some units just when it's at least their price.
pub proof fn price_is_the_inverse(curve: Curve, payment: Cents, units: Units) {
  claim (curve.units_for(payment) >= units)
    == (curve.price(units) is some(least) and payment >= least)
}

// Two purchases never buy fewer units than one for their total. Unless a due has a threshold, they
// buy the same, and leave the same state behind.
//
// It's an ordinary function only because a claim can't call `sell`, which edits its curve. The
// claim says that it always returns true.
pub fn splitting_loses_nothing(curve: Curve, first: Cents, second: Cents) -> Bool {
  require first + second <= amounts.max_cents
  claim result

  var split = copy curve, joined = copy curve
  first_units = split.sell(first).units
  spec middle = split
  second_units = split.sell(second).units
  joined_units = joined.sell(first + second).units

  proof dues.shares_add_up(curve.dues, first, middle.dues, second, curve.dues.size)
  proof dues.splitting_leaves_the_same(
    curve.dues, first, middle.dues, second, split.dues, joined.dues,
  )

  // The way with no more money for units can't get a unit further than the other.
  proof ladder.more_never_costs_less(curve.bands, split.issued + 1, joined.issued)
  proof ladder.more_never_costs_less(curve.bands, joined.issued + 1, split.issued)
  if curve.dues.all(due => due.threshold == 0) {
    first_units + second_units == joined_units and split == joined
  } else {
    first_units + second_units >= joined_units
  }
}
