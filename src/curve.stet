// The dues and the ladder, composed into one exact function between a payment and its units.
part curve_rules

import ./dues { Due }
import ./ladder { Exact, Ladder, Portion, Units, exact_per_cent }
import ./amounts { Cents }

// The terms that one customer faces at one moment.
pub data Curve {
  dues: List<Due>,
  bands: Ladder,
  issued: Units = 0,  // The units that they've had this month.
  change: Exact = 0,  // What earlier payments left over, which has already passed the dues.
}

// Where one payment went. The amounts are in whole cents.
pub data Sale {
  payment: Cents,
  change_before: i128,
  taken: List<Cents>,     // One for each due.
  held_back: List<Size>,  // The index of each due that took less because of its threshold.
  portions: List<Portion>,
  change_after: i128,
  units: Units,
}

// Whether this payment, less the dues and with the old change, meets the exact cost of these units.
pub spec fn covers(curve: Curve, payment: Int, units: Int) -> Bool {
  ladder.cost_after(curve.bands, curve.issued, units)
    <= curve.change + dues.net(curve.dues, payment) * exact_per_cent
}

pub spec fn is_most(curve: Curve, payment: Int, units: Int) -> Bool {
  units >= 0 and covers(curve, payment, units) and not covers(curve, payment, units + 1)
}

pub spec fn adds_up(sale: Sale) -> Bool {
  sale.payment + sale.change_before
      == sale.taken.sum() + sale.portions.sum(portion => portion.cents) + sale.change_after
    and sale.units == sale.portions.sum(portion => portion.units)
    and every portion in sale.portions { portion.cents >= 0 }
}

// Whether `after` is what's left of `before` once this payment has bought these units.
pub spec fn is_sold(before: Curve, payment: Int, units: Int, after: Curve) -> Bool {
  is_most(before, payment, units)
    and dues.is_collected(before.dues, payment, after.dues)
    and after.bands == before.bands
    and after.issued == before.issued + units
    and after.change + ladder.cost_after(before.bands, before.issued, units)
      == before.change + dues.net(before.dues, payment) * exact_per_cent
}

// Whether the sale says truly what each due took, what each band gave, and what the change was.
pub spec fn is_itemized(before: Curve, sale: Sale, after: Curve) -> Bool {
  sale.change_before == before.change / exact_per_cent
    and sale.change_after == after.change / exact_per_cent
    and ladder.is_itemized(before.bands, before.issued, after.issued, sale.portions)
    and dues.lists_held_back(before.dues, before.dues.size, sale.payment, sale.held_back)
    and sale.taken.size == before.dues.size
    and every i in 0..sale.taken.size {
      sale.taken[i] == dues.taken(before.dues[i], sale.reaching(i))
        and sale.reaching(i) == dues.reaching(before.dues, i, sale.payment)
    }
}

// What's left of the payment below the first `count` deductions on its receipt.
pub spec fn Sale.reaching(self, count: Int) -> Int {
  @payment - @taken[..count.clamp(0, @taken.size)].sum()
}

// Runs backward, from a payment to units, and moves the curve on past the purchase.
pub fn Curve.sell(edit self, payment: Cents) -> Sale {
  claim is_sold(old self, payment, result.units, self)
  claim result.payment == payment and adds_up(result)
  claim is_itemized(old self, result, self)
  claim every i in 0..@dues.size { @dues[i].paid == (old @dues)[i].paid + result.taken[i] }

  change_before = @change / exact_per_cent
  collection = dues.collect(edit @dues, payment)
  spending = ladder.spend(@bands, @issued, @change + i128(collection.left) * exact_per_cent)
  @issued += spending.units
  @change = spending.change
  Sale {
    payment,
    change_before,
    taken: collection.taken,
    held_back: collection.held_back,
    portions: spending.portions,
    change_after: @change / exact_per_cent,
    units: spending.units,
  }
}

// The units that a payment would buy.
pub fn Curve.units_for(self, payment: Cents) -> Units {
  claim is_most(self, payment, result)

  var trial = copy self
  trial.sell(payment).units
}

// Runs forward, from units to the least payment that buys them. It's none if no payment does.
pub fn Curve.price(self, units: Units) -> Cents? {
  claim every payment: Cents {
    covers(self, payment, units) == (result is some(least) and payment >= least)
  }

  shortfall = max(ladder.cost(@bands, @issued, units) - @change, 0)
  wanted = try Cents.of((shortfall + exact_per_cent - 1) / exact_per_cent)
  dues.gross_up(@dues, wanted)
}
