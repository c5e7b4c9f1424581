// What comes off a payment before it buys any units: charges and old debt.
//
// A payment passes through the dues in order. Each takes its share of what reaches it, until
// nothing is owed under it, but never leaves less than its threshold.
import ./amounts { Cents, Share, max_cents, whole }

pub type Carry = Int where 0 <= it < whole

pub data Due {
  share: Share,

  // The `if over` amount, or else 0. The due takes nothing from this much money or less. Nor does
  // it cut more money to below this, or paying a cent over would buy less.
  threshold: Cents = 0,

  levied: Int,  // All that has fallen due so far, in cents.
  paid: Int = 0,

  // The fraction of a cent that rounding the share down has left untaken. The next payment adds to
  // it, so many small payments give up the same share as one large one.
  carry: Carry = 0,
} where 0 <= paid <= levied

pub data Collection {
  taken: List<Cents>,
  left: Cents,
  held_back: List<Size> = [],  // The index of each due that took less because of its threshold.
}

pub fn Due.owed(self) -> Int { @levied - @paid }

pub fn Due.taken_from(self, money: Cents) -> Cents {
  claim result == taken(self, money)

  if money <= @threshold { return 0 }
  min(@owed(), min((money * @share + @carry) / whole, money - @threshold))
}

fn Due.is_held_back(self, money: Cents) -> Bool {
  claim result == takes_less_for_threshold(self, money)

  @threshold > 0 and max(money - @threshold, 0) < min(@owed(), (money * @share + @carry) / whole)
}

// Passes a payment through the dues. Returns what each one took, and what's left for units.
pub fn collect(edit dues: List<Due>, payment: Cents) -> Collection {
  claim result.left == net(old dues, payment)
  claim result.taken.sum() + result.left == payment
  claim is_collected(old dues, payment, dues)
  claim result.taken.size == dues.size
  claim every i in 0..dues.size { dues[i].paid == (old dues)[i].paid + result.taken[i] }
  claim every i in 0..dues.size {
    result.taken[..i].sum() + reaching(old dues, i, payment) == payment
  }

  claim lists_held_back(old dues, dues.size, payment, result.held_back)

  var left = payment, deducted = List<Cents>(), held_back = List<Size>()
  for index in 0..dues.size {
    // What hasn't been deducted is what reaches the next due.
    invariant left == reaching(old dues, index, payment) and deducted.sum() + left == payment

    due = dues[index]
    amount = due.taken_from(left)
    dues[index] = Due {
      ..due,
      paid: due.paid + amount,
      carry: if left <= due.threshold { due.carry } else { (left * due.share + due.carry) % whole },
    }

    if due.is_held_back(left) { held_back.push(index) }
    deducted.push(amount)
    left -= amount
  }

  Collection { taken: deducted, left, held_back }
}

// The inverse of `collect`: the least payment that leaves `wanted` for units. It's none if even the
// largest payment doesn't.
pub fn gross_up(dues: [Due], wanted: Cents) -> Cents? {
  claim every payment: Cents {
    (net(dues, payment) >= wanted) == (result is some(least) and payment >= least)
  }

  var needed = wanted
  for index, due in reverse dues {
    invariant every payment: Cents {
      (net(dues, payment) >= wanted) == (reaching(dues, index, payment) >= needed)
    }

    needed = try due.least_leaving(needed)
  }

  needed
}

// The least money that has `wanted` left after this due.
fn Due.least_leaving(self, wanted: Cents) -> Cents? {
  claim every money: Cents {
    (money - taken(self, money) >= wanted) == (result is some(least) and money >= least)
  }

  if wanted <= @threshold { return wanted }

  // Either the due is cleared, or the part that it doesn't share in is enough.
  by_clearing = wanted + min(@owed(), max_cents)
  if @share == whole { return Cents.of(by_clearing) }
  Cents.of(min(by_clearing, @least_by_sharing(wanted)))
}

// The least money that has `wanted` left after the whole share.
fn Due.least_by_sharing(self, wanted: Cents) -> Int {
  require wanted > 0 and @share < whole

  ((wanted - 1) * whole + @carry) / (whole - @share) + 1
}

// The least money from which the threshold no longer holds back any of the share.
pub fn Due.least_for_whole_share(self) -> Cents? {
  claim every money: Cents {
    (money - (money * @share + @carry) / whole >= @threshold)
      == (result is some(least) and money >= least)
  }

  if @threshold == 0 { return 0 }
  if @share == whole { none } else { Cents.of(@least_by_sharing(@threshold)) }
}

// The least money that leaves nothing owed under this due.
pub fn Due.least_clearing(self) -> Cents? {
  claim every money: Cents {
    (taken(self, money) == @owed()) == (result is some(least) and money >= least)
  }

  owed = try Cents.of(@owed())
  if owed == 0 { return 0 }
  Cents.of(max((owed * whole - @carry).ceil_div(@share), @threshold + owed))
}

pub spec fn taken(due: Due, money: Int) -> Int {
  claim if money >= 0 { 0 <= result <= money }

  share = (money * due.share + due.carry) / whole
  min(due.levied - due.paid, min(share, max(money - due.threshold, 0)))
}

// What's left of a payment after the first `count` dues.
pub spec fn reaching(dues: [Due], count: Int, payment: Int) -> Int {
  claim if payment >= 0 { 0 <= result <= payment }

  if not 0 < count <= dues.size { return payment }
  money = reaching(dues, count - 1, payment)
  money - taken(dues[count - 1], money)
}

spec fn takes_less_for_threshold(due: Due, money: Int) -> Bool {
  taken(due, money) < taken(Due { ..due, threshold: 0 }, money)
}

// Whether these are just the ones among the first `count` dues that take less for their threshold.
pub spec fn lists_held_back(dues: [Due], count: Int, payment: Int, indexes: [Size]) -> Bool {
  (every index in indexes { index < count }) and every i in 0..min(count, dues.size) {
    indexes.has(i) == takes_less_for_threshold(dues[i], reaching(dues, i, payment))
  }
}

// With no threshold, a due does just what it did before there were any.
pub proof fn no_threshold_changes_nothing(before: Due, money: Cents, after: Due) {
  require before.threshold == 0 and has_taken(before, money, after)

  exact = money * before.share + before.carry
  claim taken(before, money) == min(before.levied - before.paid, exact / whole)
  claim after.carry == exact % whole
}

pub spec fn net(dues: [Due], payment: Int) -> Int { reaching(dues, dues.size, payment) }

spec fn has_taken(before: Due, money: Int, after: Due) -> Bool {
  shared = if money > before.threshold { money } else { 0 }
  after.share == before.share
    and after.threshold == before.threshold
    and after.levied == before.levied
    and after.paid == before.paid + taken(before, money)
    and after.carry == (shared * before.share + before.carry) % whole
}

pub spec fn is_collected(before: [Due], payment: Int, after: [Due]) -> Bool {
  after.size == before.size
    and every i in 0..before.size { has_taken(before[i], reaching(before, i, payment), after[i]) }
}

pub proof fn more_never_leaves_less(dues: [Due], count: Int, less: Int, more: Int) {
  require 0 <= less <= more
  claim reaching(dues, count, less) <= reaching(dues, count, more)

  if count > 0 { more_never_leaves_less(dues, count - 1, less, more) }
}

// Whether the dues are the same, except that less may be owed under the lighter ones.
pub spec fn owes_no_more(lighter: [Due], heavier: [Due]) -> Bool {
  lighter.size == heavier.size and every i in 0..lighter.size {
    lighter[i].share == heavier[i].share
      and lighter[i].threshold == heavier[i].threshold
      and lighter[i].carry == heavier[i].carry
      and lighter[i].owed() <= heavier[i].owed()
  }
}

pub proof fn owing_more_never_leaves_more(
  lighter: [Due],
  heavier: [Due],
  count: Int,
  payment: Int,
) {
  require owes_no_more(lighter, heavier) and payment >= 0
  claim reaching(heavier, count, payment) <= reaching(lighter, count, payment)

  if count > 0 {
    owing_more_never_leaves_more(lighter, heavier, count - 1, payment)
  }
}

pub spec fn have_no_threshold(dues: [Due]) -> Bool {
  every due in dues { due.threshold == 0 }
}

// Two payments leave at least as much after the first `count` dues as one for their total, and just
// as much if there's no threshold.
pub proof fn shares_add_up(start: [Due], first: Int, middle: [Due], second: Int, count: Int) {
  require first >= 0 and second >= 0 and is_collected(start, first, middle)

  split = reaching(start, count, first) + reaching(middle, count, second)
  claim split >= reaching(start, count, first + second)
  claim if have_no_threshold(start) { split == reaching(start, count, first + second) }

  if 0 < count <= start.size { shares_add_up(start, first, middle, second, count - 1) }
}

pub proof fn splitting_leaves_the_same(
  start: [Due],
  first: Int,
  middle: [Due],
  second: Int,
  split: [Due],
  joined: [Due],
) {
  require first >= 0 and second >= 0
  require is_collected(start, first, middle) and is_collected(middle, second, split)
  require is_collected(start, first + second, joined)
  claim if have_no_threshold(start) { split == joined }

  prove every i in 0..start.size {
    if have_no_threshold(start) { split[i] == joined[i] }
  } by {
    shares_add_up(start, first, middle, second, i)
  }
}
