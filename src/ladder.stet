// A month's energy prices, as an exact function from units to cost, and its inverse.
//
// A position is a count of the meter units that have been issued this month, free or not.

pub type Units = i128 where it >= 0

// Money in ten-millionths of a cent. A price has six decimal places per kWh and a meter unit is a
// whole number of Wh, so every cost is a whole number of these, and none is ever rounded.
pub type Exact = i128 where it >= 0

pub const exact_per_cent = 10_000_000

// A free allowance or a price block. Each unit before position `end` that no earlier band covers
// costs `rate`. A band with no end can't be free, or a payment would buy endless units.
pub data Band { end: Units?, rate: Exact } where end is not none or rate > 0

// Each band ends after the one before, and only the last has no end.
pub type Ladder = List<Band>
  where it.size > 0
    and it[it.size - 1].end is none
    and every i in 1..it.size { is_before(it[i - 1].end, it[i].end) }

pub fn is_before(end: Units?, next_end: Units?) -> Bool {
  end is some(first) and if next_end is some(second) { first < second } else { true }
}

// The units that a purchase got from the band with this index, and their cost to the cent.
pub data Portion { band: Size, units: Units, cents: i128 }

pub data Spending { units: Units, portions: List<Portion>, change: Exact }

pub fn Band.is_used_up(self, position: Units) -> Bool { @end is some(end) and end <= position }

// The rate of the next unit at this position.
spec fn rate_at(bands: [Band], position: Int) -> Int {
  claim result >= 0

  first = bands.first() else return 0
  if first.end is some(end) and end <= position {
    rate_at(bands[1..], position)
  } else {
    first.rate
  }
}

// What the month's first `units` cost, added up one unit at a time.
pub spec fn total_cost(bands: [Band], units: Int) -> Int {
  if units <= 0 { 0 } else { total_cost(bands, units - 1) + rate_at(bands, units - 1) }
}

// What `units` more cost, once `issued` have been issued.
pub spec fn cost_after(bands: [Band], issued: Int, units: Int) -> Int {
  total_cost(bands, issued + units) - total_cost(bands, issued)
}

// The position of a band's first unit.
pub spec fn start_of(bands: [Band], index: Int) -> Int { bands.get(index - 1)?.end else 0 }

// How many of the month's first `issued` units are in this band.
pub spec fn units_in(bands: [Band], index: Int, issued: Int) -> Int {
  max(min(issued, bands.get(index)?.end else issued) - start_of(bands, index), 0)
}

// How many units these portions say came from this band.
pub spec fn units_from(portions: [Portion], index: Int) -> Int {
  portions.sum(portion => if portion.band == index { portion.units } else { 0 })
}

// Whether a portion shows its units' exact cost, to within a cent. If they're free, that's 0.
pub spec fn is_fairly_priced(bands: [Band], portion: Portion) -> Bool {
  bands.get(portion.band) is some(band)
    and -exact_per_cent
      < portion.cents * exact_per_cent - portion.units * band.rate
      < exact_per_cent
}

// Whether the portions put each unit between these positions down to its own band.
pub spec fn is_itemized(bands: [Band], from: Int, to: Int, portions: [Portion]) -> Bool {
  (every portion in portions { portion.units > 0 and is_fairly_priced(bands, portion) })
    and every index in 0..bands.size {
      units_from(portions, index) == units_in(bands, index, to) - units_in(bands, index, from)
    }
}

// Runs the ladder forward, from units to their cost.
pub fn cost(bands: Ladder, issued: Units, units: Units) -> Exact {
  claim result == cost_after(bands, issued, units)

  target = issued + units
  var position = issued, total: Exact = 0
  for index, band in bands {
    invariant issued <= position <= target
    invariant total == total_cost(bands, position) - total_cost(bands, issued)
    invariant position == target or are_used_up(bands, index, position)

    if position == target or band.is_used_up(position) { continue }
    stop = min(band.end else target, target)
    proof cost_within_band(bands, index, position, stop - position)
    total += (stop - position) * band.rate
    position = stop
  }

  total
}

// Runs the ladder backward, from money to the most units that it covers.
pub fn spend(bands: Ladder, issued: Units, money: Exact) -> Spending {
  claim cost_after(bands, issued, result.units) <= money
  claim money < cost_after(bands, issued, result.units + 1)
  claim result.change == money - cost_after(bands, issued, result.units)
  claim result.portions.sum(portion => portion.units) == result.units
  claim result.portions.sum(portion => portion.cents)
    == money / exact_per_cent - result.change / exact_per_cent
  claim every portion in result.portions { portion.cents >= 0 }
  claim is_itemized(bands, issued, issued + result.units, result.portions)

  var position = issued, left = money, portions = List<Portion>()
  for index, band in bands {
    invariant issued <= position and are_used_up(bands, index, position)
    invariant left == money - (total_cost(bands, position) - total_cost(bands, issued))
    invariant portions.sum(portion => portion.units) == position - issued
    invariant portions.sum(portion => portion.cents)
      == money / exact_per_cent - left / exact_per_cent
    invariant every portion in portions { portion.cents >= 0 }
    invariant is_itemized(bands, issued, position, portions)

    if band.is_used_up(position) { continue }
    units = band.most_units(position, left)
    proof cost_within_band(bands, index, position, units)
    proof only_one_band_moves(bands, index, position, units)
    rest = left - units * band.rate

    // A portion shows the fall in the whole cents that are left, so the portions always add up.
    cents = left / exact_per_cent - rest / exact_per_cent
    if units > 0 { portions.push(Portion { band: index, units, cents }) }
    position += units
    left = rest
    if not band.is_used_up(position) {
      proof cost_within_band(bands, index, position, 1)
      break
    }
  }

  Spending { units: position - issued, portions, change: left }
}

fn Band.most_units(self, position: Units, money: Exact) -> Units {
  require not @is_used_up(position)

  end = @end else return money / @rate
  if @rate == 0 { end - position } else { min(end - position, money / @rate) }
}

spec fn are_used_up(bands: [Band], count: Int, position: Int) -> Bool {
  count <= bands.size and every i in 0..count { bands[i].end is some(end) and end <= position }
}

proof fn cost_within_band(bands: [Band], index: Int, position: Int, units: Int) {
  require 0 <= index < bands.size and are_used_up(bands, index, position)
  require position >= 0 and units >= 0
  require if bands[index].end is some(end) { position + units <= end }
  claim cost_after(bands, position, units) == units * bands[index].rate

  if units > 0 { cost_within_band(bands, index, position, units - 1) }
}

proof fn only_one_band_moves(bands: Ladder, index: Int, position: Int, units: Int) {
  require 0 <= index < bands.size and are_used_up(bands, index, position)
  require position >= 0 and units >= 0
  require if bands[index].end is some(end) { position + units <= end }
  claim every other in 0..bands.size {
    units_in(bands, other, position + units)
      == units_in(bands, other, position) + if other == index { units } else { 0 }
  }
}

// Until the free bands at the bottom are used up, one more unit costs nothing.
pub proof fn free_units_are_covered(bands: [Band], index: Int, position: Int) {
  require 0 <= index < bands.size and position >= 0
  require every i in 0..=index { bands[i].rate == 0 }
  claim if bands[index].end is some(end) and position < end {
    total_cost(bands, position + 1) == total_cost(bands, position)
  }

  if index > 0 { free_units_are_covered(bands[1..], index - 1, position) }
}

pub proof fn more_never_costs_less(bands: [Band], fewer: Int, more: Int) {
  claim if fewer <= more { total_cost(bands, fewer) <= total_cost(bands, more) }
  decreases more - fewer

  if fewer < more { more_never_costs_less(bands, fewer, more - 1) }
}
