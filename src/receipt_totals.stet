// Totals the units that receipts show under each name, so that `why` can say what was already used.
import ./curve { Sale }
import ./ladder { Portion, Units }
import ./tariff { Tariff }

pub fn add_sale(edit totals: Map<Text, Units>, sale: Sale, terms: Tariff) {
  proved require every portion in sale.portions { portion.units > 0 }
  claim are_added(old totals, terms, sale.portions, totals)

  for done, portion in sale.portions {
    invariant are_added(old totals, terms, sale.portions[..done], totals)

    totals.get_or_insert(terms.tiers[portion.band].name, 0) += portion.units
  }
}

pub spec fn units_under(terms: Tariff, portions: [Portion], name: Str) -> Int {
  portions.sum(portion => {
    if terms.tiers.get(portion.band) is some(tier) and tier.name == name {
      portion.units
    } else {
      0
    }
  })
}

// A name with no units has no entry.
pub spec fn is_total(entry: Units?, units: Int) -> Bool {
  if entry is some(total) { total == units and units > 0 } else { units == 0 }
}

// Whether each name's total has grown by just the units that these portions have under it.
spec fn are_added(
  before: Map<Text, Units>,
  terms: Tariff,
  portions: [Portion],
  after: Map<Text, Units>,
) -> Bool {
  every name: Text {
    earlier = before.get(name) else 0
    if is_total(before.get(name), earlier) {
      is_total(after.get(name), earlier + units_under(terms, portions, name))
    }
  }
}
