// Matches the charges and debts of one tariff with those of another, by name.
import ./tariff { Deduction }

// For each of the `later` deductions, the index of the `earlier` one that it continues, if any.
// After those come the earlier ones that nothing continues, in their order.
pub fn sources(earlier: [Deduction], later: [Deduction]) -> List<Size?> {
  var unmatched: List<Size> = List.filled_by(earlier.size, i => i), found = List<Size?>()
  for deduction in later {
    // An old meter may have two names that read the same, so the same spelling comes first.
    place = unmatched.find_where(i => {
      is_match(earlier[i], deduction) and earlier[i].name == deduction.name
    }) else unmatched.find_where(i => is_match(earlier[i], deduction))

    found.push(if place is some(at) { unmatched.remove(at) } else { none })
  }

  for index in unmatched { found.push(index) }
  found
}

pub fn is_match(one: Deduction, other: Deduction) -> Bool {
  one.key == other.key and one.rule.is_debt() == other.rule.is_debt()
}
