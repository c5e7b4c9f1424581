// Matches the clauses of one tariff with those of another, by name.
import ./language
import ./tariff { Deduction, Tier }

// For each of the `later` deductions, the index of the `earlier` one that it continues, if any.
// After those come the earlier ones that nothing continues, in their order.
pub fn sources(earlier: [Deduction], later: [Deduction]) -> List<Size?> {
  claim are_sources(earlier, later, result)

  // A tariff's own deductions each continue themselves.
  claim if is_prefix(later, earlier) {
    result.size == earlier.size and every i in 0..result.size { result[i] == i }
  }

  var unmatched: List<Size> = List.filled_by(earlier.size, i => i), found = List<Size?>()
  for done, deduction in later {
    invariant found.size == done
    invariant every j in 0..unmatched.size { unmatched[j] < earlier.size }
    invariant every j in 0..unmatched.size {
      every k in 0..j { unmatched[k] < unmatched[j] }
    }

    invariant every i in 0..earlier.size {
      found.count(source => source == i) + unmatched.count(index => index == i) == 1
    }

    invariant every j in 0..done {
      match found[j] {
        some(i) => i < earlier.size and is_match(earlier[i], later[j])
        none => every i in unmatched { not is_match(earlier[i], later[j]) }
      }
    }

    invariant if is_prefix(later, earlier) {
      unmatched.size == earlier.size - done
        and (every j in 0..done { found[j] == j })
        and every j in 0..unmatched.size { unmatched[j] == done + j }
    }

    // An old meter may have two names that read the same, so the same spelling comes first.
    place = unmatched.find_where(i => {
      is_match(earlier[i], deduction) and earlier[i].name == deduction.name
    }) else unmatched.find_where(i => is_match(earlier[i], deduction))

    found.push(if place is some(at) { unmatched.remove(at) } else { none })
  }

  spec matched = found
  for done, index in unmatched {
    invariant every j in 0..later.size { found[j] == matched[j] }
    invariant every j in later.size..found.size { found[j] == unmatched[j - later.size] }
    invariant every i in 0..earlier.size {
      found.count(source => source == i)
        == matched.count(source => source == i) + unmatched[..done].count(other => other == i)
    }

    found.push(index)
  }

  found
}

// Each earlier deduction comes just once, and is left over only if no new one could continue it.
pub spec fn are_sources(earlier: [Deduction], later: [Deduction], found: [Size?]) -> Bool {
  found.size >= later.size
    and (every i in 0..earlier.size { found.count(source => source == i) == 1 })
    and (every j in 0..later.size {
      if found[j] is some(i) { i < earlier.size and is_match(earlier[i], later[j]) }
    })
    and every j in later.size..found.size {
      found[j] is some(i)
        and i < earlier.size
        and (every k in later.size..j { found[k] is some(before) and before < i })
        and every k in 0..later.size {
          if found[k] is none { not is_match(earlier[i], later[k]) }
        }
    }
}

pub spec fn is_prefix(part: [Deduction], whole: [Deduction]) -> Bool {
  part.size <= whole.size and every i in 0..part.size { part[i] == whole[i] }
}

pub fn is_match(one: Deduction, other: Deduction) -> Bool {
  claim result
    == (one.key == other.key and (one.rule is :charge(..)) == (other.rule is :charge(..)))

  one.key == other.key and one.rule.is_debt() == other.rule.is_debt()
}

// Whether it's a charge that's daily where the earlier one of its name was monthly, or the reverse.
pub fn changes_period(earlier: [Deduction], later: Deduction) -> Bool {
  :charge(_, period) = later.rule else return false
  source = earlier.first_where(other => is_match(other, later) and other.name == later.name)
    else earlier.first_where(other => is_match(other, later))
  source?.rule is some(:charge(_, old_period)) and old_period != period
}

// For each name, the index of the allowance or block that has it, if any. As with deductions, the
// same spelling comes first.
pub fn find_tiers(tiers: [Tier], names: [Text]) -> List<Size?> {
  keys = tiers.map(tier => language.name_key(tier.name))
  names.map(name => {
    tiers.find_where(tier => tier.name == name) else keys.find(language.name_key(name))
  })
}
