// Says which names are the same, and matches the clauses of one tariff with those of another.
import unicode
import ./tariff { Deduction, Tier }

// How a name reads on a receipt, whatever its spacing, its invisible characters and the way that
// its accents were typed. Saved switches match their clauses by this, so it can't change.
pub fn name_key(name: Str) -> Text {
  var visible = ""
  for c in name.chars {
    if not unicode.is_default_ignorable(c) { visible.push_char(c) }
  }

  unicode.nfc(unicode.words(visible).join(" "))
}

// The place of the candidate that a name refers to, among those that match it. An old meter may
// have two names that read the same, so one with the same spelling comes first.
fn find_namesake<T>(
  candidates: [T],
  is_matching: fn(T) -> Bool,
  is_spelled_alike: fn(T) -> Bool,
) -> Size? {
  candidates.find_where(candidate => is_spelled_alike(candidate) and is_matching(candidate))
    else candidates.find_where(is_matching)
}

// For each of the `later` deductions, the index of the `earlier` one that it continues, if any.
// After those come the earlier ones that nothing continues, in their order.
pub fn sources(earlier: [Deduction], later: [Deduction]) -> List<Size?> {
  claim are_sources(earlier, later, result)

  // A tariff's own deductions each continue themselves.
  claim if is_prefix(later, earlier) {
    result.size == earlier.size and every i in 0..result.size { result[i] == i }
  }

  var unmatched: List<Size> = List.filled_by(earlier.size, i => i), found = List<Size?>()
  for done, deduction in later {
    invariant found.size == done
    invariant every j in 0..unmatched.size { unmatched[j] < earlier.size }
    invariant every j in 0..unmatched.size {
      every k in 0..j { unmatched[k] < unmatched[j] }
    }

    invariant every i in 0..earlier.size {
      found.count(source => source == i) + unmatched.count(index => index == i) == 1
    }

    invariant every j in 0..done {
      match found[j] {
        some(i) => i < earlier.size and is_match(earlier[i], later[j])
        none => every i in unmatched { not is_match(earlier[i], later[j]) }
      }
    }

    invariant if is_prefix(later, earlier) {
      unmatched.size == earlier.size - done
        and (every j in 0..done { found[j] == j })
        and every j in 0..unmatched.size { unmatched[j] == done + j }
    }

    place = find_namesake(
      unmatched,
      is_matching: i => is_match(earlier[i], deduction),
      is_spelled_alike: i => earlier[i].name == deduction.name,
    )

    found.push(if place is some(at) { unmatched.remove(at) } else { none })
  }

  spec matched = found
  for done, index in unmatched {
    invariant every j in 0..later.size { found[j] == matched[j] }
    invariant every j in later.size..found.size { found[j] == unmatched[j - later.size] }
    invariant every i in 0..earlier.size {
      found.count(source => source == i)
        == matched.count(source => source == i) + unmatched[..done].count(other => other == i)
    }

    found.push(index)
  }

  found
}

// Each earlier deduction comes just once, and is left over only if no new one could continue it.
pub spec fn are_sources(earlier: [Deduction], later: [Deduction], found: [Size?]) -> Bool {
  found.size >= later.size
    and (every i in 0..earlier.size { found.count(source => source == i) == 1 })
    and (every j in 0..later.size {
      if found[j] is some(i) { i < earlier.size and is_match(earlier[i], later[j]) }
    })
    and every j in later.size..found.size {
      found[j] is some(i)
        and i < earlier.size
        and (every k in later.size..j { found[k] is some(before) and before < i })
        and every k in 0..later.size {
          if found[k] is none { not is_match(earlier[i], later[k]) }
        }
    }
}

pub spec fn is_prefix(part: [Deduction], whole: [Deduction]) -> Bool {
  part.size <= whole.size and every i in 0..part.size { part[i] == whole[i] }
}

pub fn is_match(one: Deduction, other: Deduction) -> Bool {
  claim result
    == (one.key == other.key and (one.rule is :charge(..)) == (other.rule is :charge(..)))

  one.key == other.key and one.rule.is_debt() == other.rule.is_debt()
}

// The index of the earlier deduction that this one would continue, if any.
pub fn find_deduction(earlier: [Deduction], later: Deduction) -> Size? {
  find_namesake(
    earlier,
    is_matching: other => is_match(other, later),
    is_spelled_alike: other => other.name == later.name,
  )
}

// For each name, the index of the allowance or block that has it, if any.
pub fn find_tiers(tiers: [Tier], names: [Text]) -> List<Size?> {
  keyed: List<(Text, Text)> = tiers.map(tier => (tier.name, name_key(tier.name)))
  names.map(name => {
    key = name_key(name)
    find_namesake(
      keyed,
      is_matching: ((_, tier_key)) => tier_key == key,
      is_spelled_alike: ((spelling, _)) => spelling == name,
    )
  })
}
