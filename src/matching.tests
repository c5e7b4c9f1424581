fn charges(names: [Str]) -> List<Deduction> {
  names.map(name => Deduction { name, key: name_key(name), rule: :charge(1, :day) })
}

expect sources([], []) == []
expect sources(charges(["A", "B"]), charges(["B", "A"])) == [1, 0]
expect sources(charges(["A", "B", "C"]), charges(["D", "B"])) == [none, 1, 0, 2]

test "names match if they read the same" {
  (one, other) = each(("A b", "A  b"), ("A b", "A\u{a0}b\u{200d}"), ("\u{e9}", "e\u{301}"))
  expect sources(charges([one]), charges([other])) == [0]
}

test "capitals make a name different" {
  expect sources(charges(["Levy"]), charges(["levy"])) == [none, 0]
}

test "of two old names that read the same, only one is continued" {
  twins = charges(["A\u{a0}", "A"])
  expect sources(twins, charges(["A"])) == [1, 0]
  expect sources(twins, charges(["A\u{200d}"])) == [0, 1]
}

test "a debt never continues a charge" {
  debt = Deduction { name: "A", key: "A", rule: :debt_share(1, 0) }
  expect sources(charges(["A"]), [debt]) == [none, 0]
}

test "a tier is found by its spelling first, and then by how its name reads" {
  tiers = ["A  b", "A b", "C"].map(name => Tier { name, price: 1, end: none })
  expect find_tiers(tiers, ["A b", "A   b", "c"]) == [1, 0, none]
}
