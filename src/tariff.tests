import ./samples { date_of }

fn levied(rule: Rule, opened: Str, today: Str) -> Int {
  span = Span.between(date_of(opened), date_of(today))
  rule.levied(250, rule.levied(250, 0, opening_day), span)
}

expect levied(:charge(100, :day), "2024-02-28", "2024-02-28") == 100
expect levied(:charge(100, :day), "2024-02-28", "2024-03-01") == 300
expect levied(:charge(100, :month), "2024-01-01", "2024-01-31") == 100
expect levied(:charge(100, :month), "2024-12-31", "2025-01-01") == 200
expect levied(:charge(100, :month), "2024-03-15", "2025-03-01") == 1300
expect levied(:debt_instalment(100, :month), "2024-01-01", "2024-02-01") == 200
expect levied(:debt_instalment(100, :month), "2024-01-01", "2024-03-01") == 250
expect levied(:debt_instalment(100, :month), "2024-01-01", "2024-01-31") == 100
expect levied(:debt_instalment(100, :day), "2024-01-01", "2024-01-01") == 100
expect levied(:debt_instalment(100, :day), "2024-01-01", "9999-12-31") == 250
expect levied(:debt_share(1, 0), "2024-01-01", "2024-01-01") == 250

expect levied(:charge(amounts.max_cents, :day), "0000-01-01", "9999-12-31")
  == amounts.max_cents * 3_652_425

test "a price per kWh becomes an exact rate per meter unit" {
  tariff = Tariff {
    name: "Flat",
    unit: 100,
    deductions: [],
    tiers: [
      Tier { name: "Free", price: none, end: 5 },
      Tier { name: "All", price: 2_000_000, end: none },
    ],
  }

  // A tenth of a kWh at 2.00 is 20 cents.
  expect tariff.ladder()
    == [Band { end: 5, rate: 0 }, Band { end: none, rate: 20 * ladder.exact_per_cent }]
}
