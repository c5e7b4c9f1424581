// A quarter goes to a debt of 10.00, then 3.00 to a charge. Five units are free, five cost 50
// cents, and the rest cost 80.
const lifeline = Curve {
  dues: [Due { share: 2500, levied: 1000 }, Due { share: amounts.whole, levied: 300 }],
  bands: [
    ladder.Band { end: 5, rate: 0 },
    ladder.Band { end: 10, rate: 500_000_000 },
    ladder.Band { end: none, rate: 800_000_000 },
  ],
}

test "a sale says where each cent went" {
  var curve = lifeline
  expect curve.sell(1000) == Sale {
    payment: 1000,
    change_before: 0,
    taken: [250, 300],
    held_back: [],
    portions: [
      Portion { band: 0, units: 5, cents: 0 },
      Portion { band: 1, units: 5, cents: 250 },
      Portion { band: 2, units: 2, cents: 160 },
    ],
    change_after: 40,
    units: 12,
  }

  // The change isn't shared with the debt again.
  expect curve.price(1) == 53
}

expect lifeline.price(5) == 0
expect lifeline.price(6) == 466
expect lifeline.units_for(465) == 5
expect lifeline.units_for(466) == 6
expect lifeline.price(10_000_000_000) is none

test "paying just over a threshold doesn't buy less" {
  gentle = Curve { ..lifeline, dues: [Due { share: 2500, threshold: 4000, levied: 50_000 }] }
  expect gentle.units_for(each(4000, 4001, 5333)) == 56
  expect gentle.price(56) == 3930
  expect gentle.price(57) == 5346
}
