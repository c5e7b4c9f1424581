// Five free units, five at 2.5 cents, and the rest at 4 cents.
const rising: Ladder = [
  Band { end: 5, rate: 0 },
  Band { end: 10, rate: 25_000_000 },
  Band { end: none, rate: 40_000_000 },
]

expect cost(rising, 0, 5) == 0
expect cost(rising, 0, 11) == 165_000_000
expect cost(rising, 9, 2) == 65_000_000

test "money climbs the bands, and a fraction of a cent stays in the change" {
  expect spend(rising, 3, 200_000_000) == Spending {
    units: 8,
    portions: [
      Portion { band: 0, units: 2, cents: 0 },
      Portion { band: 1, units: 5, cents: 13 },
      Portion { band: 2, units: 1, cents: 4 },
    ],
    change: 35_000_000,
  }
}

test "a ladder's bands end in order" {
  end: Units? = each(5, 4, none)
  bands: List<Band> = [rising[0], Band { end, rate: 1 }, rising[2]]
  expect Ladder.of(bands) is none
}

test "free units need no money" { expect spend(rising, 0, 0).units == 5 }

test "a cheaper band can't be reached before a dearer one is used up" {
  falling: Ladder = [Band { end: 2, rate: 100 }, Band { end: none, rate: 1 }]
  expect spend(falling, 0, 199).units == 1
  expect spend(falling, 0, 203).units == 5
}
