const quarter = Due { share: 2500, levied: 1000 }
const charge = Due { share: whole, levied: 300 }

fn collected(take dues: List<Due>, payment: Cents) -> Collection { collect(edit dues, payment) }

expect collected([], 5) == Collection { taken: [], left: 5 }
expect collected([quarter, charge], 1000) == Collection { taken: [250, 300], left: 450 }
expect collected([charge, quarter], 1000) == Collection { taken: [300, 175], left: 525 }
expect collected([quarter, charge], 200) == Collection { taken: [50, 150], left: 0 }
expect collected([quarter], 9000) == Collection { taken: [1000], left: 8000 }

expect gross_up([quarter, charge], 0) == 0
expect gross_up([quarter, charge], 450) == 999
expect gross_up([quarter, charge], 9000) == 10_300
expect gross_up([charge], max_cents) is none

test "paying a cent at a time doesn't dodge a share" {
  var dues: List<Due> = [quarter]
  for _ in 0..100 { _ = collect(edit dues, 1) }
  expect dues[0].paid == 25
}

test "two shares never both take the same cent" {
  half = Due { share: 5000, levied: 1000 }
  expect collected([half, half], 2) == Collection { taken: [1, 0], left: 1 }
}

const gentle = Due { share: 2500, threshold: 4000, levied: 50_000, carry: 5000 }

test "a due takes nothing up to its threshold, and keeps its fraction of a cent" {
  var dues: List<Due> = [gentle]
  payment = each(0, 1, 3999, 4000)
  held_back: List<Size> = if payment > 1 { [0] } else { [] }  // The share of one cent is nothing.
  expect collect(edit dues, payment) == Collection { taken: [0], left: payment, held_back }
  expect dues == [gentle]
}

test "over its threshold, a due takes its share of all the money, but leaves the threshold" {
  (payment, cents, carry) = each(
    (4001, 1, 7500),
    (4500, 500, 5000),
    (5332, 1332, 5000),
    (5333, 1333, 7500),
    (5334, 1334, 0),
    (10_002, 2501, 0),
  )
  var dues: List<Due> = [gentle]
  expect collect(edit dues, payment).taken == [cents]
  expect dues == [Due { ..gentle, paid: cents, carry }]
}

// What counts is the money that the dues above have left.
expect collected([charge, gentle], 4300)
  == Collection { taken: [300, 0], left: 4000, held_back: [1] }

expect collected([charge, gentle], 4301)
  == Collection { taken: [300, 1], left: 4000, held_back: [1] }

expect collected([Due { ..gentle, share: whole }], 9000)
  == Collection { taken: [5000], left: 4000, held_back: [0] }

test "a due isn't held back if it takes its whole share, with its carry, or clears its debt" {
  expect collected([gentle], 5332).held_back == [0]
  expect collected([gentle], 5333).held_back == []
  expect collected([Due { ..gentle, carry: 7500 }], 5333).held_back == [0]
  expect collected([Due { ..gentle, levied: 500 }], 4500).held_back == []
  expect collected([Due { ..gentle, levied: 501 }], 4500).held_back == [0]
}

expect gross_up([gentle, charge], 3700) == 4000
expect gross_up([gentle, charge], 3701) == 5335
expect Due { ..gentle, levied: 200 }.least_clearing() == 4200
expect gentle.least_clearing() == 199_998
expect Due { ..gentle, threshold: max_cents }.least_clearing() is none
