const quarter = Due { share: 2500, levied: 1000 }
const charge = Due { share: whole, levied: 300 }

fn collected(take dues: List<Due>, payment: Cents) -> Collection { collect(edit dues, payment) }

expect collected([], 5) == Collection { taken: [], left: 5 }
expect collected([quarter, charge], 1000) == Collection { taken: [250, 300], left: 450 }
expect collected([charge, quarter], 1000) == Collection { taken: [300, 175], left: 525 }
expect collected([quarter, charge], 200) == Collection { taken: [50, 150], left: 0 }
expect collected([quarter], 9000) == Collection { taken: [1000], left: 8000 }

expect gross_up([quarter, charge], 0) == 0
expect gross_up([quarter, charge], 450) == 999
expect gross_up([quarter, charge], 9000) == 10_300
expect gross_up([charge], max_cents) is none

test "paying a cent at a time doesn't dodge a share" {
  var dues: List<Due> = [quarter]
  for _ in 0..100 { _ = collect(edit dues, 1) }
  expect dues[0].paid == 25
}

test "two shares never both take the same cent" {
  half = Due { share: 5000, levied: 1000 }
  expect collected([half, half], 2) == Collection { taken: [1, 0], left: 1 }
}
