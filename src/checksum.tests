import ./language
import ./amounts
import ./samples { lifeline, march }

fn opened(arrears: amounts.Cents) -> Account {
  Account(language.parse(lifeline), [arrears, 0, 0], march(1))
}

// No edit to a file changes just one of these, but a slip in the calculation could.
test "each figure of a sale counts" {
  var customer = opened(50_000)
  sale = customer.buy(march(1), 30_000)
  var slipped = copy sale
  match each(0..9) {
    0 => slipped.payment += 1
    1 => slipped.change_before += 1
    2 => slipped.taken.swap(1, 2)
    3 => slipped.portions[1].band += 1
    4 => slipped.portions[1].units += 1
    5 => slipped.portions[1].cents += 1
    6 => slipped.change_after += 1
    7 => slipped.units += 1
    else => slipped.units += i128(1) << 64
  }

  expect with_receipt(0, slipped, customer) != with_receipt(0, sale, customer)
}

test "what's still owed counts, and so do the month's units and the earlier receipts" {
  var customer = opened(50_000), unsold = opened(0), sold = opened(0)
  sale = customer.buy(march(1), 30_000)
  _ = sold.buy(march(1), 0)
  expect with_receipt(0, sale, opened(1)) != with_receipt(0, sale, unsold)
  expect with_receipt(0, sale, sold) != with_receipt(0, sale, unsold)
  expect with_receipt(1, sale, customer) != with_receipt(0, sale, customer)
}
