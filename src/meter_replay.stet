// Works a past purchase out again, for `receipt` and `why`.
part of meter

// A past purchase: the terms that it met, where its money went, and the account that it left.
pub data Replay {
  number: Int,
  terms: Curve,
  sale: Sale,
  after: Account,

  // What its month's earlier receipts show under each name. Only `why` needs this, and gathering it
  // here saves going over the purchases twice.
  units_on_receipts: Map<Text, Units>,
}

// Purchases are numbered from 1.
pub fn Meter.replay(self, number: Int) -> Replay? {
  claim (result is not none) == (1 <= number <= @record.purchases.size)
  claim if result is some(past) {
    past.number == number
      and latest_outcome(@opening, @switches, @record.purchases[..number])
        == Outcome { terms: past.terms, sale: past.sale, after: past.after }
  }

  claim if result is some(past) {
    every name: Text {
      day = @record.purchases[number - 1].date
      shown = units_shown(@opening, @switches, @record.purchases[..number - 1], day, name)
      is_total(past.units_on_receipts.get(name), shown)
    }
  }

  if not 1 <= number <= @record.purchases.size { return none }
  purchase = @record.purchases[number - 1]
  var customer = copy @opening, units_on_receipts = Map<Text, Units>()
  for index, earlier in @record.purchases[..number - 1] {
    invariant account_after(@opening, @switches, @record.purchases[..index]) == customer
    invariant every name: Text {
      shown = units_shown(@opening, @switches, @record.purchases[..index], purchase.date, name)
      is_total(units_on_receipts.get(name), shown)
    }

    customer.follow(@switches, earlier.date)
    sale = customer.buy(earlier.date, earlier.cents) catch _ { panic(out_of_order) }
    if earlier.date.year_month() == purchase.date.year_month() {
      receipt_totals.add_sale(edit units_on_receipts, sale, customer.tariff)
    }
  }

  customer.follow(@switches, purchase.date)
  outcome = customer.outcome(purchase.date, purchase.cents) else panic(out_of_order)
  Replay {
    number,
    terms: outcome.terms,
    sale: outcome.sale,
    after: outcome.after,
    units_on_receipts,
  }
}

const out_of_order = "purchases are only recorded in order"
