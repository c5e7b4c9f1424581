// Shows a curve as a table of its pieces. Within a piece, money goes to the same clauses.
import unicode
import ./account { Account }
import ./amounts { Cents, cents_text }
import ./curve { Curve, Sale }
import ./dues { Due }

pub fn text(customer: Account, terms: Curve) -> Text {
  var rows: List<List<Text>> = [["Paying", "buys", "and further money goes to"]]
  for payment in corners(terms) {
    var after = copy terms
    sale = after.sell(payment)
    takers = next_takers(customer, terms, sale)
    rows.push([cents_text(payment), customer.tariff.kwh_text(sale.units), takers])
  }

  unicode.format_table(rows, [:right, :right, :left])
}

// The payments at which a piece starts: 0, and each one that just brings a due to a corner of
// its own or uses up a band. Those beyond the largest payment are left out.
fn corners(terms: Curve) -> List<Cents> {
  var payments: List<Cents> = [0]
  for index, due in terms.dues {
    for money in own_corners(due) {
      payments.push(dues.gross_up(terms.dues[..index], money) else continue)
    }
  }

  for band in terms.bands {
    if band.end is some(end) and end > terms.issued {
      payments.push(terms.price(end - terms.issued) else continue)
    }
  }

  payments.sort()
  payments.dedup()
  payments
}

// How much has to reach a due for it to start taking, to come up to its whole share, and to be
// cleared. It leaves out 0, and any that's past the clearing.
fn own_corners(due: Due) -> List<Cents> {
  clearing = due.least_clearing()
  amounts_reached: [Cents?; 3] = [due.threshold, due.least_for_whole_share(), clearing]
  amounts_reached.filter_map(money => money).filter(money => 0 < money <= (clearing else money))
}

// The clauses that further money would go to, in order, if it were added to this sale's payment.
fn next_takers(customer: Account, terms: Curve, sale: Sale) -> Text {
  var takers = "", left = sale.payment
  for index, due in terms.dues {
    reached = left
    left -= sale.taken[index]
    if sale.taken[index] == due.owed() or reached < due.threshold { continue }

    // Until it has its whole share, a due takes all that's over its threshold.
    has_whole_share = due.least_for_whole_share() is some(least) and reached >= least
    name = customer.deductions[index].name
    if due.share == amounts.whole or not has_whole_share { return takers + name }
    takers.add("{amounts.share_text(due.share)} {name}, then ")
  }

  index = terms.bands.find_where(band => not band.is_used_up(terms.issued + sale.units))
    else panic("the last band has no end")
  tier = customer.tariff.tiers[index]
  "{takers}{tier.name} {tier.terms()}"
}
