// Shows a curve as a table of its pieces. Within a piece, money goes to the same clauses.
import unicode
import ./account { Account }
import ./amounts { Cents, cents_text }
import ./curve { Curve }
import ./dues

pub fn text(customer: Account, terms: Curve) -> Text {
  var rows: List<List<Text>> = [["Paying", "buys", "and further money goes to"]]
  for payment in corners(terms) {
    var after = copy terms
    units = after.sell(payment).units
    rows.push([cents_text(payment), customer.tariff.kwh_text(units), next_takers(customer, after)])
  }

  unicode.format_table(rows, [:right, :right, :left])
}

// The payments at which a piece starts: 0, and each one that just clears a due or uses up a band.
// Those beyond the largest payment are left out.
fn corners(terms: Curve) -> List<Cents> {
  var payments: List<Cents> = [0]
  for index, due in terms.dues {
    clearing = due.least_clearing() else continue
    payments.push(dues.gross_up(terms.dues[..index], clearing) else continue)
  }

  for band in terms.bands {
    if band.end is some(end) and end > terms.issued {
      payments.push(terms.price(end - terms.issued) else continue)
    }
  }

  payments.sort()
  payments.dedup()
  payments
}

// The clauses that the next money would go to, in order.
fn next_takers(customer: Account, terms: Curve) -> Text {
  var takers = ""
  for index, due in terms.dues {
    if due.owed() == 0 { continue }
    name = customer.deductions[index].name
    if due.share == amounts.whole { return takers + name }
    takers.add("{amounts.share_text(due.share)} {name}, then ")
  }

  index = terms.bands.find_where(band => not band.is_used_up(terms.issued))
    else panic("the last band has no end")
  tier = customer.tariff.tiers[index]
  "{takers}{tier.name} {tier.terms()}"
}
