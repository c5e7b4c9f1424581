// The receipt for a sale: the units, and the part of the money that each clause took.
import unicode
import ./account { Account }
import ./amounts { cents_text }
import ./curve { Sale }
import ./tariff { Tariff }

// `after` is the account just after the sale, and `title` says which sale it is.
pub fn text(title: Str, sale: Sale, after: Account) -> Text {
  tariff = after.tariff
  var rows: List<List<Text>> = [["Paid", "", cents_text(sale.payment)]]
  if sale.change_before > 0 {
    rows.push(["Change from last time", "", cents_text(sale.change_before)])
  }

  rows.push([])

  for index, cents in sale.taken {
    if cents > 0 {
      terms = terms_applied(tariff, sale, index)
      rows.push([after.deductions[index].name, terms, cents_text(cents)])
    }
  }

  for portion in sale.portions {
    tier = tariff.tiers[portion.band]
    rows.push([
      tier.name,
      "{tariff.kwh_text(portion.units)} {tier.terms()}",
      cents_text(portion.cents),
    ])
  }

  rows.push(["Change for next time", "", cents_text(sale.change_after)])
  """
    {tariff.name}: {title} on {after.today}

    {unicode.format_table(rows, [:left, :left, :right])}
    Units: {tariff.kwh_text(sale.units)}
    This month so far: {tariff.kwh_text(after.curve.issued)}
    {still_owed(after)}
    """
}

// The terms on which a deduction took its part of this sale.
fn terms_applied(tariff: Tariff, sale: Sale, index: Size) -> Text {
  deduction = tariff.deductions.get(index) else return "from an earlier tariff"
  if sale.held_back.has(index) {
    "just the part over {cents_text(deduction.rule.threshold())}"
  } else {
    tariff.deduction_terms(index)
  }
}

// A line for each clause that later payments still have to clear.
pub fn still_owed(account: Account) -> Text {
  var lines = ""
  for index, deduction in account.deductions {
    cents = account.still_owed(index)
    if cents > 0 {
      lines.add("Still owed for {deduction.name}: {cents_text(cents)}\n")
    }
  }

  lines
}
