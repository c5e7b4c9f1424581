// What `why` prints: a comparison of two purchases, in words.
import unicode
import ./amounts { cents_text }
import ./comparison { Cause, Comparison }
import ./meter { Replay }

// Explains the subject's units against the other purchase's.
pub fn text(other: Replay, subject: Replay) -> Text {
  tariff = subject.after.tariff
  compared = comparison.compare(other, subject)
  var rows = List<List<Text>>()
  for effect in compared.rows {
    if effect.units == 0 { continue }
    sign = if effect.units > 0 { "+" } else { "" }
    (name, reason) = describe(effect.cause, other, subject, compared)
    rows.push(["{sign}{tariff.kwh_text(effect.units)}", name, reason])
  }

  difference = subject.sale.units - other.sale.units
  verdict = if difference == 0 {
    "the same"
  } else {
    "{tariff.kwh_text(difference.abs())} {if difference < 0 { "less" } else { "more" }}"
  }

  reasons = if rows.is_empty() { "" } else { "\n{unicode.format_table(rows, [:right])}" }
  "{summary(other)}.\n{summary(subject)}, which is {verdict}.\n{reasons}"
}

fn summary(purchase: Replay) -> Text {
  units = purchase.after.tariff.kwh_text(purchase.sale.units)
  "Purchase {purchase.number} on {purchase.after.today} got {units} for {cents_text(purchase.sale.payment)}"
}

// Returns what to call a cause, and how it differed between the purchases.
fn describe(cause: Cause, other: Replay, subject: Replay, compared: Comparison) -> (Text, Text) {
  tariff = subject.after.tariff
  match cause {
    :payment => (
      "Payment",
      "{cents_text(subject.sale.payment)} was paid, against {cents_text(other.sale.payment)}",
    )
    :tariff => (
      "Tariff",
      "{tariff.name} from {subject.after.since}, against {other.after.tariff.name} from {other.after.since}",
    )
    :deduction(index) => {
      owed = cents_text(subject.terms.dues[index].owed())
      (
        subject.after.deductions[index].name,
        "{owed} was owed, against {cents_text(compared.restated.dues[index].owed())}",
      )
    }
    :tier(index) => {
      reason = if compared.already_used[index] is some(used) {
        "{tariff.kwh_text(used.subject)} was already used that month, against {tariff.kwh_text(used.other)}"
      } else {
        total = tariff.kwh_text(subject.terms.issued)
        "the month's total so far was {total}, against {tariff.kwh_text(other.terms.issued)}"
      }

      (tariff.tiers[index].name, reason)
    }
    :change => {
      kept = cents_text(subject.sale.change_before)
      (
        "Change and rounding",
        "{kept} was brought forward, against {cents_text(other.sale.change_before)}",
      )
    }
  }
}
