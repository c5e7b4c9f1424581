// meter.tests has the refusals that depend on a meter's purchases and its other switches.
import ./account { opened_with }
import ./amounts { Cents }
import ./language
import ./samples { date_of, small_tariff }

fn switch_to(source: Str, date: Str) -> Switch {
  terms = language.parse(source)
  added = List.filled(terms.deductions.size, Cents(0))
  Switch { day: date_of(date), source, tariff: terms, added }
}

// Why the account can't move to this tariff on the next 1st, when any charge can change its period.
fn objection_to(customer: Account, source: Str) -> Objection? {
  find(customer, customer, [], switch_to(source, "2025-04-01"))
}

test "the meter unit can't change" {
  expect objection_to(opened_with(""), small_tariff(unit: "0.5")) == :other_unit(1000)
}

test "a debt can be dropped only once it's cleared, even if none of it is due" {
  var customer = opened_with("debt \"L\" 100% of each payment\ndebt \"M\" 0 a day", 100)
  expect objection_to(customer, small_tariff()) == :drops_debts(["L", "M"])
  _ = customer.buy(date_of("2025-03-01"), 99)
  expect objection_to(customer, small_tariff(`debt "M" 1 a day`)) == :drops_debts(["L"])
  _ = customer.buy(date_of("2025-03-01"), 1)
  expect objection_to(customer, small_tariff(`debt "M" 1 a day`)) is none
}

test "the name of a charge or a debt never goes to another kind of clause" {
  first = opened_with("charge \"C\" 1 a day\ndebt \"D\" 1 a day")
  dropped = first.switched(switch_to(small_tariff(), "2025-03-02")) else panic("it's later")
  customer = each(first, dropped)
  (name, clause) = each(
    ("C", `debt "C" 1 a day`),
    ("C", `free "C" 1 kWh a month`),
    ("C", "block \"C\u{a0}\" 1 per kWh up to 1 kWh"),
    ("D", "charge \"\u{a0}D\" 1 a day"),
    ("D", `free "D" 1 kWh a month`),
  )
  expect objection_to(customer, small_tariff(clause)) is some(:reuses_name(earlier))
    and earlier.name == name
}

test "a clause can change its terms, and an allowance's name is free to be reused" {
  customer = opened_with("charge \"C\" 1 a day\ndebt \"D\" 1 a day\nfree \"F\" 1 kWh a month", 100)
  later = "debt \"D\" 5% of each payment\ncharge \"C\" 1 a month\ncharge \"F\" 1 a day"
  expect objection_to(customer, small_tariff(later)) is none
}
