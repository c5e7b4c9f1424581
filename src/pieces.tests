import time { Date }
import ./account { Switch }
import ./language

const tangled = """
  tariff "Tangled"
  unit 1 kWh
  debt "Old" 33.33% of each payment
  charge "Daily" 0.07 a day
  debt "Older" 50% of the rest
  free "Free" 2 kWh a month
  block "Dear" 0.135 per kWh up to 5 kWh
  block "Tiny" 0.001 per kWh up to 6 kWh
  block "Cheap" 0.02 per kWh
  """

test "the corners are just the payments at which the takers change" (
  first_debt: u8,
  second_debt: u8,
  earlier_payment: u8,
) {
  date = Date { year: 2025, month: 3, day: 1 }
  var customer = Account(language.parse(tangled), [first_debt, 0, second_debt], date)
  _ = customer.buy(date, earlier_payment)

  var changes = List<Cents>(), last = ""
  for payment in 0..1000 {
    var after = copy customer.curve
    _ = after.sell(payment)
    takers = next_takers(customer, after)
    if takers != last { changes.push(payment) }
    last = takers
  }

  expect corners(customer.curve) == changes
}

test "a dropped charge is a piece of its own" {
  flat = language.parse("tariff \"Flat\"\nunit 1 kWh\nblock \"All\" 1 per kWh")
  customer = Account(language.parse(tangled), [0, 0, 0], Date { year: 2025, month: 3, day: 1 })
      .switched(Switch {
        day: Date { year: 2025, month: 3, day: 3 },
        source: "",
        tariff: flat,
        added: [],
      })
    else panic("it's later")
  expect text(customer, customer.curve) == """
    Paying   buys  and further money goes to
      0.00  0 kWh  Daily
      0.14  0 kWh  All at 1.00

    """
}
