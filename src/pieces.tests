import ./account { Switch }
import ./language
import ./samples { march, small_tariff }

const tangled = """
  tariff "Tangled"
  unit 1 kWh
  debt "Old" 33.33% of each payment
  charge "Daily" 0.07 a day
  debt "Older" 50% of the rest
  free "Free" 2 kWh a month
  block "Dear" 0.135 per kWh up to 5 kWh
  block "Tiny" 0.001 per kWh up to 6 kWh
  block "Cheap" 0.02 per kWh
  """

fn condition(cents: Cents) -> Text {
  if cents == 0 { "" } else { " if over {cents_text(cents)}" }
}

test "the corners are just the payments at which the takers change" (
  first_debt: u8,
  second_debt: u8,
  earlier_payment: u8,
  first_threshold: u8,
  second_threshold: u8,
) {
  source = tangled
    .replace("of each payment", "of each payment{condition(each(0, first_threshold))}")
    .replace(
      "50% of the rest",
      "{each(50, 100)}% of the rest{condition(each(0, second_threshold))}",
    )
  date = march(1)
  var customer = Account(language.parse(source), [first_debt, 0, second_debt], date)
  _ = customer.buy(date, earlier_payment)

  var changes = List<Cents>(), last = ""
  for payment in 0..1200 {
    var after = copy customer.curve
    takers = next_takers(customer, customer.curve, after.sell(payment))
    if takers != last { changes.push(payment) }
    last = takers
  }

  expect corners(customer.curve) == changes
}

test "a dropped charge is a piece of its own" {
  flat = language.parse(small_tariff())
  customer = Account(language.parse(tangled), [0, 0, 0], march(1))
      .switched(Switch { day: march(3), source: "", tariff: flat, added: [] })
    else panic("it's later")
  expect text(customer, customer.curve) == """
    Paying   buys  and further money goes to
      0.00  0 kWh  Daily
      0.14  0 kWh  All at 1.00

    """
}

// The curve of a new meter with this much of Arrears.
fn gentle_curve(share: Str, arrears: Cents) -> Text {
  source =
    small_tariff("charge \"Daily\" 3.00 a day\ndebt \"Arrears\" {share} of the rest if over 30.00")
  customer = Account(language.parse(source), [0, arrears], march(1))
  text(customer, customer.curve)
}

test "past a threshold, money goes to the debt alone until it has its whole share" {
  expect gentle_curve("25%", 5000) == """
    Paying     buys  and further money goes to
      0.00    0 kWh  Daily
      3.00    0 kWh  All at 1.00
     33.00   30 kWh  Arrears
     42.99   30 kWh  25% Arrears, then All at 1.00
    203.00  150 kWh  All at 1.00

    """
}

test "a debt that's cleared before it has its whole share has just one piece" {
  expect gentle_curve(each("25%", "100%"), 500) == """
    Paying    buys  and further money goes to
      0.00   0 kWh  Daily
      3.00   0 kWh  All at 1.00
     33.00  30 kWh  Arrears
     38.00  30 kWh  All at 1.00

    """
}

test "a threshold makes no piece if nothing is owed" {
  expect gentle_curve("25%", 0) == """
    Paying   buys  and further money goes to
      0.00  0 kWh  Daily
      3.00  0 kWh  All at 1.00

    """
}
