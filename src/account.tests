import ./language
import ./samples { date_of, lifeline, small_tariff }

fn opened(date: Str, arrears: Cents) -> Account {
  Account(language.parse(lifeline), [arrears, 0, 0], date_of(date))
}

test "the month's charge and free units come with its first purchase only" {
  var account = opened("2025-03-01", 0)
  first = account.buy(date_of("2025-03-01"), 10_000)
  expect first.taken == [0, 320, 4500]
  expect first.units == 500 + 279

  second = account.buy(date_of("2025-03-31"), 10_000)
  expect second.taken == [0, 9600, 0]
  expect second.units == 22

  third = account.buy(date_of("2025-04-01"), 10_000)
  expect third.taken == [0, 320, 4500]
  expect third.units == 500 + 279
}

test "the same month of another year is a new month, and missed free units are lost" {
  var account = opened("2024-03-01", 0)
  expect account.buy(date_of("2024-03-01"), 0).units == 500
  expect account.buy(date_of("2024-03-02"), 0).units == 0
  expect account.buy(date_of("2025-03-02"), 0).units == 500
  expect account.curve.dues[2].owed() == 13 * 4500
}

test "a debt stops taking its share once it's cleared" {
  var account = opened("2025-03-01", 3000)
  expect account.buy(date_of("2025-03-01"), 10_000).taken[0] == 2500
  expect account.buy(date_of("2025-03-01"), 10_000).taken[0] == 500
  expect account.buy(date_of("2025-04-01"), 10_000).taken[0] == 0
  expect account.still_owed(0) == 0
}

test "a purchase can't go back to an earlier month for its free units" {
  var account = opened("2025-03-01", 0)
  _ = account.buy(date_of("2025-04-01"), 0)
  expect account.buy(date_of("2025-03-31"), 0) fails TooEarly { earliest: date_of("2025-04-01") }
}

test "a month's payments buy the same, however they're split" (payments: List<u16>, arrears: u16) {
  // The last payment is enough to clear the month's daily charges, whenever the others came.
  var split = opened("2025-03-01", arrears), joined = copy split
  var units = split.buy(date_of("2025-03-01"), 20_000).units
  for index, payment in payments {
    units += split.buy(date_of("2025-03-{min(index + 1, 31).zero_pad(2)}"), payment).units
  }

  units += split.buy(date_of("2025-03-31"), 20_000).units
  expect joined.buy(date_of("2025-03-31"), 40_000 + payments.sum(payment => Int(payment))).units
    == units
  expect split == joined
}

// An account that opens on 2025-03-01, with this debt under each debt clause.
pub fn opened_with(clauses: Str, debt: Cents = 0) -> Account {
  terms = language.parse(small_tariff(clauses))
  Account(
    terms,
    terms.deductions.map(d => if d.rule.is_debt() { debt } else { 0 }),
    date_of("2025-03-01"),
  )
}

fn Account.moved(self, date: Str, clauses: Str, added: Cents = 0) -> Account {
  terms = language.parse(small_tariff(clauses))
  debts: List<Cents> = terms.deductions.map(d => if d.rule.is_debt() { added } else { 0 })
  @switched(Switch { day: date_of(date), source: clauses, tariff: terms, added: debts })
    else panic("it's later")
}

// What's due under each deduction on this day.
fn Account.owed_on(self, date: Str) -> Text {
  terms = @curve_on(date_of(date))
  List.filled_by(@debts.size, i => "{@deductions[i].name} {terms.dues[i].owed()}").join(", ")
}

test "each day is charged at that day's tariff" {
  moved = opened_with(`charge "A" 1 a day`).moved("2025-03-11", `charge "A" 3 a day`)
  expect moved.owed_on("2025-03-11") == "A 1300"
  expect moved.owed_on("2025-03-12") == "A 1600"
}

test "a monthly charge falls due on the 1st, at that day's tariff" {
  first = opened_with(`charge "A" 1 a month`)
  expect first.moved("2025-03-31", `charge "A" 5 a month`).owed_on("2025-03-31") == "A 100"
  expect first.moved("2025-04-01", `charge "A" 5 a month`).owed_on("2025-04-01") == "A 600"
  expect first.moved("2025-04-02", `charge "A" 5 a month`).owed_on("2025-05-01") == "A 700"
  expect first.moved("2025-04-02", `charge "B" 5 a month`).owed_on("2025-04-30") == "B 0, A 200"
}

test "dropped charges levy nothing more, and come last in their old order" {
  second = opened_with("charge \"A\" 1 a day\ncharge \"B\" 2 a day")
    .moved("2025-03-02", `charge "C" 3 a day`)
  third = second.moved("2025-03-03", `charge "D" 0 a day`)
  expect third.owed_on("2026-01-01") == "D 0, C 300, A 100, B 200"
  expect third.moved("2025-03-09", `charge "B" 7 a day`).owed_on("2025-03-09")
    == "B 900, D 0, C 300, A 100"
}

test "missed instalments stay due, but a share has missed none" {
  (daily, share) = (`debt "L" 1 a day`, `debt "L" 10% of each payment`)
  expect opened_with(daily, 5000).moved("2025-03-11", `debt "L" 9 a month`).owed_on("2025-04-01")
    == "L 1900"
  expect opened_with(share, 5000).moved("2025-03-11", daily).owed_on("2025-03-11") == "L 100"
  expect opened_with(daily, 5000).moved("2025-03-11", share).owed_on("2025-03-11") == "L 5000"
}

test "an added debt has no instalments for the days before it" {
  daily = `debt "L" 1 a day`
  moved = opened_with(daily, 250).moved("2025-03-21", daily, 1000)
  expect moved.owed_on("2025-03-21") == "L 350"
  expect moved.owed_on("2026-01-01") == "L 1250"
}

test "debts can add up to more than one amount can be" {
  share = `debt "L" 10% of each payment`
  moved = opened_with(share, amounts.max_cents).moved("2025-03-02", share, amounts.max_cents)
  expect moved.still_owed(0) == 2 * amounts.max_cents
}

test "change and a share's fraction of a cent are kept, even through instalments" {
  share = `debt "L" 50% of each payment`
  var account = opened_with(share, 5000)
  expect account.buy(date_of("2025-03-01"), 199).taken == [99]
  _ = account.buy(date_of("2025-03-01"), 100)
  account = account.moved("2025-03-02", `debt "L" 1 a month`).moved("2025-04-01", share)
  sale = account.buy(date_of("2025-04-01"), 1)
  expect (sale.change_before, sale.taken) == (50, [1])
}

test "a switch can add, change or remove a threshold, and the debt goes on" {
  (before, after, cents) = each(
    ("", " if over 40", 0),
    (" if over 10", " if over 40", 0),
    (" if over 40", " if over 10", 2000),
    (" if over 40", "", 2000),
  )
  share = `debt "L" 50% of each payment`
  var account = opened_with(share + before, 50_000)
  expect account.buy(date_of("2025-03-01"), 10_001).taken == [5000]
  account = account.moved("2025-03-02", share + after)
  expect account.buy(date_of("2025-03-02"), 4000).taken == [cents]
  expect account.buy(date_of("2025-03-02"), 10_001).taken == [5001]
  expect account.still_owed(0) == 39_999 - cents
}

test "a threshold comes with a new debt, and doesn't outlast a share" {
  share = `debt "L" 50% of each payment if over 40`
  var account = opened_with("").moved("2025-03-02", share, 5000)
  expect account.buy(date_of("2025-03-02"), 4000).taken == [0]
  account = account.moved("2025-03-03", `debt "L" 1 a day`)
  expect account.buy(date_of("2025-03-03"), 4000).taken == [100]
}

test "the month's count meets a new allowance where it stands" {
  var account = opened_with(`free "F" 50 kWh a month`)
  expect account.buy(date_of("2025-03-01"), 1000).units == 60
  (date, allowance, free) =
    each(("2025-03-31", 100, 40), ("2025-03-31", 55, 0), ("2025-04-01", 55, 55))
  account = account.moved(date, "free \"G\" {allowance} kWh a month")
  expect account.buy(date_of(date), 0).units == free
}
