// A meter's file: the terms that it was opened on, and each purchase since.
//
// The account isn't saved. It's worked out again from the purchases, so that any old receipt can be
// printed or explained.
part meter_rules

import json { Json }
import time { Date }
import ./account { Account, Outcome }
import ./amounts { Cents }
import ./checksum
import ./curve { Curve, Sale }
import ./history
import ./language
import ./tariff { Tariff }

data Record {
  tariff: Text,  // A copy of the source, so that editing the tariff's file can't rewrite history.
  opened: Date,
  debts_in_cents: Map<Text, Cents>,  // By the name of the clause that recovers each.
  purchases: List<Purchase>,

  // Of the opening and of every receipt. A file from the first release has none until it's saved
  // again.
  checksum: u32? = none,
}

Record is Json { is_saved = true }

// The units are kept so that a replay which disagrees with them can name the purchase.
pub data Purchase { date: Date, cents: Cents, units: i128 }

pub type Meter {
  record: Record,
  opening: Account,
  pub readonly account: Account,  // As it stands after every purchase.
}
  // The rest of a meter is just what its record gives.
  claim is_opening(@record, @opening)
  claim account_after(@opening, @record.purchases) == @account
  claim @record.checksum is not none
  claim @record.checksum == checksum_after(@record.tariff, @opening, @record.purchases)
  claim every i in 0..@record.purchases.size {
    latest_outcome(@opening, @record.purchases[..i + 1]) is some(outcome)
      and outcome.sale.units == @record.purchases[i].units
  }

pub data NoSuchDebt { name: Text }
pub data Damaged { reason: Text }

pub fn Meter.open(source: Str, opened: Date, debts: Map<Text, Cents>) -> Meter {
  claim succeeds
    == (parsed(source) is some(terms) and every name, _ in debts { recovers(terms, name) })
  claim if succeeds {
    result.record.tariff == source
      and result.record.opened == opened
      and identical(result.record.debts_in_cents, debts)
      and result.record.purchases.size == 0
  }

  tariff = language.parse(source)
  for name, _ in debts {
    if not tariff.debt_names().has(name) { fail NoSuchDebt { name } }
  }

  // A customer needn't have every kind of debt that the tariff can recover.
  opening_debts: List<account.Debt> =
    tariff.deductions.map(deduction => debts.get(deduction.name) else 0)
  opening = Account(tariff, opening_debts, opened)
  record = Record {
    tariff: source,
    opened,
    debts_in_cents: debts,
    purchases: [],
    checksum: checksum.of_opening(source, opening),
  }

  Meter { record, opening, account: opening }
}

pub fn Meter.decode(contents: [u8]) -> Meter {
  claim if succeeds {
    json.decode_saved<Record>(contents) returns saved and is_restored(saved, result.record)
  }

  claim every sound: Meter {
    if spells(contents, sound.record) { succeeds and result == sound }
  }

  record = json.decode_saved<Record>(contents) catch e { fail Damaged { reason: "{e}" } }
  prove json.is_lossless<Record>()
  prove every sound: Meter {
    if spells(contents, sound.record) { record == sound.record }
  }

  restore(record)
}

fn restore(record: Record) -> Meter {
  claim if succeeds { is_restored(record, result.record) }

  // The record of a real meter is never refused.
  claim every sound: Meter {
    if sound.record == record { succeeds and result == sound }
  }

  var meter = Meter.open(record.tariff, record.opened, record.debts_in_cents) catch e {
    fail match e {
      language.Mistake(mistake) => Damaged { reason: "in its tariff, {mistake.message}" }
      NoSuchDebt(debt) => Damaged { reason: "its tariff has no debt named \"{debt.name}\"" }
    }
  }

  spec opening = meter.opening
  prove every sound: Meter {
    if sound.record == record { sound.opening == opening }
  } by {
    one_opening(sound.record, sound.opening, meter.record, opening)
  }

  for index, purchase in record.purchases {
    invariant meter.record.purchases == record.purchases[..index]
    invariant meter.record.tariff == record.tariff and meter.record.opened == record.opened

    sale = meter.buy(purchase.date, purchase.cents) catch _ {
      fail Damaged { reason: "purchase {index + 1} is out of order" }
    }

    if sale.units != purchase.units {
      fail Damaged { reason: "the units of purchase {index + 1} don't match its payment" }
    }
  }

  if record.checksum is not none and record.checksum != meter.record.checksum {
    fail Damaged { reason: "its terms and purchases no longer give the receipts that were issued" }
  }

  meter
}

pub fn Meter.encode(self) -> Text {
  claim spells(result, @record)

  compact = json.encode(@record)
  prove json.means_as_saved(compact, @record)
  json.pretty(compact) + "\n"
}

pub fn Meter.purchases(self) -> [Purchase] { @record.purchases }

pub fn Meter.buy(edit self, date: Date, payment: Cents) -> Sale {
  claim fails == (date < old @account.today)
  claim if fails { identical(self, old self) }
  claim @opening == old @opening
  claim identical(@record, Record {
    ..old @record,
    purchases: @record.purchases,
    checksum: @record.checksum,
  })

  claim if succeeds {
    (old @account).outcome(date, payment) is some(outcome)
      and result == outcome.sale
      and @account == outcome.after
  }

  claim if succeeds {
    @record.purchases
      == old @record.purchases + [Purchase { date, cents: payment, units: result.units }]
  }

  sale = @account.buy(date, payment)
  @record.purchases.push(Purchase { date, cents: payment, units: sale.units })
  @record.checksum = @record.checksum.map(earlier => checksum.with_receipt(earlier, sale, @account))
  sale
}

// A past purchase: the terms that it met, where its money went, and the account that it left.
pub data Replay { number: Int, terms: Curve, sale: Sale, after: Account }

// Purchases are numbered from 1.
pub fn Meter.replay(self, number: Int) -> Replay? {
  claim (result is not none) == (1 <= number <= @record.purchases.size)
  claim if result is some(past) {
    past.number == number
      and latest_outcome(@opening, @record.purchases[..number])
        == Outcome { terms: past.terms, sale: past.sale, after: past.after }
  }

  if not 1 <= number <= @record.purchases.size { return none }
  var customer = copy @opening
  for index, earlier in @record.purchases[..number - 1] {
    invariant account_after(@opening, @record.purchases[..index]) == customer

    _ = customer.buy(earlier.date, earlier.cents) catch _ { panic(out_of_order) }
  }

  purchase = @record.purchases[number - 1]
  outcome = customer.outcome(purchase.date, purchase.cents) else panic(out_of_order)
  Replay { number, terms: outcome.terms, sale: outcome.sale, after: outcome.after }
}

const out_of_order = "purchases are only recorded in order"
