// A meter's file: the terms that it was opened on, and each purchase and switch since.
//
// The account isn't saved. It's worked out again from the purchases, so that any old receipt can be
// printed or explained.
part meter_rules

import json { Json }
import time { Date }
import ./account { Account, Outcome, Switch, are_in_order }
import ./amounts { Cents }
import ./checksum
import ./curve { Curve, Sale }
import ./history
import ./ladder { Portion, Units }
import ./language
import ./objections
import ./tariff { Tariff }

data Record {
  tariff: Text,  // A copy of the source, so that editing the tariff's file can't rewrite history.
  opened: Date,
  debts_in_cents: Map<Text, Cents>,  // By the name of the clause that recovers each.
  purchases: List<Purchase>,
  switches: List<SavedSwitch> = [],  // Oldest first, without those that were cancelled.

  // Of the opening, the receipts and the switches. A file from the first release has none until
  // it's saved again.
  checksum: u32? = none,
}

Record is Json {
  is_saved = true
  omits_defaults = true
}

data SavedSwitch { date: Date, tariff: Text, debts_in_cents: Map<Text, Cents> }

// The units are kept so that a replay which disagrees with them can name the purchase.
pub data Purchase { date: Date, cents: Cents, units: i128 }

pub type Meter {
  record: Record,
  pub readonly opening: Account,
  pub readonly switches: List<Switch>,
  pub readonly account: Account,  // As the latest purchase left it, so before any pending switch.

  // The record's checksum is made of these two, so a switch needn't go over the receipts again.
  receipts_checksum: u32,
  switches_checksum: u32,
}
  // The rest of a meter is just what its record gives.
  claim is_opening(@record, @opening) and @account.opened == @record.opened
  claim are_read(@record.switches, @switches) and are_in_order(@record.opened, @switches)
  claim account_after(@opening, @switches, @record.purchases) == @account
  claim @record.checksum == (@receipts_checksum ^ @switches_checksum)
  claim checksum_after(@record.tariff, @opening, @switches, @record.purchases) == @receipts_checksum
  claim known_checksum(@switches) == @switches_checksum
  claim every i in 0..@record.purchases.size {
    latest_outcome(@opening, @switches, @record.purchases[..i + 1]) is some(outcome)
      and outcome.sale.units == @record.purchases[i].units
  }

pub data NoSuchDebt { name: Text }
pub data Damaged { reason: Text }

pub fn Meter.open(source: Str, opened: Date, debts: Map<Text, Cents>) -> Meter {
  claim succeeds
    == (parsed(source) is some(terms) and every name, _ in debts { recovers(terms, name) })
  claim if succeeds {
    result.record.tariff == source
      and result.record.opened == opened
      and identical(result.record.debts_in_cents, debts)
      and result.record.purchases.size == 0
      and result.record.switches.size == 0
  }

  tariff = language.parse(source)
  opening_debts: List<account.Debt> = debts_by_clause(tariff, debts).map(debt => debt)
  opening = Account(tariff, opening_debts, opened)
  receipts_checksum = checksum.of_opening(source, opening)
  switches_checksum = checksum.of_switches([])
  record = Record {
    tariff: source,
    opened,
    debts_in_cents: debts,
    purchases: [],
    switches: [],
    checksum: receipts_checksum ^ switches_checksum,
  }

  Meter { record, opening, switches: [], account: opening, receipts_checksum, switches_checksum }
}

fn debts_by_clause(tariff: Tariff, debts: Map<Text, Cents>) -> List<Cents> {
  claim succeeds == every name, _ in debts { recovers(tariff, name) }
  claim if succeeds {
    result.size == tariff.deductions.size
      and every i in 0..result.size { result[i] == (debts.get(tariff.deductions[i].name) else 0) }
  }

  for name, _ in debts {
    if not tariff.debt_names().has(name) { fail NoSuchDebt { name } }
  }

  // A customer needn't have every kind of debt that the tariff can recover.
  tariff.deductions.map(deduction => debts.get(deduction.name) else 0)
}

fn read_switch(saved: SavedSwitch) -> Switch {
  claim if succeeds { is_read(saved, result) }
  claim succeeds
    == (parsed(saved.tariff) is some(terms)
      and every name, _ in saved.debts_in_cents { recovers(terms, name) })

  tariff = language.parse(saved.tariff)
  added = debts_by_clause(tariff, saved.debts_in_cents)
  Switch { day: saved.date, source: saved.tariff, tariff, added }
}

pub fn Meter.decode(contents: [u8]) -> Meter {
  claim if succeeds {
    json.decode_saved<Record>(contents) returns saved and is_restored(saved, result.record)
  }

  claim every sound: Meter {
    if spells(contents, sound.record) { succeeds and result == sound }
  }

  record = json.decode_saved<Record>(contents) catch e { fail Damaged { reason: "{e}" } }
  prove json.is_lossless<Record>()
  prove every sound: Meter {
    if spells(contents, sound.record) { record == sound.record }
  }

  restore(record)
}

fn restore(record: Record) -> Meter {
  claim if succeeds { is_restored(record, result.record) }

  // The record of a real meter is never refused.
  claim every sound: Meter {
    if sound.record == record { succeeds and result == sound }
  }

  var meter = Meter.open(record.tariff, record.opened, record.debts_in_cents) catch e {
    fail match e {
      language.Mistake(mistake) => Damaged { reason: "in its tariff, {mistake.message}" }
      NoSuchDebt(debt) => Damaged { reason: "its tariff has no debt named \"{debt.name}\"" }
    }
  }

  spec opening = meter.opening
  prove every sound: Meter {
    if sound.record == record { sound.opening == opening }
  } by {
    one_opening(sound.record, sound.opening, meter.record, opening)
  }

  meter.set_switches(record.switches, restore_switches(record))
  spec switches = meter.switches
  prove every sound: Meter {
    if sound.record == record {
      sound.switches == switches and sound.opening == meter.opening
    }
  }

  for index, purchase in record.purchases {
    invariant meter.record.purchases == record.purchases[..index]
    invariant meter.record.tariff == record.tariff and meter.record.opened == record.opened
    invariant meter.record.switches == record.switches and meter.switches == switches
    invariant meter.opening == opening and meter.record.debts_in_cents == record.debts_in_cents

    prove every sound: Meter {
      if sound.record == record {
        latest_outcome(opening, switches, record.purchases[..index + 1]) is some(outcome)
          and outcome.sale.units == purchase.units
          and next_outcome(meter.account, switches, purchase.date, purchase.cents) == outcome
      }
    }

    prove if next_outcome(meter.account, switches, purchase.date, purchase.cents) is not none {
      meter.account.today <= purchase.date
    }

    sale = meter.buy(purchase.date, purchase.cents) catch _ {
      fail Damaged { reason: "purchase {index + 1} is out of order" }
    }

    if sale.units != purchase.units {
      fail Damaged { reason: "the units of purchase {index + 1} don't match its payment" }
    }
  }

  prove every sound: Meter {
    if sound.record == record {
      meter.record.checksum == record.checksum
        and meter.record.purchases == record.purchases
        and meter.record == record
    }
  }

  if record.checksum is not none and record.checksum != meter.record.checksum {
    fail Damaged { reason: "its terms and purchases no longer give the receipts that were issued" }
  }

  meter
}

fn restore_switches(record: Record) -> List<Switch> {
  claim if succeeds {
    are_read(record.switches, result) and are_in_order(record.opened, result)
  }

  claim every sound: Meter {
    if sound.record == record { succeeds and result == sound.switches }
  }

  if record.checksum is none and not record.switches.is_empty() {
    fail Damaged { reason: "it has a switch, but no checksum" }
  }

  var switches = List<Switch>()
  for index, saved in record.switches {
    invariant are_read(record.switches[..index], switches) and are_in_order(record.opened, switches)
    invariant every sound: Meter {
      if sound.record == record { switches == sound.switches[..index] }
    }

    previous = if index == 0 { record.opened } else { record.switches[index - 1].date }
    prove every sound: Meter {
      if sound.record == record {
        sound.switches[index].day == saved.date and previous < saved.date
      }
    }

    if saved.date <= previous {
      fail Damaged { reason: "switch {index + 1} is out of order" }
    }

    prove every sound: Meter {
      if sound.record == record { is_read(saved, sound.switches[index]) }
    } by {
      prove if sound.record == record {
        sound.record.switches[index] == saved
          and is_read(sound.record.switches[index], sound.switches[index])
      }
    }

    switch = read_switch(saved) catch e {
      fail match e {
        language.Mistake(mistake) => Damaged { reason: "in switch {index + 1}, {mistake.message}" }
        NoSuchDebt(debt) => Damaged {
          reason: "switch {index + 1} has no debt named \"{debt.name}\"",
        }
      }
    }

    prove every sound: Meter {
      if sound.record == record { switch == sound.switches[index] }
    } by {
      if sound.record == record { one_reading(saved, switch, sound.switches[index]) }
    }

    switches.push(switch)
  }

  switches
}

pub fn Meter.encode(self) -> Text {
  claim spells(result, @record)

  compact = json.encode(@record)
  prove json.means_as_saved(compact, @record)
  json.pretty(compact) + "\n"
}

pub fn Meter.purchases(self) -> [Purchase] { @record.purchases }

// The account that a purchase on this date would meet, which is on that day's tariff.
pub fn Meter.account_on(self, date: Date) -> Account {
  claim result == account.followed(@account, @switches, date)

  var customer = copy @account
  customer.follow(@switches, date)
  customer
}

// Records a move to this tariff from the start of this day. Returns the switches that it cancels.
// objections.stet has the reasons to refuse it.
pub fn Meter.switch(edit self, source: Str, day: Date, debts: Map<Text, Cents>) -> List<Switch> {
  claim if fails { identical(self, old self) }
  claim @opening == old @opening and @account == old @account
  claim identical(@record, Record {
    ..old @record,
    switches: @record.switches,
    checksum: @record.checksum,
  })

  claim if succeeds {
    kept = @switches.size - 1
    day > @account.today
      and kept >= 0
      and old @switches == @switches[..kept] + result
      and (every cancelled in result { cancelled.day >= day })
      and @record.switches[kept] == SavedSwitch { date: day, tariff: source, debts_in_cents: debts }
      and objections.find(@opening, @account, @switches[..kept], @switches[kept]) is none
  }

  // It never makes one charge both daily and monthly within a calendar month.
  claim if succeeds {
    every earlier: Date {
      if earlier < day and earlier.year == day.year and earlier.month == day.month {
        objections.keeps_periods(@tariff_on(earlier), @tariff_on(day))
      }
    }
  }

  saved = SavedSwitch { date: day, tariff: source, debts_in_cents: debts }
  switch = read_switch(saved)
  kept = @switches.find_where(other => other.day >= day) else @switches.size
  if objections.find(@opening, @account, @switches[..kept], switch) is some(objection) {
    fail objection
  }

  cancelled = copy @switches[kept..]
  var all_saved = copy @record.switches[..kept], all = copy @switches[..kept]
  all_saved.push(saved)
  all.push(switch)
  prove every i in 0..kept { is_read(all_saved[i], all[i]) }
  prove is_read(all_saved[kept], all[kept])
  prove every i in 0..kept { all[i].day < day }
  prove every i in kept..@switches.size { @switches[i].day >= day }
  prove @record.opened < day
  @set_switches(all_saved, all)
  cancelled
}

fn Meter.set_switches(edit self, take saved: List<SavedSwitch>, take switches: List<Switch>) {
  proved require are_read(saved, switches) and are_in_order(@record.opened, switches)
  proved require @record.purchases.size == 0 or agree_until(@switches, switches, @account.today)
  claim @opening == old @opening and @account == old @account and @switches == old switches
  claim identical(@record, Record {
    ..old @record,
    switches: old saved,
    checksum: @record.checksum,
  })

  proof later_switches_change_nothing(
    @record.tariff, @opening, @switches, switches, @record.purchases, @account.today,
  )
  @switches_checksum = checksum.of_switches(switches)
  @record.checksum = @receipts_checksum ^ @switches_checksum
  @record.switches = saved
  @switches = switches
}

pub fn Meter.buy(edit self, date: Date, payment: Cents) -> Sale {
  claim fails == (date < old @account.today)
  claim if fails { identical(self, old self) }
  claim @opening == old @opening and @switches == old @switches
  claim identical(@record, Record {
    ..old @record,
    purchases: @record.purchases,
    checksum: @record.checksum,
  })

  claim if succeeds {
    next_outcome(old @account, @switches, date, payment) is some(outcome)
      and result == outcome.sale
      and @account == outcome.after
  }

  claim if succeeds {
    @record.purchases
      == old @record.purchases + [Purchase { date, cents: payment, units: result.units }]
  }

  @account.follow(@switches, date)
  sale = @account.buy(date, payment)
  @record.purchases.push(Purchase { date, cents: payment, units: sale.units })
  @receipts_checksum = checksum.with_receipt(@receipts_checksum, sale, @account)
  @record.checksum = @receipts_checksum ^ @switches_checksum
  sale
}

// A past purchase: the terms that it met, where its money went, and the account that it left.
pub data Replay {
  number: Int,
  terms: Curve,
  sale: Sale,
  after: Account,
  earlier_units: Map<Text, Units>,  // What its month's earlier receipts show under each name.
}

// Purchases are numbered from 1.
pub fn Meter.replay(self, number: Int) -> Replay? {
  claim (result is not none) == (1 <= number <= @record.purchases.size)
  claim if result is some(past) {
    past.number == number
      and latest_outcome(@opening, @switches, @record.purchases[..number])
        == Outcome { terms: past.terms, sale: past.sale, after: past.after }
  }

  claim if result is some(past) {
    every name: Text {
      day = @record.purchases[number - 1].date
      shown = units_shown(@opening, @switches, @record.purchases[..number - 1], day, name)
      is_total(past.earlier_units.get(name), shown)
    }
  }

  if not 1 <= number <= @record.purchases.size { return none }
  purchase = @record.purchases[number - 1]
  var customer = copy @opening, earlier_units = Map<Text, Units>()
  for index, earlier in @record.purchases[..number - 1] {
    invariant account_after(@opening, @switches, @record.purchases[..index]) == customer
    invariant every name: Text {
      shown = units_shown(@opening, @switches, @record.purchases[..index], purchase.date, name)
      is_total(earlier_units.get(name), shown)
    }

    customer.follow(@switches, earlier.date)
    sale = customer.buy(earlier.date, earlier.cents) catch _ { panic(out_of_order) }
    if earlier.date.year_month() == purchase.date.year_month() {
      add_by_name(edit earlier_units, sale, customer.tariff)
    }
  }

  customer.follow(@switches, purchase.date)
  outcome = customer.outcome(purchase.date, purchase.cents) else panic(out_of_order)
  Replay { number, terms: outcome.terms, sale: outcome.sale, after: outcome.after, earlier_units }
}

fn add_by_name(edit totals: Map<Text, Units>, sale: Sale, terms: Tariff) {
  proved require every portion in sale.portions { portion.units > 0 }
  claim are_added(old totals, terms, sale.portions, totals)

  for done, portion in sale.portions {
    invariant are_added(old totals, terms, sale.portions[..done], totals)

    totals.get_or_insert(terms.tiers[portion.band].name, 0) += portion.units
  }
}

const out_of_order = "purchases are only recorded in order"
