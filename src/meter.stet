// A meter: the terms that it was opened on, and each purchase and switch since.
part meter_file, meter_replay, meter_rules

import json { Json }
import time { Date }
import ./account { Account, Outcome, Switch, are_in_order }
import ./amounts { Cents }
import ./checksum
import ./curve { Curve, Sale }
import ./history
import ./ladder { Units }
import ./language
import ./objections
import ./receipt_totals { is_total, units_under }
import ./tariff { Tariff }

pub type Meter {
  record: Record,
  pub readonly opening: Account,
  pub readonly switches: List<Switch>,
  pub readonly account: Account,  // As the latest purchase left it, so before any pending switch.

  // The record's checksum is made of these two, so a switch needn't go over the receipts again.
  receipts_checksum: u32,
  switches_checksum: u32,
}
  // The rest of a meter is just what its record gives.
  claim is_opening(@record, @opening) and @account.opened == @record.opened
  claim are_read(@record.switches, @switches) and are_in_order(@record.opened, @switches)
  claim account_after(@opening, @switches, @record.purchases) == @account
  claim @record.checksum == (@receipts_checksum ^ @switches_checksum)
  claim checksum_after(@record.tariff, @opening, @switches, @record.purchases) == @receipts_checksum
  claim known_switches_checksum(@switches) == @switches_checksum
  claim every i in 0..@record.purchases.size {
    latest_outcome(@opening, @switches, @record.purchases[..i + 1]) is some(outcome)
      and outcome.sale.units == @record.purchases[i].units
  }

pub data NoSuchDebt { name: Text }

pub fn Meter.open(source: Str, opened: Date, debts: Map<Text, Cents>) -> Meter {
  claim succeeds
    == (parsed(source) is some(terms) and every name, _ in debts { recovers(terms, name) })
  claim if succeeds {
    result.record.tariff == source
      and result.record.opened == opened
      and identical(result.record.debts_in_cents, debts)
      and result.record.purchases.size == 0
      and result.record.switches.size == 0
  }

  tariff = language.parse(source)
  opening_debts: List<account.Debt> = debts_by_clause(tariff, debts).map(debt => debt)
  opening = Account(tariff, opening_debts, opened)
  receipts_checksum = checksum.of_opening(source, opening)
  switches_checksum = checksum.of_switches([])
  record = Record {
    tariff: source,
    opened,
    debts_in_cents: debts,
    purchases: [],
    switches: [],
    checksum: receipts_checksum ^ switches_checksum,
  }

  Meter { record, opening, switches: [], account: opening, receipts_checksum, switches_checksum }
}

fn debts_by_clause(tariff: Tariff, debts: Map<Text, Cents>) -> List<Cents> {
  claim succeeds == every name, _ in debts { recovers(tariff, name) }
  claim if succeeds {
    result.size == tariff.deductions.size
      and every i in 0..result.size { result[i] == (debts.get(tariff.deductions[i].name) else 0) }
  }

  for name, _ in debts {
    if not tariff.debt_names().has(name) { fail NoSuchDebt { name } }
  }

  // A customer needn't have every kind of debt that the tariff can recover.
  tariff.deductions.map(deduction => debts.get(deduction.name) else 0)
}

fn read_switch(saved: SavedSwitch) -> Switch {
  claim if succeeds { is_read(saved, result) }
  claim succeeds
    == (parsed(saved.tariff) is some(terms)
      and every name, _ in saved.debts_in_cents { recovers(terms, name) })

  tariff = language.parse(saved.tariff)
  added = debts_by_clause(tariff, saved.debts_in_cents)
  Switch { day: saved.date, source: saved.tariff, tariff, added }
}

pub fn Meter.purchases(self) -> [Purchase] { @record.purchases }

// The account that a purchase on this date would meet, which is on that day's tariff.
pub fn Meter.account_on(self, date: Date) -> Account {
  claim result == account.followed(@account, @switches, date)

  var customer = copy @account
  customer.follow(@switches, date)
  customer
}

// Records a move to this tariff from the start of this day. Returns the switches that it cancels.
// objections.stet has the reasons to refuse it.
pub fn Meter.switch(edit self, source: Str, day: Date, debts: Map<Text, Cents>) -> List<Switch> {
  claim if fails { identical(self, old self) }
  claim @opening == old @opening and @account == old @account
  claim identical(@record, Record {
    ..old @record,
    switches: @record.switches,
    checksum: @record.checksum,
  })

  claim if succeeds {
    kept = @switches.size - 1
    day > @account.today
      and kept >= 0
      and old @switches == @switches[..kept] + result
      and (every cancelled in result { cancelled.day >= day })
      and @record.switches[kept] == SavedSwitch { date: day, tariff: source, debts_in_cents: debts }
      and objections.find(@opening, @account, @switches[..kept], @switches[kept]) is none
  }

  // It never makes one charge both daily and monthly within a calendar month.
  claim if succeeds {
    every earlier: Date {
      if earlier < day and earlier.year == day.year and earlier.month == day.month {
        objections.keeps_periods(@tariff_on(earlier), @tariff_on(day))
      }
    }
  }

  saved = SavedSwitch { date: day, tariff: source, debts_in_cents: debts }
  switch = read_switch(saved)
  kept = @switches.find_where(other => other.day >= day) else @switches.size
  if objections.find(@opening, @account, @switches[..kept], switch) is some(objection) {
    fail objection
  }

  cancelled = copy @switches[kept..]
  var all_saved = copy @record.switches[..kept], all = copy @switches[..kept]
  all_saved.push(saved)
  all.push(switch)
  prove every i in 0..kept { is_read(all_saved[i], all[i]) }
  prove is_read(all_saved[kept], all[kept])
  prove every i in 0..kept { all[i].day < day }
  prove every i in kept..@switches.size { @switches[i].day >= day }
  prove @record.opened < day
  @set_switches(all_saved, all)
  cancelled
}

fn Meter.set_switches(edit self, take saved: List<SavedSwitch>, take switches: List<Switch>) {
  proved require are_read(saved, switches) and are_in_order(@record.opened, switches)
  proved require @record.purchases.size == 0 or agree_until(@switches, switches, @account.today)
  claim @opening == old @opening and @account == old @account and @switches == old switches
  claim identical(@record, Record {
    ..old @record,
    switches: old saved,
    checksum: @record.checksum,
  })

  proof later_switches_change_nothing(
    @record.tariff, @opening, @switches, switches, @record.purchases, @account.today,
  )
  @switches_checksum = checksum.of_switches(switches)
  @record.checksum = @receipts_checksum ^ @switches_checksum
  @record.switches = saved
  @switches = switches
}

pub fn Meter.buy(edit self, date: Date, payment: Cents) -> Sale {
  claim fails == (date < old @account.today)
  claim if fails { identical(self, old self) }
  claim @opening == old @opening and @switches == old @switches
  claim identical(@record, Record {
    ..old @record,
    purchases: @record.purchases,
    checksum: @record.checksum,
  })

  claim if succeeds {
    next_outcome(old @account, @switches, date, payment) is some(outcome)
      and result == outcome.sale
      and @account == outcome.after
  }

  claim if succeeds {
    @record.purchases
      == old @record.purchases + [Purchase { date, cents: payment, units: result.units }]
  }

  @account.follow(@switches, date)
  sale = @account.buy(date, payment)
  @record.purchases.push(Purchase { date, cents: payment, units: sale.units })
  @receipts_checksum = checksum.with_receipt(@receipts_checksum, sale, @account)
  @record.checksum = @receipts_checksum ^ @switches_checksum
  sale
}
