// A meter's file, and how a meter is restored from it.
//
// The account isn't saved. It's worked out again from the purchases, so that any old receipt can be
// printed or explained.
part of meter

data Record {
  tariff: Text,  // A copy of the source, so that editing the tariff's file can't rewrite history.
  opened: Date,
  debts_in_cents: Map<Text, Cents>,  // By the name of the clause that recovers each.
  purchases: List<Purchase>,
  switches: List<SavedSwitch> = [],  // Oldest first, without those that were cancelled.

  // Of the opening, the receipts and the switches. A file from the first release has none until
  // it's saved again.
  checksum: u32? = none,
}

Record is Json {
  is_saved = true
  omits_defaults = true
}

data SavedSwitch { date: Date, tariff: Text, debts_in_cents: Map<Text, Cents> }

// The units are kept so that a replay which disagrees with them can name the purchase.
pub data Purchase { date: Date, cents: Cents, units: i128 }

pub data Damaged { reason: Text }

pub fn Meter.encode(self) -> Text {
  claim spells(result, @record)

  compact = json.encode(@record)
  prove json.means_as_saved(compact, @record)
  json.pretty(compact) + "\n"
}

pub fn Meter.decode(contents: [u8]) -> Meter {
  claim if succeeds {
    json.decode_saved<Record>(contents) returns saved and is_restored(saved, result.record)
  }

  claim every sound: Meter {
    if spells(contents, sound.record) { succeeds and result == sound }
  }

  record = json.decode_saved<Record>(contents) catch e { fail Damaged { reason: "{e}" } }
  prove json.is_lossless<Record>()
  prove every sound: Meter {
    if spells(contents, sound.record) { record == sound.record }
  }

  restore(record)
}

fn restore(record: Record) -> Meter {
  claim if succeeds { is_restored(record, result.record) }

  // The record of a real meter is never refused.
  claim every sound: Meter {
    if sound.record == record { succeeds and result == sound }
  }

  var meter = Meter.open(record.tariff, record.opened, record.debts_in_cents) catch e {
    fail match e {
      language.Mistake(mistake) => Damaged { reason: "in its tariff, {mistake.message}" }
      NoSuchDebt(debt) => Damaged { reason: "its tariff has no debt named \"{debt.name}\"" }
    }
  }

  spec opening = meter.opening
  prove every sound: Meter {
    if sound.record == record { sound.opening == opening }
  } by {
    one_opening(sound.record, sound.opening, meter.record, opening)
  }

  meter.set_switches(record.switches, restore_switches(record))
  spec switches = meter.switches
  prove every sound: Meter {
    if sound.record == record {
      sound.switches == switches and sound.opening == meter.opening
    }
  }

  for index, purchase in record.purchases {
    invariant meter.record.purchases == record.purchases[..index]
    invariant meter.record.tariff == record.tariff and meter.record.opened == record.opened
    invariant meter.record.switches == record.switches and meter.switches == switches
    invariant meter.opening == opening and meter.record.debts_in_cents == record.debts_in_cents

    prove every sound: Meter {
      if sound.record == record {
        latest_outcome(opening, switches, record.purchases[..index + 1]) is some(outcome)
          and outcome.sale.units == purchase.units
          and next_outcome(meter.account, switches, purchase.date, purchase.cents) == outcome
      }
    }

    prove if next_outcome(meter.account, switches, purchase.date, purchase.cents) is not none {
      meter.account.today <= purchase.date
    }

    sale = meter.buy(purchase.date, purchase.cents) catch _ {
      fail Damaged { reason: "purchase {index + 1} is out of order" }
    }

    if sale.units != purchase.units {
      fail Damaged { reason: "the units of purchase {index + 1} don't match its payment" }
    }
  }

  prove every sound: Meter {
    if sound.record == record {
      meter.record.checksum == record.checksum
        and meter.record.purchases == record.purchases
        and meter.record == record
    }
  }

  if record.checksum is not none and record.checksum != meter.record.checksum {
    fail Damaged { reason: "its terms and purchases no longer give the receipts that were issued" }
  }

  meter
}

fn restore_switches(record: Record) -> List<Switch> {
  claim if succeeds {
    are_read(record.switches, result) and are_in_order(record.opened, result)
  }

  claim every sound: Meter {
    if sound.record == record { succeeds and result == sound.switches }
  }

  if record.checksum is none and not record.switches.is_empty() {
    fail Damaged { reason: "it has a switch, but no checksum" }
  }

  var switches = List<Switch>()
  for index, saved in record.switches {
    invariant are_read(record.switches[..index], switches) and are_in_order(record.opened, switches)
    invariant every sound: Meter {
      if sound.record == record { switches == sound.switches[..index] }
    }

    previous = if index == 0 { record.opened } else { record.switches[index - 1].date }
    prove every sound: Meter {
      if sound.record == record {
        sound.switches[index].day == saved.date and previous < saved.date
      }
    }

    if saved.date <= previous {
      fail Damaged { reason: "switch {index + 1} is out of order" }
    }

    prove every sound: Meter {
      if sound.record == record { is_read(saved, sound.switches[index]) }
    } by {
      prove if sound.record == record {
        sound.record.switches[index] == saved
          and is_read(sound.record.switches[index], sound.switches[index])
      }
    }

    switch = read_switch(saved) catch e {
      fail match e {
        language.Mistake(mistake) => Damaged { reason: "in switch {index + 1}, {mistake.message}" }
        NoSuchDebt(debt) => Damaged {
          reason: "switch {index + 1} has no debt named \"{debt.name}\"",
        }
      }
    }

    prove every sound: Meter {
      if sound.record == record { switch == sound.switches[index] }
    } by {
      if sound.record == record { one_reading(saved, switch, sound.switches[index]) }
    }

    switches.push(switch)
  }

  switches
}
