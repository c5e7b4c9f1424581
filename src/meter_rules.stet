// The rules about a meter that span several calls, and the terms that meter.stet's claims use.
// No command runs any of this. The first three rules are ordinary functions that are proved to
// return true, since a claim can't make the calls that they do.
part of meter

// A saved meter is always accepted, and is the same meter, so it replays the same receipts.
pub fn saving_loses_nothing(meter: Meter) -> Bool {
  claim succeeds and result

  Meter.decode(meter.encode()) == meter
}

// A purchase replays as it was sold, and leaves every earlier one as it was.
pub fn buying_changes_no_receipt(meter: Meter, date: Date, payment: Cents, number: Int) -> Bool {
  require meter.account.today <= date
  claim succeeds and result

  var later = copy meter
  sale = later.buy(date, payment)
  if number != meter.purchases().size + 1 { return later.replay(number) == meter.replay(number) }
  later.replay(number) is some(past) and past.sale == sale and past.after == later.account
}

// Whether or not a switch is accepted, every purchase replays as it did.
pub fn switching_changes_no_receipt(
  meter: Meter,
  source: Str,
  day: Date,
  debts: Map<Text, Cents>,
  number: Int,
) -> Bool {
  claim result

  var later = copy meter
  _ = later.switch(source, day, debts) catch _ {}
  proof later_switches_change_nothing(
    meter.record.tariff, meter.opening, meter.switches, later.switches, meter.record.purchases,
    meter.account.today,
  )
  proof the_same_receipts_show_the_same(
    meter.opening,
    meter.switches,
    later.switches,
    meter.record.purchases,
    number - 1,
  )
  later.replay(number) == meter.replay(number)
}

// The purchases that a meter replays are a history, so the rules in history.stet hold of them.
pub proof fn replays_are_a_history(meter: Meter, replays: [Outcome]) {
  require replays.size <= meter.record.purchases.size
  require every i in 0..replays.size {
    latest_outcome(meter.opening, meter.switches, meter.record.purchases[..i + 1]) == replays[i]
  }

  claim history.is_history(meter.opening, meter.switches, replays)

  if replays.size > 0 { replays_are_a_history(meter, replays[..replays.size - 1]) }
}

// The tariff that this text describes, in a form that a type's claim can call.
fn parsed(source: Str) -> Tariff? {
  language.parse(source) catch _ { return none }
}

spec fn recovers(terms: Tariff, debt_name: Str) -> Bool {
  any deduction in terms.deductions {
    deduction.name == debt_name and deduction.rule is not :charge(..)
  }
}

// Whether this is a new account on the record's tariff and date, with each debt under its own name.
spec fn is_opening(record: Record, opening: Account) -> Bool {
  parsed(record.tariff) == opening.tariff
    and opening.opened == record.opened
    and account.is_new(opening)
    and (every name, _ in record.debts_in_cents { recovers(opening.tariff, name) })
    and every i in 0..opening.debts.size {
      opening.debts[i] == (record.debts_in_cents.get(opening.tariff.deductions[i].name) else 0)
    }
}

// Whether this is the saved switch's day and tariff, with each debt under its own name.
spec fn is_read(saved: SavedSwitch, switch: Switch) -> Bool {
  switch.day == saved.date
    and switch.source == saved.tariff
    and parsed(saved.tariff) == switch.tariff
    and (every name, _ in saved.debts_in_cents { recovers(switch.tariff, name) })
    and every i in 0..switch.added.size {
      switch.added[i] == (saved.debts_in_cents.get(switch.tariff.deductions[i].name) else 0)
    }
}

spec fn are_read(saved: [SavedSwitch], switches: [Switch]) -> Bool {
  saved.size == switches.size and every i in 0..saved.size { is_read(saved[i], switches[i]) }
}

spec fn Meter.tariff_on(self, day: Date) -> Tariff {
  index = @switches.find_last_where(switch => switch.day <= day) else return @opening.tariff
  @switches[index].tariff
}

// Whether a file with these contents reads as this record.
spec fn spells(contents: [u8], record: Record) -> Bool {
  is_utf8(json.unmarked(contents)) and json.means_as_saved(json.unmarked(contents), record)
}

// Nothing that was saved is lost or changed, though a missing checksum may be added.
spec fn is_restored(saved: Record, record: Record) -> Bool {
  record.tariff == saved.tariff
    and record.opened == saved.opened
    and record.debts_in_cents == saved.debts_in_cents
    and record.purchases == saved.purchases
    and record.switches == saved.switches
    and (saved.checksum is none or record.checksum == saved.checksum)
}

// The outcome of the last of these purchases, if each was made in turn from this opening.
spec fn latest_outcome(opening: Account, switches: [Switch], purchases: [Purchase]) -> Outcome? {
  last = try purchases.last()
  before = if purchases.size == 1 {
    opening
  } else {
    (try latest_outcome(opening, switches, purchases[..purchases.size - 1])).after
  }

  next_outcome(before, switches, last.date, last.cents)
}

spec fn next_outcome(before: Account, switches: [Switch], date: Date, payment: Cents) -> Outcome? {
  account.followed(before, switches, date).outcome(date, payment)
}

spec fn account_after(opening: Account, switches: [Switch], purchases: [Purchase]) -> Account? {
  if purchases.size == 0 { opening } else { latest_outcome(opening, switches, purchases)?.after }
}

// The units that these purchases' receipts show under this name, in this day's month.
spec fn units_shown(
  opening: Account,
  switches: [Switch],
  purchases: [Purchase],
  day: Date,
  name: Str,
) -> Int {
  last = purchases.last() else return 0
  earlier = units_shown(opening, switches, purchases[..purchases.size - 1], day, name)
  if last.date.year != day.year or last.date.month != day.month { return earlier }
  outcome = latest_outcome(opening, switches, purchases) else return earlier
  earlier + units_under(outcome.after.tariff, outcome.sale.portions, name)
}

spec fn checksum_after(
  source: Str,
  opening: Account,
  switches: [Switch],
  purchases: [Purchase],
) -> u32? {
  if purchases.size == 0 { return known_opening_checksum(source, opening) }
  earlier = try checksum_after(source, opening, switches, purchases[..purchases.size - 1])
  known_receipt_checksum(earlier, try latest_outcome(opening, switches, purchases))
}

// The checksums, in a form that claims can name. AGENTS.md explains the `known_` functions.
fn known_opening_checksum(source: Str, opening: Account) -> u32? {
  checksum.of_opening(source, opening)
}

fn known_switches_checksum(switches: [Switch]) -> u32? { checksum.of_switches(switches) }

fn known_receipt_checksum(earlier: u32, outcome: Outcome) -> u32? {
  checksum.with_receipt(earlier, outcome.sale, outcome.after)
}

// The same terms always give the same opening account.
proof fn one_opening(record: Record, opening: Account, other_record: Record, other: Account) {
  claim if is_opening(record, opening)
      and is_opening(other_record, other)
      and record.tariff == other_record.tariff
      and record.opened == other_record.opened
      and record.debts_in_cents == other_record.debts_in_cents {
    opening == other
  }
}

proof fn one_reading(saved: SavedSwitch, one: Switch, other: Switch) {
  claim if is_read(saved, one) and is_read(saved, other) { one == other }
}

// Whether the lists are the same, up to where each has only switches after this date.
spec fn agree_until(one: [Switch], other: [Switch], date: Date) -> Bool {
  every i in 0..max(one.size, other.size) {
    one.get(i) == other.get(i) or is_later(one, i, date) and is_later(other, i, date)
  }
}

spec fn is_later(switches: [Switch], index: Int, date: Date) -> Bool {
  if switches.get(index) is some(switch) { switch.day > date } else { true }
}

proof fn later_switches_are_not_followed(
  start: Account,
  one: [Switch],
  other: [Switch],
  date: Date,
) {
  require agree_until(one, other, date)
  claim account.followed(start, one, date) == account.followed(start, other, date)
  decreases one.size + other.size

  if one.size > other.size {
    later_switches_are_not_followed(start, one[..one.size - 1], other, date)
  } else if one.size < other.size {
    later_switches_are_not_followed(start, one, other[..other.size - 1], date)
  } else if one.size > 0 {
    later_switches_are_not_followed(start, one[..one.size - 1], other[..other.size - 1], date)
  }
}

// No purchase depends on the switches that come after the latest.
proof fn later_switches_change_nothing(
  source: Str,
  opening: Account,
  one: [Switch],
  other: [Switch],
  purchases: [Purchase],
  date: Date,
) {
  require account_after(opening, one, purchases) is some(now) and now.today <= date
  require purchases.size == 0 or agree_until(one, other, date)
  claim account_after(opening, one, purchases) == account_after(opening, other, purchases)
  claim checksum_after(source, opening, one, purchases)
    == checksum_after(source, opening, other, purchases)
  claim every count in 1..=purchases.size {
    latest_outcome(opening, one, purchases[..count])
      == latest_outcome(opening, other, purchases[..count])
  }

  if purchases.last() is some(last) {
    earlier = purchases[..purchases.size - 1]
    later_switches_change_nothing(source, opening, one, other, earlier, date)
    if account_after(opening, one, earlier) is some(before) {
      later_switches_are_not_followed(before, one, other, last.date)
    }
  }
}

proof fn the_same_receipts_show_the_same(
  opening: Account,
  one: [Switch],
  other: [Switch],
  purchases: [Purchase],
  count: Int,
) {
  require every i in 1..=purchases.size {
    latest_outcome(opening, one, purchases[..i]) == latest_outcome(opening, other, purchases[..i])
  }

  claim if 0 <= count <= purchases.size {
    every day: Date {
      every name: Text {
        units_shown(opening, one, purchases[..count], day, name)
          == units_shown(opening, other, purchases[..count], day, name)
      }
    }
  }

  if count > 0 {
    the_same_receipts_show_the_same(opening, one, other, purchases, count - 1)
  }
}
