// Why a meter refuses a switch, and how each reason is worded.
//
// By this point the switch's tariff and debts have been read, and refused if `open` would have.
part objections_rules

import time { Date }
import ./account { Account, Switch }
import ./amounts
import ./matching
import ./tariff { Deduction, MeterUnit, Period, Tariff }

pub type Objection =
  | too_early(latest: Date)
  | other_unit(kept: MeterUnit)
  | drops_debts(names: List<Text>)
  | reuses_name(earlier: Deduction)
  | mixes_periods(charges: List<Text>)

pub fn Objection.message(self) -> Text {
  match self {
    :too_early(latest) =>
      "a switch has to be after {latest}, since this meter's history runs to that day"
    :other_unit(kept) => "the tariff has to keep this meter's unit, {amounts.kwh_text(1, kept)}"
    :drops_debts(names) => "the tariff can't drop a debt that isn't cleared: {name_list(names)}"
    :reuses_name(earlier) => {
      kind = if earlier.rule.is_debt() { "debt" } else { "charge" }
      "\"{earlier.name}\" has been a {kind} on this meter, so no other kind of clause can have that name"
    }
    :mixes_periods(names) => "a charge can't be both daily and monthly in one month, but it can change on a 1st: {name_list(names)}"
  }
}

fn name_list(names: [Text]) -> Text { names.map(name => "\"{name}\"").join(", ") }

// The first reason to refuse the `next` switch, if there's any. `latest` is the account as the
// latest purchase left it, and `earlier` has the switches that `next` doesn't cancel.
pub fn find(opening: Account, latest: Account, earlier: [Switch], next: Switch) -> Objection? {
  proved require lead_up_to(opening, earlier, next.day)
  claim if result is none { next.day > latest.today }
  claim if result is none {
    before = account.followed(latest, earlier, next.day)
    next.tariff.unit == before.tariff.unit and keeps_debts(before, next.tariff)
  }

  claim if result is none {
    every later in next.tariff.deductions { suits_month(opening.tariff, earlier, next.day, later) }
  }

  if next.day <= latest.today { return :too_early(latest.today) }

  var before = copy latest
  before.follow(earlier, next.day)
  if next.tariff.unit != before.tariff.unit { return :other_unit(latest.tariff.unit) }

  dropped = dropped_debts(before, next.tariff)
  if not dropped.is_empty() { return :drops_debts(dropped) }
  if reused_name(before, next.tariff) is some(clause) { return :reuses_name(clause) }

  mixed = mixed_charges(opening, earlier, next)
  if mixed.is_empty() { none } else { :mixes_periods(mixed) }
}

// The names of the debts that aren't cleared, and that the next tariff doesn't have.
fn dropped_debts(before: Account, next: Tariff) -> List<Text> {
  claim if result.is_empty() { keeps_debts(before, next) }

  var names = List<Text>()
  sources = matching.sources(before.deductions, next.deductions)
  for place in next.deductions.size..sources.size {
    invariant if names.size == 0 {
      every j in next.deductions.size..place {
        if sources[j] is some(i) and before.deductions[i].rule.is_debt() {
          before.curve.dues[i].paid == before.debts[i]
        }
      }
    }

    index = sources[place] else continue
    if before.deductions[index].rule.is_debt() and before.still_owed(index) > 0 {
      names.push(before.deductions[index].name)
    }
  }

  names
}

// The first charge or debt whose name the next tariff gives to another kind of clause.
fn reused_name(before: Account, next: Tariff) -> Deduction? {
  tier_keys = next.tiers.map(tier => matching.name_key(tier.name))
  before.deductions.first_where(earlier => {
    tier_keys.has(earlier.key)
      or next.deductions.any(
        later => later.key == earlier.key and not matching.is_match(earlier, later)
      )
  })
}

// The names of the next switch's charges that have the other period earlier in its month.
fn mixed_charges(opening: Account, switches: [Switch], next: Switch) -> List<Text> {
  proved require lead_up_to(opening, switches, next.day)
  claim if result.is_empty() {
    every later in next.tariff.deductions { suits_month(opening.tariff, switches, next.day, later) }
  }

  var names = List<Text>()
  for later in next.tariff.deductions {
    if mixes_periods(opening, switches, next.day, later) { names.push(later.name) }
  }

  names
}

fn mixes_periods(opening: Account, switches: [Switch], day: Date, later: Deduction) -> Bool {
  proved require lead_up_to(opening, switches, day)
  claim result or suits_month(opening.tariff, switches, day, later)

  month_start = day.with_day(1)
  if day == month_start { return false }

  // It goes back through the tariffs, as far as the one that the month began on.
  for switch in reverse switches {
    if changes_period(switch.tariff, later) { return true }
    if switch.day <= month_start { return false }
  }

  changes_period(opening.tariff, later)
}

// Whether it's a charge that's daily where the earlier one of its name was monthly, or the reverse.
fn changes_period(earlier: Tariff, later: Deduction) -> Bool {
  claim result or keeps_period(earlier, later)

  :charge(_, period) = later.rule else return false
  source = matching.find_deduction(earlier.deductions, later) else return false
  earlier.deductions[source].rule is :charge(_, old_period) and old_period != period
}
