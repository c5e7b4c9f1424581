// A running checksum of all that a meter's receipts say. A meter's file keeps it, so that a replay
// which disagrees with an issued receipt is noticed.
//
// Saved files depend on the bytes that go into it, so those can't change. It covers the figures and
// not the printed text, which would be slow to lay out for every purchase in a long history. It has
// 32 bits so that any JSON tool keeps it exact.
import crc
import ./account { Account, Switch }
import ./curve { Sale }

// Covers the terms that a meter was opened on, which give its receipts their names and prices.
pub fn of_opening(tariff_source: Str, opening: Account) -> u32 {
  var figures = List<u8>()
  put(edit figures, opening.opened.day_number())
  for debt in opening.debts { put(edit figures, debt) }
  crc.crc32(crc.crc32(0, tariff_source), figures)
}

// Covers every switch, even one that no receipt depends on yet. It's 0 if there are none.
pub fn of_switches(switches: [Switch]) -> u32 {
  var figures = List<u8>()
  for switch in switches {
    put(edit figures, switch.day.day_number())
    put(edit figures, switch.source.size)
    figures.extend(switch.source)
    for cents in switch.added { put(edit figures, cents) }
  }

  crc.crc32(0, figures)
}

// Adds the date and every figure of one receipt. `after` is the account just after the sale.
pub fn with_receipt(earlier: u32, sale: Sale, after: Account) -> u32 {
  var figures = List<u8>()
  figures.reserve(512)  // Enough for most receipts.
  put(edit figures, after.today.day_number())
  put(edit figures, sale.payment)
  put(edit figures, sale.change_before)
  for cents in sale.taken { put(edit figures, cents) }
  put(edit figures, sale.portions.size)
  for portion in sale.portions {
    put(edit figures, portion.band)
    put(edit figures, portion.units)
    put(edit figures, portion.cents)
  }

  put(edit figures, sale.change_after)
  put(edit figures, sale.units)
  put(edit figures, after.curve.issued)
  for index in 0..after.debts.size { put(edit figures, after.still_owed(index)) }
  crc.crc32(earlier, figures)
}

fn put(edit figures: List<u8>, number: i128) {
  figures.put_le64(u64.wrap(number))
  figures.put_le64(u64.wrap(number >> 64))
}
