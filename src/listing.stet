// What `history` and `switch` print: lists of a meter's purchases and switches.
import unicode
import ./account { Switch }
import ./amounts { cents_text }
import ./meter { Meter }

pub fn history(loaded: Meter) -> Text {
  customer = loaded.opening
  var rows: List<List<Text>> = [["Purchase", "Date", "Paid", "Units"]]
  for index, purchase in loaded.purchases() {
    rows.push([
      "{index + 1}",
      "{purchase.date}",
      cents_text(purchase.cents),
      customer.tariff.kwh_text(purchase.units),
    ])
  }

  listing = unicode.format_table(rows, [:right, :left, :right, :right])
  switches = if loaded.switches.is_empty() {
    ""
  } else {
    "\n" + loaded.switches.map(announce).join("")
  }

  "{customer.tariff.name}, opened on {customer.opened}\n\n{listing}{switches}"
}

// Tells of the meter's newest switch, those that it cancelled, and those that it leaves pending.
pub fn confirm_switch(switched: Meter, cancelled: [Switch]) -> Text {
  newest = switched.switches.size - 1
  var lines = announce(switched.switches[newest])
  for other in cancelled {
    lines.add("Cancelled: {other.tariff.name} from {other.day}.\n")
    lines.add(debt_lines("No longer added to", other))
  }

  for other in switched.switches[..newest] {
    if other.day > switched.account.today {
      lines.add("Still pending: {other.tariff.name} from {other.day}.\n")
      lines.add(debt_lines("Also added to", other))
    }
  }

  lines
}

fn announce(move: Switch) -> Text {
  "From {move.day}, on the tariff {move.tariff.name}.\n{debt_lines("Added to", move)}"
}

// A line for each debt that the switch adds, which begins with these words.
fn debt_lines(words: Str, move: Switch) -> Text {
  var lines = ""
  for index, cents in move.added {
    if cents > 0 {
      lines.add("{words} {move.tariff.deductions[index].name}: {cents_text(cents)}\n")
    }
  }

  lines
}
