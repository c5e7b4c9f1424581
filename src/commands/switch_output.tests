// What `switch` tells of the other switches and their debts, against a model of those that stand.
import time
import server/scenarios { write_file }
import ../amounts
import ../main { printed, with_meter, with_tariffs }
import ../samples { small_tariff }

test "a switch is from today by default, and lists its debts in the tariff's order" with scenarios {
  with_meter(() => {
    _ = printed("switch m t --on 9000-01-01 --debt Arrears=0")
    _ = printed("switch m plus --on 9001-01-01")
    lines = """
      From {time.date(Clock.now())}, on the tariff Home Plus.
      Added to Arrears: 2.00
      Added to Meter loan: 1.00

      """
    expect printed("switch m plus --debt 'Meter loan=1' --debt Arrears=2")
      == lines
        + "Cancelled: Home Lifeline from 9000-01-01.\nCancelled: Home Plus from 9001-01-01.\n"
    _ = printed("switch m plus --on 9002-01-01 --debt Arrears=0")
    expect printed("history m")
      .ends_with("Units\n\n{lines}From 9002-01-01, on the tariff Home Plus.\n")
  })
}

test "a switch that's repeated for a later day says that the first still stands" with scenarios {
  with_meter(() => {
    _ = printed("switch m plus --on 2025-04-15 --debt 'Meter loan=200'")
    expect printed("switch m plus --on 2025-05-15 --debt 'Meter loan=200'") == """
      From 2025-05-15, on the tariff Home Plus.
      Added to Meter loan: 200.00
      Still pending: Home Plus from 2025-04-15.
      Also added to Meter loan: 200.00

      """
    expect printed("quote m 0 --on 2025-05-15").contains("Still owed for Meter loan: 400.00\n")
  })
}

test "a cancelled switch's debts are named, before what's still pending" with scenarios {
  with_tariffs(() => {
    _ = printed("open ann t --on 2025-03-01")
    _ = printed("switch ann t --on 2025-03-05 --debt Arrears=80")
    _ = printed("buy ann 100 --on 2025-03-05")
    _ = printed("switch ann plus --on 2025-04-15 --debt 'Meter loan=200'")
    _ = printed("switch ann plus --on 2025-06-01 --debt 'Meter loan=50' --debt Arrears=100")
    expect printed("switch ann plus --on 2025-05-15 --debt 'Meter loan=200'") == """
      From 2025-05-15, on the tariff Home Plus.
      Added to Meter loan: 200.00
      Cancelled: Home Plus from 2025-06-01.
      No longer added to Arrears: 100.00
      No longer added to Meter loan: 50.00
      Still pending: Home Plus from 2025-04-15.
      Also added to Meter loan: 200.00

      """
  })
}

// A switch for one of a few days, so that they often meet. The tariffs list their debts in opposite
// orders.
data Move { day: MoveDay, is_reversed: Bool, loan: Added, fine: Added }

type MoveDay = Int where 2 <= it <= 6
type Added = Int where 0 <= it <= 3

fn Move.date(self) -> Text { "2020-03-0{@day}" }

fn Move.tariff(self) -> Str {
  if @is_reversed { "Reversed" } else { "Plain" }
}

fn Move.debts(self) -> List<(Text, Int)> {
  debts: List<(Text, Int)> = [("Loan", @loan), ("Fine", @fine)]
  if @is_reversed { debts.reversed() } else { debts }
}

fn Move.debt_lines(self, words: Str) -> List<Text> {
  @debts()
    .filter(((_, amount)) => amount > 0)
    .map(((name, amount)) => "{words} {name}: {amount}.00")
}

fn Move.write_tariff(self) {
  clauses = @debts().map(((name, _)) => "debt \"{name}\" 1 a day\n").join("")
  write_file("new", small_tariff(clauses, name: @tariff()))
}

// Switches the meter "ann", and returns the lines that are printed.
fn Move.make(self) -> List<Text> {
  @write_tariff()
  printed("switch ann new --on {@date()} --debt Fine={@fine} --debt Loan={@loan}")
    .lines()
    .map(line => "{line}")
}

fn open_for_moves() {
  Move { day: 2, is_reversed: false, loan: 0, fine: 0 }.write_tariff()
  _ = printed("open ann new --on 2020-03-01")
}

test "a switch tells of each other one that no purchase has reached" (steps: [(Move, MoveDay?); 4])
    with scenarios {
  with_tariffs(() => {
    open_for_moves()
    var pending = List<Move>(), latest = 1
    for (move, purchase_day) in steps {
      if move.day <= latest { continue }
      var lines: List<Text> = ["From {move.date()}, on the tariff {move.tariff()}."]
      lines += move.debt_lines("Added to")
      for other in pending.filter(other => other.day >= move.day) {
        lines.push("Cancelled: {other.tariff()} from {other.date()}.")
        lines += other.debt_lines("No longer added to")
      }

      pending.retain(other => other.day < move.day)
      for other in pending {
        lines.push("Still pending: {other.tariff()} from {other.date()}.")
        lines += other.debt_lines("Also added to")
      }

      expect move.make() == lines
      pending.push(move)
      if purchase_day is some(day) and day >= latest {
        _ = printed("buy ann 0 --on 2020-03-0{day}")
        pending.retain(other => other.day > day)
        latest = day
      }
    }
  })
}

// The total, in cents, of the lines that begin this way.
fn total_of(lines: [Text], start: Str) -> Int {
  lines.sum(line => {
    amount = line.strip_prefix(start) else return 0
    Int(amounts.read_cents(amount) else panic("{line}"))
  })
}

test "what's owed is what the switches said that they added, less what they took back" (
  moves: [Move; 4],
) with scenarios {
  with_tariffs(() => {
    open_for_moves()
    told = moves.flat_map(move => move.make())
    owed = printed("quote ann 0 --on 2020-03-31").lines().map(line => "{line}")
    for name in ["Loan", "Fine"] {
      expect total_of(owed, "Still owed for {name}: ")
        == total_of(told, "Added to {name}: ") - total_of(told, "No longer added to {name}: ")
    }
  })
}
