// Meter files that earlier releases saved. Customers hold files like these, so if a change breaks
// one of these tests, mend the change and not the sample.
import server/scenarios { read_file, write_file }
import ../main { expect_refusal, printed, with_tariffs }
import ../samples { small_tariff }

fn reprinted(file: Str, count: Int) -> Text {
  List.filled_by(count, i => printed("receipt {file} {i + 1}")).join("")
}

// A meter with every kind of clause, as the first release saved it, and the receipts that it
// printed.
const first_release: [u8] = embed "../golden/first_release.json"
const with_checksum: [u8] = embed "../golden/with_checksum.json"  // The same, one purchase later.
const issued_receipts: [u8] = embed "../golden/receipts.txt"

test "a file from the first release prints the same receipts, even after more purchases"
    with scenarios {
  with_tariffs(() => {
    write_file("old", first_release)
    expect reprinted("old", 5) == issued_receipts.utf8_lossy()
    _ = printed("buy old 50 --on 2024-03-02")
    expect reprinted("old", 5) == issued_receipts.utf8_lossy()
  })
}

test "a file gets its checksum with its next purchase, and later releases agree with it"
    with scenarios {
  with_tariffs(() => {
    write_file("old", first_release)
    issued = printed("buy old 50 --on 2024-03-02")
    expect read_file("old") == with_checksum.utf8_lossy()
    expect printed("receipt old") == issued
  })
}

// Its tariff has numbers with extra zeros, a clause inside a comment, a blank name and two names
// that look the same. The release that saved it accepted all of those.
const loose_tariff: [u8] = embed "../golden/loose_tariff.json"
const loose_receipt: [u8] = embed "../golden/loose_receipt.txt"

test "a meter on a loosely written tariff keeps its receipts, and can still buy" with scenarios {
  with_tariffs(() => {
    write_file("old", loose_tariff)
    expect printed("receipt old") == loose_receipt.utf8_lossy()
    expect printed("buy old 4 --on 2025-03-02").contains("\nUnits: 1.0 kWh\n")
    expect printed("receipt old 1") == loose_receipt.utf8_lossy()
  })
}

test "a meter from any earlier release can switch, and keeps its receipts" with scenarios {
  with_tariffs(() => {
    write_file("old", each(first_release, with_checksum, loose_tariff))
    issued = printed("receipt old")
    unit = if issued.starts_with("Loose") { "0.1" } else { "0.25" }
    debts = ["Arrears", "Loan", "Fine", "Tamper"].map(name => "debt \"{name}\" 1 a day\n").join("")
    write_file("new", small_tariff(debts, name: "New", unit: unit))
    _ = printed("switch old new --on 2025-03-03")
    expect printed("receipt old") == issued
    expect printed("quote old 5 --on 2025-03-03").starts_with("New: quote")
  })
}

// Two purchases on Home Lifeline, saved by the last release that had no `switch`.
const before_switching: [u8] = embed "../golden/before_switching.json"

const flat = """
  tariff "Flat"
  unit 0.1 kWh
  debt "Meter loan" 1.00 a day
  block "Energy" 2.50 per kWh
  """

test "a meter moves to a new tariff, with a purchase on each side" with scenarios {
  with_tariffs(() => {
    write_file("m", before_switching)
    write_file("flat", flat)
    issued = reprinted("m", 2)
    expect printed("switch m plus --on 2025-05-15 --debt 'Meter loan=2000'") == """
      From 2025-05-15, on the tariff Home Plus.
      Added to Meter loan: 2000.00

      """
    expect printed("switch m plus --on 2025-04-15 --debt 'Meter loan=200'") == """
      From 2025-04-15, on the tariff Home Plus.
      Added to Meter loan: 200.00
      Cancelled: Home Plus from 2025-05-15.
      No longer added to Meter loan: 2000.00

      """
    expect printed("buy m 140 --on 2025-04-05") == """
      Home Lifeline: purchase 3 on 2025-04-05

      Paid                                         140.00
      Change from last time                          0.18

      Arrears                 25% of each payment   35.00
      Service charge          3.20 a day            89.60
      Network charge          45.00 a month         15.40
      Free basic electricity  50.0 kWh free          0.00
      Block 1                 0.1 kWh at 1.852       0.18
      Change for next time                           0.00

      Units: 50.1 kWh
      This month so far: 50.1 kWh
      Still owed for Arrears: 315.00
      Still owed for Network charge: 29.60

      """
    expect printed("buy m 500 --on 2025-04-20") == """
      Home Plus: purchase 4 on 2025-04-20

      Paid                                            500.00

      Arrears                 20% of each payment     100.00
      Service charge          3.50 a day               49.80
      Meter loan              1.00 a day                6.00
      Network charge          from an earlier tariff   29.60
      Free basic electricity  9.9 kWh free              0.00
      Block 1                 90.0 kWh at 2.10        189.00
      Block 2                 42.5 kWh at 2.95        125.38
      Change for next time                              0.22

      Units: 142.4 kWh
      This month so far: 192.5 kWh
      Still owed for Arrears: 215.00
      Still owed for Meter loan: 194.00

      """
    expect printed("why m 4 --against 1") == """
      Purchase 1 on 2025-03-01 got 145.4 kWh for 300.00.
      Purchase 4 on 2025-04-20 got 142.4 kWh for 500.00, which is 3.0 kWh less.

      +73.1 kWh  Payment                 500.00 was paid, against 300.00
      -15.4 kWh  Tariff                  Home Plus from 2025-04-15, against Home Lifeline from 2025-03-01
      -15.8 kWh  Service charge          49.80 was owed, against 3.20
       +5.2 kWh  Network charge          29.60 was owed, against 45.00
      -50.1 kWh  Free basic electricity  the month's total so far was 50.1 kWh, against 0.0 kWh

      """
    expect_refusal(
      "switch m flat --on 2025-05-01",
      `the tariff can't drop a debt that isn't cleared: "Arrears"`,
    )
    expect printed("quote m 300 --on 2025-05-02") == """
      Home Plus: quote on 2025-05-02

      Paid                                         300.00
      Change from last time                          0.22

      Arrears                 20% of each payment   60.00
      Service charge          3.50 a day            42.00
      Access charge           50.00 a month         50.00
      Meter loan              1.00 a day            12.00
      Free basic electricity  60.0 kWh free          0.00
      Block 1                 64.8 kWh at 2.10     136.08
      Change for next time                           0.14

      Units: 124.8 kWh
      This month so far: 124.8 kWh
      Still owed for Arrears: 155.00
      Still owed for Meter loan: 182.00

      """
    expect printed("history m") == """
      Home Lifeline, opened on 2025-03-01

      Purchase  Date          Paid      Units
             1  2025-03-01  300.00  145.4 kWh
             2  2025-03-08  300.00   93.0 kWh
             3  2025-04-05  140.00   50.1 kWh
             4  2025-04-20  500.00  142.4 kWh

      From 2025-04-15, on the tariff Home Plus.
      Added to Meter loan: 200.00

      """
    expect reprinted("m", 2) == issued
  })
}

// Three purchases and a switch, saved by the last release that had no `if over`. The answers are
// the ones that it gave.
const before_thresholds: [u8] = embed "../golden/before_thresholds.json"

test "a meter from before `if over` gives the answers that it did" with scenarios {
  with_tariffs(() => {
    write_file("m", before_thresholds)
    expect printed("why m --against 1") == """
      Purchase 1 on 2025-03-01 got 50.0 kWh for 39.99.
      Purchase 3 on 2025-03-12 got 48.9 kWh for 200.02, which is 1.1 kWh less.

      +54.9 kWh  Payment                 200.02 was paid, against 39.99
       +6.9 kWh  Tariff                  Home Plus from 2025-03-10, against Home Lifeline from 2025-03-01
      -15.7 kWh  Service charge          36.08 was owed, against 3.20
      +12.8 kWh  Network charge          18.20 was owed, against 45.00
      -60.0 kWh  Free basic electricity  60.0 kWh was already used that month, against 0.0 kWh

      """
    expect printed("curve m --on 2025-03-13") == """
      Home Plus on 2025-03-13:

       Paying       buys  and further money goes to
         0.00    0.0 kWh  20% Arrears, then Service charge
         4.38    0.0 kWh  20% Arrears, then Meter loan
         5.63    0.0 kWh  20% Arrears, then Block 1 at 2.10
       113.45   41.1 kWh  20% Arrears, then Block 2 at 2.95
      2249.97  620.4 kWh  Block 2 at 2.95

      """
    expect printed("price m 10 --on 2025-03-13").contains(" kWh is 31.81.\n")
  })
}

// An earlier release let its charge go from monthly to daily on 2025-03-02.
const mixed_month: [u8] = embed "../golden/mixed_month.json"

test "a recorded switch stands, even if it made a monthly charge daily in mid-month"
    with scenarios {
  with_tariffs(() => {
    write_file("m", mixed_month)
    expect printed("receipt m") == """
      Daily: purchase 1 on 2025-03-31

      Paid                                  100.00

      Service               1.00 a day       61.00
      Energy                19 kWh at 2.00   38.00
      Change for next time                    1.00

      Units: 19 kWh
      This month so far: 19 kWh

      """
    write_file("dearer", small_tariff(`charge "Service" 2.00 a day`, name: "Dearer", price: 2))
    expect printed("switch m dearer --on 2025-04-02") == "From 2025-04-02, on the tariff Dearer.\n"
  })
}

// The same meter, before its purchase.
const mixed_month_pending: [u8] = embed "../golden/mixed_month_pending.json"

test "a month that already has a charge both ways takes no new switch with it" with scenarios {
  with_tariffs(() => {
    write_file("m", mixed_month_pending)
    write_file("Daily", small_tariff(`charge "Service" 1.00 a day`, name: "Daily", price: 2))
    expect_refusal(
      "switch m Daily --on 2025-03-10",
      `a charge can't be both daily and monthly in one month, but it can change on a 1st: "Service"`,
    )
  })
}

// A payment of 45.00 on Home Gentle, saved by a release that gave its share's terms as the tariff
// has them.
const held_back: [u8] = embed "../golden/held_back.json"

test "an older receipt for a held-back share is reprinted as it would be issued today"
    with scenarios {
  with_tariffs(() => {
    write_file("old", held_back)
    _ = printed("open ann gentle --on 2025-03-01 --debt Arrears=500")
    expect printed("receipt old") == printed("buy ann 45 --on 2025-03-01")
  })
}
