// What a switch changes, and when it's refused.
import server/scenarios { write_file }
import ../amounts
import ../main { expect_refusal, printed, with_meter, with_tariffs }
import ../samples { plus, small_tariff }

test "a price and a curve are on the tariff of their own day" with scenarios {
  with_meter(() => {
    commands = ["price m 100 --on 2020-03-09", "curve m --on 2020-03-09"]
    before = commands.map(command => printed(command))
    _ = printed("switch m plus --on 2020-03-10")
    expect commands.map(command => printed(command)) == before

    // 40 kWh at 2.10 and the charges come to 161.30, which is what 201.62 leaves after 20%.
    expect printed("price m 100 --on 2020-03-10")
      == "The least payment that buys 100.0 kWh is 201.62.\n\n"
        + printed("quote m 201.62 --on 2020-03-10")
    shown = printed("curve m --on 2020-03-10")
    expect shown.starts_with("Home Plus on 2020-03-10:\n")
    expect shown.contains("20% Arrears, then Network charge\n")
  })
}

test "a switch is put off by first switching to the old tariff for its day" with scenarios {
  with_meter(() => {
    before = printed("quote m 500 --on 2020-05-14")
    _ = printed("switch m plus --on 2020-04-15 --debt 'Meter loan=200'")
    _ = printed("switch m t --on 2020-04-15")
    _ = printed("switch m plus --on 2020-05-15 --debt 'Meter loan=200'")
    expect printed("quote m 500 --on 2020-05-14") == before
    expect printed("quote m 0 --on 2020-05-15").contains("Still owed for Meter loan: 200.00\n")
  })
}

test "why follows a charge and a block through a switch that respells them" with scenarios {
  with_tariffs(() => {
    write_file(
      "winter",
      """
        tariff "Winter"
        unit 1.000 kWh
        charge "Meter  fee" 2.00 a day
        block "First  units" 1.000000 per kWh up to 100.000 kWh
        block "Top" 3.000000 per kWh
        """,
    )
    write_file(
      "spring",
      """
        tariff "Spring"
        unit 1.000 kWh
        charge "Meter fee" 4.00 a day
        block "First units" 1.500000 per kWh up to 100.000 kWh
        block "Top" 3.000000 per kWh
        """,
    )
    _ = printed("open ann winter --on 2025-03-01")
    _ = printed("buy ann 82.50 --on 2025-03-01")
    _ = printed("switch ann spring --on 2025-03-05")
    _ = printed("buy ann 120.50 --on 2025-03-08")
    expect printed("why ann") == """
      Purchase 1 on 2025-03-01 got 80 kWh for 82.50.
      Purchase 2 on 2025-03-08 got 43 kWh for 120.50, which is 37 kWh less.

      +26 kWh  Payment              120.50 was paid, against 82.50
      -27 kWh  Tariff               Spring from 2025-03-05, against Winter from 2025-03-01
      -14 kWh  Meter fee            22.00 was owed, against 2.00
      -23 kWh  First units          80 kWh was already used that month, against 0 kWh
       +1 kWh  Change and rounding  0.50 was brought forward, against 0.00

      """
  })
}

test "a refused switch changes nothing" with scenarios {
  with_meter(() => {
    expect_refusal(
      "switch m plus --on 2020-03-01",
      "a switch has to be after 2020-03-01, since this meter's history runs to that day",
    )
    expect_refusal("switch m plus --debt Loan=5", `the tariff has no debt named "Loan"`)
    expect_refusal("switch m plus --debt 5", "--debt takes NAME=AMOUNT")
    expect_refusal("switch x plus", `"x": no such file or folder`, 2)
    expect_refusal("switch m x", `"x": no such file or folder`, 2)
    for (from, to, complaint) in [
      ("0.1 kWh", "1 kWh", "the tariff has to keep this meter's unit, 0.1 kWh"),
      ("3.50", "3.500", "bad:4: expected {amounts.cents_wanted}"),
      (
        "Block 2",
        "Network charge",
        `"Network charge" has been a charge on this meter, so no other kind of clause can have that name`,
      ),
    ] {
      write_file("bad", plus.replace(from, to))
      expect_refusal("switch m bad", complaint)
    }
  })
}

const mixed_service =
  `a charge can't be both daily and monthly in one month, but it can change on a 1st: "Service"`

test "a charge changes between monthly and daily only on a 1st" with scenarios {
  with_tariffs(() => {
    write_file("Monthly", small_tariff(`charge "Service" 31.00 a month`, name: "Monthly", price: 2))
    write_file("Daily", small_tariff(`charge "Service" 1.00 a day`, name: "Daily", price: 2))
    (from, to) = each(("Monthly", "Daily"), ("Daily", "Monthly"))
    _ = printed("open ann {from} --on 2025-03-01")
    expect_refusal("switch ann {to} --on 2025-03-02", mixed_service)
    expect printed("switch ann {to} --on 2025-04-01") == "From 2025-04-01, on the tariff {to}.\n"
    expect printed("quote ann 0 --on 2025-03-31").ends_with("Still owed for Service: 31.00\n")
  })
}

test "a charge that was dropped can't come back with another period that month" with scenarios {
  with_tariffs(() => {
    write_file("Monthly", small_tariff(`charge "Service" 31.00 a month`, name: "Monthly", price: 2))
    write_file("Plain", small_tariff(name: "Plain", price: 2))
    write_file("Daily", small_tariff(`charge "Service" 1.00 a day`, name: "Daily", price: 2))
    _ = printed("open ann Monthly --on 2025-03-01")
    _ = printed("switch ann Plain --on 2025-03-05")
    expect_refusal("switch ann Daily --on 2025-03-31", mixed_service)
    expect printed("switch ann Daily --on 2025-04-02")
      == "From 2025-04-02, on the tariff Daily.\nStill pending: Plain from 2025-03-05.\n"
  })
}
