// A debt's share with `if over`, which spares small payments.
import server/scenarios { write_file }
import ../main { expect_refusal, printed, with_meter, with_tariffs }
import ../samples { small_tariff }

const gentle_flat = """
  tariff "Home Flat"
  unit 0.1 kWh
  charge "Service charge" 3.50 a day
  debt "Arrears" 50% of the rest if over 20.00
  block "Energy" 2.50 per kWh
  """

test "small top-ups are spared a debt's share, on each side of a switch" with scenarios {
  with_tariffs(() => {
    write_file("flat", gentle_flat)
    expect printed("open ann gentle --on 2025-03-01 --debt Arrears=500") == """
      Opened on 2025-03-01, on the tariff Home Gentle.
      Still owed for Arrears: 500.00
      Still owed for Service charge: 3.20

      """
    expect printed("buy ann 200.02 --on 2025-03-01") == """
      Home Gentle: purchase 1 on 2025-03-01

      Paid                                                       200.02

      Arrears                 25% of each payment if over 40.00   50.00
      Service charge          3.20 a day                           3.20
      Free basic electricity  50.0 kWh free                        0.00
      Block 1                 79.2 kWh at 1.852                  146.68
      Change for next time                                         0.14

      Units: 129.2 kWh
      This month so far: 129.2 kWh
      Still owed for Arrears: 450.00

      """
    expect printed("buy ann 39.99 --on 2025-03-03") == """
      Home Gentle: purchase 2 on 2025-03-03

      Paid                                      39.99
      Change from last time                      0.14

      Service charge         3.20 a day          6.40
      Block 1                18.2 kWh at 1.852  33.71
      Change for next time                       0.02

      Units: 18.2 kWh
      This month so far: 147.4 kWh
      Still owed for Arrears: 450.00

      """
    expect printed("price ann 10 --on 2025-03-04") == """
      The least payment that buys 10.0 kWh is 21.70.

      Home Gentle: quote on 2025-03-04

      Paid                                      21.70
      Change from last time                      0.02

      Service charge         3.20 a day          3.20
      Block 1                10.0 kWh at 1.852  18.52
      Change for next time                       0.00

      Units: 10.0 kWh
      This month so far: 157.4 kWh
      Still owed for Arrears: 450.00

      """
    expect printed("buy ann 100.02 --on 2025-03-08") == """
      Home Gentle: purchase 3 on 2025-03-08

      Paid                                                      100.02
      Change from last time                                       0.02

      Arrears                25% of each payment if over 40.00   25.01
      Service charge         3.20 a day                          16.00
      Block 1                31.8 kWh at 1.852                   58.89
      Change for next time                                        0.14

      Units: 31.8 kWh
      This month so far: 179.2 kWh
      Still owed for Arrears: 424.99

      """
    expect printed("switch ann flat --on 2025-03-10")
      == "From 2025-03-10, on the tariff Home Flat.\n"
    expect printed("buy ann 30.20 --on 2025-03-11") == """
      Home Flat: purchase 4 on 2025-03-11

      Paid                                    30.20
      Change from last time                    0.14

      Service charge         3.50 a day       10.20
      Energy                 8.0 kWh at 2.50  20.00
      Change for next time                     0.14

      Units: 8.0 kWh
      This month so far: 187.2 kWh
      Still owed for Arrears: 424.99

      """
  })
}

test "a cent over the amount buys no less, and the rest of the share is still owed" with scenarios {
  with_tariffs(() => {
    _ = printed("open ann gentle --on 2025-03-01 --debt Arrears=500")
    (amount, owed) = each(("40", "500.00"), ("40.01", "499.99"), ("53.33", "486.67"))
    expect printed("quote ann {amount} --on 2025-03-01")
      .ends_with("This month so far: 69.8 kWh\nStill owed for Arrears: {owed}\n")
    expect printed("price ann 69.8 --on 2025-03-01").contains(" kWh is 39.87.\n")
    expect printed("price ann 69.9 --on 2025-03-01").contains(" kWh is 53.41.\n")
  })
}

test "a curve shows where a share is held back, and a price goes past it" with scenarios {
  with_tariffs(() => {
    _ = printed("open ann gentle --on 2025-03-01 --debt Arrears=500")
    expect printed("curve ann --on 2025-03-01") == """
      Home Gentle on 2025-03-01:

       Paying       buys  and further money goes to
         0.00   50.0 kWh  Service charge
         3.20   50.0 kWh  Block 1 at 1.852
        40.00   69.8 kWh  Arrears
        53.33   69.8 kWh  25% Arrears, then Block 1 at 1.852
       374.66  200.0 kWh  25% Arrears, then Block 2 at 2.641
      2000.00  661.5 kWh  Block 2 at 2.641

      """
    expect printed("price ann 69.801 --on 2025-03-01") == """
      The least payment that buys 69.9 kWh is 53.41.

      Home Gentle: quote on 2025-03-01

      Paid                                                       53.41

      Arrears                 25% of each payment if over 40.00  13.35
      Service charge          3.20 a day                          3.20
      Free basic electricity  50.0 kWh free                       0.00
      Block 1                 19.9 kWh at 1.852                  36.86
      Change for next time                                        0.00

      Units: 69.9 kWh
      This month so far: 69.9 kWh
      Still owed for Arrears: 486.65

      """
  })
}

test "a share that's held back reads as just the part over its amount" with scenarios {
  with_tariffs(() => {
    _ = printed("open ann gentle --on 2025-03-01 --debt Arrears=500")
    expect printed("quote ann 53.33 --on 2025-03-01") == """
      Home Gentle: quote on 2025-03-01

      Paid                                                       53.33

      Arrears                 25% of each payment if over 40.00  13.33
      Service charge          3.20 a day                          3.20
      Free basic electricity  50.0 kWh free                       0.00
      Block 1                 19.8 kWh at 1.852                  36.67
      Change for next time                                        0.13

      Units: 69.8 kWh
      This month so far: 69.8 kWh
      Still owed for Arrears: 486.67

      """
    quoted = printed("quote ann 45 --on 2025-03-01")
    issued = printed("buy ann 45 --on 2025-03-01")
    expect issued == """
      Home Gentle: purchase 1 on 2025-03-01

      Paid                                              45.00

      Arrears                 just the part over 40.00   5.00
      Service charge          3.20 a day                 3.20
      Free basic electricity  50.0 kWh free              0.00
      Block 1                 19.8 kWh at 1.852         36.67
      Change for next time                               0.13

      Units: 69.8 kWh
      This month so far: 69.8 kWh
      Still owed for Arrears: 495.00

      """
    expect quoted.replace("quote", "purchase 1") == issued
    expect printed("receipt ann") == issued
  })
}

test "a price's receipt gives a share's own terms once it clears the debt" with scenarios {
  with_tariffs(() => {
    _ = printed("open ann gentle --on 2025-03-01 --debt Arrears=2")
    expect printed("quote ann 41.99 --on 2025-03-01")
      .contains("  just the part over 40.00   1.99\n")
    expect printed("price ann 69.9 --on 2025-03-01")
      .contains("  25% of each payment if over 40.00   2.00\n")
  })
}

test "`if over` on an instalment is refused with its line" with scenarios {
  with_meter(() => {
    write_file("loan", small_tariff(`debt "Meter loan" 1.00 a day if over 40.00`, unit: "0.1"))
    expect_refusal(
      each("check loan", "open n loan", "switch m loan"),
      "loan:3: expected the end of the line",
    )
  })
}
