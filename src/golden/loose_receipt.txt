Loose: purchase 1 on 2025-03-02

Paid                                       100.00

Arrears               25% of each payment   25.00
Loan                  1.50 a month           1.50
Service               3.20 a day             6.40
Service               1.00 a month           1.00
                      2.00 a month           2.00
Basic                 10.0 kWh free          0.00
Low                   10.0 kWh at 1.852     18.52
High                  15.1 kWh at 3.00      45.30
Change for next time                         0.28

Units: 35.1 kWh
This month so far: 35.1 kWh
Still owed for Arrears: 475.00
Still owed for Loan: 18.50
