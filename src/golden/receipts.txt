Every Clause: purchase 1 on 2023-12-30

Paid                                          10.00

Arrears               12.34% of each payment   1.23
Service               0.37 a day               0.37
Loan                  15.00 a month            8.40
Basic                 10.00 kWh free           0.00
Medical               2.50 kWh free            0.00
Change for next time                           0.00

Units: 12.50 kWh
This month so far: 12.50 kWh
Still owed for Arrears: 98.77
Still owed for Loan: 31.60
Still owed for Network: 9.99
Still owed for Fine: 20.00
Still owed for Tamper: 150.00
Every Clause: purchase 2 on 2023-12-31

Paid                                          123.45

Arrears               12.34% of each payment   15.23
Service               0.37 a day                0.37
Loan                  15.00 a month             6.60
Network               9.99 a month              9.99
Fine                  0.50 a day                1.00
Tamper                33.33% of the rest       30.08
Low                   37.50 kWh at 1.234567    46.30
High                  5.00 kWh at 2.718281     13.59
Change for next time                            0.29

Units: 42.50 kWh
This month so far: 55.00 kWh
Still owed for Arrears: 83.54
Still owed for Loan: 25.00
Still owed for Fine: 19.00
Still owed for Tamper: 119.92
Every Clause: purchase 3 on 2024-01-01

Paid                                           400.00
Change from last time                            0.29

Arrears                12.34% of each payment   49.36
Service                0.37 a day                0.37
Loan                   15.00 a month            15.00
Network                9.99 a month              9.99
Fine                   0.50 a day                0.50
Tamper                 33.33% of the rest      108.25
Basic                  10.00 kWh free            0.00
Medical                2.50 kWh free             0.00
Low                    37.50 kWh at 1.234567    46.30
High                   50.00 kWh at 2.718281   135.91
Bulk                   34.50 kWh at 0.999999    34.50
Change for next time                             0.11

Units: 134.50 kWh
This month so far: 134.50 kWh
Still owed for Arrears: 34.18
Still owed for Loan: 10.00
Still owed for Fine: 18.50
Still owed for Tamper: 11.67
Every Clause: purchase 4 on 2024-02-29

Paid                                   0.00
Change from last time                  0.11

Basic                  10.00 kWh free  0.00
Medical                2.50 kWh free   0.00
Change for next time                   0.11

Units: 12.50 kWh
This month so far: 12.50 kWh
Still owed for Arrears: 34.18
Still owed for Service: 21.83
Still owed for Loan: 10.00
Still owed for Network: 9.99
Still owed for Fine: 18.50
Still owed for Tamper: 11.67
Every Clause: purchase 5 on 2024-03-01

Paid                                           333.33
Change from last time                            0.11

Arrears                12.34% of each payment   34.18
Service                0.37 a day               22.20
Loan                   15.00 a month            10.00
Network                9.99 a month             19.98
Fine                   0.50 a day               18.50
Tamper                 33.33% of the rest       11.67
Basic                  10.00 kWh free            0.00
Medical                2.50 kWh free             0.00
Low                    37.50 kWh at 1.234567    46.30
High                   50.00 kWh at 2.718281   135.91
Bulk                   34.50 kWh at 0.999999    34.50
Change for next time                             0.20

Units: 134.50 kWh
This month so far: 134.50 kWh
