# Tariffs Run in Reverse

`tariff` is a command for prepaid electricity. A supplier writes a tariff, and the command runs it forward, from units to their price, and backward, from a payment to the units that it buys. Each receipt shows which clause took each part of the money.

Build it with `stet build`, and put `tmp/main` on your PATH as `tariff`.

## Example
```console
$ tariff open ann.json examples/lifeline.tariff --on 2025-03-01 --debt Arrears=500
Opened on 2025-03-01, on the tariff Home Lifeline.
Still owed for Arrears: 500.00
Still owed for Service charge: 3.20
Still owed for Network charge: 45.00

$ tariff buy ann.json 300 --on 2025-03-01 | grep Units
Units: 145.4 kWh

$ tariff buy ann.json 300 --on 2025-03-08
Home Lifeline: purchase 2 on 2025-03-08

Paid                                        300.00
Change from last time                         0.11

Arrears                25% of each payment   75.00
Service charge         3.20 a day            22.40
Block 1                54.6 kWh at 1.852    101.11
Block 2                38.4 kWh at 2.641    101.42
Change for next time                          0.18

Units: 93.0 kWh
This month so far: 238.4 kWh
Still owed for Arrears: 350.00

$ tariff why ann.json
Purchase 1 on 2025-03-01 got 145.4 kWh for 300.00.
Purchase 2 on 2025-03-08 got 93.0 kWh for 300.00, which is 52.4 kWh less.

-10.4 kWh  Service charge          22.40 was owed, against 3.20
+24.3 kWh  Network charge          0.00 was owed, against 45.00
-50.0 kWh  Free basic electricity  50.0 kWh was already used that month, against 0.0 kWh
-16.3 kWh  Block 1                 95.4 kWh was already used that month, against 0.0 kWh

$ tariff price ann.json 100 --on 2025-03-15 | head -n 1
The least payment that buys 100.0 kWh is 381.75.

$ tariff curve ann.json --on 2025-03-15
Home Lifeline on 2025-03-15:

 Paying       buys  and further money goes to
   0.00    0.0 kWh  25% Arrears, then Service charge
  29.86    0.0 kWh  25% Arrears, then Block 2 at 2.641
1302.93  361.6 kWh  25% Arrears, then Block 3 at 3.10
1400.00  385.0 kWh  Block 3 at 3.10
```

## Commands
| Command | What it does |
|-|-|
| `check TARIFF` | Looks for mistakes in a tariff, and shows a new customer's curve. |
| `open METER TARIFF` | Starts a meter's file. `--debt NAME=AMOUNT` gives the debt that a clause is to recover. |
| `buy METER AMOUNT` | Records a payment, and prints its receipt. |
| `quote METER AMOUNT` | Shows what a payment would buy. |
| `price METER KWH` | Shows the least payment that buys that much. |
| `curve METER` | Shows each piece of the function from payments to units. |
| `history METER` | Lists the purchases. |
| `receipt METER [PURCHASE]` | Prints a receipt again, by default the latest. |
| `why METER [PURCHASE]` | Compares a purchase with the one before, or with `--against PURCHASE`. |

`open`, `buy`, `quote`, `price` and `curve` take `--on YYYY-MM-DD`, and otherwise use today's local date. The exit code is 1 for a refused request, 2 for a wrong command line or a file that can't be read or saved, and 3 if the output was lost.

## The tariff language
There's one statement on each line, and `#` starts a comment. [examples/lifeline.tariff](examples/lifeline.tariff) is a whole tariff.

| Statement | Meaning |
|-|-|
| `tariff "Home"` | The tariff's name. |
| `unit 0.1 kWh` | The smallest amount that the meter can be given. |
| `charge "Service" 3.20 a day` | A fixed charge, `a day` or `a month`. |
| `debt "Loan" 15.00 a month` | Instalments on a debt, `a day` or `a month`, until it's cleared. |
| `debt "Arrears" 25% of each payment` | A share for a debt, until it's cleared. Below another charge or debt, it's written `25% of the rest`. |
| `free "Basic" 50 kWh a month` | A free allowance, which comes before the blocks. |
| `block "Low" 1.852 per kWh up to 200 kWh` | The price until the month's units, free ones included, reach that limit. |
| `block "High" 3.10 per kWh` | The last block, which has no limit. |

A payment meets the charges and debts in the order that they're written, and what's left buys units. Money has up to 2 decimal places, a price 6 and kWh 3. An amount of money or kWh can be up to a billion, a price up to a million, and a unit up to 1,000 kWh.

## What's proved, and what's tested
These are proved of the calculation, for every tariff, account and payment:
- A payment buys the most whole meter units whose exact cost it covers, after the deductions and with the old change.
- The payment and the old change equal the deductions, the cost of the units and the new change, to the cent, and no part is negative.
- Paying more never buys less.
- A payment buys some units exactly when it's at least their price.
- Two purchases on one day's terms buy the same units, and leave the same state, as one for their total.
- However the purchases fall, a charge never takes more in all than its amount for each day or month so far, and a debt's clause never takes more than the debt.
- Each unit is priced by its place in the month's count, which starts again only in a new month. So free units come once a month.
- The steps that `why` works out add up to the difference in units.

These are only tested:
- Reading a tariff, and turning its prices per kWh into rates per meter unit. Generated tariffs and purchases are compared with a model that counts every day, cent and unit.
- The schedule of a debt's instalments, and that each block's line on a receipt is within a cent of its exact cost.
- The printed text, the corners that `curve` lists, and which clause `why` puts each step down to.
- The meter's file, including purchases at the same moment, a kill, a power loss and a failing disk.

Overflow is checked at run time, and tested at the largest amounts. Each time that a meter's file is read, its purchases are worked out again, and it's refused unless its terms and every figure of its receipts match the checksum that was saved with them.
