# Tariffs Run in Reverse

`tariff` is a command for prepaid electricity. A supplier writes a tariff, and the command runs it forward, from units to their price, and backward, from a payment to the units that it buys. Each receipt shows which clause took each part of the money.

Build it with `stet build`, and put `tmp/main` on your PATH as `tariff`.

## Example
```console
$ tariff open ann.json examples/lifeline.tariff --on 2025-03-01 --debt Arrears=500
Opened on 2025-03-01, on the tariff Home Lifeline.
Still owed for Arrears: 500.00
Still owed for Service charge: 3.20
Still owed for Network charge: 45.00

$ tariff buy ann.json 300 --on 2025-03-01 | grep Units
Units: 145.4 kWh

$ tariff buy ann.json 300 --on 2025-03-08
Home Lifeline: purchase 2 on 2025-03-08

Paid                                        300.00
Change from last time                         0.11

Arrears                25% of each payment   75.00
Service charge         3.20 a day            22.40
Block 1                54.6 kWh at 1.852    101.11
Block 2                38.4 kWh at 2.641    101.42
Change for next time                          0.18

Units: 93.0 kWh
This month so far: 238.4 kWh
Still owed for Arrears: 350.00

$ tariff why ann.json
Purchase 1 on 2025-03-01 got 145.4 kWh for 300.00.
Purchase 2 on 2025-03-08 got 93.0 kWh for 300.00, which is 52.4 kWh less.

-10.4 kWh  Service charge          22.40 was owed, against 3.20
+24.3 kWh  Network charge          0.00 was owed, against 45.00
-50.0 kWh  Free basic electricity  50.0 kWh was already used that month, against 0.0 kWh
-16.3 kWh  Block 1                 95.4 kWh was already used that month, against 0.0 kWh

$ tariff price ann.json 100 --on 2025-03-15 | head -n 1
The least payment that buys 100.0 kWh is 381.75.

$ tariff curve ann.json --on 2025-03-15
Home Lifeline on 2025-03-15:

 Paying       buys  and further money goes to
   0.00    0.0 kWh  25% Arrears, then Service charge
  29.86    0.0 kWh  25% Arrears, then Block 2 at 2.641
1302.93  361.6 kWh  25% Arrears, then Block 3 at 3.10
1400.00  385.0 kWh  Block 3 at 3.10

$ tariff switch ann.json examples/plus.tariff --on 2025-04-15 --debt 'Meter loan=200'
From 2025-04-15, on the tariff Home Plus.
Added to Meter loan: 200.00
```

## Commands
| Command | What it does |
|-|-|
| `check TARIFF` | Looks for mistakes in a tariff, and shows a new customer's curve. |
| `open METER TARIFF` | Starts a meter's file. `--debt NAME=AMOUNT` gives the debt that a clause is to recover. |
| `switch METER TARIFF` | Moves the meter to another tariff from the start of a day, past or future, and cancels any switch for that day or later. `--debt NAME=AMOUNT` adds to a clause's debt. It lists the switches that it cancels and those that are still pending, with their debts. |
| `buy METER AMOUNT` | Records a payment, and prints its receipt. |
| `quote METER AMOUNT` | Shows what a payment would buy. |
| `price METER KWH` | Shows the least payment that buys that much. |
| `curve METER` | Shows each piece of the function from payments to units. |
| `history METER` | Lists the purchases, and then the switches. |
| `receipt METER [PURCHASE]` | Prints a receipt again, by default the latest. |
| `why METER [PURCHASE]` | Compares a purchase with the one before, or with `--against PURCHASE`. |

`open`, `switch`, `buy`, `quote`, `price` and `curve` take `--on YYYY-MM-DD`, and otherwise use today's local date. The exit code is 1 for a refused request, 2 for a wrong command line or a file that can't be read or saved, and 3 if the output was lost.

A switch keeps the meter's history, its change, all that's owed and the month's count of units. [NOTES.md](NOTES.md) has its rules, and says when it's refused.

A charge can change between `a day` and `a month` only on a 1st, so that no month pays it both ways. A debt's instalments can change on any day. There's a limit: a charge under a new name is another charge. If a switch in mid-month renames a monthly charge and makes it daily, that month pays both.

To put a switch off, first cancel it by switching to the old tariff for its day, and then give it again for the later day. If you only repeat it, both stand and both add their debts, as the output says:
```console
$ tariff switch ann.json examples/plus.tariff --on 2025-05-15 --debt 'Meter loan=200'
From 2025-05-15, on the tariff Home Plus.
Added to Meter loan: 200.00
Still pending: Home Plus from 2025-04-15.
Also added to Meter loan: 200.00
```

## The tariff language
There's one statement on each line, and `#` starts a comment. [examples/lifeline.tariff](examples/lifeline.tariff) is a whole tariff.

| Statement | Meaning |
|-|-|
| `tariff "Home"` | The tariff's name. |
| `unit 0.1 kWh` | The smallest amount that the meter can be given. |
| `charge "Service" 3.20 a day` | A fixed charge, `a day` or `a month`. |
| `debt "Loan" 15.00 a month` | Instalments on a debt, `a day` or `a month`, until it's cleared. |
| `debt "Arrears" 25% of each payment` | A share for a debt, until it's cleared. Below another charge or debt, it's written `25% of the rest`. |
| `debt "Arrears" 25% of each payment if over 40.00` | A share that takes nothing unless more than that amount reaches it, not counting old change. It works on `of the rest` too. The amount is above 0. |
| `free "Basic" 50 kWh a month` | A free allowance, which comes before the blocks. |
| `block "Low" 1.852 per kWh up to 200 kWh` | The price until the month's units, free ones included, reach that limit. |
| `block "High" 3.10 per kWh` | The last block, which has no limit. |

A payment meets the charges and debts in the order that they're written, and what's left buys units. Money has up to 2 decimal places, a price 6 and kWh 3. An amount of money or kWh can be up to a billion, a price up to a million, and a unit up to 1,000 kWh.

Over its `if over` amount, a share is of all the money, but it never leaves less than the amount, so that paying more never buys less. The clause above takes nothing of 40.00, 5.00 of 45.00, and a full quarter from 53.33 on. Several small payments may buy more than one for their total. [examples/gentle.tariff](examples/gentle.tariff) has such a clause.

When `if over` makes a clause take less, a receipt, a quote or a price gives its terms as "just the part over 40.00". If it takes its whole share or clears the debt, they're as the tariff has them.

## What's proved, and what's tested
The proofs start from a tariff and amounts that have been read, and end at the figures that are to be printed. They cover every tariff, date and payment, but don't rule out a run that stops with a panic, as on an overflow.

Proved of each purchase on a meter:
- A payment buys the most whole meter units whose exact cost it covers, at the tariff's prices per kWh, after the deductions and with the old change.
- The payment and the old change equal the deductions, the cost of the units and the new change, to the cent, and no part is negative.
- A charge or an instalment takes what's due under it, as far as the money goes.
- A share takes its percentage of the money that reaches it, up to the debt, and carries any fraction of a cent. If that would leave less than its `if over` amount, it takes just what's over the amount.
- A clause is marked as held back just when it takes less than it would without its `if over`. Printing "just the part over" for that mark is only tested.
- If no more than its `if over` amount reaches a clause, it takes nothing, its fraction of a cent stays as it was, and all of its debt is still owed.
- Each allowance or block gives just the units that fall in it, at their exact cost to within a cent.
- Paying more never buys less.
- The price of a number of units is the least payment that buys that many.
- Two purchases on the same day never buy fewer units than one for their total. If the tariff has no `if over`, they buy the same, and leave the same change and amounts owed.

Proved of one meter file's receipts for as long as it stays on one tariff, however the purchases fall (src/history.stet):
- A month with any purchase gets each free allowance exactly once. In the month of a switch, the units that came before it count against the allowance.
- A month never gets more units from a block than the block holds.
- A charge or an instalment never takes more in all than was due at the start, plus its amount for each day or month since.
- A debt's clause never takes more than the debt, and a share never more than its percentage of the money that reached it, plus the fraction of a cent that it started with.

Proved of a switch (src/switching_rules.stet, src/meter_rules.stet and src/history.stet):
- Accepted or refused, it changes no figure of an earlier purchase. A refusal changes nothing at all, and an accepted switch cancels just those for its day or later.
- Each charge and debt is carried over exactly once, with what was paid under it and its fraction of a cent. A debt changes only by what's added. The change and the month's count of units are kept.
- The days before the switch are charged on the old terms, and its own day on the new. That a dropped charge then stops growing is only tested.
- However often a meter switches, a month never gives more free units than the most generous tariff that it bought on.
- With the same tariff and no added debt, the next purchase is just what it would have been without the switch. That later ones are too is only tested.
- It's refused if it has a charge daily that was monthly on any earlier day of that calendar month, or the reverse. If an old meter has a daily and a monthly charge whose names read the same, choosing between them is only tested.
- It's refused if its day isn't after the opening and the latest purchase, if the unit differs, or if it drops a debt that isn't cleared. Refusing a reused name, and refusing nothing else, are only tested.

Proved of keeping a meter (src/meter.stet and src/meter_rules.stet):
- A meter opens with the tariff, date and debts that it was given. A debt that no clause recovers is refused.
- A meter refuses a purchase only if it's dated before the opening or the latest purchase, and then nothing changes. The command also refuses a date after today, which is only tested.
- A receipt that's printed again has the figures that it was sold with, whatever is bought later.
- What's saved for a meter is always accepted by the same release, and reads back as the same meter. Reading a file never drops or alters a purchase or a switch that's in it.
- No command removes a file. Only `buy` and `switch` replace one, and they succeed only if it was saved.

Proved of `why` (src/comparison_rules.stet):
- Its rows add up to the difference in units.
- Each row is just what one change gains or loses: the payment, the tariff, or the clause that it names. The Tariff row also takes the units of each allowance or block that was found missing from the other purchase's tariff. "Change and rounding" has only the old change and the carried fractions of a cent.
- If no switch came between the purchases, owing more under a clause is never shown as a gain, and a clause gets no blame if as much was owed under it, or as much of the month's count fell in it, both times.
- Its count of the units already issued under each name, as spelled, is just what that month's earlier receipts show.

Across a switch, `why` first restates the other purchase on the explained purchase's tariff. That step is only tested, and it decides what goes in the Tariff row and what the later rows compare with. Matching the names of allowances and blocks, and choosing between "already used" and the month's total, are only tested too, against the printed receipts of generated meters.

Checked at run time:
- Each time that a meter's file is read, its purchases are worked out again. It's refused unless their units match, and its terms, its switches and every figure of its receipts give the 32-bit checksum that was saved with them. That catches an edit, or a later release that calculates differently. It doesn't catch someone who recomputes the checksum, or who uses a copy of the file or puts an older one back. If a file has no checksum, because it was removed or the first release saved the file, only the units are checked, and it's refused if it has a switch.
- Overflow, which is also tested at the largest amounts.

Only tested:
- Reading amounts and a tariff's text, and printing receipts and `why`'s rows. Generated tariffs, switches and purchases are compared with a model that counts every day, cent and unit (src/model.tests). It has any meter unit, prices to six places, fractional percentages, `if over` and several allowances, but payments of only up to 4.00. Larger ones are checked on a flat tariff.
- Which names count as the same, across a switch or in one tariff.
- That the checksum covers each figure and switch, and that a file from an earlier release prints the receipts that it did then (src/golden).
- That a tariff without `if over` prints all that it did before there was one, with the exceptions in rule 12 of NOTES.md. It's proved only that each of its deductions takes and carries the same.
- The command line, today's date, rounding `price`'s kWh up to whole units, the rest of the printed text, and the corners that `curve` lists.
- That `switch` lists each switch that it cancels or leaves pending, with its debts.
- That `quote`, `price` and `curve` use the tariff of their own day.
- That `buy` and `switch` save the meter with their change, including commands at the same moment, a kill, a power loss and a failing disk.
