# Tariffs Run in Reverse

Customers with prepaid meters often ask why their money bought less electricity than it did last week. `tariff` is a command that sells them their units and answers that question.

A supplier writes a tariff as a short text file of prices, charges, free allowances and deductions for old debt. The command works out how many units each payment buys, and prints a receipt that shows which clause took each part of the money. It can also say what some units would cost.

## Selling electricity
Build the command, from the top of this project:
```sh
stet build -o tmp/tariff
export PATH="$PWD/tmp:$PATH"
```

Each meter is kept in a file of its own. Open one for Ann, who has an old debt of 500.00:
```console
$ tariff open ann.json examples/lifeline.tariff --on 2025-03-01 --debt Arrears=500
Opened on 2025-03-01, on the tariff Home Lifeline.
Still owed for Arrears: 500.00
Still owed for Service charge: 3.20
Still owed for Network charge: 45.00
```

She pays 300.00 that day, and the same a week later:
```console
$ tariff buy ann.json 300 --on 2025-03-01
Home Lifeline: purchase 1 on 2025-03-01

Paid                                         300.00

Arrears                 25% of each payment   75.00
Service charge          3.20 a day             3.20
Network charge          45.00 a month         45.00
Free basic electricity  50.0 kWh free          0.00
Block 1                 95.4 kWh at 1.852    176.69
Change for next time                           0.11

Units: 145.4 kWh
This month so far: 145.4 kWh
Still owed for Arrears: 425.00

$ tariff buy ann.json 300 --on 2025-03-08
Home Lifeline: purchase 2 on 2025-03-08

Paid                                        300.00
Change from last time                         0.11

Arrears                25% of each payment   75.00
Service charge         3.20 a day            22.40
Block 1                54.6 kWh at 1.852    101.11
Block 2                38.4 kWh at 2.641    101.42
Change for next time                          0.18

Units: 93.0 kWh
This month so far: 238.4 kWh
Still owed for Arrears: 350.00
```

Her second payment bought less, and `why` gives the reasons:
```console
$ tariff why ann.json
Purchase 1 on 2025-03-01 got 145.4 kWh for 300.00.
Purchase 2 on 2025-03-08 got 93.0 kWh for 300.00, which is 52.4 kWh less.

-10.4 kWh  Service charge          22.40 was owed, against 3.20
+24.3 kWh  Network charge          0.00 was owed, against 45.00
-50.0 kWh  Free basic electricity  50.0 kWh was already used that month, against 0.0 kWh
-16.3 kWh  Block 1                 95.4 kWh was already used that month, against 0.0 kWh
```

## Commands
| Command | What it does |
|-|-|
| `check TARIFF` | Looks for mistakes in a tariff, and shows what a new customer's payments would buy. |
| `open METER TARIFF` | Starts a meter's file. `--debt NAME=AMOUNT` gives the debt that a clause is to recover. |
| `switch METER TARIFF` | Moves the meter to another tariff. `--debt NAME=AMOUNT` adds to a clause's debt. |
| `buy METER AMOUNT` | Records a payment, and prints its receipt. |
| `quote METER AMOUNT` | Shows what a payment would buy. |
| `price METER KWH` | Shows the least payment that buys that much, rounded up to whole meter units. |
| `curve METER` | Shows what larger and larger payments would buy, and where the money would go. |
| `history METER` | Lists the purchases, and then the switches. |
| `receipt METER [PURCHASE]` | Prints a receipt again, by default the latest. |
| `why METER [PURCHASE]` | Compares a purchase with the one before, or with `--against PURCHASE`. |

`open`, `switch`, `buy`, `quote`, `price` and `curve` take `--on YYYY-MM-DD`, and otherwise use today's local date. The exit code is 1 for a refused request, 2 for a wrong command line or a file that can't be read or saved, and 3 if the output was lost.

## The tariff language
There's one statement on each line, and `#` starts a comment. [examples/lifeline.tariff](examples/lifeline.tariff) is a whole tariff.

| Statement | Meaning |
|-|-|
| `tariff "Home"` | The tariff's name. |
| `unit 0.1 kWh` | The smallest amount that the meter can be given. |
| `charge "Service" 3.20 a day` | A fixed charge, `a day` or `a month`. |
| `debt "Loan" 15.00 a month` | Instalments on a debt, `a day` or `a month`, until it's cleared. |
| `debt "Arrears" 25% of each payment` | A share for a debt, until it's cleared. Below another charge or debt, it's written `25% of the rest`. |
| `debt "Arrears" 25% of each payment if over 40.00` | A share that takes nothing unless more than that amount reaches it, not counting old change. It works on `of the rest` too. The amount is above 0. |
| `free "Basic" 50 kWh a month` | A free allowance, which comes before the blocks. |
| `block "Low" 1.852 per kWh up to 200 kWh` | The price until the month's units, free ones included, reach that limit. |
| `block "High" 3.10 per kWh` | The last block, which has no limit. |

A payment meets the charges and debts in the order that they're written, and what's left buys units. With 50 kWh free, a block "up to 200 kWh" sells 150 kWh.

Money has up to 2 decimal places, a price 6 and kWh 3. An amount of money or kWh can be up to a billion, a price up to a million, and a unit up to 1,000 kWh.

`if over` spares small payments. Once more than its amount reaches the clause, the share is of all that money, but it never leaves less than the amount, so that paying more never buys less. The clause in the table takes nothing of 40.00, 5.00 of 45.00, and a full quarter from 53.33 on. Several small payments may buy more than one for their total. [examples/gentle.tariff](examples/gentle.tariff) has such a clause.

When `if over` makes a clause take less, a receipt, a quote or a price gives its terms as "just the part over 40.00". If it takes its whole share or clears the debt, they're as the tariff has them.

## Switching tariff
A meter can move to another tariff from the start of any day, past or future, that's after its opening and its latest purchase. It keeps its history, its change, all that's owed and the month's count of units. [NOTES.md](NOTES.md) has the finer rules, and says when a switch is refused.
```console
$ tariff switch ann.json examples/plus.tariff --on 2025-04-15 --debt 'Meter loan=200'
From 2025-04-15, on the tariff Home Plus.
Added to Meter loan: 200.00
```

A switch cancels any other for the same day or later. To put one off, first cancel it by switching to the old tariff for its day, and then give it again for the later day. If you only repeat it, both stand and both add their debts, as the output says:
```console
$ tariff switch ann.json examples/plus.tariff --on 2025-05-15 --debt 'Meter loan=200'
From 2025-05-15, on the tariff Home Plus.
Added to Meter loan: 200.00
Still pending: Home Plus from 2025-04-15.
Also added to Meter loan: 200.00
```

A charge can change between `a day` and `a month` only on a 1st, so that no month pays it both ways. A debt's instalments can change on any day. A charge under a new name is another charge, though, so if a switch in mid-month renames a monthly charge and makes it daily, that month pays both.

## What's proved, and what's tested
The proofs cover every tariff, date and payment. They start once a tariff and the amounts have been read, and end at the figures that are to be printed. They don't rule out a crash, as when a number grows too large. The program checks for that as it runs, and is tested at the largest amounts.

### Proved
**A purchase is right to the cent.** It buys the most whole meter units that the money covers after the deductions, and the parts of its receipt add up. Each charge and debt takes what its terms say, including any `if over`, as far as the money goes, and each block's line is within a cent of its exact cost. Paying more never buys less, and a price is the least payment that buys its units. Two payments on one day never buy less than one for their total, and without `if over` they buy the same.

**Nothing is given or taken twice.** For as long as one meter file stays on one tariff, a month with any purchase gets each free allowance exactly once, less any of it that the month's units had used up before a switch. No block sells more in a month than it holds, and no charge or debt takes more than has fallen due.

**A switch keeps what came before it.** It changes no figure of an earlier purchase, and a refused one changes nothing at all. What's owed is carried over exactly once, and the change and the month's count of units are kept. The days before the switch are charged on the old terms, and its own day on the new. A month never gives more free units than the most generous tariff that it bought on. With the same tariff and no added debt, the next purchase is just what it would have been. A switch is refused if it's too early, changes the meter unit, drops a debt that isn't cleared, or makes a charge both daily and monthly in one month.

**A meter keeps its records.** A saved meter reads back the same in the same release, and a reprinted receipt has the figures that it was sold with. No command removes a file. Only `buy` and `switch` replace one, and they succeed only if it was saved.

**The rows of `why` add up** to the difference in units, and each is what one change gains or loses. The Tariff row also takes the units of any allowance or block that was found missing from the other tariff. If no switch came between the purchases, owing more is never shown as a gain, and a clause gets no blame if as much was owed under it, or as many of the month's units fell in it, both times. The units that it totals under each name, as spelled, are those on that month's earlier receipts.

### Checked each time that a file is read
A meter's purchases are worked out again, and the file is refused unless their units match, and its terms, switches and receipts give the 32-bit checksum that was saved with them. That catches an edit, or a later release that calculates differently. It doesn't catch someone who recomputes the checksum, uses a copy of the file or puts an older one back. If a file has no checksum, because it was removed or the first release saved the file, only its units are checked, and it's refused if it has a switch.

### Only tested
Generated tariffs, switches and purchases are compared with a slow model that counts every day, cent and unit. Its payments go only up to 4.00, and larger ones are checked on a flat tariff. What follows has tests, but no proof.
- Reading tariffs, amounts and the command line is only tested. That includes rounding `price`'s kWh up, finding today's date, refusing a purchase after today, and deciding which names count as the same.
- So is all the printed text, such as when a receipt says "just the part over", which pieces `curve` shows, and which other switches `switch` lists.
- After a switch, tests check that a dropped charge stops growing, that `quote`, `price` and `curve` use their own day's tariff, and that switching to the same tariff leaves the later purchases alone too.
- Tests check that a switch is refused for reusing a name, and for nothing but the reasons in NOTES.md. They also cover which charge it goes by if an old meter has a daily and a monthly one whose names read the same.
- Across a switch, `why` first works out what the other purchase would have met on this one's tariff, which decides the Tariff row and what the later rows compare with. That step is only tested, and so is the choice between "already used" and the month's total.
- Tests check that the checksum covers each figure and switch, and that sample files from earlier releases still open and give their receipts.
- Tests check that `buy` and `switch` really save their change, even with other commands at the same moment, a kill, a power loss or a failing disk.
