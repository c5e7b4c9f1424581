# Reviews

## 2027-01-08, at 3e0f671
One bug was found, in what `why` says. None was found in the money or units of a purchase, and no data was lost.

### Bug: across a switch, `why` reports the use of an allowance that the meter didn't have
```console
$ printf 'tariff "Flat"\nunit 1 kWh\nblock "Energy" 2.00 per kWh\n' > flat.tariff
$ printf 'tariff "Basic"\nunit 1 kWh\nfree "Free units" 50 kWh a month\nblock "Energy" 2.00 per kWh\n' > basic.tariff
$ tariff open m flat.tariff --on 2025-03-01
$ tariff buy m 200 --on 2025-03-01
$ tariff buy m 100 --on 2025-03-20
$ tariff switch m basic.tariff --on 2025-04-01
$ tariff buy m 100 --on 2025-04-01
$ tariff why m
Purchase 2 on 2025-03-20 got 50 kWh for 100.00.
Purchase 3 on 2025-04-01 got 100 kWh for 100.00, which is 50 kWh more.

+50 kWh  Free units  0 kWh was already used that month, against 50 kWh
```
**The right answer** is one row, `+50 kWh  Tariff  Basic from 2025-04-01, against Flat from 2025-03-01`. Only purchase 3 had the allowance, and NOTES.md says that a clause that only one purchase had counts wholly in the Tariff row. `why m 2 --against 3` does put the 50 kWh there.

**The program** prints no Tariff row, and tells the customer that they'd used 50 kWh of free units in March, when they had none.

The same rule in NOTES.md also says that the Tariff row uses the other purchase's count for the month, which gives the program's figures, and a test expects a like case. If the owner meant "clause" to leave out allowances and blocks here, the figures stand. The reason that's printed is untrue either way.

### For the owner to decide
Each of these was tried, and follows a rule or a gap that the project states.

1. **Across a switch, `why` can blame a block that neither purchase had used.** Take `free` 100 kWh, `block "Low" 1.00 per kWh up to 200 kWh` and a last block at 4.00. Pay 0 on 1 March and 200 on the 2nd. Cut the allowance to 50 kWh from 1 April, and pay 200 that day. `why` says `+37 kWh  Low  0 kWh was already used that month, against 50 kWh`, though all of Low was left both times. It has counted March's free units in April's blocks. Should the row say so?
2. **Just over an `if over` amount, a share is less than the ticket asks** (NOTES.md's open question). On examples/gentle.tariff, Arrears takes 5.00 of 45.00, where the ticket gives 11.25. The receipt reads `25% of each payment if over 40.00   5.00`, so a customer can't check it from the receipt. The share is held back even if no unit is at stake: with 60.80 of charges due, it takes 10.00 of 50.00.
3. **A cancelled switch's debt goes unmentioned.** Switch to examples/plus.tariff on 1 June with `--debt 'Meter loan=200'`, and again for that day with `--debt Arrears=100`. The loan is gone from the meter and its history, and the only sign is `Cancelled: Home Plus from 2025-06-01.`

The owner has already let these stand, and they still happen:
- Deleting a file's checksum, if it has no switch, lets its debt be lowered unnoticed. 495.00 owed became 15.00.
- Backdated purchases of 0 collect each missed month's free units, and a purchase dated before a switch gets the old price long afterward.
- A hard link to a meter's file gives the month's allowance a second time.

### What was tried
- **A separate model,** written for this review, on 1,500 random meters with 12,625 purchases of up to 90.00, with switches, added debts and several `if over` clauses. Units, deductions, what's still owed, receipts' totals, reprints, `price`, where each piece of `curve` sends the money, refusals for a dropped debt and the sum of `why`'s rows all agreed.
- **Text:** odd amounts and dates, 13 odd ways to write `if over`, time zones, and names with `#`, `=`, commas, emoji, Persian and Chinese.
- **Files:** a meter cut at every byte, with each digit changed, doubled, or with repeated or unknown keys. Also symbolic links, pipes, devices, a tariff in place of a meter and the reverse, and a full or closed output.
- **At once:** 80 purchases on one meter, half through a symbolic link, and 20 `open`s of one name.
- **Size:** 100,000 purchases with 360 switches, and a tariff with names and numbers of a megabyte. The timed commands took about 0.1 s.
- **What README.md calls proved.** In a scratch copy where a dropped charge went on levying 5.00 a month, all 149 claims were still proved, and a test caught it. No claim covers how `why` restates a purchase on another tariff, so "a clause that stood the same gets no blame" said too much (item 1).

## 2027-01-08, second review, at f93387a
No new bug was found. The code hasn't changed since the review above, and its bug in `why` is still there.

### For the owner to decide
Each of these was tried, and follows a rule or a gap that the project states.

1. **Putting a switch off adds its debt twice.** Open a meter on examples/lifeline.tariff on 2025-03-01. Switch to examples/plus.tariff for 15 April with `--debt 'Meter loan=200'`, and then give the same command for 15 May. Both switches stand, so the tariff still changes in April, and 400.00 is owed from May. The second prints `Added to Meter loan: 200.00`, and doesn't mention the first. Correcting the date to an earlier day does replace it. Should `switch` list the pending switches that it leaves?
2. **A charge that goes from monthly to daily in mid-month is paid both ways.** Open on 1 March with `charge "Service" 31 a month`, switch to `charge "Service" 1 a day` on the 2nd, and pay 100 on the 31st. Service takes 61.00 for March, though either tariff alone takes 31.00. Switching the other way, it takes 1.00. That follows the rule for each day's charges, but a customer could read rule 9 ("nor charges it twice") as ruling it out.
3. **`why` can blame a tariff that didn't change.** Take "Old", with `charge "Fee" 60 a month` and a block at 2.00, and "New", with the block alone. Open on Old on 1 March, switch to New on the 2nd, and pay 100 on the 3rd and on the 5th. `why` says `+30 kWh  Fee  0.00 was owed, against 60.00`. Add a switch from New to New on the 4th, which is how a debt would be added, and it says `+30 kWh  Tariff  New from 2025-03-04, against New from 2025-03-02`, with no word of the Fee. NOTES.md puts a dropped charge that's been paid off in the Tariff row. Should that hold if neither purchase's tariff had it?
4. **The gap of a deleted checksum reaches switches too.** A file with a switch and no checksum is refused, but one with both `switches` and `checksum` deleted is accepted. That took item 1's meter back to Home Lifeline, without its 400.00 loan. It had no purchase since the switches.

### What was tried
- **Large amounts, against a new model** that charges day by day: 2,000 random meters, 17,789 purchases of up to a billion and 5,021 switches, with units from 0.001 to 1,000 kWh, prices up to a million, and dates across 1900, 1970, 2000 and leap days. Receipts, reprints, `price`, refusals for a dropped debt and every row of `curve` agreed.
- **The reasons that `why` prints,** for 24,000 pairs of purchases in either order. The rows added up, and each amount owed was true and pointed the right way. The kWh "already used" were true unless a switch came between, as the review above found. With a small meter unit, the last row can read `+0.001 kWh  Change and rounding  0.00 was brought forward, against 0.00`, since the change is under a cent.
- **Four earlier releases,** built from 6f0b67c, f99a634, b054450 and 4520a9b. They started 1,358 of those meters, and this release carried them on. On their files, 26,112 runs of `quote`, `price`, `curve`, `history`, `receipt` and `why` printed just what the earlier release did (rule 12). Each release refused the files that are too new for it, and left them alone.
- **Kills in a race:** 900 purchases and switches on one meter, six at a time, from this release and the last, with 168 killed. Every printed receipt was kept, no purchase was doubled, and no stray file was left.
- **Files:** a save cut off by a size limit, a receipt appended to its own meter, a meter or the program's output on standard input, a UTF-16 tariff, and file names of 255 bytes or not in UTF-8. A meter keeps its owner and permissions.
- **The command line:** repeated, shortened and empty options, extra arguments, purchase numbers out of range, and debts named `#1`, `A\`, `a=b=` or `Paid`. If `--on` is given twice, the last one counts, with no warning.
