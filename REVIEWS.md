# Reviews

## 2027-01-08, at 3e0f671
One bug was found, in what `why` says. None was found in the money or units of a purchase, and no data was lost.

### Bug: across a switch, `why` reports the use of an allowance that the meter didn't have
```console
$ printf 'tariff "Flat"\nunit 1 kWh\nblock "Energy" 2.00 per kWh\n' > flat.tariff
$ printf 'tariff "Basic"\nunit 1 kWh\nfree "Free units" 50 kWh a month\nblock "Energy" 2.00 per kWh\n' > basic.tariff
$ tariff open m flat.tariff --on 2025-03-01
$ tariff buy m 200 --on 2025-03-01
$ tariff buy m 100 --on 2025-03-20
$ tariff switch m basic.tariff --on 2025-04-01
$ tariff buy m 100 --on 2025-04-01
$ tariff why m
Purchase 2 on 2025-03-20 got 50 kWh for 100.00.
Purchase 3 on 2025-04-01 got 100 kWh for 100.00, which is 50 kWh more.

+50 kWh  Free units  0 kWh was already used that month, against 50 kWh
```
**The right answer** is one row, `+50 kWh  Tariff  Basic from 2025-04-01, against Flat from 2025-03-01`. Only purchase 3 had the allowance, and NOTES.md says that a clause that only one purchase had counts wholly in the Tariff row. `why m 2 --against 3` does put the 50 kWh there.

**The program** prints no Tariff row, and tells the customer that they'd used 50 kWh of free units in March, when they had none.

The same rule in NOTES.md also says that the Tariff row uses the other purchase's count for the month, which gives the program's figures, and a test expects a like case. If the owner meant "clause" to leave out allowances and blocks here, the figures stand. The reason that's printed is untrue either way.

### For the owner to decide
Each of these was tried, and follows a rule or a gap that the project states.

1. **Across a switch, `why` can blame a block that neither purchase had used.** Take `free` 100 kWh, `block "Low" 1.00 per kWh up to 200 kWh` and a last block at 4.00. Pay 0 on 1 March and 200 on the 2nd. Cut the allowance to 50 kWh from 1 April, and pay 200 that day. `why` says `+37 kWh  Low  0 kWh was already used that month, against 50 kWh`, though all of Low was left both times. It has counted March's free units in April's blocks. Should the row say so?
2. **Just over an `if over` amount, a share is less than the ticket asks** (NOTES.md's open question). On examples/gentle.tariff, Arrears takes 5.00 of 45.00, where the ticket gives 11.25. The receipt reads `25% of each payment if over 40.00   5.00`, so a customer can't check it from the receipt. The share is held back even if no unit is at stake: with 60.80 of charges due, it takes 10.00 of 50.00.
3. **A cancelled switch's debt goes unmentioned.** Switch to examples/plus.tariff on 1 June with `--debt 'Meter loan=200'`, and again for that day with `--debt Arrears=100`. The loan is gone from the meter and its history, and the only sign is `Cancelled: Home Plus from 2025-06-01.`

The owner has already let these stand, and they still happen:
- Deleting a file's checksum, if it has no switch, lets its debt be lowered unnoticed. 495.00 owed became 15.00.
- Backdated purchases of 0 collect each missed month's free units, and a purchase dated before a switch gets the old price long afterward.
- A hard link to a meter's file gives the month's allowance a second time.

### What was tried
- **A separate model,** written for this review, on 1,500 random meters with 12,625 purchases of up to 90.00, with switches, added debts and several `if over` clauses. Units, deductions, what's still owed, receipts' totals, reprints, `price`, where each piece of `curve` sends the money, refusals for a dropped debt and the sum of `why`'s rows all agreed.
- **Text:** odd amounts and dates, 13 odd ways to write `if over`, time zones, and names with `#`, `=`, commas, emoji, Persian and Chinese.
- **Files:** a meter cut at every byte, with each digit changed, doubled, or with repeated or unknown keys. Also symbolic links, pipes, devices, a tariff in place of a meter and the reverse, and a full or closed output.
- **At once:** 80 purchases on one meter, half through a symbolic link, and 20 `open`s of one name.
- **Size:** 100,000 purchases with 360 switches, and a tariff with names and numbers of a megabyte. The timed commands took about 0.1 s.
- **What README.md calls proved.** In a scratch copy where a dropped charge went on levying 5.00 a month, all 149 claims were still proved, and a test caught it. No claim covers how `why` restates a purchase on another tariff, so "a clause that stood the same gets no blame" said too much (item 1).
