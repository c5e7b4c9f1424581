# Notes

## Open questions about the spec
The spec is a brief, so these were decided here. The owner may want them otherwise.

1. **Do free units count toward the blocks?** Yes. With 50 kWh free and a block "up to 300 kWh", the block sells 250 kWh.
2. **Does a customer who owes charges still get the free units?** Yes, even for a payment of 0.
3. **Do charges run in a month with no purchase?** Yes, and the next payments clear them. Free units that weren't collected in their month are lost, unless a purchase is dated back to it (question 8).
4. **Is the first month pro rata?** No. It has the whole monthly charge and the whole allowance.
5. **What happens to money that's too little for one more unit?** It's kept as change, and goes toward the units of the next purchase. No deduction is taken from it again.
6. **How does a customer move to a new tariff?** The spec doesn't say that tariffs change, so a meter keeps the tariff that it was opened with. Open a new meter file, with what's still owed as its debt, and do it on the first of a month. The new file knows nothing of the old one, so in mid-month the customer gets the allowance and the first blocks again, and pays the monthly charges again. Their change is left behind, and unpaid charges carry over only if the new tariff has a debt clause for them. The alternative is a command that changes a meter's tariff.
7. **Can a purchase that was entered by mistake be taken back?** No. It has a receipt, so it stands, and a file that it's been cut from is refused.
8. **How far back can a purchase be dated?** To the meter's opening or its latest purchase, with no warning. So whoever runs `buy` can collect each missed month's free units with a payment of 0. The alternative is a limit on `--on`.
9. **What if a meter has two files?** Each is a meter of its own, and gives the month's allowance. That happens with a copy, with a backup that's put back, and with a hard link, which parts from the file at the next purchase. A symbolic link is safe. Noticing it would take a record outside the file.
10. **Should a file with no checksum still be accepted?** It is, since the first release wrote none. So anyone who can edit a file can delete its checksum, and then make any change that leaves the units alone, such as lowering a debt. Refusing such files would stop that, but not someone who recomputes the checksum.

## Rules that must always hold
1. My payment buys the most whole meter units that it can cover.
2. The parts of my receipt add up to the cent.
3. Paying more never buys me less.
4. A monthly allowance or charge applies once, however I split my purchases.
5. The price that I'm told for some units is the least payment that buys them.
6. No clause takes more from me than I owe under it.
7. A purchase that I have a receipt for is never lost, and never changes.

## Other rules that a user would notice
- Charges run from the day that the meter is opened through the day of the purchase, both included. Months are calendar months.
- A purchase can't be dated before the meter's opening or its latest purchase, or after today. A quote, a price or a curve can be for a later day.
- A debt's share is rounded down, and the fraction of a cent is carried to the next payment.
- The cost of units is never rounded. Change keeps its fraction of a cent, and carries into later months. A receipt shows only whole cents, so a block's line can be less than a cent either side of its exact cost.
- A receipt leaves out the clauses that took no money and gave no units.
- A debt clause that `open` isn't given a debt for takes nothing.
- `price` rounds its kWh up to whole meter units.
- `why` changes one thing at a time: the payment, each deduction, each allowance and block, and then the change. Where they interact, that order decides which one a unit is put down to.
- Clauses need different names. Extra spaces, invisible characters and the way that an accent is typed don't make a name different, but capitals do.
- A block's price is above 0, and allowances and limits are whole numbers of meter units. The `unit` line comes before any of those kWh.
- A tariff's lines end with LF or CR LF. Any other line break is refused, even in a comment.
- Numbers are plain digits with an optional point. One with too many decimal places is refused, even if they're zeros, and is never rounded.
- `check` and `open` are stricter about a tariff's text than earlier releases were. A meter that's already open keeps its tariff, and reads it as it always did.
- Each `buy` is a new payment, even if it repeats the last one.
- `open` never replaces a file.
- A meter's file can't be edited by hand, even to mend a name. If its terms or purchases no longer give the receipts that were issued, every command refuses it.
- A file from the first release has no checksum, so only its units are checked. Its next purchase adds one, for the receipts as they then are. The first release can't read a file that has one.
