# Notes

## Open questions about the spec
This came up with the rule on daily and monthly charges, and was decided here. The owner may want it otherwise.

1. **Can a meter switch again in a month that an earlier release let have a charge both ways?** Say that Service went from monthly to daily on 2 March. A switch for 10 March that keeps it daily does no new harm, but the charge was "monthly on an earlier day of that calendar month". It's refused, as the ticket's words say, so a tariff with that charge has to wait for 1 April. That goes for a switch that only adds a debt, or cancels another, too.

## Rules that must always hold
1. My payment buys the most whole meter units that it can cover.
2. The parts of my receipt add up to the cent.
3. Paying more never buys me less.
4. A monthly allowance or charge applies once, however I split my purchases.
5. The price that I'm told for some units is the least payment that buys them.
6. No clause takes more from me than I owe under it.
7. A purchase that I have a receipt for is never lost, and no figure on its receipt ever changes.
8. A switch never changes a receipt that I already have.
9. A switch neither forgives anything that I owe nor charges it twice, and a month never gives more free units than its most generous tariff allows.
10. Switching to the same tariff, with no added debt, changes nothing that I pay or get.
11. If no more than its `if over` amount reaches a clause, it takes nothing, and I still owe all that I did under it.
12. A tariff without `if over` gives every answer that it did before there was one, apart from what `switch` refuses and prints, and `why`'s rows for allowances and blocks after a switch. Existing meter files open as before.
13. No new switch makes one charge both daily and monthly within a calendar month.
14. What `why` says I'd already used of an allowance or block is what my receipts show.

## Other rules that a user would notice
- Charges run from the day that the meter is opened through the day of the purchase, both included, even in a month with no purchase. Months are calendar months.
- The first month isn't pro rata. It has the whole monthly charge and the whole allowance.
- Free units count toward the blocks. With 50 kWh free and a block "up to 300 kWh", the block sells 250 kWh.
- A customer who owes charges still gets the free units, even for a payment of 0. Those that aren't collected in their month are lost.
- Money that's too little for one more unit is kept as change, and goes toward the units of the next purchase. No deduction is taken from it again.
- A purchase can't be dated before the meter's opening or its latest purchase, or after today. There's no other limit, so a backdated purchase collects a missed month's free units. A quote, a price or a curve can be for a later day.
- A debt's share is rounded down, and the fraction of a cent is carried to the next payment.
- The cost of units is never rounded. Change keeps its fraction of a cent, and carries into later months. A receipt shows only whole cents, so a block's line can be less than a cent either side of its exact cost.
- A receipt leaves out the clauses that took no money and gave no units.
- A debt clause that `open` isn't given a debt for takes nothing.
- `price` rounds its kWh up to whole meter units.
- `why` changes one thing at a time: the payment, each deduction, each allowance and block, and then the change. Where they interact, that order decides which one a unit is put down to.
- Clauses need different names. Extra spaces, invisible characters and the way that an accent is typed don't make a name different, but capitals do.
- A block's price is above 0, and allowances and limits are whole numbers of meter units. The `unit` line comes before any of those kWh.
- A tariff's lines end with LF or CR LF. Any other line break is refused, even in a comment.
- Numbers are plain digits with an optional point. One with too many decimal places is refused, even if they're zeros, and is never rounded.
- `check`, `open` and `switch` are stricter about a tariff's text than earlier releases were. A meter that's already open keeps its tariff, and reads it as it always did.
- Each `buy` is a new payment, even if it repeats the last one. One that was entered by mistake can't be taken back.
- `open` never replaces a file.
- Each file is a meter of its own, and gives the month's allowance. That goes for a copy, a backup that's put back and a hard link, but not a symbolic link.
- A meter's file can't be edited by hand, even to mend a name. If a switch is edited, or its terms or purchases no longer give the receipts that were issued, every command refuses it.
- A file from the first release has no checksum, so only its units are checked, and the same goes for one whose checksum was deleted. Its next purchase or switch adds one, for the receipts as they then are. The first release can't read a file that has one.

### Sparing small payments
- `if over` goes by the money that reaches the clause: the payment, less what the clauses above took. Old change isn't counted.
- Up to the amount, the clause's carried fraction of a cent stays as it was. Over it, the fraction moves on as for any share.
- Over the amount, the clause takes its share of all the money, but never leaves less than the amount, for the sake of rule 3, even if the charges below would take it all. So a share of 100% takes just what's over. What it didn't take is still owed, and isn't added to a later share.
- Several small payments may buy more than one for their total.
- The amount is above 0. `if over` on a charge or an instalment is a mistake in the tariff.
- A clause's terms read "just the part over 40.00" if, without its own `if over`, it would have taken more of the money that reached it, counting its carried fraction of a cent. A reprint of an older receipt has those words too.
- `curve` starts a piece where the amount is reached, in which further money goes to the debt alone, and another where the whole share is reached.
- In `why`, what a different payment gains or loses stays in the Payment row, even if it's on the other side of the amount.
- An earlier release refuses a file that has a tariff with `if over`.

### Switching tariff
- A switch applies from the start of its day, which may be past or future. `buy`, `quote`, `price` and `curve` use the tariff of their own day.
- Charges and debts are matched by name, as names are told apart above. `--debt` takes the name just as the new tariff spells it.
- Each day is charged at that day's tariff. Monthly charges and instalments fall due on the 1st, so a switch in mid-month levies none, even under a new name.
- Unpaid charges, debts, change and carried fractions of a cent are kept. A debt continues on its new terms, which may add, change or remove an `if over`, and `--debt` adds to it from the switch's day.
- Missed instalments stay due if the debt is still paid by instalments. A share that becomes instalments starts with none missed.
- A dropped charge levies nothing more. What's unpaid is taken after the new tariff's charges and debts, in the order that it was taken before, and its terms read "from an earlier tariff". If a later tariff has the charge again, it's taken there.
- The month's count of units carries on, and meets the new allowances and blocks where it stands.
- A switch is refused if its day isn't after both the opening and the latest purchase, if the meter unit differs, or if `open` would refuse the tariff or a `--debt`.
- It's refused if it drops a debt that isn't cleared, counting what earlier pending switches add.
- It's refused if it gives another kind of clause a name that the meter has had for a charge or a debt. Earlier pending switches count, and cancelled ones don't.
- It's refused if it has a charge daily that's monthly on any earlier day of that calendar month, or the reverse, even if the charge was dropped in between or its amount is 0. Earlier pending switches count, and cancelled ones don't. The refusal names each such charge. Switches that are already recorded stand.
- A switch cancels any that's recorded for the same day or later, with its added debts. Each "Cancelled" line is followed by those above 0, in its own tariff's order. `history` lists only the switches that stand.
- A switch's output ends with each earlier switch that stands and is dated after the latest purchase, or the opening if there's none, oldest first, even if its day is past. Each is followed by its debts above 0, in its own tariff's order.
- Across a switch, `why` has a Tariff row after Payment. It's what the explained purchase's prices, limits, allowances, shares, `if over` amounts and order of clauses gain or lose, with the other's amounts owed, month's count and change. A clause that only one purchase had, or that changed between a share and instalments, counts wholly there. Like any row, it's left out if it comes to nothing.
- If the other purchase's tariff has no allowance or block with a row's name, that row's units are added to the Tariff row. Names match as they do for charges, and an allowance can match a block.
- Any other allowance's or block's row keeps its units, which come from laying each month's count over the explained purchase's tariff. It says what was "already used" only if both figures are what each month's earlier receipts show under that name. Otherwise it gives each month's total so far, even if the switch came before both purchases.
- For `why`, a purchase had a clause if its tariff did, or if something was still unpaid under it. So once a dropped charge is paid off, what it cost the other purchase counts in the Tariff row.
- A file with a switch and no checksum is refused, since no release writes one.
- An earlier release refuses a file that has a switch.
