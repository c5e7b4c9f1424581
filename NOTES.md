# Notes

There are no open questions about the spec.

## Rules that must always hold
1. My payment buys the most whole meter units that it can cover.
2. The parts of my receipt add up to the cent.
3. Paying more never buys me less.
4. A monthly allowance or charge applies once, however I split my purchases. If I switch tariff, a month never gives more free units than its most generous tariff allows.
5. The price that I'm told for some units is the least payment that buys them.
6. No clause takes more from me than I owe under it.
7. A purchase that I have a receipt for is never lost, and no figure on its receipt ever changes. A switch changes nothing on it at all.
8. A switch neither forgives anything that I owe nor charges it twice.
9. Switching to the same tariff, with no added debt, changes nothing that I pay or get.
10. No new switch makes one charge both daily and monthly within a calendar month.
11. If no more than its `if over` amount reaches a clause, it takes nothing, and I still owe all that I did under it.
12. What `why` says I'd already used of an allowance or block is what my receipts show.
13. My existing meter file still opens, with its tariffs and switches read as they always were, even if they'd be refused as new ones.

## Other rules that a user would notice

### Charges and purchases
- Charges run from the day that the meter is opened through the day of the purchase, both included, even in a month with no purchase. Months are calendar months.
- The first month isn't pro rata. It has the whole monthly charge and the whole allowance.
- A customer who owes charges still gets the free units, even for a payment of 0. Those that aren't collected in their month are lost.
- Money that's too little for one more unit is kept as change, with its fraction of a cent, and goes toward the units of the next purchase, even in a later month. No deduction is taken from it again.
- A debt's share is rounded down, and the fraction of a cent is carried to the next payment.
- The cost of units is never rounded. A receipt shows only whole cents, so a block's line can be less than a cent either side of its exact cost.
- A receipt leaves out the clauses that took no money and gave no units.
- A debt clause that `open` isn't given a debt for takes nothing.
- A purchase can't be dated before the meter's opening or its latest purchase, or after today. There's no other limit, so a backdated purchase collects a missed month's free units. A quote, a price or a curve can be for a later day.
- Each `buy` is a new payment, even if it repeats the last one. One that was entered by mistake can't be taken back.

### Writing a tariff
- Clauses need different names. Extra spaces, invisible characters and the way that an accent is typed don't make a name different, but capitals do. Names are matched between two tariffs in the same way.
- A block's price is above 0, and allowances and limits are whole numbers of meter units. The `unit` line comes before any of those kWh.
- A tariff's lines end with LF or CR LF. Any other line break is refused, even in a comment.
- Numbers are plain digits with an optional point. One with too many decimal places is refused, even if they're zeros, and is never rounded.

### Sparing small payments
- `if over` on a charge or an instalment is a mistake in the tariff.
- The money that reaches a clause is the payment, less what the clauses above took.
- Up to the `if over` amount, the clause's carried fraction of a cent stays as it was. Over it, the fraction moves on as for any share.
- The clause leaves the amount even if the charges below would take it all, and a share of 100% takes just what's over. What it didn't take is still owed, and isn't added to a later share.
- Whether its terms read "just the part over 40.00" goes by what it would have taken without its own `if over`, counting its carried fraction of a cent. A reprint of an older receipt has those words too.
- `curve` starts a piece where the amount is reached, in which further money goes to the debt alone, and another where the whole share is reached.

### Switching tariff
- Each day is charged at that day's tariff, and `buy`, `quote`, `price` and `curve` use the tariff of their own day. Monthly charges and instalments fall due on the 1st, so a switch in mid-month levies none, even under a new name.
- Charges and debts are matched by name. A debt keeps its carried fraction of a cent, and continues on its new terms, which may add, change or remove an `if over`.
- `--debt` takes the name just as the new tariff spells it, and adds to the debt from the switch's day.
- Missed instalments stay due if the debt is still paid by instalments. A share that becomes instalments starts with none missed.
- A dropped charge levies nothing more. What's unpaid is taken after the new tariff's charges and debts, in the order that it was taken before, and its terms read "from an earlier tariff". If a later tariff has the charge again, it's taken there.
- The month's count of units meets the new allowances and blocks where it stands.
- A cancelled switch's added debts are cancelled with it, and `history` lists only the switches that stand.
- A switch's output has each one that it cancels, and then each earlier one that's dated after the latest purchase, or the opening if there's none, even if its day is past. They come oldest first, and each is followed by its debts above 0, in its own tariff's order.

A switch is refused in these cases. Earlier pending switches count, and cancelled ones don't.
- `open` would refuse the tariff or a `--debt`.
- Its day isn't after both the opening and the latest purchase.
- The meter unit differs.
- It drops a debt that isn't cleared.
- It gives another kind of clause a name that the meter has had for a charge or a debt.
- It has a charge daily that's monthly on any earlier day of that calendar month, or the reverse, even if the charge was dropped in between or its amount is 0. The refusal names each such charge. So if an earlier release let a month have a charge both ways, a later switch that month with that charge is refused, even one that only adds a debt or cancels another.

### Explaining a purchase
- `why` changes one thing at a time: the payment, the tariff, each deduction, each allowance and block, and then the change. Where they interact, that order decides which one a unit is put down to. A row that comes to nothing is left out.
- What a different payment gains or loses stays in the Payment row, even if it's on the other side of an `if over` amount.
- Across a switch, the Tariff row is what the explained purchase's prices, limits, allowances, shares, `if over` amounts and order of clauses gain or lose, with the other's amounts owed, month's count and change.
- A charge or a debt that only one purchase had, or that changed between a share and instalments, counts wholly in the Tariff row. A purchase had it if its tariff did, or if something was still unpaid under it. So once a dropped charge is paid off, what it cost the other purchase counts there.
- If the other purchase's tariff has no allowance or block with a row's name, that row's units are added to the Tariff row. An allowance can match a block.
- Any other allowance's or block's row keeps its units, which come from laying each month's count over the explained purchase's tariff. It says what was "already used" only if both figures are what each month's earlier receipts show under that name. Otherwise it gives each month's total so far, even if the switch came before both purchases.

### Meter files
- `open` never replaces a file.
- Each file is a meter of its own, and gives the month's allowance. That goes for a copy, a backup that's put back and a hard link, but not a symbolic link.
- A file's checksum rules out editing it by hand, even to mend a name or a pending switch. A file with none gets one with its next purchase or switch, for the receipts as they then are.
- A release refuses a file that has something newer than itself: a checksum, a switch or a tariff with `if over`.
