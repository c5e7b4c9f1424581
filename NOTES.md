# Notes

## Open questions about the spec
The spec is a brief, so these were decided here. The owner may want them otherwise.

1. **Do free units count toward the blocks?** Yes. With 50 kWh free and a block "up to 300 kWh", the block sells 250 kWh.
2. **Does a customer who owes charges still get the free units?** Yes, even for a payment of 0.
3. **Do charges run in a month with no purchase?** Yes, and the next payments clear them. Free units that weren't collected in their month are lost.
4. **Is the first month pro rata?** No. It has the whole monthly charge and the whole allowance.
5. **What happens to money that's too little for one more unit?** It's kept as change, and goes toward the units of the next purchase. No deduction is taken from it again.
6. **How does a customer move to a new tariff?** The spec doesn't say that tariffs change, so a meter keeps the tariff that it was opened with. Open a new meter file, with what's still owed as its debt.

## Rules that must always hold
1. My payment buys the most whole meter units that it can cover.
2. The parts of my receipt add up to the cent.
3. Paying more never buys me less.
4. A monthly allowance or charge applies once, however I split my purchases.
5. The price that I'm told for some units is the least payment that buys them.
6. No clause takes more from me than I owe under it.
7. A purchase that I have a receipt for is never lost, and never changes.
