# A household tariff with a free allowance and rising prices.
tariff "Home Lifeline"
unit 0.1 kWh

# These come off a payment first, in this order.
debt   "Arrears"         25% of each payment
charge "Service charge"  3.20 a day
charge "Network charge"  45.00 a month

# The rest buys units. The count starts again each month.
free   "Free basic electricity"  50 kWh a month
block  "Block 1"  1.852 per kWh up to 200 kWh
block  "Block 2"  2.641 per kWh up to 600 kWh
block  "Block 3"  3.10 per kWh
