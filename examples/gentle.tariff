tariff "Home Gentle"
unit 0.1 kWh
debt "Arrears" 25% of each payment if over 40.00
charge "Service charge" 3.20 a day
free "Free basic electricity" 50 kWh a month
block "Block 1" 1.852 per kWh up to 200 kWh
block "Block 2" 2.641 per kWh
