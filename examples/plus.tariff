tariff "Home Plus"
unit 0.1 kWh
debt "Arrears" 20% of each payment
charge "Service charge" 3.50 a day
charge "Access charge" 50.00 a month
debt "Meter loan" 1.00 a day
free "Free basic electricity" 60 kWh a month
block "Block 1" 2.10 per kWh up to 150 kWh
block "Block 2" 2.95 per kWh
