{
  "tariff": "tariff \"Home Gentle\"\nunit 0.1 kWh\ndebt \"Arrears\" 25% of each payment if over 40.00\ncharge \"Service charge\" 3.20 a day\nfree \"Free basic electricity\" 50 kWh a month\nblock \"Block 1\" 1.852 per kWh up to 200 kWh\nblock \"Block 2\" 2.641 per kWh\n",
  "opened": "2025-03-01",
  "debts_in_cents": {
    "Arrears": 50000
  },
  "purchases": [
    {
      "date": "2025-03-01",
      "cents": 4500,
      "units": "698"
    }
  ],
  "checksum": 466375202
}
