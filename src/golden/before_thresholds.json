{
  "tariff": "# A household tariff with a free allowance and rising prices.\ntariff \"Home Lifeline\"\nunit 0.1 kWh\n\n# These come off a payment first, in this order.\ndebt   \"Arrears\"         25% of each payment\ncharge \"Service charge\"  3.20 a day\ncharge \"Network charge\"  45.00 a month\n\n# The rest buys units. The count starts again each month.\nfree   \"Free basic electricity\"  50 kWh a month\nblock  \"Block 1\"  1.852 per kWh up to 200 kWh\nblock  \"Block 2\"  2.641 per kWh up to 600 kWh\nblock  \"Block 3\"  3.10 per kWh\n",
  "opened": "2025-03-01",
  "debts_in_cents": {
    "Arrears": 50000
  },
  "purchases": [
    {
      "date": "2025-03-01",
      "cents": 3999,
      "units": "500"
    },
    {
      "date": "2025-03-10",
      "cents": 3,
      "units": "100"
    },
    {
      "date": "2025-03-12",
      "cents": 20002,
      "units": "489"
    }
  ],
  "switches": [
    {
      "date": "2025-03-10",
      "tariff": "tariff \"Home Plus\"\nunit 0.1 kWh\ndebt \"Arrears\" 20% of each payment\ncharge \"Service charge\" 3.50 a day\ncharge \"Access charge\" 50.00 a month\ndebt \"Meter loan\" 1.00 a day\nfree \"Free basic electricity\" 60 kWh a month\nblock \"Block 1\" 2.10 per kWh up to 150 kWh\nblock \"Block 2\" 2.95 per kWh\n",
      "debts_in_cents": {
        "Meter loan": 20000
      }
    }
  ],
  "checksum": 430597734
}
