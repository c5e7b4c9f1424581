{
  "tariff": "# A household tariff with a free allowance and rising prices.\ntariff \"Home Lifeline\"\nunit 0.1 kWh\n\n# These come off a payment first, in this order.\ndebt   \"Arrears\"         25% of each payment\ncharge \"Service charge\"  3.20 a day\ncharge \"Network charge\"  45.00 a month\n\n# The rest buys units. The count starts again each month.\nfree   \"Free basic electricity\"  50 kWh a month\nblock  \"Block 1\"  1.852 per kWh up to 200 kWh\nblock  \"Block 2\"  2.641 per kWh up to 600 kWh\nblock  \"Block 3\"  3.10 per kWh\n",
  "opened": "2025-03-01",
  "debts_in_cents": {
    "Arrears": 50000
  },
  "purchases": [
    {
      "date": "2025-03-01",
      "cents": 30000,
      "units": "1454"
    },
    {
      "date": "2025-03-08",
      "cents": 30000,
      "units": "930"
    }
  ],
  "checksum": 3070289657
}
