{
  "tariff": "tariff \"Monthly\"\nunit 1 kWh\ncharge \"Service\" 31.00 a month\nblock \"Energy\" 2.00 per kWh\n",
  "opened": "2025-03-01",
  "debts_in_cents": {},
  "purchases": [],
  "switches": [
    {
      "date": "2025-03-02",
      "tariff": "tariff \"Daily\"\nunit 1 kWh\ncharge \"Service\" 1.00 a day\nblock \"Energy\" 2.00 per kWh\n",
      "debts_in_cents": {}
    }
  ],
  "checksum": 2266731425
}
