{
  "tariff": "tariff \"Loose\"\nunit 0.1000 kWh\ndebt \"Arrears\" 25.000% of each payment\ndebt \"Loan\" 1.500 a month\ncharge \"Waived\" .000 a day\n# Not a clause:\rcharge \"Hidden\" 9 a day\ncharge \"Service\" 3.200 a day\ncharge \"Service \" 1 a month\ncharge \" \" 2 a month\nfree \"Basic\" 10.0000 kWh a month\nblock \"Low\" 1.8520000 per kWh up to 20.0000 kWh\nblock \"High\" 3 per kWh\n",
  "opened": "2025-03-01",
  "debts_in_cents": {
    "Arrears": 50000,
    "Loan": 2000
  },
  "purchases": [
    {
      "date": "2025-03-02",
      "cents": 10000,
      "units": "351"
    }
  ],
  "checksum": 707474111
}
