{
  "tariff": "tariff \"Every Clause\"\nunit 0.25 kWh\ndebt \"Arrears\" 12.34% of each payment\ncharge \"Service\" 0.37 a day\ndebt \"Loan\" 15.00 a month\ncharge \"Network\" 9.99 a month\ndebt \"Fine\" 0.50 a day\ndebt \"Tamper\" 33.33% of the rest\nfree \"Basic\" 10 kWh a month\nfree \"Medical\" 2.5 kWh a month\nblock \"Low\" 1.234567 per kWh up to 50 kWh\nblock \"High\" 2.718281 per kWh up to 100 kWh\nblock \"Bulk\" 0.999999 per kWh\n",
  "opened": "2023-12-30",
  "debts_in_cents": {
    "Arrears": 10000,
    "Loan": 4000,
    "Fine": 2000,
    "Tamper": 15000
  },
  "purchases": [
    {
      "date": "2023-12-30",
      "cents": 1000,
      "units": "50"
    },
    {
      "date": "2023-12-31",
      "cents": 12345,
      "units": "170"
    },
    {
      "date": "2024-01-01",
      "cents": 40000,
      "units": "538"
    },
    {
      "date": "2024-02-29",
      "cents": 0,
      "units": "50"
    },
    {
      "date": "2024-03-01",
      "cents": 33333,
      "units": "538"
    },
    {
      "date": "2024-03-02",
      "cents": 5000,
      "units": "199"
    }
  ],
  "checksum": 2122712001
}
