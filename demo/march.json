{
  "factory": {
    "production": 10,
    "limits": { "hybrid": 4, "red": 2, "sunroof": 1 },
    "versions": {
      "Base": [],
      "Eco": ["hybrid"],
      "Sport": ["red"],
      "Top": ["hybrid", "red", "sunroof"]
    }
  },
  "period_days": 30,
  "dealers": [
    {
      "name": "Ashby", "sold": 8, "days_out_of_stock": 20, "in_stock": 0, "in_transit": 1,
      "choices": [{ "version": "Sport", "quantity": 2 }, { "version": "Eco", "quantity": 4 }]
    },
    {
      "name": "Brook", "sold": 15, "days_out_of_stock": 0, "in_stock": 1, "in_transit": 1,
      "orders": [{ "id": "B-17", "version": "Top", "verified": true }],
      "choices": [{ "version": "Sport", "quantity": 1 }, { "version": "Base", "quantity": 4 }]
    },
    {
      "name": "Cole", "sold": 4, "days_out_of_stock": 0, "in_stock": 6, "in_transit": 0,
      "orders": [
        { "id": "C-3", "version": "Top", "verified": true },
        { "id": "C-4", "version": "Eco", "verified": true },
        { "id": "C-5", "version": "Eco", "verified": false }
      ],
      "choices": [{ "version": "Base", "quantity": 5 }]
    },
    {
      "name": "Dale", "sold": 0, "days_out_of_stock": 30, "in_stock": 0, "in_transit": 0,
      "choices": [{ "version": "Base", "quantity": 3 }]
    }
  ]
}
