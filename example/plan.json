{
  "commitment": 500.00,
  "products": [
    {
      "name": "messages",
      "meter": "sum",
      "free_units": 1000,
      "pricing": {
        "graduated": [
          { "up_to": 10000, "unit_price": 0.01 },
          { "up_to": 100000, "unit_price": 0.0075 },
          { "unit_price": 0.005 }
        ]
      }
    },
    {
      "name": "seats",
      "meter": "distinct_users",
      "pricing": { "volume": [{ "up_to": 2, "unit_price": 30 }, { "unit_price": 25 }] }
    },
    {
      "name": "requests",
      "meter": "peak",
      "free_units": 500,
      "pricing": { "block": { "size": 1000, "price": 12.50 } }
    }
  ]
}
