{
  "month": "2027-01",
  "products": [
    {
      "name": "messages",
      "meter": "sum",
      "used": 24500,
      "free": 1000,
      "billable": 23500,
      "tiers": [
        {
          "above": 0,
          "up_to": 10000,
          "units": 10000,
          "price": 0.0100000000,
          "amount": 100.00
        },
        {
          "above": 10000,
          "up_to": 100000,
          "units": 13500,
          "price": 0.0075000000,
          "amount": 101.25
        },
        {
          "above": 100000,
          "units": 0,
          "price": 0.0050000000,
          "amount": 0.00
        }
      ],
      "amount": 201.25
    },
    {
      "name": "seats",
      "meter": "distinct_users",
      "used": 3,
      "free": 0,
      "billable": 3,
      "tiers": [
        {
          "above": 0,
          "up_to": 2,
          "units": 0,
          "price": 30.0000000000,
          "amount": 0.00
        },
        {
          "above": 2,
          "units": 3,
          "price": 25.0000000000,
          "amount": 75.00
        }
      ],
      "amount": 75.00
    },
    {
      "name": "requests",
      "meter": "peak",
      "used": 3200,
      "free": 500,
      "billable": 2700,
      "tiers": [
        {
          "above": 0,
          "units": 2700,
          "blocks": {
            "count": 3,
            "size": 1000
          },
          "price": 12.5000000000,
          "amount": 37.50
        }
      ],
      "amount": 37.50
    }
  ],
  "subtotal": 313.75,
  "credits": [
    {
      "credit": {
        "id": "trial",
        "balance": 20.00,
        "covers": "all_products",
        "expires": "2026-12-31"
      },
      "paid": {},
      "spent": 0.00,
      "remaining": 20.00
    },
    {
      "credit": {
        "id": "launch",
        "balance": 250.00,
        "covers": {
          "only": [
            "messages"
          ]
        },
        "expires": "2027-03-31"
      },
      "paid": {
        "messages": 201.25
      },
      "spent": 201.25,
      "remaining": 48.75
    },
    {
      "credit": {
        "id": "goodwill",
        "balance": 40.00,
        "covers": "all_products"
      },
      "paid": {
        "seats": 40.00
      },
      "spent": 40.00,
      "remaining": 0.00
    }
  ],
  "credit_spent": 241.25,
  "commitment": 500.00,
  "shortfall": 186.25,
  "amount_due": 258.75
}
