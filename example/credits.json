[
  { "id": "goodwill", "balance": 40.00, "covers": "all_products" },
  { "id": "launch", "balance": 250.00, "covers": { "only": ["messages"] }, "expires": "2027-03-31" },
  { "id": "trial", "balance": 20.00, "covers": "all_products", "expires": "2026-12-31" }
]
