#!/usr/bin/env python3
"""Rates a large month with the built program, and checks the totals against their closed forms."""
import json
import os
import subprocess
from decimal import Decimal

# A library's scripts start in the project's folder, so write the files elsewhere.
os.makedirs(os.environ["DATA"], exist_ok=True)
os.chdir(os.environ["DATA"])

PRODUCTS, TIERS, CREDITS, READINGS_EACH, USERS = 1000, 100, 2000, 1000, 1_000_000

# Tier n of each product is 10 units wide, and costs n cents a unit. The readings fill them all.
tiers = [{"up_to": 10 * n, "unit_price": n / 100} for n in range(1, TIERS + 1)]
del tiers[-1]["up_to"]
products = [
    {"name": f"p{n}", "meter": "sum", "pricing": {"graduated": tiers}} for n in range(PRODUCTS)
]
products.append(
    {"name": "seats", "meter": "distinct_users", "pricing": {"block": {"size": 7, "price": 1}}}
)
product_charge = Decimal(10 * TIERS * (TIERS + 1) // 2) / 100
seats_charge = -(-USERS // 7)

# Between them, the credits for each product are worth more than its charge. None covers seats.
credits = [
    {"id": f"c{n}", "balance": 300, "covers": {"only": [f"p{n % PRODUCTS}"]}} for n in range(CREDITS)
]

with open("plan.json", "w") as file:
    json.dump({"products": products}, file)
with open("credits.json", "w") as file:
    json.dump(credits, file)
with open("readings.csv", "w") as file:
    file.write("date,product,quantity,user\n")
    file.writelines(f"2027-01-15,p{n % PRODUCTS},1,\n" for n in range(PRODUCTS * READINGS_EACH))
    file.writelines(f"2027-01-15,seats,1,user{n % USERS}\n" for n in range(2 * USERS))

arguments = "plan.json readings.csv --month 2027-01 --credits credits.json --json".split()
output = subprocess.run([os.environ["PROGRAM"], *arguments], check=True, stdout=subprocess.PIPE)
invoice = json.loads(output.stdout, parse_float=Decimal)

assert invoice["products"][-1]["used"] == USERS
assert invoice["subtotal"] == PRODUCTS * product_charge + seats_charge
assert invoice["amount_due"] == seats_charge
remaining = sum(line["remaining"] for line in invoice["credits"])
assert remaining == 300 * CREDITS - PRODUCTS * product_charge
