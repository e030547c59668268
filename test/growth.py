#!/usr/bin/env python3
"""Checks that the built program's time grows in step with the lists that it's given."""
import json
import os
import subprocess

# A library's scripts start in the project's folder, so write the files elsewhere.
os.makedirs(os.environ["DATA"], exist_ok=True)
os.chdir(os.environ["DATA"])

# At this size, one pass takes about a second, and a pass for each item takes minutes.
MANY, SECONDS_ALLOWED = 300_000, 30
NAMES = [f"name{n:06}" for n in range(MANY)]


def product(name):
    return {"name": name, "meter": "sum", "pricing": {"block": {"size": 1, "price": 1}}}


def credit(name, balance=1, covers="all_products"):
    return {"id": name, "balance": balance, "covers": covers}


def amount_due(products, credits=(), quantity=1):
    """Rates a month in which each product has one reading."""
    with open("plan.json", "w") as file:
        file.write(json.dumps({"products": products}))
    with open("credits.json", "w") as file:
        file.write(json.dumps(credits))

    rows = "".join(f"2027-01-15,{each['name']},{quantity}\n" for each in products)
    output = subprocess.run(
        [os.environ["PROGRAM"], *"plan.json - --month 2027-01 --credits credits.json".split()],
        input="date,product,quantity\n" + rows,
        stdout=subprocess.PIPE,
        text=True,
        check=True,
        timeout=SECONDS_ALLOWED,
    )
    return output.stdout.split("Amount due")[1].split()[0]


# Many credits.
assert amount_due([product("a")], [credit(name) for name in NAMES], MANY + 5) == "5.00"

# Many products.
products = [product(name) for name in NAMES]
assert amount_due(products) == "300,000.00"

# A credit that names all of those products but one.
assert amount_due(products, [credit("a", MANY, {"only": NAMES[1:]})]) == "1.00"

# Many tiers.
tiers = [{"up_to": n, "unit_price": 1} for n in range(1, MANY)] + [{"unit_price": 2}]
assert amount_due([{**product("a"), "pricing": {"graduated": tiers}}], [], MANY) == "300,001.00"
assert amount_due([{**product("a"), "pricing": {"volume": tiers}}], [], MANY) == "600,000.00"
