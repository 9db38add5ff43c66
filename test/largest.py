#!/usr/bin/env python3
"""Runs two copies of the server on one database, with the largest catalog and the largest job.

The shopping list is checked with Python's own fractions, and a plain search for the lowest price."""
import csv, gzip, io, random, urllib.parse
from collections import defaultdict
from concurrent.futures import ThreadPoolExecutor
from fractions import Fraction
from service import FIRST, SECOND, UNITS, add_job, call, check_entry, import_catalog, read_json, two_servers

PRODUCTS, MATERIALS = 200_000, 1_000
rng = random.Random(1)


def product_row(number):
    material = number % MATERIALS
    unit = UNITS[material % 3]
    size = rng.randint(10, 2_000) if unit == "piece" else rng.randint(5_000, 65_000) / 10_000
    price = size * (0.05 if unit == "piece" else 12) * rng.uniform(1, 1.3)
    if rng.random() < 0.01:  # a pallet
        size, price = size * 50, price * 45
    name = f"{rng.getrandbits(64):x} ".ljust(115, "x")
    return f"P{number},{name},Material {material},{unit},{size:.4f},{price:.2f}"


def fetch_gzipped(url):
    status, content = call("GET", f"{url}/catalog", headers={"accept-encoding": "gzip"})
    assert status == 200, (status, content[:500])
    return content


def check_catalog():
    rows = [product_row(number) for number in range(PRODUCTS)]
    assert read_json(import_catalog(FIRST, rows))["products"] == PRODUCTS
    assert import_catalog(FIRST, rows + [product_row(PRODUCTS)])[0] == 413

    with ThreadPoolExecutor(8) as pool:
        copies = set(pool.map(fetch_gzipped, [FIRST, SECOND] * 8))
    assert len(copies) == 1
    plain = call("GET", f"{SECOND}/catalog")
    assert gzip.decompress(copies.pop()) == plain[1]
    products = read_json(plain)["products"]
    assert len(products) == PRODUCTS

    query = urllib.parse.urlencode({"filter": 'unit = "m" and price < 7', "sort": "-price"})
    found = read_json(call("GET", f"{SECOND}/products?{query}"))["items"]
    prices = [each["price"] for each in products if each["unit"] == "m" and each["price"] < 7]
    assert [each["price"] for each in found] == sorted(prices, reverse=True)[:100]
    return products


def lowest_price(offers, needed):
    """Finds the most that each sum of money can buy, a cent at a time, until that's enough."""
    packs = [(int(each["pack_size"] * 10_000), int(each["price"] * 100)) for each in offers]
    most, target = [0], int(needed * 10_000)
    while most[-1] < target:
        most.append(max([most[-1]] + [size + most[-price] for size, price in packs if price <= len(most)]))
    return Fraction(len(most) - 1, 100)


def check_job(products):
    takeoff = [
        {
            "material": f"Material {number}",
            "unit": UNITS[number % 3],
            "quantity": rng.randint(1, 5 * 10 ** rng.randint(4, 11)) / 10_000,
            "waste": f"{rng.randint(0, 20)}/{rng.randint(20, 100)}",
        }
        for number in range(MATERIALS)
    ]
    assert add_job(takeoff + [{**takeoff[0], "material": "One more"}])[0] == 400
    url = f"{SECOND}/jobs/{read_json(add_job(takeoff), 201)['id']}/shopping-list"
    plan = read_json(call("GET", url))
    offers = defaultdict(list)
    for product in products:
        offers[product["material"]].append(product)
    for line, entry in zip(takeoff, plan["materials"], strict=True):
        check_entry([line], entry, offers[line["material"]])

    # The plain search takes a step for each cent and product, so it gets a sample of the lines.
    for entry in rng.sample([each for each in plan["materials"] if 20 < each["cost"] < 600], 12):
        assert entry["cost"] == lowest_price(offers[entry["takeoff"]["material"]], entry["needed"])

    sheet = csv.DictReader(io.StringIO(call("GET", f"{url}.csv")[1].decode("utf-8-sig")))
    assert sum(Fraction(row["cost"]) for row in sheet) == plan["total"]
    assert plan["rooms"] == [{"room": None, "cost": plan["total"]}]


with two_servers():
    check_job(check_catalog())
