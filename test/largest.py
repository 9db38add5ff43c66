#!/usr/bin/env python3
"""Runs two copies of the server on one database, with the largest catalog and the largest job.

The shopping list is checked with Python's own fractions, and a plain search for the lowest price."""
import csv, gzip, io, random, urllib.parse
from collections import defaultdict
from concurrent.futures import ThreadPoolExecutor
from fractions import Fraction
from service import FIRST, SECOND, UNITS, add_job, call, check_material, import_catalog, read_json, two_servers

PRODUCTS, MATERIALS = 200_000, 1_000
rng = random.Random(1)


def product_row(number):
    material = number % MATERIALS
    unit = UNITS[material % 3]
    size = rng.randint(10, 2_000) if unit == "piece" else rng.randint(5_000, 65_000) / 10_000
    price = size * (0.05 if unit == "piece" else 12) * rng.uniform(1, 1.3)
    if rng.random() < 0.01:  # a pallet
        size, price = size * 50, price * 45
    name = f"{rng.getrandbits(64):x} ".ljust(115, "x")
    return f"P{number},{name},Material {material},{unit},{size:.4f},{price:.2f}"


def fetch_gzipped(url):
    status, content = call("GET", f"{url}/catalog", headers={"accept-encoding": "gzip"})
    assert status == 200, (status, content[:500])
    return content


def check_catalog():
    rows = [product_row(number) for number in range(PRODUCTS)]
    assert read_json(import_catalog(FIRST, rows))["products"] == PRODUCTS
    assert import_catalog(FIRST, rows + [product_row(PRODUCTS)])[0] == 413

    with ThreadPoolExecutor(8) as pool:
        copies = set(pool.map(fetch_gzipped, [FIRST, SECOND] * 8))
    assert len(copies) == 1
    plain = call("GET", f"{SECOND}/catalog")
    assert gzip.decompress(copies.pop()) == plain[1]
    products = read_json(plain)["products"]
    assert len(products) == PRODUCTS

    query = urllib.parse.urlencode({"filter": 'unit = "m" and price < 7', "sort": "-price"})
    found = read_json(call("GET", f"{SECOND}/products?{query}"))["items"]
    prices = [each["price"] for each in products if each["unit"] == "m" and each["price"] < 7]
    assert [each["price"] for each in found] == sorted(prices, reverse=True)[:100]
    return products


def lowest_price(offers, needed):
    """Finds the most that each sum of money can buy, a cent at a time, until that's enough."""
    packs = [(int(each["pack_size"] * 10_000), int(each["price"] * 100)) for each in offers]
    most, target = [0], int(needed * 10_000)
    while most[-1] < target:
        most.append(max([most[-1]] + [size + most[-price] for size, price in packs if price <= len(most)]))
    return Fraction(len(most) - 1, 100)


def check_job(products):
    takeoff = [
        {
            "material": f"Material {number}",
            "unit": UNITS[number % 3],
            "quantity": rng.randint(1, 5 * 10 ** rng.randint(4, 11)) / 10_000,
            "waste": f"{rng.randint(0, 20)}/{rng.randint(20, 100)}",
        }
        for number in range(MATERIALS)
    ]
    assert add_job(takeoff + [{**takeoff[0], "material": "One more"}])[0] == 400
    url = f"{SECOND}/jobs/{read_json(add_job(takeoff), 201)['id']}/shopping-list"
    plan = read_json(call("GET", url))
    offers = defaultdict(list)
    for product in products:
        offers[product["material"]].append(product)
    for line, material in zip(takeoff, plan["materials"], strict=True):
        check_material([line], material, offers[line["material"]])

    # The plain search takes a step for each cent and product, so it gets a sample of the lines.
    for material in rng.sample([each for each in plan["materials"] if 20 < each["cost"] < 600], 12):
        assert material["cost"] == lowest_price(offers[material["takeoff"]["material"]], material["needed"])

    sheet = csv.DictReader(io.StringIO(call("GET", f"{url}.csv")[1].decode("utf-8-sig")))
    assert sum(Fraction(row["cost"]) for row in sheet) == plan["total"]
    assert plan["rooms"] == [{"room": None, "cost": plan["total"]}]


def check_racing_imports():
    files = {FIRST: ["A,a,Trim,m,1,1", "B,b,Trim,m,1,1"], SECOND: ["C,c,Trim,m,1,1"]}
    for _ in range(5):
        with ThreadPoolExecutor(2) as pool:
            assert [status for status, _ in pool.map(import_catalog, files, files.values())] == [200, 200]
        first, second = [read_json(call("GET", f"{url}/catalog")) for url in files]
        assert first == second
        assert [each["sku"] for each in first["products"]] in (["A", "B"], ["C"])


def check_reads_during_imports():
    """One server imports two catalogs by turns, while both are read. Any mixture has two prices."""
    def import_at(price):
        rows = [f"S{number},s,Stock {number},m,1,{price}" for number in range(3_000)]
        return read_json(import_catalog(FIRST, rows))["version"]

    prices = {import_at(price): price for price in (1, 2)}
    takeoff = [{"material": f"Stock {n}", "unit": "m", "quantity": 1, "waste": "0"} for n in (0, 999)]
    job = read_json(add_job(takeoff), 201)["id"]

    def read(url):
        catalog = read_json(call("GET", f"{url}/catalog"))
        assert [each["price"] for each in catalog["products"]] == [prices[catalog["version"]]] * 3_000
        plan = read_json(call("GET", f"{url}/jobs/{job}/shopping-list"))
        assert plan["total"] == 2 * prices[plan["catalog_version"]]
        page = read_json(call("GET", f"{url}/products?sort=price"))["items"]
        assert len(page) == 100 and page[0]["price"] == page[-1]["price"]
        return catalog["version"]

    with ThreadPoolExecutor(5) as pool:
        imports = pool.submit(lambda: [import_at(price) for price in (1, 2, 1, 2, 1)])
        while not imports.done():
            list(pool.map(read, [FIRST, SECOND] * 2))
    assert read(FIRST) == read(SECOND) == imports.result()[-1]


def check_pallets():
    """Each of a job's materials is sold in 20 sheets at 45.00 a square meter, and in their pallets."""
    sizes = [width * length for width in (60, 90, 120, 122) for length in (180, 240, 244, 270, 305)]
    sheets = [(size, (size * 45 + 50) // 100) for size in sizes]
    packs = sheets + [(size * 100, cents * 95) for size, cents in sheets]
    read_json(import_catalog(FIRST, [
        f"S{number}-{at},s,Board {number},m2,{size / 10_000},{cents / 100}"
        for number in range(100) for at, (size, cents) in enumerate(packs)
    ]))
    takeoff = [{"material": f"Board {n}", "unit": "m2", "quantity": 500, "waste": "7/50"} for n in range(100)]
    job = read_json(add_job(takeoff), 201)["id"]
    plan = read_json(call("GET", f"{FIRST}/jobs/{job}/shopping-list"))
    assert plan["total"] == 100 * Fraction("24367.50")  # from a plain search, which is too slow to run here


def check_many_slow_materials():
    """Each of 40 materials is one that takes seconds to search: nine sheets, and their pallets."""
    sizes = [8788, 9065, 9782, 11234, 13311, 16704, 16830, 17063, 35624]
    sheets = [(size, (size * 14_985 + 5_000) // 10_000) for size in sizes]
    packs = sheets + [(size * 100, cents * 95) for size, cents in sheets]
    read_json(import_catalog(FIRST, [
        f"S{number}-{at},s,M{number},m2,{size / 10_000},{cents / 100}"
        for number in range(40) for at, (size, cents) in enumerate(packs)
    ]))
    takeoff = [{"material": f"M{n}", "unit": "m2", "quantity": 146, "waste": "1/10"} for n in range(40)]
    job = read_json(add_job(takeoff), 201)["id"]
    assert read_json(call("GET", f"{FIRST}/jobs/{job}/shopping-list"))["total"] == Fraction("922758.80")


def check_largest_tables():
    """100 even sizes at exactly one price defeat the search, in the largest entries that can't be refused."""
    sizes = rng.sample(range(400_000, 800_000, 2), 100)
    steps = {"m2": 10_000, "m": 10_000, "piece": 1}
    read_json(import_catalog(FIRST, [
        f"H{unit}{n},h,Hard,{unit},{n / steps[unit]},{n}" for unit in UNITS for n in sizes]))
    reached = 1  # A bit for each amount that some mix holds exactly.
    for size in sizes:
        for _ in range(13):
            reached |= (reached << size) & ((1 << 6_000_000) - 1)
    for needed in (4_999_999, 5_000_000):
        takeoff = [{"material": "Hard", "unit": unit, "quantity": needed / steps[unit], "waste": "0"} for unit in UNITS]
        plan = read_json(call("GET", f"{FIRST}/jobs/{read_json(add_job(takeoff), 201)['id']}/shopping-list"))
        least = next(amount for amount in range(needed, 6_000_000) if reached >> amount & 1)
        assert [material["cost"] for material in plan["materials"]] == [least] * 3


def check_hard_material():
    """Large, unrelated sizes at exactly one price per meter leave the search nothing to rule out."""
    sizes = rng.sample(range(500_000_000, 1_000_000_000, 2), 40)
    read_json(import_catalog(FIRST, [f"H{n},h,Hard,m,{n / 10_000},{n / 100}" for n in sizes]))
    line = {"material": "Hard", "unit": "m", "quantity": 7_777_777.7777, "waste": "0"}
    job = read_json(add_job([{**line, "material": "Unused", "quantity": 0}, line]), 201)["id"]
    refusal = read_json(call("GET", f"{FIRST}/jobs/{job}/shopping-list"), 422)
    assert (refusal["code"], refusal["field"]) == ("too_many_mixes", "takeoff[1]")


with two_servers():
    check_job(check_catalog())
    check_racing_imports()
    check_reads_during_imports()
    check_pallets()
    check_many_slow_materials()
    check_largest_tables()
    check_hard_material()
