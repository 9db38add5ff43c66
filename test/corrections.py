#!/usr/bin/env python3
"""Corrects prices in the largest catalog, through two copies of the server on one database."""
import itertools, random, time
from concurrent.futures import ThreadPoolExecutor
from fractions import Fraction
from service import FIRST, SECOND, call, correct, import_catalog, read_json, two_servers

LONGEST_SKU = "\U00020000" * 200
SKUS = [f"P{number}" for number in range(199_999)] + [LONGEST_SKU]
ROWS = [f"{sku},Pack,Stock,m,2.4,1" for sku in SKUS]
rng = random.Random(1)


def check_correction(url, sku, cents):
    assert read_json(correct(url, sku, cents / 100)) == product(sku, cents)


def product(sku, cents):
    return {"sku": sku, "name": "Pack", "material": "Stock", "unit": "m",
            "pack_size": Fraction("2.4"), "price": Fraction(cents, 100)}


def check_catalog(corrected):
    """Both servers send the imported catalog, with just these prices changed."""
    with ThreadPoolExecutor(2) as pool:
        first, second = pool.map(lambda url: call("GET", f"{url}/catalog"), [FIRST, SECOND])
    assert first == second
    assert read_json(first)["products"] == [product(sku, corrected.get(sku, 100)) for sku in sorted(SKUS)]


def check_crowd():
    read_json(import_catalog(FIRST, ROWS))
    check_catalog({})  # Each server now has a copy, which the corrections have to end.
    corrected = {sku: rng.randint(0, 1_000_000_000) for sku in rng.sample(SKUS, 100) + [LONGEST_SKU]}
    with ThreadPoolExecutor(20) as pool:
        list(pool.map(check_correction, itertools.cycle([FIRST, SECOND]), corrected, corrected.values()))
    check_catalog(corrected)


def check_during_import():
    """Each correction gives a new price, so one has to wait while the import is being saved."""
    with ThreadPoolExecutor(1) as pool:
        imported = pool.submit(import_catalog, FIRST, ROWS)
        for cents in itertools.count(200):
            is_last = imported.done()
            check_correction(SECOND, "P0", cents)
            if is_last:
                break
            time.sleep(0.1)
    read_json(imported.result())
    check_catalog({"P0": cents})


with two_servers():
    check_crowd()
    check_during_import()
