#!/usr/bin/env python3
"""Races imports against each other, and against reads, on two copies of the server."""
from concurrent.futures import ThreadPoolExecutor
from service import FIRST, SECOND, add_job, call, import_catalog, read_json, two_servers


def check_racing_imports():
    files = {FIRST: ["A,a,Trim,m,1,1", "B,b,Trim,m,1,1"], SECOND: ["C,c,Trim,m,1,1"]}
    for _ in range(5):
        with ThreadPoolExecutor(2) as pool:
            assert [status for status, _ in pool.map(import_catalog, files, files.values())] == [200, 200]
        first, second = [read_json(call("GET", f"{url}/catalog")) for url in files]
        assert first == second
        assert [each["sku"] for each in first["products"]] in (["A", "B"], ["C"])


def check_reads_during_imports():
    """One server imports two catalogs by turns, while both are read. Any mixture has two prices."""
    def import_at(price):
        rows = [f"S{number},s,Stock {number},m,1,{price}" for number in range(3_000)]
        return read_json(import_catalog(FIRST, rows))["version"]

    prices = {import_at(price): price for price in (1, 2)}
    takeoff = [{"material": f"Stock {n}", "unit": "m", "quantity": 1, "waste": "0"} for n in (0, 999)]
    job = read_json(add_job(takeoff), 201)["id"]

    def read(url):
        catalog = read_json(call("GET", f"{url}/catalog"))
        assert [each["price"] for each in catalog["products"]] == [prices[catalog["version"]]] * 3_000
        plan = read_json(call("GET", f"{url}/jobs/{job}/shopping-list"))
        assert plan["total"] == 2 * prices[plan["catalog_version"]]
        page = read_json(call("GET", f"{url}/products?sort=price"))["items"]
        assert len(page) == 100 and page[0]["price"] == page[-1]["price"]
        return catalog["version"]

    with ThreadPoolExecutor(5) as pool:
        imports = pool.submit(lambda: [import_at(price) for price in (1, 2, 1, 2, 1)])
        while not imports.done():
            list(pool.map(read, [FIRST, SECOND] * 2))
    assert read(FIRST) == read(SECOND) == imports.result()[-1]


with two_servers():
    check_racing_imports()
    check_reads_during_imports()
