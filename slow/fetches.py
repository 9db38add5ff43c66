#!/usr/bin/env python3
"""Times fetches of the largest catalog during a run of corrections. It needs an idle machine:

    stet build && PROGRAM=tmp/main PORT=8080 PYTHONPATH=test kit/bin/with-database slow/fetches.py"""
import gzip, itertools, random, re, time
from concurrent.futures import ThreadPoolExecutor
from service import FIRST, SECOND, call, correct, import_catalog, read_json, two_servers

PRODUCTS, SECONDS = 200_000, 20
rng = random.Random(1)
numbers, answered = itertools.count(), []


def correct_next(url):
    """Each correction takes another of the first products from 1.00 to 2.00."""
    sku = f"P{next(numbers):06}"
    read_json(correct(url, sku, 2))
    answered.append(sku)


def fetch():
    """Returns how long it took, the corrections that it has to have, and the catalog."""
    due, began = set(answered), time.monotonic()
    status, content = call("GET", f"{FIRST}/catalog", headers={"accept-encoding": "gzip"})
    assert status == 200
    return time.monotonic() - began, due, content


def check_run(corrections_per_second):
    correct_next(FIRST)
    first, _, _ = fetch()
    moments = [(at / 10, fetch, ()) for at in range(10 * SECONDS)] + [
        (at / corrections_per_second, correct_next, ([FIRST, SECOND][at % 2],))
        for at in range(corrections_per_second * SECONDS)]
    began, calls = time.monotonic(), []
    with ThreadPoolExecutor(len(moments)) as pool:
        for moment, send, arguments in sorted(moments, key=lambda each: each[0]):
            time.sleep(max(began + moment - time.monotonic(), 0))
            calls.append(pool.submit(send, *arguments))
    fetches = [result for result in (each.result() for each in calls) if result]

    slowest = max(took for took, _, _ in fetches)
    print(f"The first fetch took {first:.2f} s, and the slowest {slowest:.2f} s.")
    assert slowest <= 3 * first
    corrected = {}
    for _, due, content in fetches:
        if content not in corrected:
            text = gzip.decompress(content).decode()
            assert text.count('"sku"') == PRODUCTS
            corrected[content] = set(re.findall(r'"sku":"(\w+)"[^}]*"price":2\.00', text))
        assert due <= corrected[content]


with two_servers():
    read_json(import_catalog(FIRST, [
        f"P{number:06},{rng.getrandbits(200):x},Material {number % 1000},m,{rng.randint(5_000, 65_000) / 10_000},1"
        for number in range(PRODUCTS)]))
    check_run(1)
    check_run(18)
