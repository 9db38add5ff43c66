#!/usr/bin/env python3
"""Replaces a token on one server, while its requests are under way on another."""
import http.client, itertools, time
from concurrent.futures import ThreadPoolExecutor
from service import FIRST, JSON, PORTS, SECOND, call, correct, import_catalog, read_json, two_servers

ROWS = [f"P{number},Pack,Stock,m,2.4,1" for number in range(50_000)]


def new_token():
    """Returns the headers for Sam's new token."""
    token = read_json(call("POST", f"{FIRST}/accounts/2/token", b""), 201)["token"]
    return {"authorization": f"Bearer {token}"}


def stored():
    return [call("GET", f"{FIRST}/{path}") for path in ("products?limit=1", "products?sort=-price&limit=10")]


def check_held_byte():
    held = http.client.HTTPConnection("127.0.0.1", PORTS[1])
    held.request("POST", "/accounts/2/token", b"{", {**new_token(), **JSON, "content-length": "2"})
    time.sleep(0.2)
    sam = new_token()
    time.sleep(0.5)
    held.send(b"}")
    assert held.getresponse().status == 401
    assert call("POST", f"{SECOND}/accounts/2/token", b"", sam)[0] == 201


def check_import(price, delay):
    """The import is saved before the replacement is answered, or not at all."""
    sam = new_token()
    file = "\n".join(["sku,name,material,unit,pack_size,price", *ROWS]).replace(",1\n", f",{price}\n")
    with ThreadPoolExecutor(1) as pool:
        before = stored()
        imported = pool.submit(call, "PUT", f"{SECOND}/catalog", file.encode(), sam)
        time.sleep(delay)
        new_token()
        answered = stored()
    assert stored() == answered
    assert imported.result()[0] == (401 if answered == before else 200)


def check_stream_of_writes():
    """They can't keep the replacement waiting, and none is saved after it."""
    sam, prices = {**new_token(), **JSON}, itertools.count(100)

    def write(number):
        while True:
            if number % 2:
                status, _ = correct(SECOND, f"P{number}", next(prices), sam)
            else:
                status, _ = call("POST", f"{SECOND}/jobs", b'{"name": "Shed", "takeoff": []}', sam)
            if status not in (200, 201):
                return status

    with ThreadPoolExecutor(12) as pool:
        statuses = pool.map(write, range(12))
        time.sleep(0.5)
        renewed = new_token()
        answered = stored()
        last_job = read_json(call("POST", f"{FIRST}/jobs", b'{"name": "Last", "takeoff": []}', {**renewed, **JSON}), 201)
    assert list(statuses) == [401] * 12 and stored() == answered
    assert call("GET", f"{FIRST}/jobs/{last_job['id'] + 1}", headers=renewed)[0] == 404


with two_servers():
    read_json(import_catalog(FIRST, ROWS))
    read_json(call("POST", f"{FIRST}/accounts", b'{"name": "Sam", "role": "staff"}', JSON), 201)
    check_held_byte()
    for price, delay in enumerate([0.1, 0.4, 0.8], start=2):
        check_import(price, delay)
    check_stream_of_writes()
