"""What the scripts share: two real servers on one database, calls to them, and the rules for packs."""
import contextlib, json, math, os, subprocess, time
import urllib.error, urllib.request
from fractions import Fraction

TOKEN = "the-admin-token-for-this-script"
PORTS = [int(os.environ["PORT"]), int(os.environ["PORT"]) + 1]
FIRST, SECOND = [f"http://127.0.0.1:{port}" for port in PORTS]
UNITS = ["m2", "m", "piece"]
JSON = {"content-type": "application/json"}


def call(method, url, body=None, headers={}):
    request = urllib.request.Request(
        url, body, {"authorization": f"Bearer {TOKEN}", **headers}, method=method)
    began = time.monotonic()
    try:
        reply = urllib.request.urlopen(request, timeout=300)
    except urllib.error.HTTPError as refusal:
        reply = refusal
    content = reply.read()
    print(method, url[:70], reply.status, f"{len(content)} bytes, {time.monotonic() - began:.3f} s")
    return reply.status, content


def read_json(reply, expected=200):
    status, content = reply
    assert status == expected, (status, content[:500])
    return json.loads(content, parse_float=Fraction)


def wait_until_ready(url):
    for _ in range(600):
        try:
            if call("GET", f"{url}/healthz")[0] == 200:
                return
        except OSError:
            pass
        time.sleep(0.1)
    raise AssertionError("the server didn't start")


def import_catalog(url, rows):
    file = "\n".join(["sku,name,material,unit,pack_size,price", *rows]).encode()
    return call("PUT", f"{url}/catalog", file, {"content-type": "text/csv"})


def correct(url, sku, price, headers={}):
    body = json.dumps({"sku": sku, "price": price}).encode()
    return call("PATCH", f"{url}/products", body, {**JSON, **headers})


def add_job(takeoff):
    body = json.dumps({"name": "Tower", "takeoff": takeoff}).encode()
    return call("POST", f"{FIRST}/jobs", body, JSON)


def wanted(line):
    return Fraction(str(line["quantity"])) * (1 + Fraction(line["waste"]))


def check_entry(lines, entry, offers):
    line = lines[0]
    step = 1 if line["unit"] == "piece" else Fraction(1, 10_000)
    needed = math.ceil(sum(map(wanted, lines)) / step) * step
    purchases = [(each["packs"], each["product"]) for each in entry["purchases"]]
    covered = sum(packs * product["pack_size"] for packs, product in purchases)
    assert entry["needed"] == needed <= covered == entry["covered"]
    assert entry["cost"] == sum(packs * product["price"] for packs, product in purchases)
    for _, product in purchases:
        assert covered - product["pack_size"] < needed
        assert (product["material"], product["unit"]) == (line["material"].title(), line["unit"])
        assert product in offers


@contextlib.contextmanager
def two_servers():
    servers = [
        subprocess.Popen([os.environ["PROGRAM"]], env={**os.environ, "PORT": str(port), "ADMIN_TOKEN": TOKEN})
        for port in PORTS
    ]
    try:
        wait_until_ready(FIRST)
        wait_until_ready(SECOND)
        yield
    finally:
        for server in servers:
            server.terminate()
            server.wait()
