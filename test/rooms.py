#!/usr/bin/env python3
"""Checks jobs with rooms on real servers, against the rules worked in Python's own fractions."""
import csv, io, math, random
from collections import defaultdict
from fractions import Fraction
from service import FIRST, SECOND, UNITS, add_job, call, check_entry, import_catalog, read_json, two_servers, wanted

# JSON escapes each of these in 12 bytes, and matching a name takes each apart into three characters.
LONGEST = "\N{MUSICAL SYMBOL EIGHTH NOTE}" * 200
rng = random.Random(1)


def shares_of(cost, lines):
    wants = [wanted(line) for line in lines]
    rate = cost * 100 / sum(wants) if any(wants) else 0
    exact = [rate * each for each in wants]
    cents = [math.floor(each) for each in exact]
    by_loss = sorted(range(len(lines)), key=lambda at: (cents[at] - exact[at], at))
    for at in by_loss[:int(cost * 100) - sum(cents)]:
        cents[at] += 1
    return [Fraction(each, 100) for each in cents]


def check_rooms(takeoff, products):
    """Saves a job, and works out its entries, shares and rooms from the rules."""
    job = read_json(add_job(takeoff), 201)
    url = f"{SECOND}/jobs/{job['id']}"
    plan = read_json(call("GET", f"{url}/shopping-list"))
    entries, costs, rooms = defaultdict(list), {}, {}
    for at, line in enumerate(takeoff):
        entries[line["material"].title(), line["unit"]].append(at)
    for positions, entry in zip(entries.values(), plan["materials"], strict=True):
        lines = [job["takeoff"][at] for at in positions]
        check_entry([takeoff[at] for at in positions], entry, products)
        costs.update(zip(positions, shares_of(entry["cost"], lines)))
        assert entry["lines"] == [{**job["takeoff"][at], "cost": costs[at]} for at in positions]
        assert (entry["material"], entry["unit"]) == (lines[0]["material"], lines[0]["unit"])
        assert entry.get("takeoff") == (lines[0] if len(lines) == 1 else None)

    for at, line in enumerate(takeoff):
        name = line["room"]
        rooms.setdefault(name and name.lower(), {"room": name, "cost": 0})["cost"] += costs[at]
    assert plan["rooms"] == list(rooms.values())
    assert plan["total"] == sum(costs.values())

    sheet = csv.DictReader(io.StringIO(call("GET", f"{url}/rooms.csv")[1].decode("utf-8-sig")))
    assert [(row["room"], row["material"], Fraction(row["cost"])) for row in sheet] == [
        (line["room"] or "", line["material"], costs[at]) for at, line in enumerate(takeoff)]


def import_products():
    read_json(import_catalog(FIRST, [
        f"S{number}-{unit}-{size},s,{material},{unit},{size},{rng.randint(90, 110) * size / 100}"
        for number, material in enumerate(["Board", "Trim", LONGEST]) for unit in UNITS for size in (3, 20)
    ]))
    return read_json(call("GET", f"{FIRST}/catalog"))["products"]


def small_takeoff():
    """There are few values, so that shares often tie."""
    places = [(room, material, unit)
              for room in (None, "Hall", "Loft", "Shed") for material in ("Board", "Trim") for unit in UNITS]
    spell = lambda name: name and rng.choice([name, name.upper(), name.lower()])
    return [
        {"room": spell(room), "material": spell(material), "unit": unit,
         "quantity": rng.choice([0, 0.0001, 1, 1, 2.5, 40]), "waste": rng.choice(["0", "1/3", "2/6", "3/2"])}
        for room, material, unit in rng.sample(places, rng.randint(0, len(places)))
    ]


def largest_entry():
    """It has the longest names, and a different large denominator on each of its 1,000 lines."""
    return [
        {"room": LONGEST[1:] + chr(0x20000 + number), "material": LONGEST, "unit": "m2",
         "quantity": rng.randint(1, 499_000_000) / 10_000, "waste": f"{rng.randint(0, below)}/{below}"}
        for number, below in enumerate(rng.sample(range(900_000_000, 1_000_000_001), 1_000))
    ]


with two_servers():
    catalog = import_products()
    for _ in range(100):
        check_rooms(small_takeoff(), catalog)
    check_rooms(largest_entry(), catalog)
