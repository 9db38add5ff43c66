#!/usr/bin/env python3
"""Plans jobs from small catalogs whose prices make the search slow, or defeat it."""
import random
from fractions import Fraction
from service import FIRST, UNITS, add_job, call, import_catalog, read_json, two_servers

rng = random.Random(1)


def shopping_list(takeoff, status=200):
    job = read_json(add_job(takeoff), 201)["id"]
    return read_json(call("GET", f"{FIRST}/jobs/{job}/shopping-list"), status)


def total_from_sheets(sizes, cents_per_m2, materials, quantity, waste):
    """Each material is sold in these sizes at one price per square meter, and by the pallet of 100 at 5% off."""
    sheets = [(size, (size * cents_per_m2 + 5_000) // 10_000) for size in sizes]
    packs = sheets + [(size * 100, cents * 95) for size, cents in sheets]
    read_json(import_catalog(FIRST, [
        f"S{number}-{at},s,Board {number},m2,{size / 10_000},{cents / 100}"
        for number in range(materials) for at, (size, cents) in enumerate(packs)
    ]))
    takeoff = [{"material": f"Board {n}", "unit": "m2", "quantity": quantity, "waste": waste} for n in range(materials)]
    return shopping_list(takeoff)["total"]


def check_pallets():
    """Each of 100 materials is sold in 20 standard sheets, and their pallets."""
    sizes = [width * length for width in (60, 90, 120, 122) for length in (180, 240, 244, 270, 305)]
    total = total_from_sheets(sizes, 4_500, materials=100, quantity=500, waste="7/50")
    assert total == 100 * Fraction("24367.50")  # from a plain search, which is too slow to run here


def check_many_slow_materials():
    """Each of 40 materials is one that takes seconds to search: nine sheets, and their pallets."""
    sizes = [8788, 9065, 9782, 11234, 13311, 16704, 16830, 17063, 35624]
    assert total_from_sheets(sizes, 14_985, materials=40, quantity=146, waste="1/10") == Fraction("922758.80")


def check_largest_tables():
    """100 even sizes at exactly one price defeat the search, in the largest entries that can't be refused."""
    sizes = rng.sample(range(400_000, 800_000, 2), 100)
    steps = {"m2": 10_000, "m": 10_000, "piece": 1}
    read_json(import_catalog(FIRST, [
        f"H{unit}{n},h,Hard,{unit},{n / steps[unit]},{n}" for unit in UNITS for n in sizes]))
    reached = 1  # A bit for each amount that some mix holds exactly.
    for size in sizes:
        for _ in range(13):
            reached |= (reached << size) & ((1 << 6_000_000) - 1)
    for needed in (4_999_999, 5_000_000):
        takeoff = [{"material": "Hard", "unit": unit, "quantity": needed / steps[unit], "waste": "0"} for unit in UNITS]
        plan = shopping_list(takeoff)
        least = next(amount for amount in range(needed, 6_000_000) if reached >> amount & 1)
        assert [entry["cost"] for entry in plan["materials"]] == [least] * 3


def check_hard_material():
    """Large, unrelated sizes at exactly one price per meter leave the search nothing to rule out."""
    sizes = rng.sample(range(500_000_000, 1_000_000_000, 2), 40)
    read_json(import_catalog(FIRST, [f"H{n},h,Hard,m,{n / 10_000},{n / 100}" for n in sizes]))
    line = {"material": "Hard", "unit": "m", "quantity": 7_777_777.7777, "waste": "0"}
    refusal = shopping_list([{**line, "material": "Unused", "quantity": 0}, line], 422)
    assert (refusal["code"], refusal["field"]) == ("too_many_mixes", "takeoff[1]")


with two_servers():
    check_pallets()
    check_many_slow_materials()
    check_largest_tables()
    check_hard_material()
