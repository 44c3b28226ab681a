#!/usr/bin/env python3
"""Checks that the built program's time follows the size of a month, however long one list is."""
import random

from program import run, write_month

ENTRIES, DEALERS, RED = 40_000, 2_000, 5_000
FACTORY = {
    "production": 100_000,
    "limits": {"red": RED, "gold": 0},
    "versions": {"Base": [], "Sport": ["red"], **{f"Gold {n}": ["gold"] for n in range(ENTRIES)}},
}


def allocate(field, entries, dealer_count):
    """Deals the entries out to the dealers, and returns the cars awarded and the time taken."""
    figures = {"sold": 10, "days_out_of_stock": 0, "in_stock": 0, "in_transit": 0}
    dealers = [
        {"name": f"Dealer {n}", **figures, field: entries[n::dealer_count]}
        for n in range(dealer_count)
    ]
    write_month({"factory": FACTORY, "period_days": 30, "dealers": dealers})
    outcome = run("--csv")
    return len(outcome.cars()), outcome.seconds


def check(title, field, entries, cars):
    # Comparing two runs makes this independent of the machine's speed.
    spread_cars, spread_time = allocate(field, entries, DEALERS)
    single_cars, single_time = allocate(field, entries, 1)
    assert spread_cars == single_cars == cars, f"{title}: {spread_cars} and {single_cars} cars"
    assert single_time < 10 * spread_time + 0.5, (
        f"{title}: {single_time:.2f} s at one dealer, but {spread_time:.2f} s among {DEALERS}"
    )


def order(n, version, is_wanted):
    return {"id": str(n), "version": version, "verified": is_wanted}


def choice(_, version, is_wanted):
    return {"version": version, "quantity": int(is_wanted)}


# Each reason for which a later award passes over an entry, with its version and whether it's wanted.
KINDS = {
    "filled": lambda n: ("Base", True),
    "not wanted": lambda n: ("Base", False),
    "runs out": lambda n: ("Sport", True),
    "never built": lambda n: (f"Gold {n}", True),
}

rng = random.Random(1)
for field, entry in [("orders", order), ("choices", choice)]:
    for mix in [*([kind] for kind in KINDS), list(KINDS)]:
        # At least half are filled, so that the others lie above many awards.
        kinds = [rng.choice([rng.choice(mix), "filled"]) for _ in range(ENTRIES)]
        entries = [entry(n, *KINDS[kind](n)) for n, kind in enumerate(kinds)]
        cars = kinds.count("filled") + min(kinds.count("runs out"), RED)
        check(f"{field} ({', '.join(mix)})", field, entries, cars)
