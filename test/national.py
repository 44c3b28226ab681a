#!/usr/bin/env python3
"""Runs the built program on a national month, and checks the printed list against the input."""
import csv
import json
import os
import random
import subprocess
from collections import Counter

DEALERS, PRODUCTION, DECLINES = 3_000, 100_000, 2_000

rng = random.Random(1)
options = [f"option {n}" for n in range(20)]
versions = {f"version {n}": rng.sample(options, rng.randint(1, 4)) for n in range(200)}
version_names = list(versions)


def random_dealer(n):
    return {
        "name": f'Dealer {n}, "Müller" & Sons',
        "sold": rng.randrange(120),
        "days_out_of_stock": rng.randrange(60),
        "in_stock": rng.randrange(10),
        "in_transit": rng.randrange(10),
        "orders": [
            {"id": f"{n}-{k}", "version": rng.choice(version_names), "verified": rng.random() < 0.9}
            for k in range(rng.randrange(12))
        ],
        "choices": [
            {"version": version, "quantity": rng.randrange(20)}
            for version in rng.sample(version_names, 10)
        ],
    }


dealers = {dealer["name"]: dealer for dealer in map(random_dealer, range(DEALERS))}


def build_list(*arguments):
    output = subprocess.check_output([os.environ["PROGRAM"], "month.json", "--csv", *arguments])
    return list(csv.DictReader(output.decode().splitlines()))


def options_used(cars):
    return Counter(option for car in cars for option in versions[car["Version"]])


def check_rules(cars, limits):
    assert len({car["Car"] for car in cars}) == len(cars) <= PRODUCTION
    assert all(used <= limits[option] for option, used in options_used(cars).items())

    awarded = Counter((car["Dealer"], car["For"], car["Version"]) for car in cars)
    by_orders = options_used(car for car in cars if car["For"].startswith("order"))
    for name, dealer in dealers.items():
        for order in dealer["orders"]:
            count = awarded.pop((name, f"order {order['id']}", order["version"]), 0)
            assert count <= order["verified"]
            if count < order["verified"]:
                assert any(by_orders[one] == limits[one] for one in versions[order["version"]])
        for rank, choice in enumerate(dealer["choices"], 1):
            assert awarded.pop((name, f"choice {rank}", choice["version"]), 0) <= choice["quantity"]
    assert not awarded, "nobody asked for these"


def check_month(limits):
    factory = {"production": PRODUCTION, "limits": limits, "versions": versions}
    with open("month.json", "w") as file:
        json.dump({"factory": factory, "period_days": 60, "dealers": list(dealers.values())}, file)
    before = build_list()
    check_rules(before, limits)

    showroom = [car for car in before if car["For"].startswith("choice")]
    declined = {car["Car"]: car["Dealer"] for car in rng.sample(showroom, DECLINES)}
    with open("declines.csv", "w", encoding="utf-8", newline="") as file:
        csv.writer(file).writerows([("car", "dealer"), *declined.items()])
    after = build_list("--declines", "declines.csv")
    check_rules(after, limits)

    by_number = {car["Car"]: car for car in after}
    assert all(by_number[car["Car"]] == car for car in before if car["Car"] not in declined)
    assert all(car["Dealer"] != declined.get(car["Car"]) for car in after)
    return len(after)


# Production runs out first, and then options do.
assert check_month({option: 1_000 + 2_000 * n for n, option in enumerate(options)}) == PRODUCTION
assert check_month({option: 1_000 + 400 * n for n, option in enumerate(options)}) < PRODUCTION
