#!/usr/bin/env python3
"""Checks that changes take about as long when the factory has many versions as when it has few."""
import csv
import hashlib
import json
import os
import random
import resource
import subprocess


def option_names(count):
    return ["hybrid"] + [f"option {n}" for n in range(1, count)]


def every_mix(option_count, hybrids, dealer_count=3_000):
    """A month in which every mix of the options is a version, and each is asked for at random."""
    rng = random.Random(1)
    options = option_names(option_count)
    versions = {
        f"V{mix}": [option for bit, option in enumerate(options) if mix >> bit & 1]
        for mix in range(2**option_count)
    }

    def pick():
        return f"V{rng.randrange(len(versions))}"

    dealers = [
        {
            "name": f"D{n}",
            "sold": rng.randrange(1, 60),
            "days_out_of_stock": 0,
            "in_stock": rng.randrange(10),
            "in_transit": 0,
            "orders": [{"id": f"{n}-{k}", "version": pick(), "verified": True} for k in range(20)],
            "choices": [{"version": pick(), "quantity": 10} for _ in range(10)],
        }
        for n in range(dealer_count)
    ]
    limits = {**{option: dealer_count * 40 // 3 for option in options}, "hybrid": hybrids}
    factory = {"production": dealer_count * 100 // 3, "limits": limits, "versions": versions}
    return {"factory": factory, "period_days": 30, "dealers": dealers}


def cpu_seconds():
    usage = resource.getrusage(resource.RUSAGE_CHILDREN)
    return usage.ru_utime + usage.ru_stime


def write_month(month):
    with open("month.json", "w") as file:
        file.write(json.dumps(month))


def run(month, changes):
    """Returns a hash of the report, and the time taken."""
    write_month(month)
    with open("changes.csv", "w") as file:
        file.write("\n".join(["change,dealer,car,order,version,option,count", *changes]))
    start = cpu_seconds()
    command = [os.environ["PROGRAM"], "month.json", "--changes", "changes.csv"]
    return hashlib.sha256(subprocess.check_output(command)).hexdigest()[:16], cpu_seconds() - start


def check_limits(hybrids, changes, right_report):
    # Comparing two runs makes this independent of the machine's speed.
    _, few_time = run(every_mix(5, hybrids), changes)
    report, many_time = run(every_mix(15, hybrids), changes)
    assert report == right_report, f"the list has changed: its hash is {report}"
    assert many_time < 3 * few_time + 0.5, (
        f"{many_time:.1f} s with 32,768 versions, but {few_time:.1f} s with 32"
    )


def changes_of_each_kind(month, rng):
    """Draws 500 changes of each kind, and marks the orders that they verify as unverified."""
    factory, dealers = month["factory"], month["dealers"]
    versions, limits = list(factory["versions"]), list(factory["limits"].items())
    orders = [order for dealer in dealers for order in dealer["orders"]]
    picked = rng.sample(orders, 1_000)
    for order in picked[500:]:
        order["verified"] = False
    ids = [order["id"] for order in picked]

    write_month(month)
    command = [os.environ["PROGRAM"], "month.json", "--csv"]
    cars = csv.DictReader(subprocess.check_output(command, text=True).splitlines())
    declined = rng.sample([car for car in cars if car["For"].startswith("choice")], 500)
    buyers = [dealer["name"] for dealer in rng.choices(dealers, k=500)]
    return {
        "decline": [f"decline,{car['Dealer']},{car['Car']},,,," for car in declined],
        "order": [f"order,{name},,{n},{rng.choice(versions)},," for n, name in enumerate(buyers)],
        "verify": [f"verify,,,{id},,," for id in ids[500:]],
        "cancel": [f"cancel,,,{id},,," for id in ids[:500]],
        "amend": [f"amend,,,{id},{rng.choice(versions)},," for id in ids[:500]],
        "limit": [
            f"limit,,,,,{option},{limit - rng.randrange(limit // 3)}"
            for option, limit in rng.choices(limits, k=500)
        ],
    }


def check_unwanted_versions():
    """Versions that nobody asks for change no list, and cost only the time to read them."""
    rng = random.Random(2)
    month = every_mix(5, 1_333, dealer_count=100)
    changes = changes_of_each_kind(month, rng)

    # They come first and can't be built, so that no search of the versions ends early.
    factory = month["factory"]
    factory["limits"]["gold"] = 0
    unwanted = {f"Gold {n}": rng.sample(option_names(5), 2) + ["gold"] for n in range(100_000)}
    padded = {**month, "factory": {**factory, "versions": {**unwanted, **factory["versions"]}}}

    _, reading_time = run(padded, [])
    slow = []
    for kind, rows in changes.items():
        report, plain_time = run(month, rows)
        padded_report, padded_time = run(padded, rows)
        assert padded_report == report, f"{kind}: unwanted versions changed the list"
        if padded_time > 2 * (reading_time + plain_time) + 0.5:
            slow.append(f"{kind} took {padded_time:.1f} s, and {plain_time:.2f} s without them")
    assert not slow, f"with unwanted versions, {'; '.join(slow)}"


check_unwanted_versions()

# A late supplier delivers, and then five parts each stop and come back.
check_limits(0, ["limit,,,,,hybrid,40000"], "b2bf4bfbe1a7a67b")
stops = [f"limit,,,,,{option},{count}" for option in option_names(5) for count in (0, 40_000)]
check_limits(40_000, stops, "2d7ef2f8a0d252e7")
