#!/usr/bin/env python3
"""Checks that changes take about as long when the factory has many versions as when it has few."""
import hashlib
import json
import os
import random
import resource
import subprocess


def option_names(count):
    return ["hybrid"] + [f"option {n}" for n in range(1, count)]


def every_mix(option_count, hybrids, dealer_count=3_000):
    """A month in which every mix of the options is a version, and each is asked for at random."""
    rng = random.Random(1)
    options = option_names(option_count)
    versions = {
        f"V{mix}": [option for bit, option in enumerate(options) if mix >> bit & 1]
        for mix in range(2**option_count)
    }

    def pick():
        return f"V{rng.randrange(len(versions))}"

    dealers = [
        {
            "name": f"D{n}",
            "sold": rng.randrange(1, 60),
            "days_out_of_stock": 0,
            "in_stock": rng.randrange(10),
            "in_transit": 0,
            "orders": [{"id": f"{n}-{k}", "version": pick(), "verified": True} for k in range(20)],
            "choices": [{"version": pick(), "quantity": 10} for _ in range(10)],
        }
        for n in range(dealer_count)
    ]
    limits = {**{option: dealer_count * 40 // 3 for option in options}, "hybrid": hybrids}
    factory = {"production": dealer_count * 100 // 3, "limits": limits, "versions": versions}
    return {"factory": factory, "period_days": 30, "dealers": dealers}


def cpu_seconds():
    usage = resource.getrusage(resource.RUSAGE_CHILDREN)
    return usage.ru_utime + usage.ru_stime


def run(month, changes):
    """Returns a hash of the report, and the time taken."""
    with open("month.json", "w") as file:
        file.write(json.dumps(month))
    with open("changes.csv", "w") as file:
        file.write("\n".join(["change,dealer,car,order,version,option,count", *changes]))
    start = cpu_seconds()
    command = [os.environ["PROGRAM"], "month.json", "--changes", "changes.csv"]
    return hashlib.sha256(subprocess.check_output(command)).hexdigest()[:16], cpu_seconds() - start


def check_limits(hybrids, changes, right_report):
    # Comparing two runs makes this independent of the machine's speed.
    _, few_time = run(every_mix(5, hybrids), changes)
    report, many_time = run(every_mix(15, hybrids), changes)
    assert report == right_report, f"the list has changed: its hash is {report}"
    assert many_time < 3 * few_time + 0.5, (
        f"{many_time:.1f} s with 32,768 versions, but {few_time:.1f} s with 32"
    )


# A late supplier delivers, and then five parts each stop and come back.
check_limits(0, ["limit,,,,,hybrid,40000"], "b2bf4bfbe1a7a67b")
stops = [f"limit,,,,,{option},{count}" for option in option_names(5) for count in (0, 40_000)]
check_limits(40_000, stops, "2d7ef2f8a0d252e7")
