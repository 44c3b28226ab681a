#!/usr/bin/env python3
"""Checks that changes take about as long when the factory has many versions as when it has few."""
import hashlib
import random

from program import run, write_month


def option_names(count):
    return ["hybrid"] + [f"option {n}" for n in range(1, count)]


def every_mix(option_count, hybrids, dealer_count=3_000):
    """A month in which every mix of the options is a version, and each is asked for at random."""
    rng = random.Random(1)
    options = option_names(option_count)
    versions = {
        f"V{mix}": [option for bit, option in enumerate(options) if mix >> bit & 1]
        for mix in range(2**option_count)
    }

    def pick():
        return f"V{rng.randrange(len(versions))}"

    dealers = [
        {
            "name": f"D{n}",
            "sold": rng.randrange(1, 60),
            "days_out_of_stock": 0,
            "in_stock": rng.randrange(10),
            "in_transit": 0,
            "orders": [{"id": f"{n}-{k}", "version": pick(), "verified": True} for k in range(20)],
            "choices": [{"version": pick(), "quantity": 10} for _ in range(10)],
        }
        for n in range(dealer_count)
    ]
    limits = {**{option: dealer_count * 40 // 3 for option in options}, "hybrid": hybrids}
    factory = {"production": dealer_count * 100 // 3, "limits": limits, "versions": versions}
    return {"factory": factory, "period_days": 30, "dealers": dealers}


def limit_row(option, count):
    return {"change": "limit", "option": option, "count": count}


def check_limits(hybrids, changes, right_hash):
    write_month(every_mix(5, hybrids))
    few = run(changes=changes)
    write_month(every_mix(15, hybrids))
    many = run(changes=changes)

    report_hash = hashlib.sha256(many.output).hexdigest()[:16]
    assert report_hash == right_hash, f"the list has changed: its hash is {report_hash}"

    # Comparing two runs makes this independent of the machine's speed.
    assert many.seconds < 3 * few.seconds + 0.5, (
        f"{many.seconds:.1f} s with 32,768 versions, but {few.seconds:.1f} s with 32"
    )


def changes_of_each_kind(month, rng):
    """Draws 500 changes of each kind, and marks the orders that they verify as unverified."""
    factory, dealers = month["factory"], month["dealers"]
    versions, limits = list(factory["versions"]), list(factory["limits"].items())
    orders = [order for dealer in dealers for order in dealer["orders"]]
    picked = rng.sample(orders, 1_000)
    for order in picked[500:]:
        order["verified"] = False
    ids = [order["id"] for order in picked]

    write_month(month)
    cars = run("--csv").cars()
    declined = rng.sample([car for car in cars if car["For"].startswith("choice")], 500)
    buyers = [dealer["name"] for dealer in rng.choices(dealers, k=500)]
    return {
        "decline": [
            {"change": "decline", "dealer": car["Dealer"], "car": car["Car"]} for car in declined
        ],
        "order": [
            {"change": "order", "dealer": name, "order": n, "version": rng.choice(versions)}
            for n, name in enumerate(buyers)
        ],
        "verify": [{"change": "verify", "order": id} for id in ids[500:]],
        "cancel": [{"change": "cancel", "order": id} for id in ids[:500]],
        "amend": [
            {"change": "amend", "order": id, "version": rng.choice(versions)} for id in ids[:500]
        ],
        "limit": [
            limit_row(option, limit - rng.randrange(limit // 3))
            for option, limit in rng.choices(limits, k=500)
        ],
    }


def check_unwanted_versions():
    """Versions that nobody asks for change no list, and cost only the time to read them."""
    rng = random.Random(2)
    month = every_mix(5, 1_333, dealer_count=100)
    changes = changes_of_each_kind(month, rng)

    # They come first and can't be built, so that no search of the versions ends early.
    factory = month["factory"]
    factory["limits"]["gold"] = 0
    unwanted = {f"Gold {n}": rng.sample(option_names(5), 2) + ["gold"] for n in range(100_000)}
    versions = {**unwanted, **factory["versions"]}
    padded_month = {**month, "factory": {**factory, "versions": versions}}

    write_month(month)
    plain_runs = {kind: run(changes=rows) for kind, rows in changes.items()}
    write_month(padded_month)
    reading = run(changes=[])
    slow = []
    for kind, rows in changes.items():
        plain, padded = plain_runs[kind], run(changes=rows)
        assert padded.output == plain.output, f"{kind}: unwanted versions changed the list"
        if padded.seconds > 2 * (reading.seconds + plain.seconds) + 0.5:
            slow.append(f"{kind} took {padded.seconds:.1f} s, and {plain.seconds:.2f} s without")
    assert not slow, f"with unwanted versions, {'; '.join(slow)}"


check_unwanted_versions()

# A late supplier delivers, and then five parts each stop and come back.
check_limits(0, [limit_row("hybrid", 40_000)], "b2bf4bfbe1a7a67b")
stops = [limit_row(option, count) for option in option_names(5) for count in (0, 40_000)]
check_limits(40_000, stops, "2d7ef2f8a0d252e7")
