#!/usr/bin/env python3
"""Runs the built program on a national month, and checks the printed list against the input."""
import copy
import random
from collections import Counter

from program import run, write_month

DEALERS, PRODUCTION, DECLINES, CHANGES, AMENDMENTS = 3_000, 100_000, 2_000, 1_000, 200

rng = random.Random(1)
options = [f"option {n}" for n in range(20)]
versions = {f"version {n}": rng.sample(options, rng.randint(1, 4)) for n in range(200)}
version_names = list(versions)


def random_dealer(n):
    return {
        "name": f'Dealer {n}, "Müller" & Sons',
        "sold": rng.randrange(120),
        "days_out_of_stock": rng.randrange(60),
        "in_stock": rng.randrange(10),
        "in_transit": rng.randrange(10),
        "orders": [
            {"id": f"{n}-{k}", "version": rng.choice(version_names), "verified": rng.random() < 0.9}
            for k in range(rng.randrange(12))
        ],
        "choices": [
            {"version": version, "quantity": rng.randrange(20)}
            for version in rng.sample(version_names, 10)
        ],
    }


original_dealers = {dealer["name"]: dealer for dealer in map(random_dealer, range(DEALERS))}


def options_used(cars):
    return Counter(option for car in cars for option in versions[car["Version"]])


def check_rules(cars, limits, dealers):
    assert len({car["Car"] for car in cars}) == len(cars) <= PRODUCTION
    assert all(used <= limits[option] for option, used in options_used(cars).items())

    awarded = Counter((car["Dealer"], car["For"], car["Version"]) for car in cars)
    by_orders = options_used(car for car in cars if car["For"].startswith("order"))
    for name, dealer in dealers.items():
        for order in dealer["orders"]:
            count = awarded.pop((name, f"order {order['id']}", order["version"]), 0)
            assert count <= order["verified"]
            if count < order["verified"]:
                assert any(by_orders[one] == limits[one] for one in versions[order["version"]])
        for rank, choice in enumerate(dealer["choices"], 1):
            assert awarded.pop((name, f"choice {rank}", choice["version"]), 0) <= choice["quantity"]
    assert not awarded, "nobody asked for these"


def check_changes(before, limits):
    """Makes changes of every kind, with some deep cuts, and checks the list against the result."""
    changed, new_limits = copy.deepcopy(original_dealers), dict(limits)
    orders = [order for dealer in changed.values() for order in dealer["orders"]]
    rng.shuffle(orders)
    unverified = [order for order in orders if not order["verified"]]
    verified = [order for order in orders if order["verified"]]
    showroom = [car for car in before if car["For"].startswith("choice")]

    # The declines come first, while it's known who has each car.
    rows = [
        {"change": "decline", "dealer": car["Dealer"], "car": car["Car"]}
        for car in rng.sample(showroom, 50)
    ]
    while len(rows) < CHANGES:
        row = {"change": rng.choice(["order", "order", "verify", "cancel", "limit"])}
        if row["change"] == "order":
            name, version = rng.choice(list(changed)), rng.choice(version_names)
            order = {"id": f"late {len(rows)}", "version": version, "verified": True}
            changed[name]["orders"].append(order)
            row.update(dealer=name, order=order["id"], version=version)
        elif row["change"] == "limit":
            option = rng.choice(options)
            new_limits[option] = rng.randrange(2 * limits[option])
            row.update(option=option, count=new_limits[option])
        else:
            # To check_rules, a cancelled order is like one that isn't verified: it has no car.
            order = (unverified if row["change"] == "verify" else verified).pop()
            order["verified"] = row["change"] == "verify"
            row.update(order=order["id"])
        rows.append(row)

    plain = run("--csv")
    busy = run("--csv", changes=rows)
    after = busy.cars()
    check_rules(after, new_limits, changed)

    # A car whose award isn't as it was has a history that says why.
    by_number = {car["Car"]: car for car in before}
    for car in after:
        if by_number.get(car["Car"], car) != car:
            assert any(words in car["Why"] for words in ["declined by", "taken from", "cancelled"])

    # Comparing two runs makes this independent of the machine's speed.
    assert busy.seconds < 500 * plain.seconds, f"{busy.seconds:.1f} s, vs. {plain.seconds:.2f} s"


def check_amendments(before, limits):
    """Switches many orders' versions, and times that against late orders for the same versions."""
    changed = copy.deepcopy(original_dealers)
    orders = [(name, order) for name, dealer in changed.items() for order in dealer["orders"]]

    # Only showrooms can use up these versions' options, so no amendment is refused.
    wanted = Counter(option for _, order in orders for option in versions[order["version"]])
    roomy = [
        version
        for version, needs in versions.items()
        if all(wanted[option] + AMENDMENTS <= limits[option] for option in needs)
    ]
    amendments, late_orders = [], []
    picker = random.Random(2)
    for name, order in picker.sample(orders, AMENDMENTS):
        order["version"] = picker.choice(roomy)
        row = {"order": order["id"], "version": order["version"]}
        amendments.append({**row, "change": "amend"})
        late_orders.append({**row, "change": "order", "dealer": name, "order": f"{order['id']}+"})

    amended = run("--csv", changes=amendments)
    after = amended.cars()
    check_rules(after, limits, changed)

    # Every customer has the same car, and only an amended one has a new version or explanation.
    by_number = {car["Car"]: car for car in after}
    new_versions = {f"order {row['order']}": row["version"] for row in amendments}
    for car in before:
        if car["For"].startswith("order"):
            version, why = new_versions.get(car["For"], car["Version"]), car["Why"]
            if version != car["Version"]:
                why += f"; {car['For']} changed from {car['Version']} to {version}"
            assert by_number[car["Car"]] == {**car, "Version": version, "Why": why}

    late = run("--csv", changes=late_orders)
    assert amended.seconds < 3 * late.seconds, f"{amended.seconds:.1f} s, vs. {late.seconds:.1f} s"


def check_month(limits):
    factory = {"production": PRODUCTION, "limits": limits, "versions": versions}
    write_month({"factory": factory, "period_days": 60, "dealers": list(original_dealers.values())})
    before = run("--csv").cars()
    check_rules(before, limits, original_dealers)

    showroom = [car for car in before if car["For"].startswith("choice")]
    declined = {car["Car"]: car["Dealer"] for car in rng.sample(showroom, DECLINES)}
    rows = [{"car": car, "dealer": dealer} for car, dealer in declined.items()]
    after = run("--csv", declines=rows).cars()
    check_rules(after, limits, original_dealers)

    by_number = {car["Car"]: car for car in after}
    assert all(by_number[car["Car"]] == car for car in before if car["Car"] not in declined)
    assert all(car["Dealer"] != declined.get(car["Car"]) for car in after)
    check_changes(before, limits)
    check_amendments(before, limits)
    return len(after)


# Production runs out first, and then options do.
assert check_month({option: 1_000 + 2_000 * n for n, option in enumerate(options)}) == PRODUCTION
assert check_month({option: 1_000 + 400 * n for n, option in enumerate(options)}) < PRODUCTION
