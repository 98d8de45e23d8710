#!/usr/bin/env python3
"""Checks that a huge price, which keeps the blower off or on, doesn't make the rest dearer.

These are whole searches. The program is built here, since $PROGRAM isn't optimized.
"""
import json
import pathlib
import random
import re
import subprocess

top = pathlib.Path(__file__).parent / ".."
subprocess.check_call(["stet", "build", top / "src/main.stet", "-o", "blower"])
town = json.loads((top / "examples/town.json").read_text())


def cost_with(hours, price):
    """Returns the answer's cost, less the least that those hours could cost."""
    prices = [price if hour in hours else usual for hour, usual in enumerate(town["prices_per_kwh"])]
    pathlib.Path("plant.json").write_text(json.dumps(dict(town, prices_per_kwh=prices)))
    report = subprocess.check_output(["./blower", "plant.json"], text=True)
    least = len(hours) * min(price, 0) * town["blower"]["kilowatts"]
    return float(re.search(r"costing (\S+)", report)[1]) - least


# A price of 2 or -2 already decides whether the blower runs in hours that are well apart. So going
# further from 0 leaves the cheapest timetable as it is.
rng, dearer = random.Random(1), []
for case in range(10):
    hours = rng.sample(range(rng.randrange(4), 24, 4), rng.choice([1, 1, 2, 4]))
    sign = -1 if case % 3 == 2 else 1
    price = sign * 10 ** rng.randint(2, 9)
    cost, known = cost_with(hours, price), cost_with(hours, sign * 2)
    if cost > 1.02 * known:
        dearer.append((hours, price, cost, known))
assert not dearer, f"{len(dearer)} of 10 were dearer: {dearer}"

# These are the costs of answers that were found with a price of 1, and don't run in that hour.
for hour, known in [(3, 179.45), (8, 182.36), (17, 183.92)]:
    for price in [1000, 1_000_000]:
        cost = cost_with([hour], price)
        assert cost <= 1.02 * known, (hour, price, cost)
