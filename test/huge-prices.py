#!/usr/bin/env python3
"""Checks that a huge price, which keeps the blower off for a time, doesn't make the rest dearer.

These are whole searches. The program is built here, since $PROGRAM isn't optimized.
"""
import json
import pathlib
import re
import subprocess

top = pathlib.Path(__file__).parent / ".."
subprocess.check_call(["stet", "build", top / "src/main.stet", "-o", "blower"])
town = json.loads((top / "examples/town.json").read_text())


def cost_with(hours, price):
    prices = [price if hour in hours else usual for hour, usual in enumerate(town["prices_per_kwh"])]
    pathlib.Path("plant.json").write_text(json.dumps(dict(town, prices_per_kwh=prices)))
    report = subprocess.check_output(["./blower", "plant.json"], text=True)
    return float(re.search(r"costing (\S+)", report)[1])


# These are the costs of answers that were found with a price of 1, and don't run in that hour.
for hour, known in [(3, 179.45), (8, 182.36), (17, 183.92)]:
    for price in [1000, 1_000_000]:
        cost = cost_with([hour], price)
        assert cost <= 1.02 * known, (hour, price, cost)
