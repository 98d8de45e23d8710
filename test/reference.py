#!/usr/bin/env python3
"""Checks what the built program prints against a separate solution of the equations in README.md.

This shares nothing with the program. It reads the printed timetable back, and integrates it by
Runge-Kutta in finer steps, for a fixed number of days that's far more than the plants need.
With --full it tries whole searches, which take minutes unless the program is an optimized build.
"""
import itertools
import json
import os
import pathlib
import re
import subprocess
import sys
from fractions import Fraction

DRY_DAYS = 15
SERIES = ["flow_m3_per_hour", "ammonia_mg_per_l", "nitrate_mg_per_l"]


def at(series, minute, minutes=1440):
    return series[minute * len(series) // minutes]


def monod(reaction, level):
    return reaction["mg_per_l_per_hour"] * level / (reaction["half_saturation_mg_per_l"] + level)


def slope(plant, inflow, minute, has_air, state):
    """`state` has each tank's ammonia and then its nitrate, and the result is in mg/L an hour."""
    fresh, recycle = at(inflow["flow_m3_per_hour"], minute), plant.get("recycle_m3_per_hour", 0)
    flow = fresh + recycle
    ammonia_in = fresh * at(inflow["ammonia_mg_per_l"], minute) + recycle * state[-2]
    nitrate_in = fresh * at(inflow.get("nitrate_mg_per_l", [0]), minute) + recycle * state[-1]
    rates = []
    for tank, ammonia, nitrate in zip(plant["tanks"], state[::2], state[1::2]):
        is_aerobic = has_air and tank["aerated"]
        made = monod(plant["nitrification"], ammonia) if is_aerobic else 0
        removed = 0 if is_aerobic else monod(plant["denitrification"], nitrate)
        rates.append((ammonia_in - flow * ammonia) / tank["volume_m3"] - made)
        rates.append((nitrate_in - flow * nitrate) / tank["volume_m3"] + made - removed)
        ammonia_in, nitrate_in = flow * ammonia, flow * nitrate
    return rates


def run_day(plant, inflow, air, state, steps=2):
    hours, samples = 1 / 60 / steps, []
    for minute in sorted(list(range(1440)) * steps):
        def slope_after(time, rates):
            moved = [level + time * rate for level, rate in zip(state, rates)]
            return slope(plant, inflow, minute, air[minute], moved)

        a = slope_after(0, state)
        b = slope_after(hours / 2, a)
        c = slope_after(hours / 2, b)
        d = slope_after(hours, c)
        after = [s + hours * (p + 2 * q + 2 * r + t) / 6 for s, p, q, r, t in zip(state, a, b, c, d)]
        samples.append((at(inflow["flow_m3_per_hour"], minute), state[-2:], after[-2:]))
        state = after

    levels, volume = {}, sum(flow for flow, _, _ in samples)
    for name, pick in [("ammonia", lambda w: w[0]), ("nitrate", lambda w: w[1]), ("total nitrogen", sum)]:
        levels[f"{name} peak"] = max(pick(end) for _, _, end in samples)
        levels[f"{name} mean"] = sum(f * (pick(s) + pick(e)) / 2 for f, s, e in samples) / volume
    return state, levels


def run_days(plant, inflows, air, state):
    days = []
    for inflow in inflows:
        state, levels = run_day(plant, inflow, air, state)
        days.append(levels)
    return state, days


def rainy_days(dry, rain, start):
    """Returns an inflow for each day that the rain falls on."""
    days = [{name: [at(dry.get(name, [0]), minute) for minute in range(1440)] for name in SERIES}
            for _ in range(0, start + rain["minutes"], 1440)]
    for elapsed in range(rain["minutes"]):
        day, minute = divmod(start + elapsed, 1440)
        flow, *levels = (at(rain.get(name, [0]), elapsed, rain["minutes"]) for name in SERIES)
        days[day][SERIES[0]][minute] += flow
        for name, level in zip(SERIES[1:], levels):
            days[day][name][minute] += (level - days[day][name][minute]) * flow / days[day][SERIES[0]][minute]
    return days


def arrivals(plant, storm):
    """Returns the inflows of the storm's days, for each of its starts."""
    if "inflow" in storm:
        return {None: [storm["inflow"]] * storm.get("days", 1)}
    times = [f"{hour:02}:{minute:02}" for hour in range(24) for minute in range(60)] * 2
    first, last = storm.get("between", ["00:00", "23:59"])
    window = times[times.index(first):times.index(last, times.index(first)) + 1]
    return {time: rainy_days(plant["dry"], storm["rain"], times.index(time))
            for time in window[::storm.get("every_minutes", 30)]}


def read_air(report):
    air = [False] * 1440
    for times in re.findall(r"^(\d\d):(\d\d)  (\d\d):(\d\d)", report, re.M):
        on_hour, on_minute, off_hour, off_minute = map(int, times)
        on, off = 60 * on_hour + on_minute, 60 * off_hour + off_minute
        for minute in range(on, on + (off - on) % 1440):
            air[minute % 1440] = True
    return air


def check_comparison(plant, report, air):
    """The plant's current timetable has to be one that passes."""
    mine = read_air("\n".join("  ".join(times) for times in plant["current_timetable"]))
    own, offered = (sum(Fraction(str(at(plant["prices_per_kwh"], minute))) for minute in range(1440) if on[minute])
                    * plant["blower"]["kilowatts"] / 60 for on in [mine, air])
    if own > offered:
        line = f"Your current timetable costs {float(own):.2f}, so this saves {float(own - offered):.2f} a day."
        assert report.startswith("The cheapest") and f").\n{line}\n\n" in report
    else:
        assert report.startswith("Keep your current timetable.") and "saves" not in report
        assert air == mine


def check(plant, *options):
    """Returns the daily cost of the program's timetable, once it has passed every check."""
    pathlib.Path("plant.json").write_text(json.dumps(plant))
    report = subprocess.check_output([os.environ["PROGRAM"], "plant.json", *options], text=True)
    print(report)
    air, blower = read_air(report), plant["blower"]

    spells = [(is_on, len(list(spell))) for is_on, spell in itertools.groupby(air * 3)][1:-1]
    assert spells
    for is_on, minutes in spells:
        assert minutes >= blower["min_run_minutes" if is_on else "min_rest_minutes"]

    prices = [at(plant["prices_per_kwh"], minute) for minute in range(1440) if air[minute]]
    cost = float(re.search(r"costing (\S+)", report)[1])
    assert abs(cost - sum(prices) * blower["kilowatts"] / 60) < 0.0051
    if "current_timetable" in plant:
        check_comparison(plant, report, air)

    dry = [plant["dry"]] * DRY_DAYS
    cycle, days = run_days(plant, dry, air, [10.0] * 2 * len(plant["tanks"]))
    weathers = [{None: days[-1:]}]
    for storm in plant["storms"]:
        weathers.append({start: run_days(plant, inflows + dry, air, cycle)[1]
                         for start, inflows in arrivals(plant, storm).items()})

    for pollutant, ceilings in plant["limits_mg_per_l"].items():
        for measure, limit in ceilings.items():
            name = f"{pollutant.replace('_', ' ')} {measure}"
            printed = iter(re.search(f"^{name}(.*)", report, re.M)[1].split())
            for starts, shown in zip(weathers, printed):
                levels = {start: max(day[name] for day in days) for start, days in starts.items()}
                level = max(levels.values())
                assert level <= limit, (name, level)
                assert abs(level - float(shown)) <= 0.001 + 0.001 * level, (name, level, shown)
                if None not in starts:
                    start = next(printed)
                    named = weathers[0][None][0][name] if start == "-" else levels[start]
                    assert level - named <= 0.002, (name, level, start, named)
    return cost


town = json.loads((pathlib.Path(__file__).parent / "../examples/town.json").read_text())
rainy = json.loads((pathlib.Path(__file__).parent / "../examples/rainy-town.json").read_text())

# The town's answer from a whole search, in another order.
TIMES = """23:02 00:06 12:22 12:55 01:52 02:30 04:00 04:41 06:07 07:00 08:28 09:02 10:00 10:41
           11:07 11:43 13:48 14:27 15:09 16:00 16:57 17:36 21:00 21:48 19:00 19:46""".split()
tuned = dict(town, current_timetable=list(zip(TIMES[::2], TIMES[1::2])))

if sys.argv[1:] == ["--full"]:
    # The best evenly spaced timetable costs 213.47, and longer searches get no lower than 179.3.
    assert check(town) < 181
    assert check(town, "--grid", "1", "--rounds", "0") <= 213.47
    assert check(tuned, "--grid", "1") == 179.37

    # With long runs and these limits, no evenly spaced timetable passes.
    town["blower"].update(min_run_minutes=60, min_rest_minutes=45)
    town["limits_mg_per_l"] = {"ammonia": {"peak": 3}, "nitrate": {"peak": 13}}
    assert check(town) < 223
    assert check(rainy) < 205
else:
    assert check(town, "--grid", "50", "--rounds", "12") < 213.47
    assert check(tuned, "--grid", "240", "--rounds", "0") == 179.37

    # Under a looser permit, there's something to save.
    loose = dict(tuned, limits_mg_per_l={"ammonia": {"peak": 15}})
    assert check(loose, "--grid", "240", "--rounds", "0") < 179.37

    # Two of these starts carry the rain past midnight, and the third comes after it.
    rainy["storms"] = [dict(rainy["storms"][0], between=["18:10", "01:00"], every_minutes=185)]
    check(rainy, "--grid", "50", "--rounds", "12")
