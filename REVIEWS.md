# Reviews

## 2027-01-09, of f447654
**No bug was found.**

### What was tried
- About 1,500 random plants, judged by a separate Runge-Kutta solution and exact costs. They had up
  to 9 tanks, rain past midnight, pumped inflows, slugs, large recycles, weeks of residence, negative
  prices and current timetables. No recommendation broke a limit or a minimum. Levels, `from`, costs
  and savings matched, and no run panicked or exited with 4.
- 880 searches with `--rounds 0`, against that solution's run of every timetable on the grid. None
  passed over a cheaper timetable that clears the tolerance.
- Giving an answer back as `current_timetable`. It was always kept, with the same report.
- Current timetables that overlap, touch at midnight, repeat a run, are always on or have 720 runs,
  and badly formed times. Prices of 0 and ±1e9, minimums of 1, and a storm of 365 days.
- A file that's cut short, doubled, deeply nested, linked or piped, odd storm names, a full disk, and
  one core against four.

Not reached: exit code 4, so also a current timetable that never settles or can't be confirmed.

### For the owner to decide
README.md or NOTES.md allows each of these, but they could hurt an operator. The worst is first.

1. **The reason for not keeping my timetable can hide a real breach.** Take examples/town.json, with
   its own answer (in README.md) as `current_timetable`, and just the limits
   `{"ammonia": {"peak": 4.99}, "nitrate": {"peak": 4}}`. Nothing passes, and all that I'm told of
   mine is that "its ammonia peak of 4.987 is within the tolerance of the limit of 4.99". That sounds
   safe to go on running, but its nitrate peak is 7.982, twice the limit. Should the worst reason be
   given, or all of them?
2. **Rain between two starts can break a limit, and the report doesn't say so.** The answer for
   examples/rainy-town.json goes over its ammonia peak of 5 at 52 of the day's 1,440 starts, and
   reaches 5.030 from 19:17. Short rain is worse. Make its only storm 20 minutes of 4,500 m3 an hour
   with 4 mg/L of ammonia, and its only limit that peak. The report shows 4.994, but 248 starts go
   over, and 09:46 gives 5.407. Should the report name the step, or the default step be shorter?
3. **I can be offered a dearer timetable though mine is under every limit.** With the town's answer as
   mine, lower its ammonia peak limit to 4.99. Mine peaks at 4.987 and costs 179.37. With
   `--rounds 0` I'm offered "the cheapest passing timetable" at 217.36. Only standard error mentions
   mine, so a saved report doesn't. These are the two open questions in NOTES.md.
4. **The search is slow, with no warning, when air makes almost no difference.** On four cores,
   examples/rainy-town.json takes 3 s. It takes 83 s to say that nothing passes if no tank is
   aerated, 82 s with a nitrification rate of 0, and 65 s with 0.007 (g/L in place of mg/L). Should
   such a file be refused, or get a warning?
5. **A huge price that's meant to forbid an hour makes the answer dearer.** With 1000 for 03:00, the
   town's answer costs 189.26, against 179.45 with 1.

Smaller things, on which the documents are silent or unclear:
- A limit of `null` counts as no limit, though `null` is refused in a storm. So
  `{"ammonia": {"peak": null}, "nitrate": {"peak": 8}}` tells the town to leave the blower off.
- An exact half cent rounds either way: 0.125 and 0.135 both print as 0.13. A tiny negative cost
  prints as -0.00.
- Two storms may have the same `name`. The "repeated name" that NOTES.md refuses is a field's.

## 2027-01-09, of d5ca908
**One bug was found.** This review looked where the one above didn't.

### Bug: a timetable is recommended though its daily cycle breaks a limit
This plant treats strong liquor, such as a landfill's, behind a balancing tank that holds ten days:

```json
{"tanks": [{"volume_m3": 2400, "aerated": false}, {"volume_m3": 120, "aerated": true}],
 "nitrification": {"mg_per_l_per_hour": 168, "half_saturation_mg_per_l": 1},
 "denitrification": {"mg_per_l_per_hour": 1, "half_saturation_mg_per_l": 0.5},
 "blower": {"kilowatts": 30, "min_run_minutes": 60, "min_rest_minutes": 60},
 "prices_per_kwh": [0.2],
 "dry": {"flow_m3_per_hour": [0, 20, 20, 0], "ammonia_mg_per_l": [1000]},
 "limits_mg_per_l": {"ammonia": {"peak": 27.285}}}
```

**What it did.** With `--rounds 0` (1 s) it recommends 06:00 to 18:20, and with no options 06:00 to
18:14. Both show an ammonia peak of 27.255 and 99.9% used, and exit with 0 and no warning. Given the
second as `current_timetable`, with `--rounds 0`, it tells me to keep it.

**The right answer** is that nothing passes, with exit code 1. Those timetables peak at 27.288 on
every dry day, and so does nonstop air. SPEC.md and rule 1 in NOTES.md forbid recommending them. A
separate Runge-Kutta solution, run until a day repeats to 1e-8, gives 27.28826 at two step lengths.
The program itself gives 27.288 and `over` after either of these edits, which change no level:
- Take out the first tank. The inflow's strength is constant, so that tank only passes it on.
- Add a storm whose `inflow` is the same as `dry`, with `"days": 100`, and run it with
  `--rounds 0 --grid 240`. The `dry` column says 27.255, and the storm's says 27.288.

**How far it goes.** The breach is small, but the printed level is too low by more than the tolerance
that's meant to make an answer safe. With a rate of 165, a half saturation of 0.5 and a limit of 27,
the default search (5 minutes, with a warning that it's slow) shows 26.971 for a true 27.014. Of 234
such plants, the worst showed 23.582 for 23.643, which is 2.5 times the tolerance. Those with inflows
of 50 or 200 mg/L stayed within it, and some at 800 didn't.

### What else was tried
- About 1,000 short searches on lagoons, balancing tanks, ditches, chains of up to 48 tanks, almost
  clean inflows and one batch a day, each with a current timetable. The same solution judged the 899
  recommendations. None broke a limit, and their levels were within the tolerance. One run, of 13
  tanks, hit my time limit, and takes 15 s alone.
- 166 random plants with the default options, and limits set from a hand-made timetable's levels.
  Whenever that timetable passed, the search found one too. The slowest took 15 s.
- The three examples with minimums from 1 to 120, free, flat and negative prices, and limits that
  can't be met. Also rain from every minute with `--rounds 0`, and a storm of 90 days.
- Other spellings of numbers, values of the wrong type, a byte order mark, UTF-16, an escaped
  repeated name, and bad options. Each was read correctly, or refused with exit code 2.

No run panicked. Exit code 4 still wasn't reached.

### For the owner to decide
1. **A plant can be under both thresholds for the warning, and still take minutes.** The plant above
   has two tanks and no storm. With no options it takes 160 s on four cores and prints no warning, and
   84 s with a limit of 60. Without its first tank it takes 8 s. Should the warning go by the steps
   and the days together?
2. **"No timetable passed" doesn't say that more rounds might find one.** README.md suggests lowering
   `--rounds` when there are many starts. With `--rounds 0`, examples/rainy-town.json exits with 1,
   at its own step and at `"every_minutes": 2`, though the default search passes both.
