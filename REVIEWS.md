# Reviews

## 2027-01-09, of f447654
**No bug was found.**

### What was tried
- About 1,500 random plants, judged by a separate Runge-Kutta solution and exact costs. They had up
  to 9 tanks, rain past midnight, pumped inflows, slugs, large recycles, weeks of residence, negative
  prices and current timetables. No recommendation broke a limit or a minimum. Levels, `from`, costs
  and savings matched, and no run panicked or exited with 4.
- 880 searches with `--rounds 0`, against that solution's run of every timetable on the grid. None
  passed over a cheaper timetable that clears the tolerance.
- Giving an answer back as `current_timetable`. It was always kept, with the same report.
- Current timetables that overlap, touch at midnight, repeat a run, are always on or have 720 runs,
  and badly formed times. Prices of 0 and ±1e9, minimums of 1, and a storm of 365 days.
- A file that's cut short, doubled, deeply nested, linked or piped, odd storm names, a full disk, and
  one core against four.

Not reached: exit code 4, so also a current timetable that never settles or can't be confirmed.

### For the owner to decide
README.md or NOTES.md allows each of these, but they could hurt an operator. The worst is first.

1. **The reason for not keeping my timetable can hide a real breach.** Take examples/town.json, with
   its own answer (in README.md) as `current_timetable`, and just the limits
   `{"ammonia": {"peak": 4.99}, "nitrate": {"peak": 4}}`. Nothing passes, and all that I'm told of
   mine is that "its ammonia peak of 4.987 is within the tolerance of the limit of 4.99". That sounds
   safe to go on running, but its nitrate peak is 7.982, twice the limit. Should the worst reason be
   given, or all of them?
2. **Rain between two starts can break a limit, and the report doesn't say so.** The answer for
   examples/rainy-town.json goes over its ammonia peak of 5 at 52 of the day's 1,440 starts, and
   reaches 5.030 from 19:17. Short rain is worse. Make its only storm 20 minutes of 4,500 m3 an hour
   with 4 mg/L of ammonia, and its only limit that peak. The report shows 4.994, but 248 starts go
   over, and 09:46 gives 5.407. Should the report name the step, or the default step be shorter?
3. **I can be offered a dearer timetable though mine is under every limit.** With the town's answer as
   mine, lower its ammonia peak limit to 4.99. Mine peaks at 4.987 and costs 179.37. With
   `--rounds 0` I'm offered "the cheapest passing timetable" at 217.36. Only standard error mentions
   mine, so a saved report doesn't. These are the two open questions in NOTES.md.
4. **The search is slow, with no warning, when air makes almost no difference.** On four cores,
   examples/rainy-town.json takes 3 s. It takes 83 s to say that nothing passes if no tank is
   aerated, 82 s with a nitrification rate of 0, and 65 s with 0.007 (g/L in place of mg/L). Should
   such a file be refused, or get a warning?
5. **A huge price that's meant to forbid an hour makes the answer dearer.** With 1000 for 03:00, the
   town's answer costs 189.26, against 179.45 with 1.

Smaller things, on which the documents are silent or unclear:
- A limit of `null` counts as no limit, though `null` is refused in a storm. So
  `{"ammonia": {"peak": null}, "nitrate": {"peak": 8}}` tells the town to leave the blower off.
- An exact half cent rounds either way: 0.125 and 0.135 both print as 0.13. A tiny negative cost
  prints as -0.00.
- Two storms may have the same `name`. The "repeated name" that NOTES.md refuses is a field's.
