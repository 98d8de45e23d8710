# Notes

## Rules that must always hold
Being told to keep my current timetable counts as a recommendation.

1. A recommended timetable meets every limit that I supplied, on dry days and on storm days, at
   whichever of my start times the rain begins.
2. My blower runs and rests for whole minutes, and never for less than its minimums, even across
   midnight.
3. No concentration ever goes negative.
4. Each lane agrees with a plain run of its timetable, within tolerance.
5. No timetable that was tried, and passes at every start, is cheaper than the one that I'm given.
6. If nothing passes, or my file has a mistake, I'm told so and given no timetable.
7. Every start in my window is tried, and none outside it, and at each one all of the rain's water
   and nitrogen reaches the tanks exactly once.
8. The saving that I'm shown is my timetable's cost less the recommended one's.
9. When I'm told to keep my timetable, the report shows exactly the minutes that I gave, with their
   own cost and levels.
10. The levels that I'm shown are within the tolerance of the true repeating cycle's, however strong
    the inflow and large the tanks.
11. A limit that I've written is either enforced or refused.
12. When my timetable can't be kept, I'm told every limit that it misses.

## Other rules
### My file
- A file is refused if it has an unknown or repeated field, no limit, or a day with no flow at all.
  None of a storm's fields can be `null`, and nor can `current_timetable`.
- A quantity is from 0.000001 to 1,000,000,000, so that the lanes' floats can hold it. A flow, a
  concentration or a reaction's rate may also be 0. A price is within 1,000,000,000 of 0.
- A time has two digits on each side of its colon, and `7:00` and `24:00` are both refused.
- The steps of `every_minutes` count from the window's first time, and don't start again at
  midnight. The second time is only tried if a step lands on it.
- A minimum is from 1 to 1440 minutes. A blower that's always on or never on keeps any minimums.

### The answer
- Whether a timetable clears a limit by the tolerance goes by the lanes' levels, for my current
  timetable too, and they can differ a little from the printed ones. Nothing can clear a limit of
  0.001 mg/L or less.
- One blower switches the air for every aerated tank, and starting it costs nothing extra. Of two
  passing timetables from the search that cost the same, the one with fewer starts wins.
- A huge price doesn't forbid its hour. If nothing that was tried passes without air then, I may be
  given a timetable that pays it.
- A peak is taken from the last tank all day, even during hours when nothing flows out.
- The nearest miss is the timetable whose overshoots, each as a share of its limit, add up to least.
  Each is taken at its worst storm and start. It may show no limit as `over`, if it only missed by
  the tolerance.
- Rounding can keep very full tanks from settling as closely as README.md says. After 100 times the
  days that they hold, and 100 more, nothing is left of their start. It's then enough that each tank
  repeats to a small share of its own level.

### The report
- `from` goes by the printed levels, so it's `-` if the storm's level prints no higher than the dry
  one. `used` and `over` go by the exact ones.
- Costs are compared exactly, so a saving may print as 0.00, or differ by 0.01 from the difference
  of the printed costs.
- The count of timetables tried includes any that were tried more than once. If the search starts
  again with shorter steps, so does the count.

### Slow and unreliable searches
- A plant that needs over 20 steps a minute, or holds over 20 days of inflow, gets a warning on
  standard error that the search will be slow. It's still simulated, however long that takes.
- Exit code 4 only comes from a timetable that's looked at closely enough. Tanks that never settle
  are only noticed in a full run. Steps that are still too long when they're 64 times shorter are
  only noticed for the winner, so another timetable may be passed over because long steps overstated
  its levels. My current timetable gets both checks if nothing cheaper passed, but it's never the
  cause if it breaks a minimum. A plant that's beyond 32-bit floats ends this way, as one can that
  recycles 100,000 times its inflow or holds years of it.
