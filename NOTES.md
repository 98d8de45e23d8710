# Notes

## Open questions
None.

## Rules that must always hold
1. A recommended timetable meets every limit that I supplied, on dry days and on storm days, at
   whichever of my start times the rain begins.
2. My blower runs and rests for whole minutes, and never for less than its minimums, even across
   midnight.
3. No concentration ever goes negative.
4. Each lane agrees with a plain run of its timetable, within tolerance.
5. No timetable that was tried, and passes at every start, is cheaper than the one that I'm given.
6. If nothing passes, or my file has a mistake, I'm told so and given no timetable.
7. Every start in my window is tried, and none outside it, and at each one all of the rain's water
   and nitrogen reaches the tanks exactly once.
8. The saving that I'm shown is my timetable's cost less the recommended one's.
9. When I'm told to keep my timetable, the report shows exactly the minutes that I gave, with their
   own cost and levels.
10. The levels that I'm shown are within the tolerance of the true repeating cycle's, however strong
    the inflow and large the tanks.
11. A limit that I've written is either enforced or refused.
12. When my timetable can't be kept, I'm told every limit that it misses.

## Other rules
- The cheapest of the timetables tried will do.
- A huge price doesn't forbid its hour. If nothing that was tried passes without air then, I may be
  given a timetable that pays it.
- A timetable has to clear each limit by the tolerance. So a plant whose best peak is 1.000 mg/L is
  told that nothing passes a limit of 1.001. That margin is taken from the lanes' levels, for my
  current timetable too, and they can differ a little from the printed ones.
- One blower switches the air for every aerated tank.
- Storms never follow each other. Each start of each storm finds the tanks in their dry cycle.
- Rain is added to the dry inflow of each minute that it falls in, and runs on past midnight. A
  storm with `inflow` replaces the dry inflow from midnight, and holds only for its own hours.
- The steps of `every_minutes` count from the window's first time, and don't start again at
  midnight. The second time is only tried if a step lands on it.
- A time has two digits on each side of its colon, so `7:00` and `24:00` are refused.
- `from` goes by the printed levels. It's the window's first start whose level prints as the worst
  does, or `-` if that prints no higher than the dry level. `used` and `over` go by the exact ones.
- Of two passing timetables that cost the same, my current one wins, and otherwise the one with
  fewer starts. Starting the blower costs nothing extra.
- Being told to keep my current timetable is a recommendation, so rules 1 to 5 cover it. If it
  passes, it's kept even when nothing that the search tried does.
- If a cheaper timetable passes, mine is only costed. I'm shown the saving, but not whether mine
  breaks a limit or a minimum.
- Costs are compared exactly, so a saving may print as 0.00, or differ by 0.01 from the difference
  of the printed costs.
- A blower that's always on or never on keeps any minimums. A minimum is from 1 to 1440 minutes.
- A file is refused if it has an unknown or repeated name, no limit, or a day with no flow at all.
  None of a storm's fields can be `null`, and nor can `current_timetable`.
- A quantity is from 0.000001 to 1,000,000,000, so that the lanes' floats can hold it. A flow, a
  concentration or a reaction's rate may also be 0. A price is within 1,000,000,000 of 0.
- A peak is taken from the last tank all day, even during hours when nothing flows out.
- The nearest miss is the timetable whose overshoots, each as a share of its limit, add up to least.
  Each is taken at its worst storm and start. It may show no limit as `over`, if it only missed by
  the tolerance.
- No timetable can clear a limit of 0.001 mg/L or less, as that's within the tolerance of zero.
- The count of timetables tried includes any that were tried more than once, and those that were
  ruled out without a full run. If the search starts again with shorter steps, so does the count.
  My current timetable isn't counted.
- Only the winner's steps are checked for being too long, and my current timetable's if nothing
  cheaper passed. Another timetable may be passed over because long steps overstated its levels. If
  steps 64 times shorter won't do for either of those two, the exit code is 4.
- The command only stops for tanks that never settle if that happens in a full run, which my current
  timetable gets if nothing cheaper passed. A timetable that's ruled out sooner isn't checked
  for it.
- Rounding can keep very full tanks from settling as closely as README.md says. After 100 times the
  days that they hold, and 100 more, nothing is left of their start. It's then enough that each tank
  repeats to a small share of its own level.
- If my current timetable breaks a minimum, it's never the cause of exit code 4. I'm told that "its
  levels can't be worked out" instead.
- A plant that's beyond 32-bit floats gets exit code 4 and no timetable. A recycle of 100,000 times
  the inflow can do that, and so can tanks that hold years of it.
- A plant that needs over 20 steps a minute, or holds over 20 days of inflow, gets a warning on
  standard error that the search will be slow. It's still simulated, however long that takes.
