# Notes

## Open questions
- **Cheapest of which timetables?** There are too many to try them all. The command tries every
  evenly spaced timetable on a grid, and then varies the best ones minute by minute. It prints the
  cheapest passing one that it tried, which may not be the cheapest that exists.
- **What comes before and after a storm?** The spec doesn't say. Each storm arrives at midnight on
  tanks that have settled into their dry cycle, and the dry days that follow count as part of it.
  Two different storms never follow each other.
- **Is a limit on the peak or on the average?** Permits use both, so an operator may give either.
- **One blower or several?** One timetable switches the air for every aerated tank.

## Rules that must always hold
1. A recommended timetable meets every limit that I supplied, on dry days and on storm days.
2. My blower runs and rests for whole minutes, and never for less than its minimums, even across
   midnight.
3. No concentration ever goes negative.
4. Each lane agrees with a plain run of its timetable, within tolerance.
5. No timetable that was tried and passed is cheaper than the one that I'm given.
6. If nothing passes, or my file has a mistake, I'm told so and given no timetable.
