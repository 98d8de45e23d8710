The cheapest passing timetable, of 288,364 tried:

on     off       run     rest
01:10  01:53  43 min   99 min
03:32  04:06  34 min   77 min
05:23  06:01  38 min   68 min
07:09  07:30  21 min   57 min
08:27  08:48  21 min   41 min
09:29  09:58  29 min   34 min
10:32  11:28  56 min   30 min
11:58  12:28  30 min   41 min
13:09  13:45  36 min   57 min
14:42  15:33  51 min   34 min
16:07  16:40  33 min  140 min
19:00  19:19  19 min   40 min
19:59  20:22  23 min   38 min
21:00  22:00  60 min   60 min
23:00  23:48  48 min   82 min

Each day: 542 min of air, 3613.3 kWh, costing 538.45 (nonstop would cost 1562.00).

mg/L                   dry  cloudburst  night storm  wet spell   thaw  limit   used
ammonia peak         4.991       4.991        4.991      4.991  4.991      5  99.8%
ammonia mean         2.363       2.496        2.363      2.438  2.363    2.5  99.8%
nitrate peak         7.988       7.988        7.988      7.988  7.988      8  99.9%
total nitrogen peak  9.833       9.938        9.833      9.833  9.833     10  99.4%
total nitrogen mean  6.134       6.342        6.134      6.134  6.134   6.35  99.9%
