The cheapest passing timetable, of 287,089 tried:

on     off       run     rest
01:52  02:30  38 min   90 min
04:00  04:41  41 min   86 min
06:07  07:00  53 min   88 min
08:28  09:02  34 min   58 min
10:00  10:41  41 min   26 min
11:07  11:43  36 min   39 min
12:22  12:55  33 min   53 min
13:48  14:27  39 min   42 min
15:09  16:00  51 min   57 min
16:57  17:36  39 min   84 min
19:00  19:46  46 min   74 min
21:00  21:48  48 min   74 min
23:02  00:06  64 min  106 min

Each day: 563 min of air, 1032.2 kWh, costing 179.37 (nonstop would cost 495.00).

mg/L                   dry  cloudburst  wet spell  limit   used
ammonia peak         4.973       4.987      4.973      5  99.7%
ammonia mean         2.423       2.995      2.423      3  99.8%
nitrate peak         7.982       7.982      7.982      8  99.8%
total nitrogen mean  6.475       6.991      6.475      7  99.9%
