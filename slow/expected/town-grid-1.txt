The cheapest passing timetable, of 3,301,654 tried:

on     off       run    rest
01:18  01:51  33 min  69 min
03:00  03:30  30 min  78 min
04:48  05:21  33 min  52 min
06:13  07:00  47 min  85 min
08:25  08:59  34 min  62 min
10:01  10:51  50 min  42 min
11:33  12:21  48 min  62 min
13:23  14:15  52 min  54 min
15:09  16:00  51 min  58 min
16:58  17:37  39 min  83 min
19:00  19:45  45 min  74 min
20:59  21:47  48 min  73 min
23:00  23:54  54 min  84 min

Each day: 564 min of air, 1034.0 kWh, costing 179.57 (nonstop would cost 495.00).

mg/L                   dry  cloudburst  wet spell  limit   used
ammonia peak         4.971       4.992      4.971      5  99.8%
ammonia mean         2.422       2.995      2.422      3  99.8%
nitrate peak         7.977       7.977      7.977      8  99.7%
total nitrogen mean  6.443       6.978      6.443      7  99.7%
