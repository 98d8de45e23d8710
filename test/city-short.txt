The cheapest passing timetable, of 2,434 tried:

on     off       run    rest
00:35  00:50  15 min  20 min
01:10  01:25  15 min  20 min
01:45  02:00  15 min  20 min
02:20  02:35  15 min  55 min
03:30  03:45  15 min  20 min
04:05  04:20  15 min  20 min
04:40  04:56  16 min  20 min
05:16  05:31  15 min  20 min
05:51  06:06  15 min  20 min
06:26  06:41  15 min  20 min
07:01  07:16  15 min  24 min
07:40  07:55  15 min  16 min
08:11  08:26  15 min  20 min
08:46  09:01  15 min  20 min
09:21  09:36  15 min  21 min
09:57  10:12  15 min  20 min
10:32  10:47  15 min  20 min
11:07  11:22  15 min  20 min
11:42  11:57  15 min  20 min
12:17  12:32  15 min  20 min
12:52  13:07  15 min  20 min
13:27  13:42  15 min  20 min
14:02  14:32  30 min  41 min
15:13  15:28  15 min  20 min
15:48  16:03  15 min  20 min
16:23  16:38  15 min  20 min
16:58  17:13  15 min  20 min
17:33  17:48  15 min  55 min
18:43  18:58  15 min  21 min
19:19  19:34  15 min  55 min
20:29  20:44  15 min  20 min
21:04  21:19  15 min  20 min
21:39  21:54  15 min  20 min
22:14  22:29  15 min  20 min
22:49  23:04  15 min  20 min
23:24  23:39  15 min  56 min

Each day: 556 min of air, 3706.7 kWh, costing 598.09 (nonstop would cost 1562.00).

mg/L                   dry  cloudburst  night storm  wet spell   thaw  limit   used
ammonia peak         4.541       4.541        4.686      4.672  4.598      5  93.7%
ammonia mean         2.251       2.475        2.251      2.272  2.251    2.5  99.0%
nitrate peak         6.462       6.462        6.462      6.462  6.462      8  80.8%
total nitrogen peak  8.425       8.646        8.425      8.425  8.425     10  86.5%
total nitrogen mean  5.541       5.666        5.541      5.541  5.546   6.35  89.2%
