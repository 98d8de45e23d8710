{
  "tanks": [
    { "volume_m3": 1500, "aerated": false },
    { "volume_m3": 2000, "aerated": false },
    { "volume_m3": 3000, "aerated": true },
    { "volume_m3": 3500, "aerated": true },
    { "volume_m3": 4000, "aerated": true },
    { "volume_m3": 3500, "aerated": true },
    { "volume_m3": 2500, "aerated": true },
    { "volume_m3": 2000, "aerated": true }
  ],
  "recycle_m3_per_hour": 3882,
  "nitrification": { "mg_per_l_per_hour": 7, "half_saturation_mg_per_l": 1 },
  "denitrification": { "mg_per_l_per_hour": 3, "half_saturation_mg_per_l": 0.5 },
  "blower": { "kilowatts": 400, "min_run_minutes": 15, "min_rest_minutes": 15 },
  "prices_per_kwh": [
    0.1, 0.1, 0.1, 0.1, 0.1, 0.1, 0.1, 0.1, 0.101, 0.103, 0.108, 0.117,
    0.131, 0.152, 0.176, 0.198, 0.213, 0.216, 0.208, 0.193, 0.177, 0.165, 0.159, 0.158,
    0.16, 0.161, 0.16, 0.157, 0.154, 0.152, 0.158, 0.178, 0.216, 0.267, 0.318, 0.35,
    0.348, 0.312, 0.255, 0.198, 0.153, 0.124, 0.11, 0.103, 0.101, 0.1, 0.1, 0.1
  ],
  "dry": {
    "flow_m3_per_hour": [
      789, 769, 753, 740, 731, 724, 720, 718, 718, 720, 724, 730,
      739, 750, 765, 784, 807, 834, 867, 906, 950, 1000, 1056, 1117,
      1183, 1253, 1325, 1398, 1471, 1540, 1606, 1665, 1716, 1758, 1790, 1811,
      1821, 1820, 1810, 1790, 1764, 1733, 1698, 1661, 1625, 1591, 1559, 1531,
      1507, 1486, 1469, 1455, 1442, 1430, 1419, 1406, 1394, 1380, 1366, 1352,
      1339, 1329, 1322, 1320, 1324, 1334, 1351, 1375, 1405, 1441, 1480, 1520,
      1561, 1598, 1630, 1655, 1671, 1676, 1670, 1652, 1623, 1583, 1534, 1477,
      1414, 1347, 1279, 1211, 1144, 1081, 1023, 969, 922, 880, 844, 814
    ],
    "ammonia_mg_per_l": [
      28.4, 28.1, 27.8, 27.6, 27.5, 27.4, 27.3, 27.2, 27.2, 27.1, 27.1, 27.1,
      27.2, 27.2, 27.3, 27.5, 27.7, 28.0, 28.4, 28.8, 29.4, 30.1, 31.0, 32.0,
      33.1, 34.3, 35.5, 36.8, 38.1, 39.3, 40.3, 41.1, 41.7, 42.0, 42.0, 41.7,
      41.1, 40.3, 39.3, 38.1, 36.8, 35.5, 34.3, 33.1, 32.0, 31.0, 30.1, 29.4,
      28.8, 28.4, 28.0, 27.7, 27.5, 27.4, 27.3, 27.3, 27.3, 27.3, 27.4, 27.5,
      27.7, 27.8, 28.1, 28.4, 28.7, 29.1, 29.5, 30.0, 30.6, 31.2, 31.8, 32.4,
      33.1, 33.7, 34.3, 34.8, 35.3, 35.6, 35.9, 36.0, 36.0, 35.9, 35.6, 35.3,
      34.8, 34.3, 33.7, 33.1, 32.4, 31.8, 31.2, 30.6, 30.0, 29.5, 29.1, 28.7
    ]
  },
  "storms": [
    {
      "name": "cloudburst",
      "days": 1,
      "inflow": {
        "flow_m3_per_hour": [
          760, 722, 722, 757, 850, 1027, 1289, 1574, 1776, 1820, 1743, 1698,
          1893, 2472, 3288, 3871, 3920, 3497, 2803, 2146, 1682, 1334, 1054, 862
        ],
        "ammonia_mg_per_l": [
          27.9, 27.3, 27.1, 27.3, 28.2, 30.6, 34.9, 39.8, 42.0, 39.7, 34.4, 28.4,
          22.3, 16.9, 13.5, 11.3, 10.8, 13.3, 19.6, 27.9, 33.2, 33.5, 31.4, 29.3
        ]
      }
    },
    {
      "name": "night storm",
      "days": 1,
      "inflow": {
        "flow_m3_per_hour": [
          1520, 1847, 2125, 2230, 2174, 2053, 1950, 1905, 1899, 1849, 1722, 1575,
          1477, 1424, 1373, 1325, 1342, 1460, 1616, 1681, 1588, 1404, 1273, 1303
        ],
        "ammonia_mg_per_l": [
          15.5, 13.5, 11.7, 10.3, 11.2, 15.3, 23.1, 32.9, 39.3, 39.1, 34.8, 30.5,
          28.2, 27.4, 27.4, 28.0, 29.3, 31.5, 34.0, 35.6, 35.1, 31.8, 26.0, 19.7
        ]
      }
    },
    {
      "name": "wet spell",
      "days": 2,
      "inflow": {
        "flow_m3_per_hour": [
          1446, 1374, 1377, 1451, 1642, 2009, 2564, 3200, 3700, 3875, 3730, 3459,
          3246, 3097, 2929, 2761, 2728, 2904, 3157, 3235, 2989, 2506, 2002, 1638
        ],
        "ammonia_mg_per_l": [
          15.1, 14.8, 14.6, 14.7, 15.0, 16.1, 18.1, 20.2, 20.8, 19.2, 16.5, 14.3,
          13.2, 13.0, 13.2, 13.8, 14.8, 16.3, 17.9, 19.1, 19.2, 18.4, 17.0, 15.9
        ],
        "nitrate_mg_per_l": [1]
      }
    },
    {
      "name": "thaw",
      "days": 3,
      "inflow": {
        "flow_m3_per_hour": [
          1066, 1011, 1010, 1060, 1190, 1440, 1811, 2227, 2549, 2680, 2644, 2570,
          2568, 2613, 2598, 2507, 2461, 2538, 2636, 2581, 2301, 1885, 1488, 1211
        ],
        "ammonia_mg_per_l": [
          19.9, 19.5, 19.4, 19.5, 20.1, 21.8, 24.8, 28.1, 29.3, 27.0, 22.7, 18.7,
          16.2, 14.9, 14.5, 14.8, 16.0, 18.1, 20.8, 23.2, 24.2, 23.7, 22.3, 20.9
        ],
        "nitrate_mg_per_l": [2]
      }
    }
  ],
  "limits_mg_per_l": {
    "ammonia": { "peak": 5, "mean": 2.5 },
    "nitrate": { "peak": 8 },
    "total_nitrogen": { "peak": 10, "mean": 6.35 }
  }
}
