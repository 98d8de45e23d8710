{
  "tanks": [
    { "volume_m3": 1000, "aerated": false },
    { "volume_m3": 3000, "aerated": true },
    { "volume_m3": 3000, "aerated": true }
  ],
  "recycle_m3_per_hour": 800,
  "nitrification": { "mg_per_l_per_hour": 7, "half_saturation_mg_per_l": 1 },
  "denitrification": { "mg_per_l_per_hour": 3, "half_saturation_mg_per_l": 0.5 },
  "blower": { "kilowatts": 110, "min_run_minutes": 30, "min_rest_minutes": 20 },
  "prices_per_kwh": [
    0.11, 0.11, 0.11, 0.11, 0.11, 0.11, 0.11, 0.22, 0.22, 0.22, 0.18, 0.18,
    0.18, 0.18, 0.18, 0.18, 0.36, 0.36, 0.36, 0.22, 0.22, 0.18, 0.18, 0.11
  ],
  "dry": {
    "flow_m3_per_hour": [
      260, 220, 190, 180, 190, 240, 340, 470, 540, 530, 490, 460,
      450, 430, 410, 400, 420, 460, 510, 520, 480, 430, 370, 310
    ],
    "ammonia_mg_per_l": [28, 26, 30, 40, 42, 36, 33, 32, 34, 37, 35, 31]
  },
  "storms": [
    {
      "name": "cloudburst",
      "between": ["00:00", "23:59"],
      "every_minutes": 30,
      "rain": {
        "minutes": 480,
        "flow_m3_per_hour": [900, 1050, 400, 100],
        "ammonia_mg_per_l": [9, 1.5, 0, 0]
      }
    },
    {
      "name": "wet spell",
      "days": 2,
      "inflow": {
        "flow_m3_per_hour": [620, 660, 920, 840, 880, 800],
        "ammonia_mg_per_l": [10, 16, 22, 17, 19, 16],
        "nitrate_mg_per_l": [1]
      }
    }
  ],
  "limits_mg_per_l": {
    "ammonia": { "peak": 5, "mean": 3 },
    "nitrate": { "peak": 8 },
    "total_nitrogen": { "mean": 7.5 }
  }
}
