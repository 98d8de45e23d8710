#!/bin/sh
# The longest rain, with a value for every minute, from every minute of the day. The program is
# built here, since $PROGRAM isn't optimized.
set -eu
stet build "$(dirname "$0")/../src/main.stet" -o blower
flows=$(yes 300 | head -n 10080 | paste -sd,)
cat > week.json <<END
{
  "tanks": [{"volume_m3": 400, "aerated": true}],
  "nitrification": {"mg_per_l_per_hour": 0, "half_saturation_mg_per_l": 1},
  "denitrification": {"mg_per_l_per_hour": 0, "half_saturation_mg_per_l": 1},
  "blower": {"kilowatts": 10, "min_run_minutes": 1440, "min_rest_minutes": 1440},
  "prices_per_kwh": [0.1],
  "dry": {"flow_m3_per_hour": [100], "ammonia_mg_per_l": [20]},
  "storms": [{
    "name": "week", "between": ["12:01", "12:00"], "every_minutes": 1,
    "rain": {"minutes": 10080, "flow_m3_per_hour": [$flows], "ammonia_mg_per_l": [40]}
  }],
  "limits_mg_per_l": {"ammonia": {"peak": 50}}
}
END
./blower week.json --rounds 0 > out
cat out
grep -qF 'ammonia peak  20.000  35.000  12:01     50  70.0%' out
