#!/bin/sh
# Strong liquor behind a balancing tank that holds ten days of it. Its daily cycle peaks at 27.28826
# by Runge-Kutta. The program is built here, since $PROGRAM isn't optimized.
set -eu
stet build "$(dirname "$0")/../src/main.stet" -o blower

# Takes the limit and any more fields, and prints the report and the exit code.
try() {
  cat > plant.json <<END
{
  "tanks": [{"volume_m3": 2400, "aerated": false}, {"volume_m3": 120, "aerated": true}],
  "nitrification": {"mg_per_l_per_hour": 168, "half_saturation_mg_per_l": 1},
  "denitrification": {"mg_per_l_per_hour": 1, "half_saturation_mg_per_l": 0.5},
  "blower": {"kilowatts": 30, "min_run_minutes": 60, "min_rest_minutes": 60},
  "prices_per_kwh": [0.2],
  "dry": {"flow_m3_per_hour": [0, 20, 20, 0], "ammonia_mg_per_l": [1000]},
  "limits_mg_per_l": {"ammonia": {"peak": $1}} $2
}
END
  code=0
  ./blower --grid 360 --rounds 0 plant.json || code=$?
  echo "exit code $code"
}

mine=', "current_timetable": [["06:00", "18:14"]]'

for more in '' "$mine"; do
  try 27.285 "$more" > out
  diff - out <<END
No timetable passed, of 35 tried. This is the outflow of the nearest miss:

mg/L             dry   limit    used
ammonia peak  27.288  27.285  100.0%  over
exit code 1
END
done

try 28 "$mine" > out
diff - out <<END
Keep your current timetable. Nothing cheaper passed, of 35 tried:

on     off        run     rest
06:00  18:14  734 min  706 min

Each day: 734 min of air, 367.0 kWh, costing 73.40 (nonstop would cost 144.00).

mg/L             dry  limit   used
ammonia peak  27.288     28  97.5%
exit code 0
END
