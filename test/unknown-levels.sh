#!/bin/sh
# With a recycle of 100,000 times the inflow, 32 bits can only follow the nitrate while it's being
# removed, which air stops. The program is built here, since $PROGRAM isn't optimized.
set -eu
stet build "$(dirname "$0")/../src/main.stet" -o blower

# Takes any more fields, and prints the report and the exit code.
try() {
  cat > plant.json <<END
{
  "tanks": [{"volume_m3": 400, "aerated": true}],
  "recycle_m3_per_hour": 10000000,
  "nitrification": {"mg_per_l_per_hour": 0, "half_saturation_mg_per_l": 1},
  "denitrification": {"mg_per_l_per_hour": 100, "half_saturation_mg_per_l": 1},
  "blower": {"kilowatts": 10, "min_run_minutes": 1440, "min_rest_minutes": 1440},
  "prices_per_kwh": [0],
  "dry": {"flow_m3_per_hour": [100], "ammonia_mg_per_l": [0], "nitrate_mg_per_l": [21]},
  "limits_mg_per_l": {"nitrate": {"peak": 1}} $1
}
END
  code=0
  ./blower --rounds 0 plant.json 2> err || code=$?
  echo "exit code $code"
}

try '' > usual
grep -qx 'exit code 0' usual

# A timetable that breaks a minimum can't be kept anyway, so it doesn't stop the report.
try ', "current_timetable": [["00:00", "23:59"]]' > out
diff usual out
grep -v 'this will be slow' err > reasons
diff - reasons <<END
blower: your current timetable can't be kept, as a run or a rest is shorter than the blower's minimum
blower: your current timetable can't be kept, as its levels can't be worked out
END

# One that keeps the minimums might have been the answer.
try ', "current_timetable": [["00:00", "00:00"]]' > out
echo 'exit code 4' | diff - out
