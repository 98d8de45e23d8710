#!/bin/sh
# These 40 tanks hold years of inflow, so a day only repeats if it does so to the last bit, and
# rounding keeps it from that. PROGRAM is the full path of an optimized build.
set -eu
work=$(mktemp -d)
trap 'rm -r "$work"' EXIT
cd "$work"
cat > plant.json <<END
{
  "tanks": [$(yes '{"volume_m3": 1000, "aerated": true}' | head -n 40 | paste -sd,)],
  "nitrification": {"mg_per_l_per_hour": 0.0002, "half_saturation_mg_per_l": 1},
  "denitrification": {"mg_per_l_per_hour": 0.0001, "half_saturation_mg_per_l": 1},
  "blower": {"kilowatts": 10, "min_run_minutes": 1440, "min_rest_minutes": 1440},
  "prices_per_kwh": [0.1],
  "dry": {"flow_m3_per_hour": [1], "ammonia_mg_per_l": [21]},
  "limits_mg_per_l": {"ammonia": {"peak": 25}}
}
END
code=0
"$PROGRAM" plant.json --rounds 0 > out 2> err || code=$?
[ "$code" = 4 ] || { echo "expected exit code 4, but got $code"; exit 1; }
grep -q 'the tanks never settled into a daily cycle' err
diff /dev/null out
