#!/bin/sh
# Tests the output and exit codes of the built program, $PROGRAM. It runs in an empty folder.
set -eu

# Runs a command, saves what it prints in the files out and err, and checks its exit code.
expect_exit() {
  expected_code=$1
  shift
  code=0
  "$@" > out 2> err || code=$?
  if [ "$code" != "$expected_code" ]; then
    echo "$*: expected exit code $expected_code, but got $code: $(cat err)"
    exit 1
  fi
}

expect_text() {
  grep -qF -- "$2" "$1" || { echo "expected '$2' in $1, but got: $(cat "$1")"; exit 1; }
}

expect_exit 2 "$PROGRAM" missing
expect_text err 'no such file or folder'

expect_exit 0 "$PROGRAM" --help
expect_text out usage

town=$(dirname "$0")/../examples/town.json

# The answer doesn't depend on the number of cores.
expect_exit 0 env STET_CORES=1 "$PROGRAM" "$town" --grid 50 --rounds 2
mv out one-core
expect_exit 0 env STET_CORES=4 "$PROGRAM" "$town" --grid 50 --rounds 2
diff one-core out

# This timetable was found by a search that gave every timetable a full run.
expect_exit 0 "$PROGRAM" "$(dirname "$0")/../examples/city.json" --grid 50 --rounds 4
diff "$(dirname "$0")/city-short.txt" out

sed 's/"peak": 5/"peak": 0.01/' "$town" > strict.json
expect_exit 1 "$PROGRAM" strict.json --grid 240 --rounds 1
expect_text out 'No timetable passed'
expect_text out over

# With a recycle of 100,000 times the inflow, 32 bits can't follow the plain run.
cat > loop.json <<END
{
  "tanks": [{"volume_m3": 400, "aerated": true}],
  "recycle_m3_per_hour": 10000000,
  "nitrification": {"mg_per_l_per_hour": 0, "half_saturation_mg_per_l": 1},
  "denitrification": {"mg_per_l_per_hour": 0, "half_saturation_mg_per_l": 1},
  "blower": {"kilowatts": 10, "min_run_minutes": 1440, "min_rest_minutes": 1440},
  "prices_per_kwh": [0.1],
  "dry": {"flow_m3_per_hour": [100], "ammonia_mg_per_l": [21]},
  "limits_mg_per_l": {"ammonia": {"peak": 25}}
}
END
expect_exit 4 "$PROGRAM" loop.json --rounds 0
expect_text err "a plain run didn't confirm the best timetable"
diff /dev/null out

# A large plant: 12 tanks, 4 storms, a value for every minute, and up to 240 runs a day.
series() { seq -s, "$1" $(($1 + 1439)); }
repeat() { yes "$2" | head -n "$1" | paste -sd,; }
inflow="{\"flow_m3_per_hour\": [$(series 1000)], \"ammonia_mg_per_l\": [30]}"
cat > large.json <<END
{
  "tanks": [$(repeat 12 '{"volume_m3": 500, "aerated": true}')],
  "nitrification": {"mg_per_l_per_hour": 16, "half_saturation_mg_per_l": 3},
  "denitrification": {"mg_per_l_per_hour": 8, "half_saturation_mg_per_l": 2},
  "blower": {"kilowatts": 500, "min_run_minutes": 1, "min_rest_minutes": 5},
  "prices_per_kwh": [$(series -100)],
  "dry": $inflow,
  "storms": [$(repeat 4 "{\"name\": \"rain\", \"inflow\": $inflow}")],
  "limits_mg_per_l": {"ammonia": {"mean": 20}}
}
END
expect_exit 0 "$PROGRAM" large.json --grid 1440 --rounds 1
expect_text out 'ammonia mean'

# The longest current timetable: air in every other minute, listed from the last run to the first.
runs=$(seq 1439 -2 1 | awk '{
  printf "[\"%02d:%02d\", \"%02d:%02d\"]\n", $1 / 60, $1 % 60, ($1 + 1) / 60 % 24, ($1 + 1) % 60
}' | paste -sd,)
cat > flicker.json <<END
{
  "tanks": [{"volume_m3": 400, "aerated": true}],
  "nitrification": {"mg_per_l_per_hour": 10, "half_saturation_mg_per_l": 1},
  "denitrification": {"mg_per_l_per_hour": 5, "half_saturation_mg_per_l": 1},
  "blower": {"kilowatts": 10, "min_run_minutes": 1, "min_rest_minutes": 1},
  "prices_per_kwh": [$(repeat 720 1000000000,-1000000000)],
  "dry": {"flow_m3_per_hour": [100], "ammonia_mg_per_l": [21]},
  "limits_mg_per_l": {"ammonia": {"peak": 25}},
  "current_timetable": [$runs]
}
END
expect_exit 0 "$PROGRAM" flicker.json --grid 1440 --rounds 0
expect_text out 'Keep your current timetable.'
expect_text out '720 min of air, 120.0 kWh, costing -120000000000.00'
seq 1 2 1439 | awk '{ printf "%02d:%02d\n", $1 / 60, $1 % 60 }' > starts
grep ' 1 min  1 min$' out | cut -c1-5 | diff starts -
