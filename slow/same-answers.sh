#!/bin/sh
# Checks that whole searches find what they did when every timetable was simulated in full.
# PROGRAM is the full path of an optimized build.
set -eu
cd "$(dirname "$0")"
"$PROGRAM" ../examples/city.json | diff expected/city.txt -
"$PROGRAM" ../examples/town.json | diff expected/town.txt -
"$PROGRAM" ../examples/town.json --grid 1 | diff expected/town-grid-1.txt -
