#!/bin/sh
# Runs checks/plants.stet. It's built here, since a .stet script in test/ isn't optimized.
set -eu
stet build "$(dirname "$0")/../checks/plants.stet" -o plants
./plants
