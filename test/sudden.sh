#!/bin/sh
# Runs checks/sudden.stet. It's built here, since a .stet script in test/ isn't optimized.
set -eu
stet build "$(dirname "$0")/../checks/sudden.stet" -o sudden
./sudden
