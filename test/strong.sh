#!/bin/sh
# Runs checks/strong.stet. It's built here, since a .stet script in test/ isn't optimized.
set -eu
stet build "$(dirname "$0")/../checks/strong.stet" -o strong
./strong
