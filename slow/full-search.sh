#!/bin/sh
# Checks whole searches against the reference. PROGRAM is the full path of an optimized build.
set -eu
reference=$(cd "$(dirname "$0")/../test" && pwd)/reference.py
work=$(mktemp -d)
trap 'rm -r "$work"' EXIT
cd "$work"
"$reference" --full
