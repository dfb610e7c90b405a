#!/bin/sh
# Passes all 5,000 items of a full trip down the longest lines that it allows, which takes about
# 200,000 calls, and prints how long each kind of call then takes.
set -e
cd "$(dirname "$0")/.."
stet build
export PROGRAM="$PWD/tmp/main" PORT="${PORT:-8089}"
export URL="http://127.0.0.1:$PORT"
script="$PWD/test/largest_trip.py"
folder=$(mktemp -d)
trap 'rm -r "$folder"' EXIT
cd "$folder"
"$script" --everyone
