#!/bin/sh
# Runs test/largest_case.py with each state of Postgres's statistics, which takes two minutes.
# Start it from the project's top. Missing statistics have to come first, since nothing clears them.
set -eu
stet build
DATA=$(mktemp -d)
trap 'rm -rf "$DATA"' EXIT
export DATA PROGRAM="$PWD/tmp/main" PORT="${PORT:-8471}"
export URL="http://127.0.0.1:$PORT"
env -u DATABASE_URL kit/bin/with-database python3 -u test/largest_case.py missing stale fresh
