#!/bin/sh
# Tries all the single faults of the simulated pastes on several cores, and then several at a time.
# The gate has runs for only some of them. Fails if stet reports any as left out.
set -eu

cd "$(dirname "$0")/.."
report=$(stet test src/paste/pasting.tests --only cores --for 3m 2>&1) || { echo "$report"; exit 1; }
echo "$report"
! echo "$report" | grep -q "single faults"
