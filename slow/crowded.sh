#!/bin/sh
# Runs README.md's crowded script with reruns through the built program, $PROGRAM, and checks the
# costs that are given there. It takes about five minutes, so the gate doesn't run it.
set -e

out=$(mktemp)
trap 'rm -f "$out"' EXIT

# Takes a rerun line's items, and the most reruns and messages that they may cost.
expect_cost() {
  { awk -v jobs=2000 -v accounts=50 -f "$(dirname "$0")/../test/transfers.awk"; echo "rerun: $1"; } |
    "$PROGRAM" - --until 10h > "$out"
  tail -3 "$out"
  grep -qx 'Jobs: 2000 finished, 0 aborted, 0 unfinished' "$out"
  [ "$(awk '/^Reruns:/ { print $2 + 0 }' "$out")" -le "$2" ]
  [ "$(awk '/^Messages:/ { print $2 }' "$out")" -le "$3" ]
}

expect_cost 'after 50ms' 89000 430000000
expect_cost 'after 50ms, double up to 1m' 54000 260000000
expect_cost 'after 1s, double up to 1h' 16000 75000000
