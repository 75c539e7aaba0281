#!/bin/sh
# Runs README.md's crowded script with reruns through the built program, $PROGRAM, and checks the
# costs that are given there. It takes about five minutes, so the gate doesn't run it.
set -e
. "$(dirname "$0")/../test/helpers.sh"

out=$(mktemp)
trap 'rm -f "$out"' EXIT

# Takes a rerun line's items, and the most reruns and messages that they may cost.
expect_cost() {
  { transfers 2000 50; echo "rerun: $1"; } | "$PROGRAM" - --until 10h > "$out"
  tail -3 "$out"
  grep -qx 'Jobs: 2000 finished, 0 aborted, 0 unfinished' "$out"
  expect_at_most Reruns "$2" "$out"
  expect_at_most Messages "$3" "$out"
}

expect_cost 'after 50ms' 89000 430000000
expect_cost 'after 50ms, double up to 1m' 54000 260000000
expect_cost 'after 1s, double up to 1h' 16000 75000000
