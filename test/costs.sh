#!/bin/sh
# Checks what finding cycles costs, in messages and in simulated time, with the built program, $PROGRAM.
set -e
. "$(dirname "$0")/helpers.sh"

transfers 2000 200 | "$PROGRAM" - > out
expect_at_most Messages 30000 out

# The outage leaves hundreds of jobs queued for their first lock. README.md gives this run's cost.
{ transfers 2000 200; echo 'crash h1 at 10s for 5s'; } | "$PROGRAM" - > out
expect_at_most Messages 20000000 out

# With reruns, every job of a crowded script finishes. slow/crowded.sh has the full size. One
# seed can cost ten times what another does, so the limit is for ten together.
for items in 'after 50ms' 'after 50ms, double up to 1m'; do
  { transfers 300 50; echo "rerun: $items"; } > crowded
  for seed in 1 2 3 4 5 6 7 8 9 10; do "$PROGRAM" crowded --seed "$seed"; done > out
  [ "$(grep -cx 'Jobs: 300 finished, 0 aborted, 0 unfinished' out)" = 10 ]
  expect_at_most Messages 8000000 out
done

# A cycle of 100 jobs, in which a probe crosses the network twice on its way to each job. At 80% loss
# a hop takes about ten retries, and so a lap under two minutes, if no progress is ever lost.
{ ring 100 1 1s 50; echo 'network at 1s: loss 80%'; } > ring
for seed in 1 2 3 4 5; do
  "$PROGRAM" ring --seed "$seed" --until 1h > out
  grep -qx 'Jobs: 99 finished, 1 aborted, 0 unfinished' out
  awk '/^j99 was aborted at/ && $5 + 0 < 150 { ok = 1 } END { exit !ok }' out || { head -1 out; exit 1; }
done
