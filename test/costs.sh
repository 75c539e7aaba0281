#!/bin/sh
# Checks what finding cycles costs, in messages and in simulated time, with the built program, $PROGRAM.
set -e

transfers() { awk -v jobs="$1" -v accounts="$2" -f "$(dirname "$0")/transfers.awk"; }

expect_at_most_messages() {
  sent=$(awk '/^Messages:/ { sum += $2 } END { print sum }' out)
  [ "$sent" -le "$1" ] || { echo "expected at most $1 messages, but $sent were sent"; exit 1; }
}

transfers 2000 200 | "$PROGRAM" - > out
expect_at_most_messages 30000

# The outage leaves hundreds of jobs queued for their first lock. README.md gives this run's cost.
{ transfers 2000 200; echo 'crash h1 at 10s for 5s'; } | "$PROGRAM" - > out
expect_at_most_messages 20000000

# With reruns, every job of a crowded script finishes. slow/crowded.sh has the full size. One
# seed can cost ten times what another does, so the limit is for ten together.
for items in 'after 50ms' 'after 50ms, double up to 1m'; do
  { transfers 300 50; echo "rerun: $items"; } > crowded
  for seed in 1 2 3 4 5 6 7 8 9 10; do "$PROGRAM" crowded --seed "$seed"; done > out
  [ "$(grep -cx 'Jobs: 300 finished, 0 aborted, 0 unfinished' out)" = 10 ]
  expect_at_most_messages 8000000
done

# A cycle of 100 jobs, in which a probe crosses the network twice on its way to each job. At 80% loss
# a hop takes about ten retries, and so a lap under two minutes, if no progress is ever lost.
awk 'BEGIN {
  for (i = 0; i < 100; i++) printf "host h%d: r%d\n", i, (i + 50) % 100
  for (i = 0; i < 100; i++)
    printf "job j%d on h%d: lock r%d, work 1s, lock r%d\n", i, i, i, (i + 1) % 100
  print "network at 1s: loss 80%"
}' > ring
for seed in 1 2 3 4 5; do
  "$PROGRAM" ring --seed "$seed" --until 1h > out
  grep -qx 'Jobs: 99 finished, 1 aborted, 0 unfinished' out
  awk '/^j99 was aborted at/ && $5 + 0 < 150 { ok = 1 } END { exit !ok }' out || { head -1 out; exit 1; }
done
