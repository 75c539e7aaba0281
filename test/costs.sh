#!/bin/sh
# Checks what finding cycles costs, in messages and in simulated time, with the built program, $PROGRAM.
set -e

# Prints 2,000 jobs that each lock three of 200 accounts. Every awk draws the same numbers.
accounts() {
  awk 'function below(n) { state = state * 48271 % 2147483647; return state % n }
  BEGIN {
    state = 1
    for (h = 0; h < 5; h++) {
      printf "host h%d: a%d", h, h
      for (a = h + 5; a < 200; a += 5) printf ", a%d", a
      printf "\n"
    }
    for (j = 0; j < 2000; j++) {
      host = below(5)
      a = below(200)
      do b = below(200); while (b == a)
      do c = below(200); while (c == a || c == b)
      printf "job j%d on h%d at %dms: ", j, host, j * 20
      printf "lock a%d, work 20ms, lock a%d, work 20ms, lock a%d, work 20ms\n", a, b, c
    }
    print "network: loss 10%, repeat 5%, delay 1ms..20ms"
  }'
}

expect_at_most_messages() {
  sent=$(awk '/^Messages:/ { print $2 }' out)
  [ "$sent" -le "$1" ] || { echo "expected at most $1 messages, but $sent were sent"; exit 1; }
}

accounts | "$PROGRAM" - > out
expect_at_most_messages 30000

# The outage leaves hundreds of jobs queued for their first lock. README.md gives this run's cost.
{ accounts; echo 'crash h1 at 10s for 5s'; } | "$PROGRAM" - > out
expect_at_most_messages 20000000

# A cycle of 100 jobs, in which a probe crosses the network twice on its way to each job. At 80% loss
# a hop takes 25 retries on average, and so a lap about four minutes, if no progress is ever lost.
awk 'BEGIN {
  for (i = 0; i < 100; i++) printf "host h%d: r%d\n", i, (i + 50) % 100
  for (i = 0; i < 100; i++)
    printf "job j%d on h%d: lock r%d, work 1s, lock r%d\n", i, i, i, (i + 1) % 100
  print "network at 1s: loss 80%"
}' > ring
for seed in 1 2 3 4 5; do
  "$PROGRAM" ring --seed "$seed" --until 1h > out
  grep -qx 'Jobs: 99 finished, 1 aborted, 0 unfinished' out
  awk '/^j99 was aborted at/ && $5 + 0 < 300 { ok = 1 } END { exit !ok }' out || { head -1 out; exit 1; }
done
