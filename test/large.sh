#!/bin/sh
# Runs large workloads through the built program, $PROGRAM, on a faulty network.
set -e
. "$(dirname "$0")/helpers.sh"

faults='network: loss 10%, repeat 10%, delay 1ms..10ms'

faulty_ring() { ring "$@"; echo "$faults"; }

faulty_ring 1000 1 | "$PROGRAM" - > out
grep -q '^j999 was aborted' out
grep -qx 'Jobs: 999 finished, 1 aborted, 0 unfinished' out

# Only the oldest job is unprotected.
{ faulty_ring 1000 1; awk 'BEGIN { for (j = 1; j < 1000; j++) printf "protect j%d\n", j }'; } | "$PROGRAM" - > out
grep -q '^j0 was aborted' out
grep -qx 'Jobs: 999 finished, 1 aborted, 0 unfinished' out

# The costliest shape: each job waits for an older one, so every probe travels as far as it can.
faulty_ring 300 -1 | "$PROGRAM" - > out
grep -q '^j299 was aborted' out
grep -qx 'Jobs: 299 finished, 1 aborted, 0 unfinished' out

# 50,000 pairs of jobs on 50 hosts. Each pair deadlocks, and a host crashes every second.
awk 'BEGIN {
  for (h = 0; h < 50; h++) {
    printf "host h%d: r%d", h, h
    for (r = h + 50; r < 100000; r += 50) printf ", r%d", r
    printf "\n"
  }
  for (j = 0; j < 100000; j++)
    printf "job j%d on h%d at %dms: lock r%d, work 1s, lock r%d\n", j, j % 50, int(j / 2), j, j % 2 ? j - 1 : j + 1
  for (s = 0; s < 50; s++) printf "crash h%d at %ds for 300ms\n", s, s
}' > pairs
echo "$faults" >> pairs
"$PROGRAM" pairs > out
grep -qx 'Jobs: 50000 finished, 50000 aborted, 0 unfinished' out

# The same, with a rerun line for each job.
awk 'BEGIN { for (j = 0; j < 100000; j++) printf "rerun j%d: after 5s, limit 1\n", j }' >> pairs
"$PROGRAM" pairs > out
grep -qx 'Jobs: 100000 finished, 0 aborted, 0 unfinished' out
grep -qx 'Reruns: 50000, at most 1 for one job' out

# The same, with the younger job of each pair protected, and in every other pair the older one too.
awk 'BEGIN { for (j = 0; j < 100000; j++) if (j % 4) printf "protect j%d\n", j }' >> pairs
"$PROGRAM" pairs > out
grep -qx 'Jobs: 100000 finished, 0 aborted, 0 unfinished' out
awk '/ was aborted / { aborts++; if (substr($1, 2) % 4 != (/ unprotected / ? 0 : 3)) wrong++ }
  END { exit aborts != 50000 || wrong }' out
