#!/bin/sh
# Runs one long wait beside 100,000 other jobs through the built program, $PROGRAM. Each run takes
# about a second, or minutes if each retry pays for those jobs.
set -e

awk 'BEGIN {
  print "host a\nhost b: x"
  for (i = 0; i < 100000; i++) printf "job j%d on a: work 4h\n", i
  print "job holder on b: lock x, work 4h\njob waiter on a: lock x"
}' > working
timeout 30 "$PROGRAM" working --until 5h > out || { echo "working: exit code $?"; exit 1; }
grep -qx 'Jobs: 100002 finished, 0 aborted, 0 unfinished' out
grep -qx 'Messages: 144004 sent, 0 lost, 0 repeated' out

# Whatever the others have done or are doing, on the waiter's host or the lock's. This time the
# waiter holds a lock, so it sends probes, and the holder waits too and relays them.
for kind in working holding ended pausing; do
  for host in a b; do
    awk -v kind="$kind" -v host="$host" 'BEGIN {
      print "host a: w\nhost b: x\nhost c: y\nrerun: after 4h"
      printf "host store: r0"
      for (i = 1; i < 100000; i++) printf ", r%d", i
      print "\njob keeper on c: lock y, work 4h\njob holder on b: lock x, lock y"
      print "job waiter on a: lock w, lock x"
      for (i = 0; i < 100000; i++) {
        printf "job j%d on %s: ", i, host
        if (kind == "working") print "work 4h"
        if (kind == "holding") printf "lock r%d, work 4h\n", i
        if (kind == "ended") printf "lock r%d\n", i
        if (kind == "pausing") printf "lock r%d, lock r%d\n", i, i % 2 ? i - 1 : i + 1
      }
    }' > crowd
    timeout 30 "$PROGRAM" crowd --until 5h > out || { echo "$kind on $host: exit code $?"; exit 1; }
    grep -qx 'Jobs: 100003 finished, 0 aborted, 0 unfinished' out
  done
done
