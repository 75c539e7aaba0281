#!/bin/sh
# Runs one long wait beside 100,000 other jobs through the built program, $PROGRAM. Each run takes
# about a second, or minutes if each retry pays for those jobs.
set -e

awk 'BEGIN {
  print "host a\nhost b: x"
  for (i = 0; i < 100000; i++) printf "job j%d on a: work 4h\n", i
  print "job holder on b: lock x, work 4h\njob waiter on a: lock x"
}' > working
timeout 30 "$PROGRAM" working --until 5h > out || { echo "working: exit code $?"; exit 1; }
grep -qx 'Jobs: 100002 finished, 0 aborted, 0 unfinished' out
grep -qx 'Messages: 144004 sent, 0 lost, 0 repeated' out
