#!/bin/sh
# Runs a script that sets the delay of every link among 300 hosts through the built program, $PROGRAM.
set -e
. "$(dirname "$0")/helpers.sh"

ring 300 -1 > ring
{ cat ring; echo 'network: delay 1ms..10ms'; } > one_line
awk '{ print } END {
  for (i = 0; i < 300; i++)
    for (j = 0; j < 300; j++) if (i != j) printf "link h%d to h%d: delay 1ms..10ms\n", i, j
}' ring > every_link

# The two scripts say the same thing, and each takes about a second.
"$PROGRAM" one_line > expected
timeout 30 "$PROGRAM" every_link > out || { echo "every_link: exit code $?"; exit 1; }
cmp expected out
