#!/bin/sh
# Tests the output and exit codes of the built program, $PROGRAM. It runs in an empty folder.
set -e
set -u

# Runs a command, saves what it prints in the files out and err, and checks its exit code.
expect_exit() {
  expected_code=$1
  shift
  code=0
  "$@" > out 2> err || code=$?
  if [ "$code" != "$expected_code" ]; then
    echo "$*: expected exit code $expected_code, but got $code: $(cat err)"
    exit 1
  fi
}

expect_text() {
  grep -qF -- "$2" "$1" || { echo "expected '$2' in $1, but got: $(cat "$1")"; exit 1; }
}

cat > pair <<'END'
host a: r
host b: s
job old on a: lock r, work 10ms, lock s
job young on b: lock s, work 10ms, lock r
END
expect_exit 0 "$PROGRAM" pair
expect_text out 'young was aborted'
expect_text out 'Jobs: 1 finished, 1 aborted, 0 unfinished'

if [ -w /dev/full ]; then
  expect_exit 3 sh -c '"$PROGRAM" pair > /dev/full'
  expect_text err 'output was lost'
fi

echo 'network: loss 100%' >> pair
expect_exit 1 "$PROGRAM" - < pair
expect_text out 'Jobs: 0 finished, 0 aborted, 2 unfinished'

expect_exit 2 "$PROGRAM" missing
expect_text err 'no such file or folder'

expect_exit 0 "$PROGRAM" --help
expect_text out usage
