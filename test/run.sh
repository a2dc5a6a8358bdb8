#!/bin/sh
# Tests the exit codes of the built program, $PROGRAM. It runs in an empty folder.
set -eu

expect_exit() {
  expected=$1
  shift
  code=0
  "$PROGRAM" "$@" 2> err || code=$?
  [ "$code" = "$expected" ] || { echo "$*: exited with $code: $(cat err)" >&2; exit 1; }
}

expect_exit 0 --help > out
grep -q usage out

expect_exit 2 trace 7 --detector missing
grep -q 'no such file or folder' err

if [ -w /dev/full ]; then
  expect_exit 3 trace 256 > /dev/full
  grep -q 'the output is incomplete' err
fi
