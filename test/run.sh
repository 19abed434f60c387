#!/bin/sh
# Tests the output and exit codes of the built program, $PROGRAM. It runs in an empty folder.
set -eu

# Runs the program, saves its report in $out, and checks its exit code.
expect_exit() {
  expected_code=$1
  shift
  code=0
  "$PROGRAM" "$@" > "$out" 2> err || code=$?
  if [ "$code" != "$expected_code" ]; then
    echo "$*: expected exit code $expected_code, but got $code: $(cat err)"
    exit 1
  fi
}

cp "$(dirname "$0")"/../example/* .
out=out

expect_exit 1 junctions.csv links.csv
diff report.txt out

# The canals alone lie below sea level, and have a siphon and a pump, but no faults.
grep -e '^id,' -e ',canals,' junctions.csv > canal-junctions.csv
grep -e '^id,' -e ',canals,' links.csv > canal-links.csv
expect_exit 0 canal-junctions.csv canal-links.csv

expect_exit 2 missing.csv
grep -q 'no such file or folder' err

if [ -e /dev/full ]; then
  out=/dev/full
  expect_exit 3 junctions.csv links.csv
fi
