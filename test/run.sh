#!/bin/sh
# Tests the output and exit codes of the built program, on the city in example/.
set -eu
. "$(dirname "$0")/helpers.sh"

cp "$test_folder"/../example/* .

expect_exit 1 junctions.csv links.csv
diff report.txt report

# The canals alone lie below sea level, and have a siphon and a pump, but no faults.
grep -e '^id,' -e ',canals,' junctions.csv > canal-junctions.csv
grep -e '^id,' -e ',canals,' links.csv > canal-links.csv
expect_exit 0 canal-junctions.csv canal-links.csv

expect_exit 2 missing.csv
grep -q 'no such file or folder' errors

if [ -e /dev/full ]; then
  report_file=/dev/full
  expect_exit 3 junctions.csv links.csv
fi
