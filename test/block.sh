#!/bin/sh
# Runs the built program on a city of 250,000 junctions in 2,500 surveys, where a block of 400
# shares one wrong level. With or without --trust, that has to be found in just seconds.
set -eu
. "$(dirname "$0")/helpers.sh"

write_city '
function drains_south(x) { return x % 5 == 2 }
function noise(x, y) { return 20 * ((x + y) % 3 - 1) }
BEGIN {
  tile_side = 10
  for (y = 150; y < 350; y += 10) for (x = 150; x < 350; x += 10) {
    error[tile(x, y)] = 1850
    print tile(x, y) > "planted"
  }
}'

# This counts processor time, so a busy machine doesn't fail it.
ulimit -t 5

first_ten="T15-15, T15-16, T15-17, T15-18, T15-19, T15-20, T15-21, T15-22, T15-23, T15-24"
echo "reference error: surveys $first_ten and 390 more are probably 1.850 m too high" > expected

expect_exit 1 junctions.csv links.csv
summaries | diff expected -

expect_exit 1 --trust T0-0 junctions.csv links.csv
summaries | diff expected -

expect_exit 1 --json junctions.csv links.csv
grep -qF "\"surveys\":[$(LC_ALL=C sort planted | sed 's/.*/"&"/' | paste -sd, -)]" report

# If a survey in the block is trusted, it's the rest of the city that's wrong.
first_ten="T0-0, T0-1, T0-10, T0-11, T0-12, T0-13, T0-14, T0-15, T0-16, T0-17"
echo "reference error: surveys $first_ten and 2,090 more are probably 1.850 m too low" > expected

expect_exit 1 --trust T20-20 junctions.csv links.csv
summaries | diff expected -
