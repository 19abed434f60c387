#!/bin/sh
# Runs the built program on a city of 250,000 junctions in 2,500 surveys, where a block of 400
# shares one wrong level. With or without --trust, that has to be found in just seconds.
set -eu

# Streets drain east to the sea, and every fifth column drains south too. A survey is a tile of 10
# by 10 junctions, and also lists those that its pipes run into, with up to 20 mm of noise.
awk -v side="${SIDE:-500}" '
function tile(x, y) { return "T" int(x / 10) "-" int(y / 10) }
function list(x, y, survey, noise,   bottom) {
  bottom = 5000 - 30 * (x + y) + error[survey] + noise
  printf "J%d-%d,%s,%s,%.3f\n", x, y, survey, x == side - 1 ? "outlet" : "", bottom / 1000 > "junctions.csv"
}
function pipe(id, x, y, to_x, to_y,   survey) {
  survey = tile(x, y)
  if (tile(to_x, to_y) != survey) list(to_x, to_y, survey, 20 * ((x + y) % 3 - 1))
  print id "," survey ",pipe,J" x "-" y ",J" to_x "-" to_y ",600" > "links.csv"
}
BEGIN {
  for (y = 150; y < 350; y += 10) for (x = 150; x < 350; x += 10) {
    error[tile(x, y)] = 1850
    print tile(x, y) > "planted"
  }
  print "id,survey,kind,bottom_m" > "junctions.csv"
  print "id,survey,kind,from,to,diameter_mm" > "links.csv"
  for (y = 0; y < side; y++) for (x = 0; x < side; x++) {
    list(x, y, tile(x, y), 0)
    if (x < side - 1) pipe("E" x "-" y, x, y, x + 1, y)
    if (x % 5 == 2 && y < side - 1) pipe("S" x "-" y, x, y, x, y + 1)
  }
}'

# This counts processor time, so a busy machine doesn't fail it.
ulimit -t 5

check() {
  code=0
  "$PROGRAM" "$@" junctions.csv links.csv > report || code=$?
  [ "$code" = 1 ]
}

first_ten="T15-15, T15-16, T15-17, T15-18, T15-19, T15-20, T15-21, T15-22, T15-23, T15-24"
echo "reference error: surveys $first_ten and 390 more are probably 1.850 m too high" > expected

check
grep '^[a-z]' report | diff expected -

check --trust T0-0
grep '^[a-z]' report | diff expected -

check --json
grep -qF "\"surveys\":[$(LC_ALL=C sort planted | sed 's/.*/"&"/' | paste -sd, -)]" report

# If a survey in the block is trusted, it's the rest of the city that's wrong.
first_ten="T0-0, T0-1, T0-10, T0-11, T0-12, T0-13, T0-14, T0-15, T0-16, T0-17"
echo "reference error: surveys $first_ten and 2,090 more are probably 1.850 m too low" > expected

check --trust T20-20
grep '^[a-z]' report | diff expected -
