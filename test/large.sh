#!/bin/sh
# Runs the built program on a city of 250,000 junctions in 100 surveys, with a few planted faults,
# and expects exactly those. Set SIDE to a larger multiple of 50 for a larger city.
set -eu

# Streets drain east to the sea, and every tenth column drains south too. A survey is a tile of 50
# by 50 junctions, and also lists those that its pipes run into, with up to 20 mm of noise.
awk -v side="${SIDE:-500}" '
function tile(x, y) { return "T" int(x / 50) "-" int(y / 50) }
function list(x, y, survey, noise,   bottom) {
  bottom = 5000 - 30 * (x + y) + error[survey] + noise + slip[x, y]
  printf "J%d-%d,%s,%s,%.3f\n", x, y, survey, x == side - 1 ? "outlet" : "", bottom / 1000 > "junctions.csv"
}
function pipe(id, x, y, to_x, to_y,   survey, ends) {
  survey = tile(x, y)
  if (tile(to_x, to_y) != survey) list(to_x, to_y, survey, (7 * x + 13 * y) % 41 - 20)
  ends = id == "E303-303" ? "J" to_x "-" to_y ",J" x "-" y : "J" x "-" y ",J" to_x "-" to_y
  if (id != "E404-404") print id "," survey ",pipe," ends "," (id == "E202-202" ? 60 : 600) > "links.csv"
}
BEGIN {
  error["T0-0"] = 700; error["T4-4"] = 1850; error["T5-4"] = -300; error["T7-2"] = 1850
  slip[103, 103] = 100
  print "id,survey,kind,bottom_m" > "junctions.csv"
  print "id,survey,kind,from,to,diameter_mm" > "links.csv"
  for (y = 0; y < side; y++) for (x = 0; x < side; x++) {
    list(x, y, tile(x, y), 0)
    if (x < side - 1) pipe("E" x "-" y, x, y, x + 1, y)
    if (x % 10 == 5 && y < side - 1) pipe("S" x "-" y, x, y, x, y + 1)
  }
}'

code=0
"$PROGRAM" junctions.csv links.csv > report || code=$?
[ "$code" = 1 ]
grep '^[a-z]' report | LC_ALL=C sort > found

# The noise puts three of the offsets a millimeter from what was planted.
diff - found <<'END'
bottleneck: pipe E201-202 is far larger than all that leaves junction J202-202
dead end: no link leaves junction J404-404
reference error: survey T0-0 is probably 0.700 m too high
reference error: survey T4-4 is probably 1.849 m too high
reference error: survey T5-4 is probably 0.301 m too low
reference error: survey T7-2 is probably 1.849 m too high
reversed link: pipe E303-303 is entered from J304-303 to J303-303, but probably runs the other way
uphill: pipe E102-103 climbs 0.070 m from J102-103 to J103-103
END
