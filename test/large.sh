#!/bin/sh
# Runs the built program on a city of 250,000 junctions in 100 surveys, with a few planted faults,
# and expects exactly those. Set SIDE to a larger multiple of 50 for a larger city.
set -eu
. "$(dirname "$0")/helpers.sh"

write_city '
function drains_south(x) { return x % 10 == 5 }
function noise(x, y) { return (7 * x + 13 * y) % 41 - 20 }
BEGIN {
  tile_side = 50
  error["T0-0"] = 700; error["T4-4"] = 1850; error["T5-4"] = -300; error["T7-2"] = 1850
  slip[103, 103] = 100
  diameter["E202-202"] = 60
  is_backward["E303-303"] = 1
  is_missing["E404-404"] = 1
}'

expect_exit 1 junctions.csv links.csv
summaries | LC_ALL=C sort > found

# The noise puts three of the offsets a millimeter from what was planted.
diff - found <<'END'
bottleneck: pipe E201-202 is far larger than all that leaves junction J202-202
dead end: no link leaves junction J404-404
reference error: survey T0-0 is probably 0.700 m too high
reference error: survey T4-4 is probably 1.849 m too high
reference error: survey T5-4 is probably 0.301 m too low
reference error: survey T7-2 is probably 1.849 m too high
reversed link: pipe E303-303 is entered from J304-303 to J303-303, but probably runs the other way
uphill: pipe E102-103 climbs 0.070 m from J102-103 to J103-103
END
