#!/bin/sh
# Runs the built program on a two-way canal of 100,000 junctions, which has to take just seconds.
set -eu
. "$(dirname "$0")/helpers.sh"

awk 'BEGIN {
  print "id,survey,kind,bottom_m\nSEA,s,outlet,0\nJ1,s,,1" > "junctions.csv"
  print "id,survey,kind,from,to,diameter_mm\nP,s,pipe,J1,SEA,30" > "links.csv"
  for (n = 2; n <= 100000; n++) {
    print "J" n ",s,,1" > "junctions.csv"
    print "E" n ",s,canal,J" n - 1 ",J" n ",3000" > "links.csv"
    print "W" n ",s,canal,J" n ",J" n - 1 ",3000" > "links.csv"
  }
}'

# This counts processor time, so a busy machine doesn't fail it.
ulimit -t 5

expect_exit 1 junctions.csv links.csv
diff - report <<'END'
bottleneck: canal W2 is far larger than all that leaves junction J1
  in: canal W2, 3000 mm round (s, links.csv:4)
  out: pipe P, 30 mm round (s, links.csv:2)

Checked 100,001 junctions and 199,999 links in 1 survey: 1 finding.
END

# With a gate at its far end, the canal is a way out, and there's nothing to find.
echo G,s,gate,J100000,SEA,3000 >> links.csv
expect_exit 0 junctions.csv links.csv

# Once that gate is closed, the canal only leads back again.
expect_exit 1 --closed G junctions.csv links.csv
diff - report <<'END'
bottleneck: canal W2 is far larger than all that leaves junction J1
  in: canal W2, 3000 mm round (s, links.csv:4)
  out: pipe P, 30 mm round (s, links.csv:2)

Checked 100,001 junctions and 200,000 links in 1 survey: 1 finding.
END
