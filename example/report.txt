reference error: survey harbor is probably 1.850 m too high
  3 of its 3 boundary junctions show this, among them C1, C3, C5, which no link joins
  C1: 0.860 m (harbor, junctions.csv:13) against -1.000 m (canals, junctions.csv:2)
  C3: 0.650 m (harbor, junctions.csv:14) against -1.200 m (canals, junctions.csv:4)
  C5: 0.435 m (harbor, junctions.csv:15) against -1.400 m (canals, junctions.csv:6)
  all are shared with canals, so check its reference level too

dead end: no link leaves junction M7
  M7 isn't marked as an outlet (market, junctions.csv:22)
  also cut off from every outlet: M6

reversed link: pipe MP1 is entered from M2 to M1, but probably runs the other way
  starts at 0.600 m and ends at 0.900 m (market, links.csv:12)
  cut off from every outlet until it's turned: M1

uphill: pipe MP4 climbs 0.120 m from M4 to M5
  starts at -0.300 m and ends at -0.180 m (market, links.csv:15)

bottleneck: pipe MP2 is far larger than all that leaves junction M3
  in: pipe MP2, 600 mm round (market, links.csv:13)
  out: pipe MP3, 60 mm round (market, links.csv:14)

Checked 18 junctions and 16 links in 3 surveys: 5 findings.
