# Notes

## Open questions about the spec
- **The spec gives no file format.** The checker reads CSV tables (see README.md). Each survey has
  to list both junctions of each of its pipes, canals and gates, so that a boundary junction has a
  height from each side. If contractors really deliver boundary junctions from one side only, a
  reference error would have to be guessed from slopes, which the checker doesn't do.
- **How many are "several", and how tiny is "tiny"?** Taken as three junctions, and a quarter of
  the cross-section. Both can be changed by options.
- **Should neighboring surveys that share one wrong reference be reported as a group?** Each
  survey is judged alone, so two that agree along much of their boundary may get no suggestion.
  The junctions where they disagree with the rest are still reported.

## Rules that must always hold
1. Every junction whose water can't reach an outlet is accounted for in the report, and one whose
   water can is never called a dead end.
2. Every pipe, canal or gate that climbs is reported, to the whole millimeter. A pump or a
   declared siphon is never flagged for carrying water uphill.
3. Lying below sea level is never itself a fault: lowering the whole city changes no finding.
4. A survey-wide offset is suggested only when several independent junctions support it. It's
   reported once, with those junctions as evidence, and sets off no other findings.
5. A large channel that feeds a tiny one is reported, but not one that splits among several
   channels with room enough between them.
6. Data that can't be read is refused with its file and line. It's never skipped or guessed at,
   so a clean report means that everything was checked.
