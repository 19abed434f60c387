# Notes

## Open questions about the spec
- **The spec gives no file format.** The checker reads CSV tables (see README.md). Each survey has
  to list both junctions of each of its pipes, canals and gates, so that a boundary junction has a
  height from each side. If contractors really deliver boundary junctions from one side only, a
  reference error would have to be guessed from slopes, which the checker doesn't do.
- **How many are "several", and how tiny is "tiny"?** Taken as three junctions, and a quarter of
  the cross-section. Both can be changed by options.
- **Should neighboring surveys that share one wrong reference be reported as a group?** Each
  survey is judged alone, so two that agree along much of their boundary may get no suggestion.
  The junctions where they disagree with the rest are still reported, but a right survey that
  mostly borders them is blamed in their place. Naming a survey that's known to be right would
  help to tell which side has moved.
- **Will anyone ask for many more than three junctions?** The search for independent ones is
  complete for any number out of 16, and for three out of 80. Past that it may give up on a set
  that exists, such as 16 out of a chain of 31, and the survey then gets no offset. Its junctions
  are reported as mismatches, or as a neighbor's error if they support that. A complete search
  could take exponential time.
- **Is a level canal that leads nowhere a dead end, or backward?** If it branches from a junction
  that drains, each of its links is called reversed, though its outlet may just be unmarked. The
  other choice is one dead end, which would miss level links that really are backward.
- **Should a way out that only leads back count as room?** Every link out of a junction counts. So a
  3,000 mm canal that's entered once in each direction isn't a bottleneck, even if its only real
  exit is a 30 mm pipe. The other choice is to count just the links that lead on to an outlet.
- **Is a channel that lies below its junction's bottom a fault?** It's only reported if it makes a
  step. So link heights that are all meters below their junctions' can pass with no finding.
- **Should a step between two surveys be allowed the tolerance?** Each channel is measured from its
  own survey's bottom of the junction, so a few millimeters' disagreement there can show as a step.
  Allowing it would hide real steps of that size.
- **May a cell span lines?** It may, as in standard CSV. So two lone quotes in one column, such as
  ditto marks in a note, make the rows between them part of one cell, and those aren't checked.
  Refusing that would refuse notes of several lines too.

## Rules that must always hold
1. Every junction whose water can't reach an outlet is accounted for in the report, and one whose
   water can is never called a dead end.
2. Every pipe, canal or gate that climbs is reported, to the whole millimeter. A pump or a
   declared siphon is never flagged for carrying water uphill.
3. Lying below sea level is never itself a fault: lowering the whole city changes no finding.
4. A survey-wide offset is suggested only when several independent junctions support it. It's
   reported once, with those junctions as evidence, and sets off no other findings.
5. A large channel that feeds a tiny one is reported, but not one that splits among several
   channels with room enough between them.
6. A row that can't be read is refused with its file and line, and then there's no report. It's
   never skipped or guessed at.

## Other rules
- The order of files and rows changes no finding.
- Ids and survey names are case-sensitive. Column names and kinds aren't. Blank rows are dropped,
  and so are spaces around a cell, even no-break and zero-width ones. Columns that aren't read are
  named on standard error. A blank row may have any number of cells, and come before the header. A
  column with no name is ignored.
- Each unreadable row is named, but a bad header or a misplaced quote hides the rest of its file. In
  a file that isn't UTF-8, just the lines that aren't are named.
- Refused: a link to an unlisted junction or to its own start, a link id that's used twice, a
  junction that one survey lists twice or that only some surveys call an outlet, and input with no
  junctions.
- A height is within a million meters of zero, and a half millimeter rounds upward. A size is from
  1 mm to 10 km.
- A gate is taken to be open. Water is traced along an uphill channel too, so that it's one finding.
- A pump's size and heights and a siphon's heights aren't used. Neither is ever called reversed, so
  one that's entered backward shows as a dead end.
- A backward channel is only called reversed if turning it lets something drain, and it doesn't
  lead on to a real dead end. Otherwise it's uphill. Steps and bottlenecks are judged with reversed
  links turned around.
- The reversed links are chosen together, with the fewest level ones, and then the fewest that
  climb. Of two alike into the same junction or loop, the first by name is blamed.
- A stranded junction is named under just one finding. The text shows ten names from a long list.
- An outlet is never a step or a bottleneck. Inflows are judged one at a time, and outflows together.
- Differences are "similar" if they're within the tolerance of the offset, and each is itself over
  the tolerance. Those junctions have to be three times as many as the ones that already agree.
- An offset comes from the largest group of similar differences that has enough independent
  junctions, or the lowest of equal groups. It's their median, moved if need be to mend them all.
- Where three or more surveys meet, each is compared with the closest of the others, or in a tie
  with the first by name.
- An offset is relative to the neighbors, after any corrections to them that are reported before
  it. The survey with the most junctions that show an offset, less those that already agree, is
  blamed first. In a tie it's the one with fewer junctions, and then the first by name. If all the
  evidence is against one neighbor, the report says to check that one too.
- A survey that shares no junction has nothing to be compared with, and gets no such finding.
- If the report's reader closes the pipe, as `head` does, the program ends quietly with 141.
