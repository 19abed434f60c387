# Notes

## Rules that must always hold
1. Every junction whose water can't reach an outlet is accounted for in the report, and one whose
   water can is never called a dead end.
2. Every channel that climbs by more than is allowed is reported, to the whole millimeter. One that
   falls as entered, even by 1 mm, is never called reversed, whatever the options. A pump or a
   declared siphon is never called uphill or reversed.
3. A large channel that feeds a tiny one is reported, even if its water can also go around in a loop
   that has no other exit. One that splits among several ways out with room enough between them
   isn't.
4. Every channel that lies more than the tolerance below one of its junctions is reported.
5. Lying below sea level is never itself a fault: lowering the whole city changes no finding. A
   survey's reference level, its group, its offset and `--trust` affect only the reference errors
   and height mismatches.
6. An offset, for a survey or a group, is suggested only when several independent junctions that it
   shares with outsiders support it, and those are listed as evidence. It leaves no disagreement at
   them with an outsider, as corrected so far, if another offset would leave none. Every
   disagreement that the corrections leave is reported.
7. No survey is blamed twice for a reference error, and a trusted one is never blamed, alone or in a
   group.
8. Only the gates that `--closed` names are closed, and no route to an outlet passes through one in
   either direction. Closing gates never adds a reversed link.
9. A row that can't be read is refused with its file and line, and then there's no report. It's
   never skipped or guessed at, and a lone ditto mark never makes a row go unchecked.
10. Spaces and invisible marks around a cell never change how a file is read.

## Other rules
These add to SPEC.md and README.md.

### Input
- Ids and survey names are case-sensitive. Column names and kinds aren't. Named columns that aren't
  read are listed on standard error.
- A row of nothing but spaces and invisible marks is blank, and is dropped. It may have any number
  of cells, and come before the header.
- Each unreadable row is named, but a bad header, a misplaced quote or a ditto mark hides the rest
  of its file. In a file that isn't UTF-8, just the lines that aren't are named.
- A ditto mark is refused in the header too, and in a row that's otherwise blank. A real note of
  several lines that begins with a comma or a line break looks the same, and is refused.
- The program refuses a link to an unlisted junction or to its own start, a link id that's used
  twice, a junction that one survey lists twice or that only some surveys call an outlet, and input
  with no junctions.
- A height is within a million meters of zero, and a half millimeter rounds upward. A size is from
  1 mm to 10 km.
- Each `--trust` name that's no survey, and then each `--closed` id that's no gate, is named once on
  standard error, in the order given. A survey that has only links may be trusted, to no effect.

### The water
- Water is traced along an uphill channel too, so that it's one finding.
- The heights of a pump or a siphon aren't used, so one that's entered backward shows as a dead end.
- A backward channel isn't called reversed if it leads on to a dead end that no turning could drain.
- The reversed links are chosen together, with the fewest level ones, and then the fewest that
  climb. A climb that `--allow-rise` allows counts as level. Of two alike into the same junction or
  loop, the first by name is blamed.
- A level branch that leads nowhere is called reversed, though its outlet may just be unmarked.
- A link that only leads back counts as an inflow where it ends. So a wide two-way branch with no
  exit of its own is a bottleneck where it joins a narrow drain.

### Reference errors
- A reference error is never guessed from slopes.
- Two junctions that any link joins aren't independent, even if it's a closed gate.
- Differences are "similar" if they're within the tolerance of the offset, and each is itself over
  the tolerance. The first offset comes from the largest cluster of similar differences that has
  enough independent junctions, or the lowest of equal clusters. It's their median, moved if need be
  to mend them all.
- Where several pairs of a member and an outsider are equally close, the first member by name is
  compared, with the first such outsider. A survey that's judged alone has the rest of its group as
  outsiders.
- The strongest evidence is the most junctions that show an offset, less those that already agree.
  In a tie, the survey or group with fewer junctions is blamed, and then the first by name. A group
  counts each junction once and goes by its first member's name, and if it ties with that member
  too, the member is blamed alone.
- The groups that a group's evidence is against are those of the outsiders that its lines of
  evidence name. A junction counts once in what they have together.
- While checking outward from trusted surveys, only whole groups are judged, and a finding counts
  just the boundary junctions that are shared with settled surveys. A survey that's in a trusted
  one's group can be blamed alone, by the usual search.

### The report
- If all of a reference error's evidence is against one survey that isn't trusted, the report says
  to check that one too.
- A stranded junction is named under just one finding.
- The text shows ten names from a long list, but all of a dead end's closed gates.
- A channel gets one `below bottom` at most, even at an outlet. It's for the end that's further
  below, or in a tie its `from` end as entered, and that end may cause a step as well. These come
  after the bottlenecks, in order of their links' ids.
- If the report's reader closes the pipe, as `head` does, the program ends quietly with 141.
