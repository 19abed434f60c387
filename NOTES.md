# Notes

## Rules that must always hold
1. Every junction whose water can't reach an outlet is accounted for in the report, and one whose
   water can is never called a dead end.
2. Every pipe, canal or gate that climbs is reported, to the whole millimeter. A pump or a
   declared siphon is never flagged for carrying water uphill.
3. Lying below sea level is never itself a fault: lowering the whole city changes no finding.
4. An offset, for a survey or a group, is suggested only when several independent junctions that it
   shares with outsiders support it. It's reported once, with those junctions as evidence, and sets
   off no finding about the flow. It leaves no disagreement with an outsider at those junctions, if
   another offset would leave none. No survey is blamed twice.
5. A large channel that feeds a tiny one is reported, even if its water can also go around in a loop
   that has no other exit. One that splits among several ways out with room enough between them
   isn't.
6. A row that can't be read is refused with its file and line, and then there's no report. It's
   never skipped or guessed at, and ditto marks never make a row go unchecked.
7. Every channel that lies more than the tolerance below one of its junctions is reported, and
   moving all of a survey's heights together never changes which do.
8. A trusted survey is never blamed for a reference error, alone or in a group.
9. Groups and `--trust` change no findings but reference errors and height mismatches, and every
   disagreement that the corrections leave is reported.
10. No route to an outlet passes through a closed gate, in either direction.
11. Only the gates that `--closed` names are closed. Without it, no report speaks of one.
12. A channel that falls as entered, even by 1 mm, is never called reversed, whatever the options.
13. Closing gates never adds a reversed link: one is only called reversed if it also is with every
    gate open.
14. Spaces and invisible marks around a cell never change how a file is read.

## Other rules
- The order of files and rows changes no finding.
- A survey lists both junctions of its channels. A reference error is never guessed from slopes.
- By default, "several" junctions are three, and a "tiny" channel has a quarter of the cross-section.
- Ids and survey names are case-sensitive. Column names and kinds aren't. Columns that aren't read
  are named on standard error, and one with no name is ignored.
- A row of nothing but spaces and invisible marks is blank, and is dropped. It may have any number
  of cells, and come before the header.
- Each unreadable row is named, but a bad header, a misplaced quote or a ditto mark hides the rest
  of its file. In a file that isn't UTF-8, just the lines that aren't are named.
- A ditto mark is refused in the header too, and in a row that's otherwise blank. A real note of
  several lines that begins with a comma or a line break looks the same, and is refused.
- Refused: a link to an unlisted junction or to its own start, a link id that's used twice, a
  junction that one survey lists twice or that only some surveys call an outlet, and input with no
  junctions.
- A height is within a million meters of zero, and a half millimeter rounds upward. A size is from
  1 mm to 10 km.
- Water is traced along an uphill channel too, so that it's one finding.
- A closed gate is never called reversed. One that's entered backward is uphill if it climbs, and
  gets no line under the dead end that it's entered as leading to.
- A closed gate still joins its two junctions, so they aren't independent evidence for an offset.
- A dead end lists all of its closed gates, even past ten, but not those that start upstream.
- Each `--closed` id that's no gate is named once, in the order given, after any `--trust` names
  that are refused.
- A pump's size and heights and a siphon's heights aren't used. Neither is ever called reversed, so
  one that's entered backward shows as a dead end.
- A backward channel is only called reversed if turning it lets something drain, and it doesn't
  lead on to a real dead end. Otherwise it's uphill. Steps and bottlenecks are judged with reversed
  links turned around.
- The reversed links are chosen together, with the fewest level ones, and then the fewest that
  climb. A climb that `--allow-rise` allows counts as level. Of two alike into the same junction or
  loop, the first by name is blamed.
- A level branch that leads nowhere is called reversed, though its outlet may just be unmarked.
- A stranded junction is named under just one finding. The text shows ten names from a long list.
- An outlet is never a step or a bottleneck. Inflows are judged one at a time, and outflows together.
- A link that only leads back still counts for steps, and as an inflow where it ends. So a wide
  two-way branch with no exit of its own is a bottleneck where it joins a narrow drain.
- A loop with several tiny exits gets no bottleneck, since each of its links leads on to another
  exit, and so counts as room.
- A step between two surveys gets no allowance but `--allow-rise`.
- A channel gets one `below bottom` at most, even at an outlet. It's for the end that's further
  below, or in a tie its `from` end as entered. These come after the bottlenecks, in order of their
  links' ids. Every other finding stands, including a step that the same end causes.
- The search for independent junctions is bounded, as README.md says.
- Differences are "similar" if they're within the tolerance of the offset, and each is itself over
  the tolerance. Those junctions have to be three times as many as the ones that already agree.
- An offset comes from the largest group of similar differences that has enough independent
  junctions, or the lowest of equal groups. It starts as their median, moved if need be to mend them
  all, and is then fitted to the other outsiders as README.md says.
- Where three or more surveys meet, the closest member and outsider are compared. Ties go to the
  first member by name, and then the first outsider. A survey that's judged alone is its own only
  member, and the rest of its group are outsiders.
- An offset is relative to the neighbors, after any corrections to them that are reported before
  it. The survey or group with the most junctions that show an offset, less those that already
  agree, is blamed first. In a tie it's the one with fewer junctions, and then the first by name. A
  group counts each junction once and goes by its first member's name, and if it ties with that
  member too, the member is blamed alone. If all the evidence is against one survey that isn't
  trusted, the report says to check that one too.
- Groups come from the heights as entered, and no correction changes them. In the usual search, a
  group of several is passed over if a member has been blamed already, or if it has more junctions
  than the groups that its evidence is against have together. Those are the groups of the outsiders
  that its lines of evidence name. A junction counts once in what they have together.
- A survey that's corrected to a wrong group's level still counts as its outsider, and then agrees
  with it.
- Only a trusted or a blamed group is settled, and not one that just agrees with settled surveys.
- While checking outward from trusted surveys, only whole groups are judged, whatever their size,
  and a finding counts just the boundary junctions that are shared with settled surveys. A survey
  that's in a trusted one's group can still be blamed alone, by the usual search.
- Each `--trust` name that's no survey is named on standard error. A survey that has only links may
  be trusted, which changes nothing.
- A survey that shares no junction has nothing to be compared with, and gets no such finding.
- If the report's reader closes the pipe, as `head` does, the program ends quietly with 141.
