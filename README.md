# draincheck

Checks the surveys of a city's drains, canals and pumps before a flood forecast relies on them. It
follows the water toward the outlets, and reports dead ends, reversed links, uphill pipes,
bottlenecks, channels that lie below their junctions, and surveys that were entered against the
wrong reference level. It changes no file.

    stet build -o tmp/draincheck
    tmp/draincheck example/junctions.csv example/links.csv

[example/report.txt](example/report.txt) has all five findings for that city. The first is like this:

    reference error: survey harbor is probably 1.850 m too high
      3 of its 3 boundary junctions show this, among them C1, C3, C5, which no link joins
      C1: 0.860 m (harbor, junctions.csv:13) against -1.000 m (canals, junctions.csv:2)
      ...

It exits with 0 if it finds nothing, 1 if it finds something, 2 if the input can't be checked, and
3 if the report couldn't be written.

## The input
Name any number of UTF-8 CSV files, in any order. One with `from` and `to` columns holds links, and
any other holds junctions. Ids are shared by the whole city.

| Junction column | |
|-|-|
| `id`, `survey` | The junction, and the survey that measured it |
| `kind` | `outlet`, or else `junction` or blank |
| `bottom_m` | The height of its bottom in meters, which is rounded to a whole millimeter |

| Link column | |
|-|-|
| `id`, `survey` | The link, and the survey that measured it |
| `kind` | `pipe`, `canal` or `gate`, which are the *channels*, or `siphon` or `pump` |
| `from`, `to` | Its junctions, in the direction of flow |
| `diameter_mm`, or `width_mm` and `depth_mm` | Its size. A pump needs none |
| `from_bottom_m`, `to_bottom_m` | Optional: a channel's bottom at each end, if that isn't the junction's |

A survey lists both junctions of each of its channels, with the heights that it measured. So where
surveys meet, a junction has a row from each. Those are the *boundary junctions*.

Spaces of any kind are dropped at either end of a cell, and around a quoted one, in the header too.
There, and beside a ditto mark, every character that Unicode calls default-ignorable counts as a
space, such as a direction mark or a soft hyphen. Visible text beside a quoted cell is refused. Ids
that differ inside, or in how an accent is encoded, are different ids, even if they look alike.

A quoted cell may span lines, as a spreadsheet's notes do. But such a cell is refused if its opening
quote stands alone, like a ditto mark, with only spaces before the next comma or the line's end.
A stray quote that begins some text, as in `"brick`, can still pair with a later one, and the rows
that they enclose aren't checked.

## The findings
| Finding | What it means | Option |
|-|-|-|
| reference error | Most of a survey's boundary junctions differ from its neighbors' by a similar height, and at least 3 of them aren't linked to each other | `--min-junctions 3` |
| height mismatch | Surveys of one junction are over 50 mm apart, once reference errors are corrected | `--tolerance 50` |
| dead end | Water can't leave a junction or a loop, and it's no outlet | |
| reversed link | A channel climbs or is level, and turning it lets stranded junctions drain | |
| uphill | Any other channel that ends higher than it starts | `--allow-rise 0` |
| uphill step | Every way out of a junction is a channel that starts above a channel coming in, each measured from its own survey's bottom of the junction | `--allow-rise 0` |
| bottleneck | A link has at least 4 times the cross-section of all the ways out that it feeds, and none is a pump | `--bottleneck-ratio 4` |
| below bottom | An end of a channel is over 50 mm below its own survey's bottom of that junction | `--tolerance 50` |

For bottlenecks, a link isn't a way out if it *only leads back*: its water can reach an outlet, but
only by passing through the junction that it left. That goes for a pump too. A link that reaches no
outlet at all still counts, since its dead end is reported. A loop with several tiny exits gets no
bottleneck, as with a two-way 3,000 mm canal that has a 30 mm pipe to the sea at each end.

Where three or more surveys meet, a reference error's junctions and a first offset come from the
closest blamed survey and outsider at each. If some offsets bring each blamed survey within the
tolerance of every outsider at all of those junctions, the report gives the one that's nearest to
the first. If none does, it keeps the first, with the mismatches that it leaves. The outsiders have
had only the corrections that are reported earlier, and while checking outward from trusted surveys,
they're just the settled ones.

### Closed gates
Every gate is open unless `--closed GATE` names it by its id. Repeat that for each gate that's shut,
to see what still drains. An id that's no gate in the files exits with 2.

A closed gate is neither a way into a junction nor a way out, so the water is followed as if it
weren't there. A dead end names the closed gates that start in it and end outside it, and the JSON
has those in its `links`:

    dead end: no open link leaves junction B
      B isn't marked as an outlet (quay, j.csv:3)
      gate G1 is closed (quay, l.csv:3)
      also cut off from every outlet: A

A closed gate still counts as a link, and can still be uphill or below bottom.

With gates closed, a link can be called reversed only if it also is with every gate open, and the
usual rules choose among those. Any other is followed as entered, and is uphill if it climbs by more
than is allowed. So a level canal that leads to a closed tide gate ends in a dead end.

### Groups, and surveys that you trust
Neighboring surveys often share one wrong level. Two surveys *match* if, as entered, they're within
the tolerance at more than half of the junctions that they share. A *group* is a survey with all
that matches connect to it. Each survey is judged alone, and each group by the same rules, at the
junctions that its members share with outsiders. A group's offset corrects every member:

    reference error: surveys east, west are probably 1.850 m too high
      4 of their 4 boundary junctions show this, among them E1, E2, W1, which no link joins

A group of several is passed over if a member has been blamed already, or if it has more junctions
than the groups that its evidence is against have together.

`--trust SURVEY` names a survey that you know is right, and may be repeated. Checking then begins
outward from the trusted surveys, whose groups are *settled*. Every other group, whatever its size,
is compared with just the settled surveys, and is settled once it's blamed and corrected. Then the
usual search runs on the surveys that haven't been blamed. A trusted survey never gets a reference
error, but it can have height mismatches, and its links are checked like any others. A name that's
no survey in the files exits with 2.

Groups have four limits:
- Without `--trust`, a group's blame is a guess that the larger side is right.
- Two surveys that match by chance, as at one copied height, can hide a group.
- Only a trusted or a blamed group is settled. So checking outward stops at a sound group that lies
  beyond a wrong one, and the usual search can then blame the sound group for a larger, wrong
  neighbor. To prevent that, `--trust` one of the sound group's surveys too.
- A survey that's corrected to a wrong group's level still counts as its outsider, and then agrees
  with it. So a wrong block with enough otherwise wrong surveys inside gets only mismatches along
  its edge. `--trust` a survey of the sound group around it, and the block is judged against that
  group first.

### JSON, and large cities
`--json` prints the findings for a program. Each has a `kind`, a `summary`, its `evidence`, the ids
of its `junctions` and `links`, and all the junctions that it has `cut_off` from the outlets. Where
they apply, it has a `survey` and `millimeters` too. A group of several has all of its `surveys` in
place of `survey`. [NOTES.md](NOTES.md) has the finer rules.

The search for a reference error's independent junctions is bounded. It's complete for any number
out of 16, and for three out of 80. Past that it may give up on a set that exists, such as 16 out of
a chain of 31, and the survey then gets no offset. Its junctions are reported as mismatches, or as a
neighbor's error if they support that.

A city of 250,000 junctions takes about half a second and 200 MB, and one of 4 million takes
12 seconds and 3.4 GB. It's about the same with 2,500 surveys and a wrong block of 400, with or
without `--trust`. It's slower if thousands of surveys list the same junction: with a tenth of them
wrong, 1,000 take 0.2 seconds, and 4,000 take 11. `--closed` adds about 15%, since the water is
first followed with every gate open.

## What's proved, and what's tested
Proved of the faults that `check` in src/checks.stet returns, for every network that has been read
and any options:
- Each channel that climbs by more than is allowed is called uphill or reversed, and never both.
  Nothing else is called uphill.
- A link is only called reversed if it's an open channel that climbs or is level. So a channel that
  falls, a pump or a siphon is called neither, and a closed gate is never turned to make a route.
- A link that's called reversed with some gates closed is also called reversed with every gate open.
- With the reversed links turned, the junctions that have a step or a bottleneck are exactly those
  that the rules above give, and an outlet has neither. That includes finding the links that only
  lead back, however long the loop. A closed gate is no way in or out, and no part of a route. A
  circle's area takes pi as 355/113.
- The links that are called below bottom are exactly the channels with an end more than the
  tolerance below its junction's bottom. Moving a channel and its junctions together never changes
  that.
- A trusted survey is never blamed for a reference error, alone or in a group.
- No survey is blamed twice. A survey or a group is only blamed if the city's own readings and links
  support it, once the errors before it are corrected:
  - At each junction that the finding lists, none of the blamed surveys is within the tolerance of
    an outsider, and at least one would be with the offset taken off.
  - Those are more than half of its boundary junctions, and at least three times as many as the
    ones that already agree.
  - At least `--min-junctions` of them, never fewer than three, have no link between any two.
  - Without `--trust`, every other survey counts as an outsider. With it, the outsiders may be just
    the settled surveys.
- An offset leaves no blamed survey over the tolerance from one of those outsiders at the junctions
  that it lists, if any offset would leave none. That's judged before any later error is corrected.
- The junctions with a height mismatch are exactly those whose surveys still disagree after all of
  those corrections. That can include a junction that an offset lists as evidence, if three or more
  surveys meet there.

Proved of `close_gates` in src/network.stet: it closes exactly the gates whose ids it's given,
changes nothing else, and returns exactly the ids that are no gate's.

Checked on every run:
- The junctions under dead ends and reversed links are exactly those with no route to an outlet by
  open links. They're compared with a search that's proved to find those routes. If they ever
  differed, the program would stop with exit code 101 and no report.
- A link is only called reversed if the junction that it leads to has no route to an outlet.
- Indexes and arithmetic that the compiler couldn't prove safe. The proofs don't say that a run
  ends, or that it passes these checks.

Only tested:
- That a reference error or a reversed link is reported whenever the rules call for one, which
  surveys form a group or start out settled, and which finding a stranded junction goes under.
  Over 15,000 made-up towns are compared with slow, plain readings of the rules, and faults are
  planted in sound towns and in large cities.
- That the blame falls on the survey, group or link that the rules pick. That may not be the one at
  fault: two neighbors that are wrong by different heights can get a sound survey blamed, unless
  it's trusted. [REVIEWS.md](REVIEWS.md) has examples.
- Which offset is given, where several would do.
- That `--trust` changes no finding but reference errors and height mismatches.
- Which closed gates a dead end names, and that the other findings about the water are word for word
  those of a town without those gates, if the two have the same reversed links. Closing one changes
  no reference error or height mismatch.
- That raising or lowering a whole town changes no finding, that one survey's wrong level sets off
  no finding about the flow or a channel's depth, and that the order of rows doesn't matter.
- All else that comes before `check`, which every proof above relies on: the options, finding the
  surveys that `--trust` names, reading the files, rounding, giving each channel its own survey's
  heights, and refusing a bad row or a ditto mark with its file and line. That includes dropping
  spaces and invisible marks around a cell, which is tried with every such character.
- The links that a step or a bottleneck names, which end is called below bottom, the size of a
  climb, a step, a depth or a mismatch, and all that comes after `check`: the words, the JSON and
  the exit codes.
