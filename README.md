# draincheck

draincheck checks the surveys of a city's drains, canals and pumps before a flood forecast relies on
them. It reads the contractors' CSV files and follows the water toward the outlets. It reports dead
ends, reversed links, uphill pipes, bottlenecks, channels that lie below their junctions, and
surveys that were entered against the wrong reference level. It changes no file.

## Checking a city
Build the program, and give it the city's tables of junctions and links. From the top of this
project, these commands check the small city in example/:

    stet build -o tmp/draincheck
    cd example
    ../tmp/draincheck junctions.csv links.csv

Each finding says what looks wrong, and then gives the survey, file and line of the rows to look at:

    reference error: survey harbor is probably 1.850 m too high
      3 of its 3 boundary junctions show this, among them C1, C3, C5, which no link joins
      C1: 0.860 m (harbor, junctions.csv:13) against -1.000 m (canals, junctions.csv:2)
      C3: 0.650 m (harbor, junctions.csv:14) against -1.200 m (canals, junctions.csv:4)
      C5: 0.435 m (harbor, junctions.csv:15) against -1.400 m (canals, junctions.csv:6)
      all are shared with canals, so check its reference level too

    dead end: no link leaves junction M7
      M7 isn't marked as an outlet (market, junctions.csv:22)
      also cut off from every outlet: M6

    reversed link: pipe MP1 is entered from M2 to M1, but probably runs the other way
      starts at 0.600 m and ends at 0.900 m (market, links.csv:12)
      cut off from every outlet until it's turned: M1

    uphill: pipe MP4 climbs 0.120 m from M4 to M5
      starts at -0.300 m and ends at -0.180 m (market, links.csv:15)

    bottleneck: pipe MP2 is far larger than all that leaves junction M3
      in: pipe MP2, 600 mm round (market, links.csv:13)
      out: pipe MP3, 60 mm round (market, links.csv:14)

    Checked 18 junctions and 16 links in 3 surveys: 5 findings.

The program exits with 0 if it finds nothing, 1 if it finds something, 2 if the input can't be
checked, and 3 if the report couldn't be written. `--help` lists the options. Before you rely on a
report of "no findings", read [the limits](#limits).

## The input
Name any number of UTF-8 CSV files, in any order. One with `from` and `to` columns holds links, and
any other holds junctions. Ids are shared by the whole city. If a row can't be read, the program
names its file and line, and gives no report.

| Junction column | What it holds |
|-|-|
| `id`, `survey` | The junction, and the survey that measured it |
| `kind` | `outlet`, or else `junction` or blank |
| `bottom_m` | The height of its bottom in meters, which is rounded to a whole millimeter |

| Link column | What it holds |
|-|-|
| `id`, `survey` | The link, and the survey that measured it |
| `kind` | `pipe`, `canal` or `gate`, which are the *channels*, or `siphon` or `pump` |
| `from`, `to` | Its junctions, in the direction of flow |
| `diameter_mm`, or `width_mm` and `depth_mm` | Its size, which a pump doesn't need |
| `from_bottom_m`, `to_bottom_m` | A channel's bottom at each end, only if that isn't the junction's |

A survey lists both junctions of each of its channels, with the heights that it measured. So where
surveys meet, a junction has a row from each. Those are the *boundary junctions*.

## The findings
| Finding | What it means | Option, with its default |
|-|-|-|
| reference error | Most of a survey's boundary junctions differ from its neighbors' by a similar height, and at least 3 of them aren't linked to each other. | `--min-junctions 3` |
| height mismatch | Surveys of one junction are over 50 mm apart, once reference errors are corrected. | `--tolerance 50` |
| dead end | Water can't leave a junction or a loop, and it's no outlet. | |
| reversed link | A channel climbs or is level, and turning it lets stranded junctions drain. | |
| uphill | A channel that isn't reversed ends higher than it starts. | `--allow-rise 0` |
| uphill step | Every way out of a junction is a channel that starts above a channel coming in. Each is measured from its own survey's bottom of the junction. | `--allow-rise 0` |
| bottleneck | A link has at least 4 times the cross-section of all the ways out that it feeds, and none is a pump. | `--bottleneck-ratio 4` |
| below bottom | An end of a channel is over 50 mm below its own survey's bottom of that junction. | `--tolerance 50` |

## Other ways to run it
### With gates closed
Every gate is open unless `--closed` names it by its id. Repeat that for each gate that's shut, to
see what still drains. An id that's no gate in the files exits with 2.

    ../tmp/draincheck --closed SLUICE junctions.csv links.csv

The findings now include this one:

    dead end: no open link leaves junction BASIN
      BASIN isn't marked as an outlet (canals, junctions.csv:8)
      gate SLUICE is closed (canals, links.csv:8)
      also cut off from every outlet: C1, C2, C3, C4, C5, H1, H2, H3, M2, M3 and 3 more

### With surveys that you trust
Heights show that two surveys disagree, but not always which is wrong. `--trust` names a survey
whose reference level you know is right, and may be repeated. A name that's no survey in the files
exits with 2.

    ../tmp/draincheck --trust harbor junctions.csv links.csv

The blame now falls on the two other surveys, which agree with each other:

    reference error: surveys canals, market are probably 1.850 m too low

A trusted survey never gets a reference error, but it can have height mismatches, and its links are
checked like any others.

### For another program
`--json` prints the findings as JSON. Each has a `kind`, a `summary`, its `evidence`, the ids of its
`junctions` and `links`, and all the junctions that it has `cut_off` from the outlets. Where they
apply, it has a `survey` and `millimeters` too. One that blames several surveys has all of its
`surveys` in place of `survey`.

## The finer rules
### Spaces and quotes
Spaces of any kind are dropped at either end of a cell, and around a quoted one, in the header too.
Visible text beside a quoted cell is refused.

A quoted cell may span lines, as a spreadsheet's notes do. But such a cell is refused if its opening
quote stands alone, like a ditto mark, with only spaces before the next comma or the line's end.

In both rules, every character that Unicode calls default-ignorable counts as a space, such as a
direction mark or a soft hyphen.

### Ways out
For bottlenecks, a link isn't a way out if it *only leads back*: its water can reach an outlet, but
only by passing through the junction that it left. That goes for a pump too. A link that reaches no
outlet at all still counts, since its dead end is reported.

A closed gate is neither a way into a junction nor a way out. It still counts as a link, and can be
uphill or below bottom. A dead end names the closed gates that start in it and end outside it, and
the JSON has those in its `links`.

With gates closed, a link can be called reversed only if it also is with every gate open, and the
usual rules choose among those. Any other is followed as entered, and is uphill if it climbs by more
than is allowed. So a level canal that leads to a closed tide gate ends in a dead end.

### Reference errors
Neighboring surveys often share one wrong level. Two surveys *match* if, as entered, they're within
the tolerance at more than half of the junctions that they share. A *group* is a survey with all
that matches connect to it.

The usual search judges each survey alone, and each group by the same rules, at the junctions that
it shares with the other surveys, which are its *outsiders*. The one with the strongest evidence is
blamed and corrected by its *offset*, and then the rest are judged again. A group's offset corrects
every member. A group of several is passed over if a member has been blamed already, or if it has
more junctions than the groups that its evidence is against have together.

With `--trust`, checking begins outward from the trusted surveys, whose groups are *settled*. Every
other group, whatever its size, is judged with just the settled surveys as its outsiders, and is
settled once it's blamed and corrected. Then the usual search runs on the surveys that haven't been
blamed.

Where three or more surveys meet, a reference error's junctions and a first offset come from the
closest blamed survey and outsider at each. If some offsets bring each blamed survey within the
tolerance of every outsider at all of those junctions, the report gives the one that's nearest to
the first. If none does, it keeps the first, with the mismatches that it leaves.

[NOTES.md](NOTES.md) has the remaining rules, such as how ties are broken.

## Limits
### What "no findings" can miss
- A link that's entered twice under two ids counts twice. So closing one such gate leaves the other
  open, and a small pipe that's entered twice can hide a bottleneck.
- Inflows are judged one at a time, so twenty 590 mm pipes may all feed one of 300 mm. A pump's size
  isn't used, so a large pump may feed a tiny pipe.
- A loop with several tiny exits gets no bottleneck, since each of its links leads on to another
  exit. An example is a two-way 3,000 mm canal that has a 30 mm pipe to the sea at each end.
- A siphon coming in, or a branch that only leads back, can hide a step.
- Channels that all lie too high above their junctions can pass.
- A stray quote that begins some text, as in `"brick`, can pair with a later one, and the rows that
  they enclose aren't checked. Notes of three ditto marks, `"""`, pair up in the same way.
- A column with no name is ignored without a warning, even if it holds a channel's heights.
- Ids that differ by an invisible mark inside them, or in how an accent is encoded, are different
  ids, even though they look alike. So their heights aren't compared.
- A survey that shares no junction has nothing to be compared with, so its level isn't checked.

### Where the blame can go wrong
- Without `--trust`, a group's blame is a guess that the larger side is right. A tie in blame can go
  by name, so renaming a survey can move the blame.
- Two neighbors that are wrong by different heights can get a sound survey blamed, unless it's
  trusted.
- Two surveys that match by chance, as at one copied height, can hide a group. One outlet that every
  survey enters alike can do that too, even with `--trust`.
- Only a trusted or a blamed group is settled. So checking outward stops at a sound group that lies
  beyond a wrong one, and the usual search can then blame the sound group for a larger, wrong
  neighbor. To prevent that, `--trust` one of the sound group's surveys too.
- A survey that's corrected to a wrong group's level still counts as its outsider, and then agrees
  with it. So a wrong block with enough otherwise wrong surveys inside gets only mismatches along
  its edge. If you `--trust` a survey of the sound group around it, the block is judged against that
  group first.
- An offset allows only for the corrections that are reported before it. So where two wrong surveys
  meet, the first can keep a mismatch that another offset would have spared.
- The search for a reference error's independent junctions is bounded. It's complete for any number
  out of 16, and for three out of 80. Past that it may give up on a set that exists, such as 16 out
  of a chain of 31, and the survey then gets no offset. Its junctions are reported as mismatches, or
  as a neighbor's error if they support that.
- With any gate closed, the links that aren't reversed with every gate open are followed as entered.
  So if a backward link also leads on to a dead end, closing even a distant gate can get it called
  uphill instead, or nothing if it's level. Its junctions are then listed under that dead end.

### Time and memory
A city of 250,000 junctions takes about half a second and 250 MB, and one of 4 million takes
12 seconds and 3.4 GB. It's about the same with 2,500 surveys and a wrong block of 400, with or
without `--trust`. `--closed` adds about 15%, since the water is first followed with every gate
open.

It's slower if thousands of surveys list the same junction: with a tenth of them wrong, 1,000 take
0.2 seconds, and 4,000 take 11. It's also slower if one survey borders thousands that are mostly
wrong. With 50,000 of them, it takes about a minute.

## What's proved, and what's only tested
`stet prove` checks the proofs, and `stet test --scripts` runs the tests.

### Proved
These hold for every network that has been read, with any options. They're about the faults that
`check` in src/checks.stet returns, before those are put into words.
- Each channel that climbs by more than is allowed is called uphill or reversed, and never both.
  Nothing else is called uphill.
- A link is only called reversed if it's an open channel that climbs or is level. So a channel that
  falls, a pump or a siphon is called neither, and a closed gate is never turned to make a route.
- A link that's called reversed with some gates closed is also called reversed with every gate open.
- With the reversed links turned, the junctions that have a step or a bottleneck are exactly those
  that the rules above give, and an outlet has neither. That includes finding the links that only
  lead back, however long the loop. A closed gate is no way in or out, and no part of a route. A
  circle's area takes pi as 355/113.
- The links that are called below bottom are exactly the channels with an end more than the
  tolerance below its junction's bottom. Moving a channel and its junctions together never changes
  that.
- A trusted survey is never blamed for a reference error, alone or in a group.
- No survey is blamed twice. A survey or a group is only blamed if the city's own readings and links
  support it, once the errors before it are corrected:
  - At each junction that the finding lists, none of the blamed surveys is within the tolerance of
    an outsider, and at least one would be with the offset taken off.
  - Those are more than half of its boundary junctions, and at least three times as many as the
    ones that already agree.
  - At least `--min-junctions` of them, never fewer than three, have no link between any two.
  - Without `--trust`, every other survey counts as an outsider. With it, the outsiders may be just
    the settled surveys.
- An offset leaves no blamed survey over the tolerance from one of those outsiders at the junctions
  that it lists, if any offset would leave none. That's judged before any later error is corrected.
- The junctions with a height mismatch are exactly those whose surveys still disagree after all of
  those corrections. That can include a junction that an offset lists as evidence, if three or more
  surveys meet there.

It's also proved that `close_gates` in src/network.stet closes exactly the gates whose ids it's
given, changes nothing else, and returns exactly the ids that are no gate's.

### Checked on every run
If one of these checks ever failed, the program would stop with exit code 101 and no report. The
proofs don't say that a run ends, or that it passes them.
- The junctions under dead ends and reversed links are exactly those with no route to an outlet by
  open links. They're compared with a search that's proved to find those routes.
- A link is only called reversed if the junction that it leads to has no route to an outlet.
- Indexes and arithmetic stay in range, where the compiler couldn't prove that.

### Only tested
Over 15,000 made-up towns are compared with slow, plain readings of the rules, and faults are
planted in sound towns and in large cities. These rest on tests alone:
- A reference error or a reversed link is reported whenever the rules call for one, and the blame
  falls on the survey, group or link that the rules pick. As the limits say, that may not be the one
  at fault.
- The program follows the rules on which surveys form a group or start out settled, which offset is
  given where several would do, and which finding a stranded junction goes under.
- `--trust` changes no finding but reference errors and height mismatches.
- A dead end names the right closed gates. The other findings about the water are word for word
  those of a town without those gates, if the two have the same reversed links. Closing a gate
  changes no reference error or height mismatch.
- Raising or lowering a whole town changes no finding, and nor does the order of rows. One survey's
  wrong level sets off no finding about the flow or a channel's depth.
- The input is read rightly, which every proof above relies on. That covers the options, finding the
  surveys that `--trust` names, reading the files, rounding, giving each channel its own survey's
  heights, and refusing a bad row or a ditto mark with its file and line. Dropping spaces and
  invisible marks around a cell is tried with every such character.
- The report has the right details. Those are the links that a step or a bottleneck names, which end
  is called below bottom, the size of a climb, a step, a depth or a mismatch, the words, the JSON
  and the exit code.

## Finding your way in the code
| Job | Where it's done, in src/ |
|-|-|
| The command, and running every check | main, checks |
| Reading files into a network | cells, tables, heights, assembly, network |
| Dead ends and reversed links | tracing, reach, routes |
| Climbs, depths and bottlenecks | slopes, depths, bottlenecks, loops |
| Comparing a survey or a group with its neighbors | parties, groups, boundaries, evidence, inquiry |
| Choosing which to blame, and what justifies that | references, suspects, support |
| Wording and printing the findings | findings, report |

A module's own tests are beside it, and its longer proofs are in src/proofs/. The tests in
src/command/ run the whole command on a simulated machine. Those in src/checker/ compare the checks
with two slow models, on the towns that src/towns.tests makes up. The scripts in test/ run the built
program, on the example and on large cities.
