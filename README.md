# draincheck

Checks the surveys of a city's drains, canals and pumps before a flood forecast relies on them. It
follows the water toward the outlets, and reports dead ends, reversed links, uphill pipes,
bottlenecks and surveys that were entered against the wrong reference level. It changes no file.

    stet build -o tmp/draincheck
    tmp/draincheck example/junctions.csv example/links.csv

[example/report.txt](example/report.txt) has all five findings for that city. The first is like this:

    reference error: survey harbor is probably 1.850 m too high
      3 of its 3 boundary junctions show this, among them C1, C3, C5, which no link joins
      C1: 0.860 m (harbor, junctions.csv:13) against -1.000 m (canals, junctions.csv:2)
      ...

It exits with 0 if it finds nothing, 1 if it finds something, 2 if the input can't be checked, and
3 if the report couldn't be written.

## The input
Name any number of UTF-8 CSV files, in any order. One with `from` and `to` columns holds links, and
any other holds junctions. Ids are shared by the whole city.

| Junction column | |
|-|-|
| `id`, `survey` | The junction, and the survey that measured it |
| `kind` | `outlet`, or else `junction` or blank |
| `bottom_m` | The height of its bottom in meters, which is rounded to a whole millimeter |

| Link column | |
|-|-|
| `id`, `survey` | The link, and the survey that measured it |
| `kind` | `pipe`, `canal` or `gate`, which are the *channels*, or `siphon` or `pump` |
| `from`, `to` | Its junctions, in the direction of flow |
| `diameter_mm`, or `width_mm` and `depth_mm` | Its size. A pump needs none |
| `from_bottom_m`, `to_bottom_m` | Optional: a channel's bottom at each end, if that isn't the junction's |

A survey lists both junctions of each of its channels, with the heights that it measured. So where
surveys meet, a junction has a row from each. Those are the *boundary junctions*.

## The findings
| Finding | What it means | Option |
|-|-|-|
| reference error | Most of a survey's boundary junctions differ from its neighbors' by a similar height, and at least 3 of them aren't linked to each other | `--min-junctions 3` |
| height mismatch | Surveys of one junction are over 50 mm apart, once reference errors are corrected | `--tolerance 50` |
| dead end | Water can't leave a junction or a loop, and it's no outlet | |
| reversed link | A channel climbs or is level, and turning it lets stranded junctions drain | |
| uphill | Any other channel that ends higher than it starts | `--allow-rise 0` |
| uphill step | Every way out of a junction is a channel that starts above a channel coming in | `--allow-rise 0` |
| bottleneck | A link has at least 4 times the cross-section of all that it feeds, and feeds no pump | `--bottleneck-ratio 4` |

`--json` prints the findings for a program. Each has a `kind`, a `summary`, its `evidence`, the ids
of its `junctions` and `links`, and all the junctions that it has `cut_off` from the outlets. Where
they apply, it has a `survey` and `millimeters` too. [NOTES.md](NOTES.md) has the finer rules.

A city of 250,000 junctions takes about half a second and 200 MB, and one of 4 million takes
9 seconds and 3.3 GB.

## What's proved, and what's tested
Proved, for every network that has been read:
- The uphill check picks exactly the channels that climb by more than is allowed, wherever sea
  level is, and never a pump or a siphon.
- The search for outlets marks exactly the junctions that have a route to one. Explaining the rest
  as dead ends and reversed links is only tested.
- Given the sizes that meet at a junction, it's called a bottleneck exactly when the rule above
  says so. Gathering those sizes is only tested.
- Given a survey's differences from its neighbors, an offset is suggested only if it mends more
  than half of them, at most a quarter agreed already, and the required number of those it mends
  are at different junctions that aren't linked. Measuring the differences, finding an offset that
  is there, and choosing which survey to blame are only tested.

Only tested: reading the files, rounding, steps, mismatches, and the report. The tests compare the
findings for 1,500 made-up towns with plain readings of the rules, check that moving a whole town
up or down changes none, and look for planted faults in a large city. Indexes and arithmetic that
the compiler couldn't prove safe are checked at run time.
