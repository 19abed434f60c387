# Reviews
The four bugs below have since been fixed. So have two of the points for the owner: the canal that a
closed tide gate got called reversed, and ids that end in an invisible mark. The owner chose to
leave the rest as the program works.

## 2027-01-08, a second look
Two more bugs were found. The two in the review below are still open.

### What was tried
- 5,000 random towns with `--allow-rise` and closed gates. The option never changed which junctions
  are cut off, and turning the links that the report names left just its other findings.
- 8,000 files with awkward notes, quoted in three ways, and with the columns in any order. Each row
  was read at its right line, or the file was refused as README.md says.
- Surveys that list the same junctions, one outlet that all of them share, a gate that's entered
  twice, ids that look alike, and mistaken units.
- A named pipe, a slow pipe, a closed output, odd file names, and the report fed back in.
- A level grid of 499,499 canals in random directions, as many refused rows, 100 surveys of the same
  2,500 junctions, and 270 MB of notes. Each took under 3 s.

### Bugs
**1. `--allow-rise` gets falling pipes called reversed, which hides a dead end and its closed gate.**

    id,survey,kind,bottom_m        id,survey,kind,from,to,diameter_mm
    A,s,,1.080                     P0,s,pipe,A,N,300
    B,s,,1.040                     P1,s,pipe,A,B,300
    C,s,,1.000                     P2,s,pipe,B,C,300
    N,s,outlet,0.900               G,s,gate,C,SEA,300
    SEA,s,outlet,0.800

Run it with `--closed G --allow-rise 40`.
- Right: one dead end at C that names G, as with `--allow-rise 39`. Nothing here climbs. README.md's
  table says that a reversed link "climbs or is level", and gives it no option. `--help` says only
  that the option doesn't flag a climb.
- Got: P1 and P2 each "probably runs the other way", with no dead end and no word of G. Turning them
  as told gives "no findings", though C still floods.
- It needs no gate. A branch of 100 pipes that each fall 40 mm to a dead end gets 100 reversed links
  with `--allow-rise 50`. Once they're turned, the water climbs 4 m, with "no findings".
- A test in src/tracing.tests expects this of a 1 mm fall, and README.md's list of what's proved
  permits it. If the owner wants it, then the table, `--help` and NOTES.md are what's wrong.

**2. A ditto mark with an invisible direction mark after it still swallows a row.**

    printf 'id,survey,kind,bottom_m,note\nA,s,outlet,1,"\342\200\216\nB,s,,1,"\n' > j.csv

- Right: refused at line 2, as it is without the U+200E, which pasted text can carry. Both notes look
  like plain ditto marks, and rule 6 in NOTES.md says that those "never make a row go unchecked".
- Got: exit code 0 and "no findings" for 1 junction. B, which is a dead end, is never read.

### For the owner to decide
These follow the written rules, but each was tried and could hurt a user.

A faulty network gets "no findings":
- Two surveys both enter a tide gate on their border, as G and G2. With `--closed G`, the water
  leaves by G2. A 300 mm pipe that's entered twice likewise hides a 700 mm pipe's bottleneck.
- A survey's channels all have their own heights, 1.85 m too high, while its junctions are right. No
  other survey drains into it.
- A junction's only way out starts 2.5 m above its bottom, and a siphon feeds it. With a pipe in the
  siphon's place, that's a step.
- Twenty 590 mm pipes all feed one of 300 mm.
- Two surveys are 2 m apart at a junction, but one's id ends in a direction mark or a soft hyphen,
  or has its accent encoded the other way. They're taken for two junctions.

A sound survey is blamed, or an offset is poor:
- Surveys a, b and c agree exactly at three junctions, and w is 1.85 m above them there. The three
  are called too low. If w is renamed W, it's the one blamed. `--trust a` mends it.
- Survey w is wrong, and copied one height from x, which has no other neighbor. So x is told to move
  too, though no line of the evidence names it.
- Every contractor enters one outlet, SEA, at 0.000 m. Surveys that share nothing else then match,
  so a wrong pair gets only mismatches, even with both sound surveys trusted.
- Nine junctions show 1.850 m, and a tenth shows 1.950 m. The offset is 1.900 m, which none of them
  shows, and the tenth gets no mismatch.
- The earlier review's bug 1 grows with the number of surveys that meet. One wrong survey and five
  sound ones, all of the same 1,000 junctions and with 25 mm of noise either way, got 176 mismatches
  that the true offset wouldn't leave.

## 2027-01-08, after `--closed`
Two small bugs were found. Neither hides a fault.

### What was tried
- 12,000 random towns with closed gates, and 10,000 with wrong, grouped and trusted surveys, against
  throwaway models of the rules in README.md and NOTES.md. No answer differed.
- 3,000 grids of 16 surveys, with noise and one to three wrong levels. The wrong surveys were always
  blamed, and no others, but see bug 1.
- Quotes, ditto marks, invisible characters, line ends, encodings and extreme options. Files that
  were repeated, joined, cut short, linked or piped, and a full disk.
- Chains, stars, rings and grids of 250,000 junctions, with up to 249,999 reversed links, 20,000
  closed gates or 15,625 surveys. Each took under 2 s, and a chain of 4 million took 12 s.

### Bugs
**1. A reference error sets off a height mismatch where three surveys meet.**

    id,survey,kind,bottom_m
    A,n,outlet,1.000
    B,n,outlet,1.000
    C,n,outlet,1.000
    D,n,outlet,1.000
    C,e,outlet,0.960
    A,w,outlet,2.830
    B,w,outlet,2.830
    C,w,outlet,2.850

- Right: one finding, that w is too high. Rule 4 in NOTES.md says that an offset "sets off no other
  findings". Any offset from 1.840 to 1.880 m mends all three junctions, and with w lowered by
  1.850 m the program finds nothing.
- Got: "survey w is probably 1.830 m too high", with C as evidence, and also "the surveys of junction
  C are 0.060 m apart". `--trust n` makes no difference.
- The grids that are clean but for their wrong levels got such extra findings in 35 of 600 with
  25 mm of noise either way, 1 of 600 with 20 mm, and none with 15 mm.

**2. A no-break or zero-width space around a quoted cell gets the file refused.**

    printf 'id,survey,kind,bottom_m\n"A"\302\240,s,outlet,1\n' > j.csv

- Right: no findings, as with a plain space there, or with no quotes. NOTES.md says that spaces
  around a cell are dropped, "even no-break and zero-width ones".
- Got: exit code 2, and "j.csv:2: there's text after a cell's closing quote". A zero-width space
  before the cell gets "an unquoted cell contains a quote".

### For the owner to decide
These follow the written rules, and several are settled, but each was tried and could hurt a user.

A faulty network gets "no findings":
- One row's note is `"brick`, and the next row's is `12"`. That row, a pipe that climbs 2 m, is never
  checked. It's the same if both notes are three ditto marks, `"""`, which rule 6 seems to forbid.
- A two-way 3,000 mm canal has a 30 mm pipe to the sea at each end.
- A junction's only route to the sea starts 2 m above the pipe coming in, but a level two-way branch
  that only leads back hides the step.
- A pump that's entered as 3,000 mm feeds a 30 mm pipe.
- A pipe's own heights climb 2 m, but their columns have no names. There's no warning.

A sound survey is blamed, or a wrong one isn't:
- Survey a is right and has 53 junctions. It shares 3 with b, which is 2 m too high and shares 4 with
  c, which is 1 m too high. The report says that c is 1 m too *low* and a is 2 m too low, and of b
  only to "check its reference level too". `--trust a` mends it.
- Two sound surveys, w (1.85 m too high) and x (2 m too high) all list three junctions. Only w is
  blamed, as 0.150 m too *low*, with three mismatches. Trusting a sound one mends it.
- README.md's limits on groups are real. One copied height hid a wrong pair. A wrong survey inside a
  wrong pair got the much larger, sound survey around them blamed. A sound survey beyond a wrong one
  was blamed despite `--trust`.
- `--min-junctions 16` on a chain of 31 missed the offset for 12 of 50 ways to name the junctions.

A report misleads:
- Closing a tide gate at the end of a level canal gets the canal called reversed, which can add a
  bottleneck at its other end. The gate isn't named, and someone may turn a row that's right.
- A level gate that's entered from the sea to B, and closed, gives "no link leaves junction B", and
  isn't named.
- A 3,000 mm canal passes a 30 mm pipe to the sea on its way to a closed gate. There's a dead end at
  the gate, but no bottleneck at the pipe, which is now the only exit.
- Two pipes meet at 2.000 m, and their surveys put the junction's bottom 10 mm apart. That's a step.

One survey that borders 2,500 others, with 70% of those wrong, takes 2 s. With 50,000 it takes 58 s.
