# Reviews

## 2027-01-08, after `--closed`
Two small bugs were found. Neither hides a fault.

### What was tried
- 12,000 random towns with closed gates, and 10,000 with wrong, grouped and trusted surveys, against
  throwaway models of the rules in README.md and NOTES.md. No answer differed.
- 3,000 grids of 16 surveys, with noise and one to three wrong levels. The wrong surveys were always
  blamed, and no others, but see bug 1.
- Quotes, ditto marks, invisible characters, line ends, encodings and extreme options. Files that
  were repeated, joined, cut short, linked or piped, and a full disk.
- Chains, stars, rings and grids of 250,000 junctions, with up to 249,999 reversed links, 20,000
  closed gates or 15,625 surveys. Each took under 2 s, and a chain of 4 million took 12 s.

### Bugs
**1. A reference error sets off a height mismatch where three surveys meet.**

    id,survey,kind,bottom_m
    A,n,outlet,1.000
    B,n,outlet,1.000
    C,n,outlet,1.000
    D,n,outlet,1.000
    C,e,outlet,0.960
    A,w,outlet,2.830
    B,w,outlet,2.830
    C,w,outlet,2.850

- Right: one finding, that w is too high. Rule 4 in NOTES.md says that an offset "sets off no other
  findings". Any offset from 1.840 to 1.880 m mends all three junctions, and with w lowered by
  1.850 m the program finds nothing.
- Got: "survey w is probably 1.830 m too high", with C as evidence, and also "the surveys of junction
  C are 0.060 m apart". `--trust n` makes no difference.
- The grids that are clean but for their wrong levels got such extra findings in 35 of 600 with
  25 mm of noise either way, 1 of 600 with 20 mm, and none with 15 mm.

**2. A no-break or zero-width space around a quoted cell gets the file refused.**

    printf 'id,survey,kind,bottom_m\n"A"\302\240,s,outlet,1\n' > j.csv

- Right: no findings, as with a plain space there, or with no quotes. NOTES.md says that spaces
  around a cell are dropped, "even no-break and zero-width ones".
- Got: exit code 2, and "j.csv:2: there's text after a cell's closing quote". A zero-width space
  before the cell gets "an unquoted cell contains a quote".

### For the owner to decide
These follow the written rules, and several are settled, but each was tried and could hurt a user.

A faulty network gets "no findings":
- One row's note is `"brick`, and the next row's is `12"`. That row, a pipe that climbs 2 m, is never
  checked. It's the same if both notes are three ditto marks, `"""`, which rule 6 seems to forbid.
- A two-way 3,000 mm canal has a 30 mm pipe to the sea at each end.
- A junction's only route to the sea starts 2 m above the pipe coming in, but a level two-way branch
  that only leads back hides the step.
- A pump that's entered as 3,000 mm feeds a 30 mm pipe.
- A pipe's own heights climb 2 m, but their columns have no names. There's no warning.

A sound survey is blamed, or a wrong one isn't:
- Survey a is right and has 53 junctions. It shares 3 with b, which is 2 m too high and shares 4 with
  c, which is 1 m too high. The report says that c is 1 m too *low* and a is 2 m too low, and of b
  only to "check its reference level too". `--trust a` mends it.
- Two sound surveys, w (1.85 m too high) and x (2 m too high) all list three junctions. Only w is
  blamed, as 0.150 m too *low*, with three mismatches. Trusting a sound one mends it.
- README.md's limits on groups are real. One copied height hid a wrong pair. A wrong survey inside a
  wrong pair got the much larger, sound survey around them blamed. A sound survey beyond a wrong one
  was blamed despite `--trust`.
- `--min-junctions 16` on a chain of 31 missed the offset for 12 of 50 ways to name the junctions.

A report misleads:
- Closing a tide gate at the end of a level canal gets the canal called reversed, which can add a
  bottleneck at its other end. The gate isn't named, and someone may turn a row that's right.
- A level gate that's entered from the sea to B, and closed, gives "no link leaves junction B", and
  isn't named.
- A 3,000 mm canal passes a 30 mm pipe to the sea on its way to a closed gate. There's a dead end at
  the gate, but no bottleneck at the pipe, which is now the only exit.
- Two pipes meet at 2.000 m, and their surveys put the junction's bottom 10 mm apart. That's a step.

One survey that borders 2,500 others, with 70% of those wrong, takes 2 s. With 50,000 it takes 58 s.
