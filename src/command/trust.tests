// Runs the command with --trust.
import server/scenarios { CommandResult, run_command, write_file }
import ../main { link_header, links, refusal, with_tool, write_outlets }

test "a larger group is blamed for disagreeing with a trusted survey" with scenarios {
  with_tool(() => {
    write_outlets([
      "E1 E2: dike=-1 east=0.85",
      "W1: dike=-1 west=0.85",
      "M1 M2: east=0.85 west=0.85",
    ])
    stdout = """
      reference error: surveys east, west are probably 1.850 m too high
        3 of their 3 boundary junctions show this, among them E1, E2, W1, which no link joins
        E1: 0.850 m (east, j:3) against -1.000 m (dike, j:2)
        E2: 0.850 m (east, j:5) against -1.000 m (dike, j:4)
        W1: 0.850 m (west, j:7) against -1.000 m (dike, j:6)

      Checked 5 junctions and 0 links in 3 surveys: 1 finding.

      """

    expect run_command("--trust dike j") == CommandResult { exit_code: 1, stdout }
  })
}

test "checking goes outward from a trusted survey" with scenarios {
  with_tool(() => {
    write_outlets(["D1 D2 D3: dike=-1 near=0.85", "F1 F2 F3 F4: near=0.85 far=-1.3"])
    stdout = """
      reference error: survey near is probably 1.850 m too high
        3 of its 3 boundary junctions show this, among them D1, D2, D3, which no link joins
        D1: 0.850 m (near, j:3) against -1.000 m (dike, j:2)
        D2: 0.850 m (near, j:5) against -1.000 m (dike, j:4)
        D3: 0.850 m (near, j:7) against -1.000 m (dike, j:6)

      reference error: survey far is probably 0.300 m too low
        4 of its 4 boundary junctions show this, among them F1, F2, F3, which no link joins
        F1: -1.300 m (far, j:9) against 0.850 m (near, j:8), or -1.000 m once corrected
        F2: -1.300 m (far, j:11) against 0.850 m (near, j:10), or -1.000 m once corrected
        F3: -1.300 m (far, j:13) against 0.850 m (near, j:12), or -1.000 m once corrected
        F4: -1.300 m (far, j:15) against 0.850 m (near, j:14), or -1.000 m once corrected
        all are shared with near, so check its reference level too

      Checked 7 junctions and 0 links in 3 surveys: 2 findings.

      """

    expect run_command("--trust dike j") == CommandResult { exit_code: 1, stdout }
  })
}

test "a survey that only matches a trusted one is still to be checked" with scenarios {
  with_tool(() => {
    write_outlets(["A: dike=0 quay=0", "B C D: quay=0 east=1"])
    expect run_command("--trust dike j").stdout.contains("all are shared with quay, so check")
  })
}

test "trusted surveys that disagree get mismatches, and their links are checked" with scenarios {
  with_tool(() => {
    write_outlets(["S1 S2 S3: a=-1 b=0.85", "U1: a=-1", "U2: a=-0.88"])
    write_file("l", link_header + "P1,a,pipe,U1,U2,300\n")
    stdout = """
      height mismatch: the surveys of junction S1 are 1.850 m apart
        -1.000 m (a, j:2)
        0.850 m (b, j:3)

      height mismatch: the surveys of junction S2 are 1.850 m apart
        -1.000 m (a, j:4)
        0.850 m (b, j:5)

      height mismatch: the surveys of junction S3 are 1.850 m apart
        -1.000 m (a, j:6)
        0.850 m (b, j:7)

      uphill: pipe P1 climbs 0.120 m from U1 to U2
        starts at -1.000 m and ends at -0.880 m (a, l:2)

      Checked 5 junctions and 1 link in 2 surveys: 4 findings.

      """

    expect run_command("--trust a --trust b j l") == CommandResult { exit_code: 1, stdout }
  })
}

test "each trusted name that's no survey is refused" with scenarios {
  with_tool(() => {
    write_outlets(["D1: dike=-1"])
    reason = "draincheck: --trust: the files have no survey named"
    expect run_command("--trust Dike j") == refusal("{reason} Dike\n")
    expect run_command("--json --trust x --trust dike --trust y --trust x j")
      == refusal("{reason} x\n{reason} y\n")
  })
}

test "a survey may be trusted twice, or have only links" with scenarios {
  with_tool(() => {
    write_file("l", links + "U,works,pump,A,SEA,\n")
    expect run_command("j l --trust s --trust s --trust works") == run_command("j l")
  })
}
