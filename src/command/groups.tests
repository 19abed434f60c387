// Runs the command on surveys that share a wrong level.
import server/scenarios { CommandResult, run_command }
import ../main { with_tool, write_outlets }

test "neighbors that share a wrong level are one finding" with scenarios {
  with_tool(() => {
    write_outlets([
      "C1 C2 C3: city=-1",
      "E1: city=-1 east=0.85",
      "E2: city=-1 east=0.86",
      "W1: city=-1 west=0.84",
      "W2: city=-1 west=0.85",
      "M1 M2: east=0.85 west=0.85",
    ])
    stdout = """
      reference error: surveys east, west are probably 1.850 m too high
        4 of their 4 boundary junctions show this, among them E1, E2, W1, which no link joins
        E1: 0.850 m (east, j:6) against -1.000 m (city, j:5)
        E2: 0.860 m (east, j:8) against -1.000 m (city, j:7)
        W1: 0.840 m (west, j:10) against -1.000 m (city, j:9)
        W2: 0.850 m (west, j:12) against -1.000 m (city, j:11)
        all are shared with city, so check its reference level too

      Checked 9 junctions and 0 links in 3 surveys: 1 finding.

      """

    expect run_command("j") == CommandResult { exit_code: 1, stdout }
  })
}

test "the JSON lists a group's surveys, and a disagreement within it is a mismatch" with scenarios {
  with_tool(() => {
    write_outlets([
      "C1 C2 C3 C4 C5: city=-1",
      "A1 A2: city=-1 a=-1.3",
      "B1: city=-1 b=-1.3",
      "M1 M2: a=-1.3 b=-1.3",
      "M3: a=-1.3 b=-0.9",
      "N1: b=-1.3 c=-1.3",
    ])
    stdout = `{"surveys":4,"junctions":12,"links":0,"findings":[{"kind":"reference_error",`
      + `"summary":"surveys a, b, c are probably 0.300 m too low","evidence":[`
      + `"3 of their 3 boundary junctions show this, among them A1, A2, B1, which no link joins",`
      + `"A1: -1.300 m (a, j:8) against -1.000 m (city, j:7)",`
      + `"A2: -1.300 m (a, j:10) against -1.000 m (city, j:9)",`
      + `"B1: -1.300 m (b, j:12) against -1.000 m (city, j:11)",`
      + `"all are shared with city, so check its reference level too"],"surveys":["a","b","c"],`
      + `"millimeters":-300,"junctions":["A1","A2","B1"],"links":[],"cut_off":[]},`
      + `{"kind":"height_mismatch","summary":"the surveys of junction M3 are 0.400 m apart",`
      + `"evidence":["-1.300 m (a, j:17), or -1.000 m once corrected",`
      + `"-0.900 m (b, j:18), or -0.600 m once corrected"],`
      + `"millimeters":400,"junctions":["M3"],"links":[],"cut_off":[]}]}`
      + "\n"
    expect run_command("--json j") == CommandResult { exit_code: 1, stdout }
  })
}

test "a sound survey isn't blamed for the group around it" with scenarios {
  with_tool(() => {
    write_outlets([
      "C1 C2 C3: city=-1",
      "E1: city=-1 east=0.85",
      "W1: city=-1 west=0.85",
      "P1 P2: park=-1 east=0.85",
      "P3: park=-1 west=0.85",
      "M1: east=0.85 west=0.85",
    ])
    stdout = """
      reference error: surveys east, west are probably 1.850 m too high
        5 of their 5 boundary junctions show this, among them E1, P1, P2, which no link joins
        E1: 0.850 m (east, j:6) against -1.000 m (city, j:5)
        P1: 0.850 m (east, j:10) against -1.000 m (park, j:9)
        P2: 0.850 m (east, j:12) against -1.000 m (park, j:11)
        P3: 0.850 m (west, j:14) against -1.000 m (park, j:13)
        W1: 0.850 m (west, j:8) against -1.000 m (city, j:7)

      Checked 9 junctions and 0 links in 4 surveys: 1 finding.

      """

    expect run_command("j") == CommandResult { exit_code: 1, stdout }
  })
}

test "surveys that agree at just half of their junctions aren't a group" with scenarios {
  with_tool(() => {
    write_outlets([
      "C1 C2 C3: city=-1",
      "E1 E2: city=-1 east=0.85",
      "W1 W2: city=-1 west=0.85",
      "M1: east=0.85 west=0.85",
      "M2: east=0.85 west=0.901",
    ])
    stdout = """
      reference error: survey city is probably 1.850 m too low
        4 of its 4 boundary junctions show this, among them E1, E2, W1, which no link joins
        E1: -1.000 m (city, j:5) against 0.850 m (east, j:6)
        E2: -1.000 m (city, j:7) against 0.850 m (east, j:8)
        W1: -1.000 m (city, j:9) against 0.850 m (west, j:10)
        W2: -1.000 m (city, j:11) against 0.850 m (west, j:12)

      height mismatch: the surveys of junction M2 are 0.051 m apart
        0.850 m (east, j:15)
        0.901 m (west, j:16)

      Checked 9 junctions and 0 links in 3 surveys: 2 findings.

      """

    expect run_command("j") == CommandResult { exit_code: 1, stdout }
  })
}

test "the text names a group's first ten members, and the JSON all" with scenarios {
  with_tool(() => {
    write_outlets([
      "A B C: city=0 l=1",
      "D E: city=0",
      "F: l=1 k=1 j=1 i=1 h=1 g=1 f=1 e=1 d=1 c=1 b=1 a=1",
    ])
    expect run_command("j").stdout.starts_with(
      "reference error: surveys a, b, c, d, e, f, g, h, i, j and 2 more are probably 1.000 m too"
    )
    expect run_command("j --json").stdout
      .contains(`"surveys":["a","b","c","d","e","f","g","h","i","j","k","l"]`)
  })
}
