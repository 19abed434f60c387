// Runs the command with --closed.
import server/scenarios { CommandResult, run_command, write_file }
import ../main { junction_header, link_header, refusal, with_tool, write_outlets }

const quay_junctions = junction_header + "A,quay,,1.0\nB,quay,,0.5\nSEA,quay,outlet,0\n"

const quay_links = """
  id,survey,kind,from,to,diameter_mm,from_bottom_m
  P1,quay,pipe,A,B,900,
  G1,quay,gate,B,SEA,900,

  """

const tide_junctions = junction_header + """
  A,quay,,0
  B,quay,,0
  SEA,quay,outlet,-0.1
  RIVER,quay,outlet,0.5
  """

const tide_links = link_header + """
  C,quay,canal,A,B,1000
  G,quay,gate,B,SEA,1000
  U,quay,pump,A,RIVER,
  """

test "closing the only way out makes a dead end, which names the gate" with scenarios {
  with_tool(quay_junctions, quay_links, () => {
    stdout = """
      dead end: no open link leaves junction B
        B isn't marked as an outlet (quay, j:3)
        gate G1 is closed (quay, l:3)
        also cut off from every outlet: A

      Checked 3 junctions and 2 links in 1 survey: 1 finding.

      """

    expect run_command("--closed G1 j l") == CommandResult { exit_code: 1, stdout }
    expect run_command("--closed G1 --closed G1 j l") == CommandResult { exit_code: 1, stdout }
    expect run_command("j l").exit_code == 0
  })
}

test "a pump still drains past a closed gate, which counts as a link" with scenarios {
  with_tool(quay_junctions, quay_links, () => {
    write_file("l", quay_links + "PU1,quay,pump,B,SEA,,\n")
    expect run_command("--closed G1 --closed G1 j l")
      == CommandResult { stdout: "Checked 3 junctions and 3 links in 1 survey: no findings.\n" }
  })
}

test "closing a gate can leave a step and a bottleneck" with scenarios {
  with_tool(quay_junctions, quay_links, () => {
    write_file("l", quay_links + "P2,quay,pipe,B,SEA,300,0.9\n")
    stdout = """
      uphill step: water has to climb 0.400 m to leave junction B
        in: pipe P1 at 0.500 m, with the junction's bottom at 0.500 m (quay, l:2)
        out: pipe P2 at 0.900 m, with the junction's bottom at 0.500 m (quay, l:4)

      bottleneck: pipe P1 is far larger than all that leaves junction B
        in: pipe P1, 900 mm round (quay, l:2)
        out: pipe P2, 300 mm round (quay, l:4)

      Checked 3 junctions and 3 links in 1 survey: 2 findings.

      """

    expect run_command("--closed G1 j l") == CommandResult { exit_code: 1, stdout }
  })
}

test "the JSON lists the closed gates that leave a loop, in order of id" with scenarios {
  with_tool(quay_junctions, quay_links, () => {
    write_file("j", quay_junctions.replace("1.0", "0.5"))
    write_file(
      "l",
      link_header + """
        C1,quay,canal,A,B,900
        C2,quay,canal,B,A,900
        G2,quay,gate,A,SEA,900
        G1,quay,gate,B,SEA,900
        G3,quay,gate,A,B,900
        """,
    )
    stdout = `{"surveys":1,"junctions":3,"links":5,"findings":[{"kind":"dead_end",`
      + `"summary":"no open link leaves the loop of junctions A, B",`
      + `"evidence":["A isn't marked as an outlet (quay, j:2)",`
      + `"gate G1 is closed (quay, l:5)","gate G2 is closed (quay, l:4)"],`
      + `"junctions":["A","B"],"links":["G1","G2"],"cut_off":[]}]}`
      + "\n"
    expect run_command("--json --closed G3 --closed G2 --closed G1 j l")
      == CommandResult { exit_code: 1, stdout }
  })
}

test "a closed gate is no way in, to a tiny pipe or to a dead end" with scenarios {
  with_tool(quay_junctions, quay_links, () => {
    write_file("j", quay_junctions + "C,quay,,0.4\nPOND,quay,,0.2\n")
    more_links = "G2,quay,gate,B,C,900,\nP2,quay,pipe,C,SEA,150,\nG3,quay,gate,B,POND,900,\n"
    write_file("l", quay_links + more_links)
    stdout = """
      dead end: no link leaves junction POND
        POND isn't marked as an outlet (quay, j:6)

      Checked 5 junctions and 5 links in 1 survey: 1 finding.

      """

    expect run_command("--closed G2 --closed G3 j l") == CommandResult { exit_code: 1, stdout }
  })
}

test "a closed gate that's entered backward is uphill, and isn't turned to drain anything"
    with scenarios {
  with_tool(quay_junctions, quay_links, () => {
    write_file("l", quay_links.replace("B,SEA", "SEA,B"))
    expect run_command("j l").stdout.starts_with("reversed link: gate G1")
    expect run_command("--closed G1 j l").stdout == """
      dead end: no link leaves junction B
        B isn't marked as an outlet (quay, j:3)
        also cut off from every outlet: A

      uphill: gate G1 climbs 0.500 m from SEA to B
        starts at 0.000 m and ends at 0.500 m (quay, l:3)

      Checked 3 junctions and 2 links in 1 survey: 2 findings.

      """
  })
}

test "closing a tide gate doesn't get the level canal before it called reversed" with scenarios {
  with_tool(tide_junctions, tide_links, () => {
    stdout = """
      dead end: no open link leaves junction B
        B isn't marked as an outlet (quay, j:3)
        gate G is closed (quay, l:3)

      Checked 4 junctions and 3 links in 1 survey: 1 finding.

      """

    expect run_command("j l").exit_code == 0
    expect run_command("--closed G j l") == CommandResult { exit_code: 1, stdout }
  })
}

test "a canal that climbs to a closed gate is uphill, and a backward pipe beyond it is reversed"
    with scenarios {
  with_tool(() => {
    write_file("j", tide_junctions.replace("B,quay,,0", "B,quay,,0.02\nD,quay,,-0.05"))
    write_file("l", tide_links.replace("B,SEA,1000", "B,D,1000\nP,quay,pipe,SEA,D,1000"))
    stdout = """
      dead end: no open link leaves junction B
        B isn't marked as an outlet (quay, j:3)
        gate G is closed (quay, l:3)

      reversed link: pipe P is entered from SEA to D, but probably runs the other way
        starts at -0.100 m and ends at -0.050 m (quay, l:4)
        cut off from every outlet until it's turned: D

      uphill: canal C climbs 0.020 m from A to B
        starts at 0.000 m and ends at 0.020 m (quay, l:2)

      Checked 5 junctions and 4 links in 1 survey: 3 findings.

      """

    expect run_command("--closed G j l") == CommandResult { exit_code: 1, stdout }
  })
}

test "junctions that a closed gate joins aren't independent evidence" with scenarios {
  with_tool(() => {
    write_outlets(["A: s=0 t=2", "B: s=0 t=2", "C: s=0 t=2"])
    write_file("l", link_header + "G,s,gate,A,B,300\n")
    expect run_command("j").stdout.starts_with("reference error")
    expect run_command("j l").stdout.starts_with("height mismatch")
    expect run_command("--closed G j l") == run_command("j l")
  })
}

test "each closed id that's no gate is refused" with scenarios {
  with_tool(quay_junctions, quay_links, () => {
    reason = "draincheck: --closed: the files have no gate named"
    for id in ["P1", "B", "g1"] {
      expect run_command("--closed {id} j l") == refusal("{reason} {id}\n")
    }

    expect run_command("--closed G1 --closed G9 --closed G8 --closed G9 j l")
      == refusal("{reason} G9\n{reason} G8\n")
    expect run_command("--json --closed G8 --trust x j l")
      == refusal("draincheck: --trust: the files have no survey named x\n{reason} G8\n")
  })
}

test "with any gate closed, a backward pipe that leads on to a dead end is uphill" with scenarios {
  with_tool(() => {
    write_file(
      "j",
      junction_header + """
        A,s,,2
        B,s,,3
        D,s,,2
        E,s,,2
        H,s,,1
        Z,s,outlet,0
        """,
    )
    write_file(
      "l",
      link_header + """
        AB,s,pipe,A,B,300
        AE,s,pipe,A,E,300
        AZ,s,pipe,A,Z,300
        BD,s,pipe,B,D,300
        ED,s,pipe,E,D,300
        EH,s,pipe,E,H,300
        G,s,gate,A,Z,300
        """,
    )
    stdout = """
      dead end: no link leaves junction D
        D isn't marked as an outlet (s, j:4)
        also cut off from every outlet: B, E

      dead end: no link leaves junction H
        H isn't marked as an outlet (s, j:6)

      uphill: pipe AB climbs 1.000 m from A to B
        starts at 2.000 m and ends at 3.000 m (s, l:2)

      Checked 6 junctions and 7 links in 1 survey: 3 findings.

      """

    expect run_command("--closed G j l") == CommandResult { exit_code: 1, stdout }
  })
}
