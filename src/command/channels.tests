// Runs the command on channels that have heights of their own, for steps and depths.
import server/scenarios { CommandResult, run_command, write_file }
import ../main { junction_header, junctions, with_tool }

const falling_junctions = junction_header + "A,s,,2\nB,s,,1\nSEA,s,outlet,0\n"
const heights_header = "id,survey,kind,from,to,diameter_mm,from_bottom_m,to_bottom_m\n"

test "a step shows the channels on both sides" with scenarios {
  with_tool(() => {
    write_file("j", junctions + "B,s,,2\n")
    write_file("c", heights_header + "Q,s,pipe,B,A,300,,0.1\n")
    expect run_command("j l c").stdout == """
      uphill step: water has to climb 0.900 m to leave junction A
        in: pipe Q at 0.100 m, with the junction's bottom at 1.000 m (s, c:2)
        out: pipe P at 1.000 m, with the junction's bottom at 1.000 m (s, l:2)

      below bottom: pipe Q lies 0.900 m below the bottom of junction A
        pipe Q at 0.100 m, with the junction's bottom at 1.000 m (s, c:2)

      Checked 3 junctions and 2 links in 1 survey: 2 findings.

      """
  })
}

test "a step shows the end of a reversed link that's at the junction" with scenarios {
  with_tool(() => {
    write_file("j", junctions + "B,s,,2\n")
    write_file("c", heights_header + "Q,s,pipe,A,B,300,0.1,\n")
    expect run_command("j l c").stdout.cut_text("\n\n").1 == """
      uphill step: water has to climb 0.900 m to leave junction A
        in: pipe Q at 0.100 m, with the junction's bottom at 1.000 m (s, c:2)
        out: pipe P at 1.000 m, with the junction's bottom at 1.000 m (s, l:2)

      below bottom: pipe Q lies 0.900 m below the bottom of junction A
        pipe Q at 0.100 m, with the junction's bottom at 1.000 m (s, c:2)

      Checked 3 junctions and 2 links in 1 survey: 3 findings.

      """
  })
}

test "a channel below both of its junctions is reported at its deeper end" with scenarios {
  with_tool(() => {
    write_file("j", falling_junctions)
    write_file("l", heights_header + "P1,s,pipe,A,B,300,-4,-5\nP2,s,pipe,B,SEA,300,-5,-6.1\n")
    stdout = """
      below bottom: pipe P1 lies 6.000 m below the bottom of junction A
        pipe P1 at -4.000 m, with the junction's bottom at 2.000 m (s, l:2)

      below bottom: pipe P2 lies 6.100 m below the bottom of junction SEA
        pipe P2 at -6.100 m, with the junction's bottom at 0.000 m (s, l:3)

      Checked 3 junctions and 2 links in 1 survey: 2 findings.

      """

    expect run_command("j l") == CommandResult { exit_code: 1, stdout }
  })
}

test "a channel may lie just 50 mm below its own survey's bottom, and a pump or siphon lower"
    with scenarios {
  with_tool(() => {
    write_file("j", junction_header + "A,s,,-1\nSEA,s,outlet,-2\nA,t,,-0.96\n")
    write_file(
      "l",
      heights_header + """
        G1,s,gate,A,SEA,300,-1.051,
        P1,s,pipe,A,SEA,300,-1.050,-2.050
        S1,s,siphon,A,SEA,300,-5,-5
        U1,s,pump,A,SEA,,-5,-5
        """,
    )
    stdout = `{"surveys":2,"junctions":2,"links":4,"findings":[{"kind":"below_bottom",`
      + `"summary":"gate G1 lies 0.051 m below the bottom of junction A",`
      + `"evidence":["gate G1 at -1.051 m, with the junction's bottom at -1.000 m (s, l:2)"],`
      + `"millimeters":51,"junctions":["A"],"links":["G1"],"cut_off":[]}]}`
      + "\n"
    expect run_command("--json j l") == CommandResult { exit_code: 1, stdout }
  })
}

test "a reversed link that's equally low at both ends is named at its start as entered"
    with scenarios {
  with_tool(() => {
    write_file("j", falling_junctions)
    write_file("l", heights_header + "P1,s,pipe,B,A,300,0.97,1.97\nP2,s,pipe,B,SEA,300,,\n")
    expect run_command("--tolerance 20 j l").stdout == """
      reversed link: pipe P1 is entered from B to A, but probably runs the other way
        starts at 0.970 m and ends at 1.970 m (s, l:2)
        cut off from every outlet until it's turned: A

      uphill step: water has to climb 0.030 m to leave junction B
        in: pipe P1 at 0.970 m, with the junction's bottom at 1.000 m (s, l:2)
        out: pipe P2 at 1.000 m, with the junction's bottom at 1.000 m (s, l:3)

      below bottom: pipe P1 lies 0.030 m below the bottom of junction B
        pipe P1 at 0.970 m, with the junction's bottom at 1.000 m (s, l:2)

      Checked 3 junctions and 2 links in 1 survey: 3 findings.

      """
  })
}
