// Runs the command on cities where large links feed small ones.
import server/scenarios { CommandResult, run_command, write_file }
import ../main { junction_header, junctions, link_header, links, with_tool }

const two_way_canal = link_header + """
  K1,s,canal,A,B,3000
  K2,s,canal,B,A,3000
  P1,s,pipe,B,SEA,30

  """

test "a bottleneck shows the sizes on both sides" with scenarios {
  with_tool(() => {
    write_file("j", junctions + "B,s,,2\n")
    write_file("c", "id,survey,kind,from,to,width_mm,depth_mm\nC,s,canal,B,A,1000,500\n")
    expect run_command("j l c").stdout == """
      bottleneck: canal C is far larger than all that leaves junction A
        in: canal C, 1000 x 500 mm (s, c:2)
        out: pipe P, 300 mm round (s, l:2)

      Checked 3 junctions and 2 links in 1 survey: 1 finding.

      """

    expect run_command("j l c --bottleneck-ratio 8").exit_code == 0
    expect run_command("j l c --bottleneck-ratio 1").exit_code == 2
  })
}

test "by default a bottleneck begins at four times the area" with scenarios {
  diameter = each(599, 600)
  with_tool(() => {
    write_file("j", junctions + "B,s,,2\n")
    write_file("l", links + "Q,s,pipe,B,A,{diameter}\n")
    expect run_command("j l").exit_code == if diameter == 600 { 1 } else { 0 }
  })
}

test "a two-way canal has a bottleneck at its only exit" with scenarios {
  with_tool(() => {
    write_file("j", junctions + "B,s,,1\n")
    write_file("l", two_way_canal)
    stdout = """
      bottleneck: canal K1 is far larger than all that leaves junction B
        in: canal K1, 3000 mm round (s, l:2)
        out: pipe P1, 30 mm round (s, l:4)

      Checked 3 junctions and 3 links in 1 survey: 1 finding.

      """

    expect run_command("j l") == CommandResult { exit_code: 1, stdout }
  })
}

test "a loop with several tiny exits has no bottleneck" with scenarios {
  with_tool(() => {
    write_file("j", junctions + "B,s,,1\n")
    write_file("l", two_way_canal + "P2,s,pipe,A,SEA,30\n")
    expect run_command("j l")
      == CommandResult { stdout: "Checked 3 junctions and 4 links in 1 survey: no findings.\n" }
  })
}

test "a pump that only leads back isn't a way out" with scenarios {
  with_tool(() => {
    write_file("j", junction_header + "A,s,,1.1\nB,s,,1\nC,s,,1.2\nSEA,s,outlet,0\n")
    write_file(
      "l",
      link_header + """
        K1,s,canal,A,B,2000
        FLUSH,s,pump,B,C,
        K2,s,canal,C,A,2000
        P1,s,pipe,B,SEA,300
        """,
    )
    stdout = `{"surveys":1,"junctions":4,"links":4,"findings":[{"kind":"bottleneck",`
      + `"summary":"canal K1 is far larger than all that leaves junction B","evidence":`
      + `["in: canal K1, 2000 mm round (s, l:2)","out: pipe P1, 300 mm round (s, l:5)"],`
      + `"junctions":["B"],"links":["K1","P1"],"cut_off":[]}]}`
      + "\n"
    expect run_command("--json j l") == CommandResult { exit_code: 1, stdout }
  })
}

test "a link that leads to another exit, or to no outlet at all, is a way out" with scenarios {
  with_tool(() => {
    write_file("j", junctions + "B,s,,1\nC,s,,2\nD,s,,1.5\nE,s,,1\n")
    write_file(
      "l",
      two_way_canal + """
        G1,s,gate,A,SEA,3000
        K3,s,canal,C,D,3000
        K4,s,canal,D,E,3000
        P2,s,pipe,D,SEA,30
        """,
    )
    expect run_command("j l").stdout == """
      dead end: no link leaves junction E
        E isn't marked as an outlet (s, j:7)

      Checked 6 junctions and 7 links in 1 survey: 1 finding.

      """
  })
}

test "a gate and a siphon are added up, and a bottleneck begins at just the ratio" with scenarios {
  with_tool(() => {
    write_file(
      "j",
      junction_header + """
        A,s,,1
        B,s,,0.5
        C,s,,1
        D,s,,0.5
        SEA,s,outlet,0
        RIVER,s,outlet,3
        """,
    )
    write_file(
      "l",
      """
        id,survey,kind,from,to,width_mm,depth_mm
        K1,s,canal,A,B,1000,400
        S1,s,siphon,B,RIVER,400,250
        G1,s,gate,B,SEA,400,250
        K2,s,canal,C,D,999,400
        G2,s,gate,D,SEA,800,250
        """,
    )
    stdout = """
      bottleneck: canal K1 is far larger than all that leaves junction B
        in: canal K1, 1000 x 400 mm (s, l:2)
        out: gate G1, 400 x 250 mm (s, l:4)
        out: siphon S1, 400 x 250 mm (s, l:3)

      Checked 6 junctions and 5 links in 1 survey: 1 finding.

      """

    expect run_command("--bottleneck-ratio 2 j l") == CommandResult { exit_code: 1, stdout }
  })
}
