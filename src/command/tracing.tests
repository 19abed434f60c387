// Runs the command on cities with dead ends and reversed links.
import server/scenarios { CommandResult, run_command, write_file }
import ../main { junction_header, junctions, link_header, links, with_tool }

test "a dead end names the first of the junctions that it strands" with scenarios {
  with_tool(() => {
    var more_junctions = "", more_links = ""
    for number in 10..22 {
      more_junctions.add("J{number},s,,2\n")
      more_links.add("P{number},s,pipe,J{number},B,300\n")
    }

    write_file("j", "{junctions}B,s,,1\n{more_junctions}")
    write_file("l", links + more_links)
    expect run_command("j l").stdout == """
      dead end: no link leaves junction B
        B isn't marked as an outlet (s, j:4)
        also cut off from every outlet: J10, J11, J12, J13, J14, J15, J16, J17, J18, J19 and 2 more

      Checked 15 junctions and 13 links in 1 survey: 1 finding.

      """

    expect run_command("j l --json").stdout.contains(`"J19","J20","J21"]`)
  })
}

test "a closed loop names all of its junctions" with scenarios {
  with_tool(() => {
    write_file("j", junctions + "B,s,,2\nC,s,,1\n")
    write_file("l", links + "Q,s,pipe,B,C,300\nU,s,pump,C,B,\n")
    expect run_command("j l").stdout
      .starts_with("dead end: no link leaves the loop of junctions B, C\n")
  })
}

test "a backward link is one finding" with scenarios {
  with_tool(() => {
    write_file("l", links.replace("A,SEA", "SEA,A"))
    expect run_command("j l").stdout == """
      reversed link: pipe P is entered from SEA to A, but probably runs the other way
        starts at -1.000 m and ends at 1.000 m (s, l:2)
        cut off from every outlet until it's turned: A

      Checked 2 junctions and 1 link in 1 survey: 1 finding.

      """
  })
}

test "allowing a rise doesn't get falling pipes called reversed" with scenarios {
  with_tool(() => {
    write_file("j", junction_header + "A,s,,1.080\nB,s,,1.040\nC,s,,1.000\nN,s,outlet,0.900")
    write_file(
      "l",
      link_header + """
        P0,s,pipe,A,N,300
        P1,s,pipe,A,B,300
        P2,s,pipe,B,C,300
        """,
    )
    stdout = """
      dead end: no link leaves junction C
        C isn't marked as an outlet (s, j:4)
        also cut off from every outlet: B

      Checked 4 junctions and 3 links in 1 survey: 1 finding.

      """

    expect run_command("--allow-rise 40 j l") == CommandResult { exit_code: 1, stdout }
  })
}

test "a dead end shows each survey's row, and lists what it strands by name" with scenarios {
  with_tool(() => {
    var junction_rows = "POND,west,,0\nPOND,east,,0.05\n", link_rows = ""
    for number in 1..=12 {
      junction_rows.add("J{number},west,,1\n")
      link_rows.add("P{number},west,pipe,J{number},POND,300\n")
    }

    write_file("j", junction_header + junction_rows)
    write_file("l", link_header + link_rows)
    stdout = """
      dead end: no link leaves junction POND
        POND isn't marked as an outlet (east, j:3)
        POND isn't marked as an outlet (west, j:2)
        also cut off from every outlet: J1, J10, J11, J12, J2, J3, J4, J5, J6, J7 and 2 more

      Checked 13 junctions and 12 links in 2 surveys: 1 finding.

      """

    expect run_command("j l") == CommandResult { exit_code: 1, stdout }
  })
}
