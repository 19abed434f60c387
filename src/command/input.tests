// Runs the command on files that are awkward, damaged or missing.
import server/scenarios { CommandResult, run_command, write_file }
import ../main { junction_header, junctions, link_header, links, refusal, with_tool, write_outlets }

const example_junctions: [u8] = embed "../../example/junctions.csv"
const example_links: [u8] = embed "../../example/links.csv"

const noted_header = "id,survey,kind,from,to,diameter_mm,note\n"

fn names_file_and_line(reason: Str) -> Bool {
  ["draincheck", " j" | " l", line, _, ..] = reason.split(':').list() else return false
  line.to_int() is some(number) and number >= 1
}

test "input that can't be checked is refused with 2, and gets no report" with scenarios {
  with_tool(() => {
    write_file("header", junction_header)
    write_file("binary", [u8(255)])
    expect run_command("j x") == refusal("draincheck: x: no such file or folder\n")
    expect run_command("j binary") == refusal("draincheck: binary:1: it isn't UTF-8 text\n")
    expect run_command("header") == refusal("draincheck: the files list no junctions\n")
    expect run_command("l") == refusal("draincheck: l:2: pipe P joins A, which no survey lists\n")
    expect run_command("").exit_code == 2
  })
}

test "ditto marks are refused, since they'd hide a pipe that climbs" with scenarios {
  with_tool(() => {
    write_file("j", junctions + "DIKE,s,outlet,3\n")
    write_file(
      "l",
      noted_header + """
        P1,s,pipe,A,SEA,300,brick
        P2,s,pipe,A,SEA,300,"
        P3,s,pipe,A,DIKE,300,"

        """,
    )
    expect run_command("j l") == refusal("""
      draincheck: these columns aren't read: note
      draincheck: l:3: a quote stands alone, like a ditto mark, and would hide the lines after it

      """)
  })
}

test "an invisible mark doesn't let a ditto mark hide a dead end" with scenarios {
  with_tool(() => {
    write_file("j", "id,survey,kind,bottom_m,note\nA,s,outlet,1,\"\u{200e}\nB,s,,1,\"\n")
    expect run_command("j") == refusal("""
      draincheck: these columns aren't read: note
      draincheck: j:2: a quote stands alone, like a ditto mark, and would hide the lines after it

      """)
  })
}

test "an invisible mark at the end of an id doesn't hide a mismatch" with scenarios {
  with_tool(() => {
    write_outlets(["A: s=1", "A\u{200e}: t=3", "B: s=0", "B\u{ad}: t=-2"])
    stdout = """
      height mismatch: the surveys of junction A are 2.000 m apart
        1.000 m (s, j:2)
        3.000 m (t, j:3)

      height mismatch: the surveys of junction B are 2.000 m apart
        0.000 m (s, j:4)
        -2.000 m (t, j:5)

      Checked 2 junctions and 0 links in 2 surveys: 2 findings.

      """

    expect run_command("j") == CommandResult { exit_code: 1, stdout }
  })
}

test "a quoted cell may have no-break spaces and invisible marks around it" with scenarios {
  with_tool(() => {
    write_file(
      "j",
      "id,\u{a0}\"survey\"\u{200e},kind,bottom_m\n\"A\"\u{a0},s,,1\n"
        + " \u{200b}\"SEA, west\"\u{2003},s,outlet,1.25\n",
    )
    write_file("l", links.replace("A,SEA,300", "\u{200b}\"A\",\"SEA, west\"\u{ad} ,\"300\"\u{a0}"))
    stdout = """
      uphill: pipe P climbs 0.250 m from A to SEA, west
        starts at 1.000 m and ends at 1.250 m (s, l:2)

      Checked 2 junctions and 1 link in 1 survey: 1 finding.

      """

    expect run_command("j l") == CommandResult { exit_code: 1, stdout }
  })
}

test "a spreadsheet's notes may span lines, or be a quote" with scenarios {
  with_tool(() => {
    write_file("j", junctions + "DIKE,s,outlet,3\n")
    rows = [
      `P1,s,pipe,A,SEA,300,"brick,`,
      `relined"`,
      `P2,s,pipe,A,SEA,300,""""`,
      `P3,s,pipe,A,DIKE,300,""""`,
    ]
    write_file("l", noted_header + rows.join("\n"))
    expect run_command("j l").stdout == """
      uphill: pipe P3 climbs 2.000 m from A to DIKE
        starts at 1.000 m and ends at 3.000 m (s, l:5)

      Checked 3 junctions and 3 links in 1 survey: 1 finding.

      """
  })
}

test "a column that isn't read is named, in case it's a misspelling" with scenarios {
  with_tool(() => {
    write_file("l", "id,survey,kind,from,to,diameter_mm,to_bottom\nP,s,pipe,A,SEA,300,5\n")
    expect run_command("j l").stderr == "draincheck: these columns aren't read: to_bottom\n"
  })
}

// Changes one byte of a file, or cuts the file short there.
test "a damaged file gets a report or a refusal, never both or a crash" (
  damages_links: Bool,
  position: u16,
  new_byte: u8?,
) with scenarios {
  var damaged = copy if damages_links { example_links } else { example_junctions }
  at = Int(position) % damaged.size
  if new_byte is some(byte) { damaged[at] = byte } else { damaged.truncate(at) }
  with_tool(() => {
    write_file("j", if damages_links { example_junctions } else { damaged[..] })
    write_file("l", if damages_links { damaged[..] } else { example_links })
    run = run_command("j l")
    if run.exit_code == 2 {
      expect run.stdout == "" and run.stderr.starts_with("draincheck: ")
      reasons = run.stderr.lines().filter(line => not line.contains("these columns aren't read"))
      expect not reasons.is_empty() and reasons.all(reason => names_file_and_line(reason))
    } else {
      expect run.exit_code == if run.stdout.ends_with(": no findings.\n") { 0 } else { 1 }
      expect run.stdout.contains("Checked ")
    }
  })
}

test "heights below sea level are rounded before they're compared" with scenarios {
  with_tool(() => {
    write_file(
      "j",
      junction_header + """
        A,s,,-2.0006
        B,s,,-2.0005
        C,s,,-1.9996
        D,s,,-1
        SEA,s,outlet,0.8
        """,
    )
    write_file(
      "l",
      link_header + """
        P1,s,pipe,A,B,300
        P2,s,pipe,B,C,300
        S,s,siphon,C,D,300
        U,s,pump,D,SEA,
        """,
    )
    stdout = """
      uphill: pipe P1 climbs 0.001 m from A to B
        starts at -2.001 m and ends at -2.000 m (s, l:2)

      Checked 5 junctions and 4 links in 1 survey: 1 finding.

      """

    expect run_command("j l") == CommandResult { exit_code: 1, stdout }
  })
}

test "files that were saved in different styles make one network" with scenarios {
  with_tool(() => {
    write_file("j", "\u{feff}Bottom_m,ID,Kind,Survey\r\n2,A,,s\r\n,,,\r\n1,B,Junction,s\r\n")
    write_file("sea", junction_header + "SEA,s,OUTLET,0")
    write_file("l", "\n{link_header}P1,s,pipe,A,B,300\nP2,s,Pipe,SEA,B,300\n")
    stdout = `{"surveys":1,"junctions":3,"links":2,"findings":[{"kind":"reversed_link",`
      + `"summary":"pipe P2 is entered from SEA to B, but probably runs the other way",`
      + `"evidence":["starts at 0.000 m and ends at 1.000 m (s, l:4)",`
      + `"cut off from every outlet until it's turned: A, B"],`
      + `"junctions":["SEA","B"],"links":["P2"],"cut_off":["A","B"]}]}`
      + "\n"
    expect run_command("--json l sea j") == CommandResult { exit_code: 1, stdout }
  })
}

test "a pump may end at another survey's junction, but a pipe may not" with scenarios {
  with_tool(() => {
    write_file("j", junction_header + "A,west,,1\nSEA,east,outlet,0\n")
    write_file("l", link_header + "U,west,pump,A,SEA,\nP,west,pipe,A,SEA,300\n")
    expect run_command("j l") == refusal(
      "draincheck: l:3: pipe P joins SEA, so its survey, west, has to list that junction too\n"
    )
  })
}
