// These tests run the real main on a simulated machine. Those here are about the command as a
// whole. The ones in command/ each take a subject, and share these helpers.
import server/scenarios { CommandResult, run_command, write_file }

const example_junctions: [u8] = embed "../example/junctions.csv"
const example_links: [u8] = embed "../example/links.csv"

pub const junction_header = "id,survey,kind,bottom_m\n"
pub const link_header = "id,survey,kind,from,to,diameter_mm\n"

// The smallest sound city, in which one pipe falls to the sea.
pub const junctions = junction_header + "A,s,,1\nSEA,s,outlet,-1\n"
pub const links = link_header + "P,s,pipe,A,SEA,300\n"

// Plays the scene on a machine that has these two tables, in the files j and l.
pub fn with_tool(junction_table: Str = junctions, link_table: Str = links, scene: fn()) {
  scenarios.run(main, autostart: false, files: [("j", junction_table), ("l", link_table)], scene)
}

// Writes a table of outlets. Each entry is some ids and then each survey's bottom of them, as in
// "A B: s=1 t=2".
pub fn write_outlets(entries: [Str]) {
  var rows = ""
  for entry in entries {
    (ids, some(readings)) = entry.cut(':') else panic("an entry has a colon")
    for id in ids.words() {
      for reading in readings.words() { rows.add("{id},{reading.replace("=", ",outlet,")}\n") }
    }
  }

  write_file("j", junction_header + rows)
}

pub fn refusal(stderr: Str) -> CommandResult { CommandResult { exit_code: 2, stderr } }

test "the files may come in any order" with scenarios {
  with_tool(() => {
    expect run_command(each("j l", "l j"))
      == CommandResult { stdout: "Checked 2 junctions and 1 link in 1 survey: no findings.\n" }
  })
}

test "a finding exits with 1, unless an option allows it" with scenarios {
  with_tool(() => {
    write_file("j", junction_header + "A,s,,-1.012\nSEA,s,outlet,-1\n")
    stdout = """
      uphill: pipe P climbs 0.012 m from A to SEA
        starts at -1.012 m and ends at -1.000 m (s, l:2)

      Checked 2 junctions and 1 link in 1 survey: 1 finding.

      """

    expect run_command("j l") == CommandResult { exit_code: 1, stdout }
    expect run_command("j l --allow-rise 12").exit_code == 0
    expect run_command("j l --allow-rise=-1").exit_code == 2
  })
}

const quay_junctions = junction_header + "A,quay,,1.0\nB,quay,,0.5\nSEA,quay,outlet,0\n"

const quay_links = """
  id,survey,kind,from,to,diameter_mm,from_bottom_m
  P1,quay,pipe,A,B,900,
  G1,quay,gate,B,SEA,900,

  """

test "closing the only way out makes a dead end, which names the gate" with scenarios {
  with_tool(quay_junctions, quay_links, () => {
    stdout = """
      dead end: no open link leaves junction B
        B isn't marked as an outlet (quay, j:3)
        gate G1 is closed (quay, l:3)
        also cut off from every outlet: A

      Checked 3 junctions and 2 links in 1 survey: 1 finding.

      """

    expect run_command("--closed G1 j l") == CommandResult { exit_code: 1, stdout }
    expect run_command("--closed G1 --closed G1 j l") == CommandResult { exit_code: 1, stdout }
    expect run_command("j l").exit_code == 0
  })
}

test "a pump still drains past a closed gate, which counts as a link" with scenarios {
  with_tool(quay_junctions, quay_links, () => {
    write_file("l", quay_links + "PU1,quay,pump,B,SEA,,\n")
    expect run_command("--closed G1 --closed G1 j l")
      == CommandResult { stdout: "Checked 3 junctions and 3 links in 1 survey: no findings.\n" }
  })
}

test "closing a gate can leave a step and a bottleneck" with scenarios {
  with_tool(quay_junctions, quay_links, () => {
    write_file("l", quay_links + "P2,quay,pipe,B,SEA,300,0.9\n")
    stdout = """
      uphill step: water has to climb 0.400 m to leave junction B
        in: pipe P1 at 0.500 m, with the junction's bottom at 0.500 m (quay, l:2)
        out: pipe P2 at 0.900 m, with the junction's bottom at 0.500 m (quay, l:4)

      bottleneck: pipe P1 is far larger than all that leaves junction B
        in: pipe P1, 900 mm round (quay, l:2)
        out: pipe P2, 300 mm round (quay, l:4)

      Checked 3 junctions and 3 links in 1 survey: 2 findings.

      """

    expect run_command("--closed G1 j l") == CommandResult { exit_code: 1, stdout }
  })
}

test "the JSON lists the closed gates that leave a loop, in order of id" with scenarios {
  with_tool(quay_junctions, quay_links, () => {
    write_file("j", quay_junctions.replace("1.0", "0.5"))
    write_file(
      "l",
      link_header + """
        C1,quay,canal,A,B,900
        C2,quay,canal,B,A,900
        G2,quay,gate,A,SEA,900
        G1,quay,gate,B,SEA,900
        G3,quay,gate,A,B,900
        """,
    )
    stdout = `{"surveys":1,"junctions":3,"links":5,"findings":[{"kind":"dead_end",`
      + `"summary":"no open link leaves the loop of junctions A, B",`
      + `"evidence":["A isn't marked as an outlet (quay, j:2)",`
      + `"gate G1 is closed (quay, l:5)","gate G2 is closed (quay, l:4)"],`
      + `"junctions":["A","B"],"links":["G1","G2"],"cut_off":[]}]}`
      + "\n"
    expect run_command("--json --closed G3 --closed G2 --closed G1 j l")
      == CommandResult { exit_code: 1, stdout }
  })
}

test "a closed gate is no way in, to a tiny pipe or to a dead end" with scenarios {
  with_tool(quay_junctions, quay_links, () => {
    write_file("j", quay_junctions + "C,quay,,0.4\nPOND,quay,,0.2\n")
    more_links = "G2,quay,gate,B,C,900,\nP2,quay,pipe,C,SEA,150,\nG3,quay,gate,B,POND,900,\n"
    write_file("l", quay_links + more_links)
    stdout = """
      dead end: no link leaves junction POND
        POND isn't marked as an outlet (quay, j:6)

      Checked 5 junctions and 5 links in 1 survey: 1 finding.

      """

    expect run_command("--closed G2 --closed G3 j l") == CommandResult { exit_code: 1, stdout }
  })
}

test "a closed gate that's entered backward is uphill, and isn't turned to drain anything"
    with scenarios {
  with_tool(quay_junctions, quay_links, () => {
    write_file("l", quay_links.replace("B,SEA", "SEA,B"))
    expect run_command("j l").stdout.starts_with("reversed link: gate G1")
    expect run_command("--closed G1 j l").stdout == """
      dead end: no link leaves junction B
        B isn't marked as an outlet (quay, j:3)
        also cut off from every outlet: A

      uphill: gate G1 climbs 0.500 m from SEA to B
        starts at 0.000 m and ends at 0.500 m (quay, l:3)

      Checked 3 junctions and 2 links in 1 survey: 2 findings.

      """
  })
}

const tide_junctions = junction_header + """
  A,quay,,0
  B,quay,,0
  SEA,quay,outlet,-0.1
  RIVER,quay,outlet,0.5
  """

const tide_links = link_header + """
  C,quay,canal,A,B,1000
  G,quay,gate,B,SEA,1000
  U,quay,pump,A,RIVER,
  """

test "closing a tide gate doesn't get the level canal before it called reversed" with scenarios {
  with_tool(tide_junctions, tide_links, () => {
    stdout = """
      dead end: no open link leaves junction B
        B isn't marked as an outlet (quay, j:3)
        gate G is closed (quay, l:3)

      Checked 4 junctions and 3 links in 1 survey: 1 finding.

      """

    expect run_command("j l").exit_code == 0
    expect run_command("--closed G j l") == CommandResult { exit_code: 1, stdout }
  })
}

test "a canal that climbs to a closed gate is uphill, and a backward pipe beyond it is reversed"
    with scenarios {
  with_tool(() => {
    write_file("j", tide_junctions.replace("B,quay,,0", "B,quay,,0.02\nD,quay,,-0.05"))
    write_file("l", tide_links.replace("B,SEA,1000", "B,D,1000\nP,quay,pipe,SEA,D,1000"))
    stdout = """
      dead end: no open link leaves junction B
        B isn't marked as an outlet (quay, j:3)
        gate G is closed (quay, l:3)

      reversed link: pipe P is entered from SEA to D, but probably runs the other way
        starts at -0.100 m and ends at -0.050 m (quay, l:4)
        cut off from every outlet until it's turned: D

      uphill: canal C climbs 0.020 m from A to B
        starts at 0.000 m and ends at 0.020 m (quay, l:2)

      Checked 5 junctions and 4 links in 1 survey: 3 findings.

      """

    expect run_command("--closed G j l") == CommandResult { exit_code: 1, stdout }
  })
}

test "junctions that a closed gate joins aren't independent evidence" with scenarios {
  with_tool(() => {
    write_outlets(["A: s=0 t=2", "B: s=0 t=2", "C: s=0 t=2"])
    write_file("l", link_header + "G,s,gate,A,B,300\n")
    expect run_command("j").stdout.starts_with("reference error")
    expect run_command("j l").stdout.starts_with("height mismatch")
    expect run_command("--closed G j l") == run_command("j l")
  })
}

test "each closed id that's no gate is refused" with scenarios {
  with_tool(quay_junctions, quay_links, () => {
    reason = "draincheck: --closed: the files have no gate named"
    for id in ["P1", "B", "g1"] {
      expect run_command("--closed {id} j l") == refusal("{reason} {id}\n")
    }

    expect run_command("--closed G1 --closed G9 --closed G8 --closed G9 j l")
      == refusal("{reason} G9\n{reason} G8\n")
    expect run_command("--json --closed G8 --trust x j l")
      == refusal("draincheck: --trust: the files have no survey named x\n{reason} G8\n")
  })
}

test "by default a millimeter's climb is flagged, and surveys may differ by just 50"
    with scenarios {
  with_tool(() => {
    write_file("j", junctions.replace(",,1", ",,-1.001"))
    expect run_command("j l").stdout.starts_with("uphill: pipe P climbs 0.001 m")
    write_file("j", junctions + "A,t,,1.05\n")
    expect run_command("j l").exit_code == 0
  })
}

test "a name can't forge a line or steer the terminal" with scenarios {
  with_tool(() => {
    write_file("l", links + "\"Q\u{1b}[2J\nChecked\",s,pipe,SEA,A,300\n")
    expect run_command("j l").stdout.starts_with("uphill: pipe Q\u{fffd}[2J\u{fffd}Checked climbs")
    expect not run_command("l").stderr.contains("\u{1b}")
  })
}

test "input that can't be checked is refused with 2, and gets no report" with scenarios {
  with_tool(() => {
    write_file("header", junction_header)
    write_file("binary", [u8(255)])
    expect run_command("j x") == refusal("draincheck: x: no such file or folder\n")
    expect run_command("j binary") == refusal("draincheck: binary:1: it isn't UTF-8 text\n")
    expect run_command("header") == refusal("draincheck: the files list no junctions\n")
    expect run_command("l") == refusal("draincheck: l:2: pipe P joins A, which no survey lists\n")
    expect run_command("").exit_code == 2
  })
}

const noted_header = "id,survey,kind,from,to,diameter_mm,note\n"

test "ditto marks are refused, since they'd hide a pipe that climbs" with scenarios {
  with_tool(() => {
    write_file("j", junctions + "DIKE,s,outlet,3\n")
    write_file(
      "l",
      noted_header + """
        P1,s,pipe,A,SEA,300,brick
        P2,s,pipe,A,SEA,300,"
        P3,s,pipe,A,DIKE,300,"

        """,
    )
    expect run_command("j l") == refusal("""
      draincheck: these columns aren't read: note
      draincheck: l:3: a quote stands alone, like a ditto mark, and would hide the lines after it

      """)
  })
}

test "an invisible mark doesn't let a ditto mark hide a dead end" with scenarios {
  with_tool(() => {
    write_file("j", "id,survey,kind,bottom_m,note\nA,s,outlet,1,\"\u{200e}\nB,s,,1,\"\n")
    expect run_command("j") == refusal("""
      draincheck: these columns aren't read: note
      draincheck: j:2: a quote stands alone, like a ditto mark, and would hide the lines after it

      """)
  })
}

test "an invisible mark at the end of an id doesn't hide a mismatch" with scenarios {
  with_tool(() => {
    write_outlets(["A: s=1", "A\u{200e}: t=3", "B: s=0", "B\u{ad}: t=-2"])
    stdout = """
      height mismatch: the surveys of junction A are 2.000 m apart
        1.000 m (s, j:2)
        3.000 m (t, j:3)

      height mismatch: the surveys of junction B are 2.000 m apart
        0.000 m (s, j:4)
        -2.000 m (t, j:5)

      Checked 2 junctions and 0 links in 2 surveys: 2 findings.

      """

    expect run_command("j") == CommandResult { exit_code: 1, stdout }
  })
}

test "a quoted cell may have no-break spaces and invisible marks around it" with scenarios {
  with_tool(() => {
    write_file(
      "j",
      "id,\u{a0}\"survey\"\u{200e},kind,bottom_m\n\"A\"\u{a0},s,,1\n"
        + " \u{200b}\"SEA, west\"\u{2003},s,outlet,1.25\n",
    )
    write_file("l", links.replace("A,SEA,300", "\u{200b}\"A\",\"SEA, west\"\u{ad} ,\"300\"\u{a0}"))
    stdout = """
      uphill: pipe P climbs 0.250 m from A to SEA, west
        starts at 1.000 m and ends at 1.250 m (s, l:2)

      Checked 2 junctions and 1 link in 1 survey: 1 finding.

      """

    expect run_command("j l") == CommandResult { exit_code: 1, stdout }
  })
}

test "a spreadsheet's notes may span lines, or be a quote" with scenarios {
  with_tool(() => {
    write_file("j", junctions + "DIKE,s,outlet,3\n")
    rows = [
      `P1,s,pipe,A,SEA,300,"brick,`,
      `relined"`,
      `P2,s,pipe,A,SEA,300,""""`,
      `P3,s,pipe,A,DIKE,300,""""`,
    ]
    write_file("l", noted_header + rows.join("\n"))
    expect run_command("j l").stdout == """
      uphill: pipe P3 climbs 2.000 m from A to DIKE
        starts at 1.000 m and ends at 3.000 m (s, l:5)

      Checked 3 junctions and 3 links in 1 survey: 1 finding.

      """
  })
}

test "a column that isn't read is named, in case it's a misspelling" with scenarios {
  with_tool(() => {
    write_file("l", "id,survey,kind,from,to,diameter_mm,to_bottom\nP,s,pipe,A,SEA,300,5\n")
    expect run_command("j l").stderr == "draincheck: these columns aren't read: to_bottom\n"
  })
}

fn names_file_and_line(reason: Str) -> Bool {
  ["draincheck", " j" | " l", line, _, ..] = reason.split(':').list() else return false
  line.to_int() is some(number) and number >= 1
}

// Changes one byte of a file, or cuts the file short there.
test "a damaged file gets a report or a refusal, never both or a crash" (
  damages_links: Bool,
  position: u16,
  new_byte: u8?,
) with scenarios {
  var damaged = copy if damages_links { example_links } else { example_junctions }
  at = Int(position) % damaged.size
  if new_byte is some(byte) { damaged[at] = byte } else { damaged.truncate(at) }
  with_tool(() => {
    write_file("j", if damages_links { example_junctions } else { damaged[..] })
    write_file("l", if damages_links { damaged[..] } else { example_links })
    run = run_command("j l")
    if run.exit_code == 2 {
      expect run.stdout == "" and run.stderr.starts_with("draincheck: ")
      reasons = run.stderr.lines().filter(line => not line.contains("these columns aren't read"))
      expect not reasons.is_empty() and reasons.all(reason => names_file_and_line(reason))
    } else {
      expect run.exit_code == if run.stdout.ends_with(": no findings.\n") { 0 } else { 1 }
      expect run.stdout.contains("Checked ")
    }
  })
}

test "--help says how to run it" with scenarios {
  with_tool(() => {
    expect run_command("--help").stdout.contains("usage: draincheck")
    expect run_command("--help").stdout.contains("--closed GATE")
  })
}
