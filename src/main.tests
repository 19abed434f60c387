// These tests run the real main on a simulated machine. Those here are about the command as a
// whole. The ones in command/ each take a subject, and share these helpers.
import server/scenarios { CommandResult, run_command, write_file }

pub const junction_header = "id,survey,kind,bottom_m\n"
pub const link_header = "id,survey,kind,from,to,diameter_mm\n"

// The smallest sound city, in which one pipe falls to the sea.
pub const junctions = junction_header + "A,s,,1\nSEA,s,outlet,-1\n"
pub const links = link_header + "P,s,pipe,A,SEA,300\n"

// Plays the scene on a machine that has these two tables, in the files j and l.
pub fn with_tool(junction_table: Str = junctions, link_table: Str = links, scene: fn()) {
  scenarios.run(main, autostart: false, files: [("j", junction_table), ("l", link_table)], scene)
}

// Writes a table of outlets. Each entry is some ids and then each survey's bottom of them, as in
// "A B: s=1 t=2".
pub fn write_outlets(entries: [Str]) {
  var rows = ""
  for entry in entries {
    (ids, some(readings)) = entry.cut(':') else panic("an entry has a colon")
    for id in ids.words() {
      for reading in readings.words() { rows.add("{id},{reading.replace("=", ",outlet,")}\n") }
    }
  }

  write_file("j", junction_header + rows)
}

pub fn refusal(stderr: Str) -> CommandResult { CommandResult { exit_code: 2, stderr } }

test "the files may come in any order" with scenarios {
  with_tool(() => {
    expect run_command(each("j l", "l j"))
      == CommandResult { stdout: "Checked 2 junctions and 1 link in 1 survey: no findings.\n" }
  })
}

test "a finding exits with 1, unless an option allows it" with scenarios {
  with_tool(() => {
    write_file("j", junction_header + "A,s,,-1.012\nSEA,s,outlet,-1\n")
    stdout = """
      uphill: pipe P climbs 0.012 m from A to SEA
        starts at -1.012 m and ends at -1.000 m (s, l:2)

      Checked 2 junctions and 1 link in 1 survey: 1 finding.

      """

    expect run_command("j l") == CommandResult { exit_code: 1, stdout }
    expect run_command("j l --allow-rise 12").exit_code == 0
    expect run_command("j l --allow-rise=-1").exit_code == 2
  })
}

test "by default a millimeter's climb is flagged, and surveys may differ by just 50"
    with scenarios {
  with_tool(() => {
    write_file("j", junctions.replace(",,1", ",,-1.001"))
    expect run_command("j l").stdout.starts_with("uphill: pipe P climbs 0.001 m")
    write_file("j", junctions + "A,t,,1.05\n")
    expect run_command("j l").exit_code == 0
  })
}

test "a name can't forge a line or steer the terminal" with scenarios {
  with_tool(() => {
    write_file("l", links + "\"Q\u{1b}[2J\nChecked\",s,pipe,SEA,A,300\n")
    expect run_command("j l").stdout.starts_with("uphill: pipe Q\u{fffd}[2J\u{fffd}Checked climbs")
    expect not run_command("l").stderr.contains("\u{1b}")
  })
}

test "--help says how to run it" with scenarios {
  with_tool(() => {
    expect run_command("--help").stdout.contains("usage: draincheck")
    expect run_command("--help").stdout.contains("--closed GATE")
  })
}
