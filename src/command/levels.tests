// Runs the command on surveys that disagree, for height mismatches and reference errors.
import server/scenarios { CommandResult, run_command, write_file }
import ../main { junction_header, junctions, link_header, with_tool, write_outlets }

const two_surveys = junction_header + """
  A,s,outlet,1
  B,s,outlet,2
  C,s,outlet,3
  D,s,outlet,4
  E,s,outlet,5
  A,t,outlet,-0.51
  B,t,outlet,0.5
  C,t,outlet,1.52
  D,t,outlet,4
  """

test "a mismatch shows each survey's reading" with scenarios {
  with_tool(() => {
    write_file("j", junctions + "A,t,,1.051\n")
    expect run_command("j l").stdout == """
      height mismatch: the surveys of junction A are 0.051 m apart
        1.000 m (s, j:2)
        1.051 m (t, j:4)

      Checked 2 junctions and 1 link in 2 surveys: 1 finding.

      """

    expect run_command("j l --tolerance 51").exit_code == 0
  })
}

test "a reference error lists its junctions, and one that doesn't fit is a mismatch"
    with scenarios {
  with_tool(() => {
    write_file("j", two_surveys)
    expect run_command("j").stdout == """
      reference error: survey t is probably 1.500 m too low
        3 of its 4 boundary junctions show this, among them A, B, C, which no link joins
        A: -0.510 m (t, j:7) against 1.000 m (s, j:2)
        B: 0.500 m (t, j:8) against 2.000 m (s, j:3)
        C: 1.520 m (t, j:9) against 3.000 m (s, j:4)
        all are shared with s, so check its reference level too

      height mismatch: the surveys of junction D are 1.500 m apart
        4.000 m (s, j:5)
        4.000 m (t, j:10), or 5.500 m once corrected

      Checked 5 junctions and 0 links in 2 surveys: 2 findings.

      """
  })
}

test "with too few junctions for an offset, each is a mismatch" with scenarios {
  with_tool(() => {
    write_file("j", two_surveys)
    printed = run_command("j --min-junctions 4").stdout
    expect printed.count("height mismatch:") == 3 and printed.ends_with("3 findings.\n")
    expect run_command("j --min-junctions 2").exit_code == 2
  })
}

test "the evidence shows a neighbor's correction, and only unlinked junctions as independent"
    with scenarios {
  with_tool(() => {
    var rows = ""
    for id in ["A", "B", "C"] { rows.add("{id},r,outlet,0\n{id},t,outlet,1\n") }
    rows.add("D,s,outlet,2\nD,t,outlet,1\n")
    for id in ["E", "F", "G", "H"] { rows.add("{id},r,outlet,0\n{id},s,outlet,2\n") }
    write_file("j", junction_header + rows)
    write_file("l", "id,survey,kind,from,to\nU,r,pump,A,B\n")
    printed = run_command("j l").stdout
    expect printed.starts_with("reference error: survey s is probably 2.000 m too high\n")
    expect printed.cut_text("\n\n").1 == """
      reference error: survey t is probably 1.000 m too high
        4 of its 4 boundary junctions show this, among them A, C, D, which no link joins
        A: 1.000 m (t, j:3) against 0.000 m (r, j:2)
        B: 1.000 m (t, j:5) against 0.000 m (r, j:4)
        C: 1.000 m (t, j:7) against 0.000 m (r, j:6)
        D: 1.000 m (t, j:9) against 2.000 m (s, j:8), or 0.000 m once corrected

      Checked 8 junctions and 1 link in 3 surveys: 2 findings.

      """
  })
}

test "an offset is moved just enough to leave no mismatch where three surveys meet" with scenarios {
  with_tool(() => {
    write_outlets(["A B C D: n=1.000", "C: e=0.960", "A B: w=2.830", "C: w=2.850"])
    stdout = """
      reference error: survey w is probably 1.840 m too high
        3 of its 3 boundary junctions show this, among them A, B, C, which no link joins
        A: 2.830 m (w, j:7) against 1.000 m (n, j:2)
        B: 2.830 m (w, j:8) against 1.000 m (n, j:3)
        C: 2.850 m (w, j:9) against 1.000 m (n, j:4)
        all are shared with n, so check its reference level too

      Checked 4 junctions and 0 links in 3 surveys: 1 finding.

      """

    expect run_command("j") == CommandResult { exit_code: 1, stdout }
  })
}

test "an offset isn't moved if every offset would leave a mismatch" with scenarios {
  with_tool(() => {
    write_outlets(["A B C D: n=1.000", "B: e=1.040", "C: e=0.960", "A B: w=2.830", "C: w=2.851"])
    stdout = """
      reference error: survey w is probably 1.830 m too high
        3 of its 3 boundary junctions show this, among them A, B, C, which no link joins
        A: 2.830 m (w, j:8) against 1.000 m (n, j:2)
        B: 2.830 m (w, j:9) against 1.040 m (e, j:6)
        C: 2.851 m (w, j:10) against 1.000 m (n, j:4)

      height mismatch: the surveys of junction C are 0.061 m apart
        0.960 m (e, j:7)
        1.000 m (n, j:4)
        2.851 m (w, j:10), or 1.021 m once corrected

      Checked 4 junctions and 0 links in 3 surveys: 2 findings.

      """

    expect run_command("j") == CommandResult { exit_code: 1, stdout }
  })
}

test "--json gives the same findings and exit code to a program" with scenarios {
  with_tool(() => {
    expect run_command("j l --json")
      == CommandResult { stdout: `{"surveys":1,"junctions":2,"links":1,"findings":[]}` + "\n" }

    write_file("j", two_surveys)
    run = run_command("j --json")
    expect run.exit_code == 1
    expect run.stdout.contains(`"findings":[{"kind":"reference_error","summary":"survey t is`)
    expect run.stdout.contains(`"survey":"t","millimeters":-1500,"junctions":["A","B","C"],`)
  })
}

test "junctions that a pump joins aren't independent evidence" with scenarios {
  with_tool(() => {
    write_outlets(["A B C D E: n=0", "A B C D: w=1.85"])
    write_file("l", link_header + "U,n,pump,A,B,\n")
    stdout = """
      height mismatch: the surveys of junction A are 1.850 m apart
        0.000 m (n, j:2)
        1.850 m (w, j:7)

      height mismatch: the surveys of junction B are 1.850 m apart
        0.000 m (n, j:3)
        1.850 m (w, j:8)

      height mismatch: the surveys of junction C are 1.850 m apart
        0.000 m (n, j:4)
        1.850 m (w, j:9)

      height mismatch: the surveys of junction D are 1.850 m apart
        0.000 m (n, j:5)
        1.850 m (w, j:10)

      Checked 5 junctions and 1 link in 2 surveys: 4 findings.

      """

    expect run_command("--min-junctions 4 j l") == CommandResult { exit_code: 1, stdout }
  })
}

test "an offset doesn't allow for an outsider that's only corrected later" with scenarios {
  with_tool(() => {
    write_outlets([
      "A B C D E F G: n=0", "C: e=-0.04", "A B: w=2", "C: w=2.02", "D: w=2", "C E F G: x=7",
    ])
    stdout = """
      reference error: survey w is probably 2.000 m too high
        4 of its 4 boundary junctions show this, among them A, B, C, which no link joins
        A: 2.000 m (w, j:10) against 0.000 m (n, j:2)
        B: 2.000 m (w, j:11) against 0.000 m (n, j:3)
        C: 2.020 m (w, j:12) against 0.000 m (n, j:4)
        D: 2.000 m (w, j:13) against 0.000 m (n, j:5)
        all are shared with n, so check its reference level too

      reference error: survey x is probably 7.000 m too high
        4 of its 4 boundary junctions show this, among them C, E, F, which no link joins
        C: 7.000 m (x, j:14) against 2.020 m (w, j:12), or 0.020 m once corrected
        E: 7.000 m (x, j:15) against 0.000 m (n, j:6)
        F: 7.000 m (x, j:16) against 0.000 m (n, j:7)
        G: 7.000 m (x, j:17) against 0.000 m (n, j:8)

      height mismatch: the surveys of junction C are 0.060 m apart
        -0.040 m (e, j:9)
        0.000 m (n, j:4)
        2.020 m (w, j:12), or 0.020 m once corrected
        7.000 m (x, j:14), or 0.000 m once corrected

      Checked 7 junctions and 0 links in 4 surveys: 3 findings.

      """

    expect run_command("j") == CommandResult { exit_code: 1, stdout }
  })
}
