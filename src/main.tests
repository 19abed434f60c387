// These tests run the real main on a simulated machine.
import server/scenarios { CommandResult, run_command, write_file }

const junctions = "id,survey,kind,bottom_m\nA,s,,1\nSEA,s,outlet,-1\n"
const links = "id,survey,kind,from,to,diameter_mm\nP,s,pipe,A,SEA,300\n"

fn with_tool(scene: fn()) {
  scenarios.run(main, autostart: false, files: [("j", junctions), ("l", links)], scene)
}

fn refusal(stderr: Str) -> CommandResult { CommandResult { exit_code: 2, stderr } }

test "the files may come in any order" with scenarios {
  with_tool(() => {
    expect run_command(each("j l", "l j")) == CommandResult { stdout: "Read 2 junctions.\n" }
  })
}

test "input that can't be checked is refused with 2, and gets no report" with scenarios {
  with_tool(() => {
    write_file("header", "id,survey,kind,bottom_m\n")
    write_file("binary", [u8(255)])
    expect run_command("j x") == refusal("draincheck: x: no such file or folder\n")
    expect run_command("j binary") == refusal("draincheck: binary: it isn't UTF-8 text\n")
    expect run_command("header") == refusal("draincheck: the files list no junctions\n")
    expect run_command("l") == refusal("draincheck: l:2: pipe P joins A, which no survey lists\n")
    expect run_command("").exit_code == 2
  })
}

test "a column that isn't read is named, in case it's a misspelling" with scenarios {
  with_tool(() => {
    write_file("l", "id,survey,kind,from,to,diameter_mm,to_bottom\nP,s,pipe,A,SEA,300,5\n")
    expect run_command("j l").stderr == "draincheck: these columns aren't read: to_bottom\n"
  })
}

test "--help says how to run it" with scenarios {
  with_tool(() => {
    expect run_command("--help").stdout.contains("usage: draincheck")
  })
}
