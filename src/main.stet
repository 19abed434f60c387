// draincheck FILE...
//
// Reads the surveys' tables, checks the network that they describe, and prints what it finds.
import cli
import io
import system
import ./assembly
import ./network { Network }
import ./tables { Tables }

// Checks the surveys of a drainage network. Each FILE is a CSV table of junctions or of links.
data Options { files: Files }

type Files = List<cli.File> where it.size > 0

Options is cli.Cli { files as "FILE" }

const exit_unchecked: u8 = 2

type NoJunctions {}

fn read_network(files: [cli.File]) -> Network {
  var rows = Tables {}
  for file in files { rows.add_file(file.text(), io.read_text(file.path())) }
  if not rows.unread_columns.is_empty() {
    warn("these columns aren't read: {rows.unread_columns.keys().join(", ")}")
  }

  city = assembly.assemble(rows)
  if city.junctions.is_empty() { fail NoJunctions {} }
  city
}

// Prints one line on standard error, with any control characters escaped.
fn warn(message: Str) {
  _ = io.report(0, "draincheck: {system.unquoted_line(message)}")
}

fn main() -> u8 {
  options = cli.read<Options>("draincheck") catch e { return cli.report(e) }
  city = read_network(options.files) catch e {
    match e {
      io.Error(error) => warn("{error.unquoted()}")
      NoJunctions(_) => warn("the files list no junctions")
      assembly.Refused(refused) => for problem in refused.problems {
        warn("{problem.source}: {problem.message}")
      }
    }

    return exit_unchecked
  }

  Console.print("Read {city.junctions.size.with_noun("junction")}.")
  0
}
