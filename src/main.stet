// draincheck FILE...
//
// Reads the surveys' tables, checks the network that they describe, and prints what it finds.
import cli
import io
import system
import ./assembly
import ./bottlenecks { Ratio }
import ./checks { Thresholds }
import ./evidence { Several }
import ./findings
import ./network { Network }
import ./report
import ./tables { Tables }

// Checks the surveys of a drainage network. Each FILE is a CSV table of junctions or of links.
data Options {
  files: Files,
  json: Bool,                   // print JSON, which has long lists in full
  allow_rise: Size = 0,         // don't flag a climb of up to MM millimeters
  bottleneck_ratio: Ratio = 4,  // flag a channel with N times the area of all that it feeds
  tolerance: Size = 50,         // let surveys differ, or a channel lie below its junction, by MM
  min_junctions: Several = 3,   // suggest an offset only if N independent junctions show it
  trust: List<Text>,            // take SURVEY's reference level to be right
  closed: List<Text>,           // let no water through the gate whose id is GATE
}

type Files = List<cli.File> where it.size > 0

Options is cli.Cli {
  files as "FILE"
  allow_rise as "--allow-rise MM"
  bottleneck_ratio as "--bottleneck-ratio N"
  tolerance as "--tolerance MM"
  min_junctions as "--min-junctions N"
  trust as "--trust SURVEY"
  closed as "--closed GATE"
}

const exit_clean: u8 = 0
const exit_findings: u8 = 1
const exit_unchecked: u8 = 2
const exit_report_lost: u8 = 3

type NoJunctions {}

fn read_network(files: [cli.File]) -> Network {
  var rows = Tables {}
  for file in files { rows.add_file(file.text(), io.read(file.path())) }
  if not rows.unread_columns.is_empty() {
    warn("these columns aren't read: {rows.unread_columns.keys().join(", ")}")
  }

  city = assembly.assemble(rows)
  if city.junctions.is_empty() { fail NoJunctions {} }
  city
}

// Prints one line on standard error, with any control characters escaped.
fn warn(message: Str) {
  _ = io.report(0, "draincheck: {system.unquoted_line(message)}")
}

fn main() -> u8 {
  options = cli.read<Options>("draincheck") catch e { return cli.report(e) }
  var city = read_network(options.files) catch e {
    match e {
      io.Error(error) => warn("{error.unquoted()}")
      NoJunctions(_) => warn("the files list no junctions")
      assembly.Refused(refused) => for problem in refused.problems {
        warn("{problem.source}: {problem.message}")
      }
    }

    return exit_unchecked
  }

  unknown_surveys = Set.of(options.trust.filter(name => city.survey_named(name) is none))
  unknown_gates = city.close_gates(Set.of(options.closed))
  for name in unknown_surveys { warn("--trust: the files have no survey named {name}") }
  for id in unknown_gates { warn("--closed: the files have no gate named {id}") }
  if not unknown_surveys.is_empty() or not unknown_gates.is_empty() { return exit_unchecked }

  trusted = Set.of(options.trust.filter_map(name => city.survey_named(name)))
  thresholds = Thresholds {
    allowed_rise: options.allow_rise,
    bottleneck_ratio: options.bottleneck_ratio,
    tolerance: options.tolerance,
    min_junctions: options.min_junctions,
  }

  found = findings.describe(city, checks.check(city, thresholds, trusted), trusted)
  output = if options.json { report.as_json(city, found) } else { report.as_text(city, found) }
  io.with_stdout(add => add(output)) catch e {
    warn("the report is incomplete: {e.text()}")
    return exit_report_lost
  }

  if found.is_empty() { exit_clean } else { exit_findings }
}
