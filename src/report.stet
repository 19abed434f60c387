// Lays out the findings for printing.
import json { Json }
import printf
import ./findings { Finding }
import ./network { Network }

pub fn as_text(city: Network, found: [Finding]) -> Text {
  var text = ""
  for finding in found {
    add_line(edit text, "{finding.kind.title}: {finding.summary}")
    for line in finding.evidence { add_line(edit text, "  {line}") }
    text.add("\n")
  }

  junctions = city.junctions.size.with_noun("junction")
  links = city.links.size.with_noun("link")
  surveys = city.surveys.size.with_noun("survey")
  total = if found.is_empty() { "no findings" } else { found.size.with_noun("finding") }
  text + "Checked {junctions} and {links} in {surveys}: {total}.\n"
}

// Names come from other people's files, so they mustn't be able to forge a line or steer a
// terminal.
fn add_line(edit text: Text, line: Str) { text.add("{printf.replace_control_chars(line)}\n") }

data Report { surveys: Int, junctions: Int, links: Int, findings: List<Finding> }

Report is Json

pub fn as_json(city: Network, found: [Finding]) -> Text {
  report = Report {
    surveys: city.surveys.size,
    junctions: city.junctions.size,
    links: city.links.size,
    findings: found,
  }

  json.encode(report) + "\n"
}
