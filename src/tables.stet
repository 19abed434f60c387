// Reads the surveys' tables into rows of junctions and links. Each row is checked alone here, and
// src/assembly.stet checks how they fit together.
import ./cells { Unreadable, each_row, trimmed }
import ./heights { Height }
import ./network { Length, Section, Source }

pub type LinkKind = pipe | canal | gate | siphon | pump

pub data JunctionRow { id: Text, survey: Text, is_outlet: Bool, bottom: Height, source: Source }

pub data LinkRow {
  id: Text,
  survey: Text,
  kind: LinkKind,
  from: Text,
  to: Text,
  section: Section?,
  from_bottom: Height?,
  to_bottom: Height?,
  source: Source,
}

// Something in a file that keeps the network from being checked.
pub data Problem { source: Source, message: Text }

pub data Tables {
  junctions: List<JunctionRow> = [],
  links: List<LinkRow> = [],
  problems: List<Problem> = [],
  // The user is told about these, since one may be a misspelling of an optional column.
  unread_columns: Set<Text> = Set(),
}

const junction_columns: List<Text> = ["id", "survey", "kind", "bottom_m"]
const link_columns: List<Text> = ["id", "survey", "kind", "from", "to"]

const optional_link_columns: List<Text> = [
  "diameter_mm", "width_mm", "depth_mm", "from_bottom_m", "to_bottom_m",
]

// Says what's wrong with a row, to a caller that knows where the row is.
pub data BadRow { message: Text }

// A row's cells, and the names of their columns.
type Row { names: [Text], cells: [Text] }

// The names of a file's columns, in lower case.
type Header { names: List<Text>, holds_links: Bool }

// Adds a file's rows, or a problem for each one that can't be read. Its header says whether it
// holds junctions or links.
pub fn Tables.add_file(edit self, file: Str, contents: [u8]) {
  text = contents.utf8() else {
    @refuse_undecodable_lines(file, contents)
    return
  }

  @add_rows(file, text) catch e { @refuse(file, e.line, e.message) }
}

fn Tables.refuse(edit self, file: Str, line: Int, message: Str) {
  @problems.push(Problem { source: Source { file, line }, message })
}

fn Tables.refuse_undecodable_lines(edit self, file: Str, contents: [u8]) {
  var line = 0
  for bytes in contents.split('\n') {
    line += 1
    if bytes.utf8() is none { @refuse(file, line, "it isn't UTF-8 text") }
  }
}

fn Tables.add_rows(edit self, file: Str, text: Str) {
  var header: Header? = none
  each_row(text, (line, row) => {
    if header is some(columns) {
      @add_row(columns, row, Source { file, line }) catch e { @refuse(file, line, e.message) }
    } else {
      header = @read_header(line, row)
    }
  })

  // An empty file is refused for lacking every column.
  if header is none { _ = @read_header(1, []) }
}

fn Tables.read_header(edit self, line: Int, row: [Text]) -> Header {
  names: List<Text> = row.map(name => trimmed(name).lower_ascii())
  named = names.filter(name => not name.is_empty())
  if Set.of(named).size < named.size {
    fail Unreadable { line, message: "two columns have the same name" }
  }

  holds_links = named.has("from") or named.has("to")
  required = if holds_links { link_columns } else { junction_columns }
  missing = required.filter(name => not named.has(name))
  if not missing.is_empty() {
    contents = if holds_links { "links" } else { "junctions" }
    message = "the header of a table of {contents} lacks {missing.join(", ")}"
    fail Unreadable { line, message }
  }

  for name in named {
    is_read = required.has(name) or (holds_links and optional_link_columns.has(name))
    if not is_read { @unread_columns.add(name) }
  }

  Header { names, holds_links }
}

fn Tables.add_row(edit self, header: Header, texts: [Text], source: Source) {
  if texts.size != header.names.size {
    fail BadRow { message: "a row has a different number of cells than the header" }
  }

  row = Row { names: header.names, cells: texts }
  if header.holds_links {
    @links.push(link_row(row, source))
  } else {
    @junctions.push(junction_row(row, source))
  }
}

fn junction_row(row: Row, source: Source) -> JunctionRow {
  id = required_cell(row, "id")
  survey = required_cell(row, "survey")
  is_outlet = match (cell(row, "kind") else "junction").lower_ascii() {
    "junction" => false
    "outlet" => true
    else => fail bad_cell(row, "kind", "junction or outlet")
  }

  bottom = height(row, "bottom_m") else fail BadRow { message: "bottom_m is blank" }
  JunctionRow { id, survey, is_outlet, bottom, source }
}

fn link_row(row: Row, source: Source) -> LinkRow {
  id = required_cell(row, "id")
  survey = required_cell(row, "survey")
  kind = LinkKind.from_name(required_cell(row, "kind").lower_ascii())
    else fail bad_cell(row, "kind", "pipe, canal, gate, siphon or pump")

  LinkRow {
    id,
    survey,
    kind,
    from: required_cell(row, "from"),
    to: required_cell(row, "to"),
    section: section(row),
    from_bottom: height(row, "from_bottom_m"),
    to_bottom: height(row, "to_bottom_m"),
    source,
  }
}

fn section(row: Row) -> Section? {
  match (length(row, "diameter_mm"), length(row, "width_mm"), length(row, "depth_mm")) {
    (none, none, none) => none
    (some(diameter), none, none) => :round(diameter)
    (none, some(width), some(depth)) => :rectangle(width, depth)
    else => fail BadRow { message: "give either diameter_mm, or both width_mm and depth_mm" }
  }
}

fn length(row: Row, column: Str) -> Length? {
  text = try cell(row, column)
  if text.to_int() is some(number) and Length.of(number) is some(valid) { return valid }
  fail bad_cell(row, column, "whole millimeters from 1 to {network.max_length.with_commas()}")
}

fn height(row: Row, column: Str) -> Height? {
  text = try cell(row, column)
  if heights.parse_meters(text) is some(valid) { return valid }
  fail bad_cell(row, column, "meters such as -1.25, up to a million either way")
}

// Returns none if the cell is blank, or the file has no such column.
fn cell(row: Row, column: Str) -> Str? {
  text = trimmed(row.cells[try row.names.find_where(name => name == column)])
  if text.is_empty() { none } else { text }
}

fn required_cell(row: Row, column: Str) -> Text {
  cell(row, column) else fail BadRow { message: "{column} is blank" }
}

fn bad_cell(row: Row, column: Str, expected: Str) -> BadRow {
  BadRow { message: "{column} is \"{cell(row, column) else ""}\", but should be {expected}" }
}
