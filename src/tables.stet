// Reads the surveys' CSV files into rows. Each row is checked alone here, and src/assembly.stet
// checks how they fit together.
import csv
import unicode
import ./heights { Height }
import ./network { Length, Section, Source }

pub type LinkKind = pipe | canal | gate | siphon | pump

pub data JunctionRow { id: Text, survey: Text, is_outlet: Bool, bottom: Height, source: Source }

pub data LinkRow {
  id: Text,
  survey: Text,
  kind: LinkKind,
  from: Text,
  to: Text,
  section: Section?,
  from_bottom: Height?,
  to_bottom: Height?,
  source: Source,
}

// Something in a file that keeps the network from being checked.
pub data Problem { source: Source, message: Text }

pub data Tables {
  junctions: List<JunctionRow> = [],
  links: List<LinkRow> = [],
  problems: List<Problem> = [],
  // The user is told about these, since one may be a misspelling of an optional column.
  unread_columns: Set<Text> = Set(),
}

const junction_columns: List<Text> = ["id", "survey", "kind", "bottom_m"]
const link_columns: List<Text> = ["id", "survey", "kind", "from", "to"]

const optional_link_columns: List<Text> = [
  "diameter_mm", "width_mm", "depth_mm", "from_bottom_m", "to_bottom_m",
]

// Says what's wrong with a row, to a caller that knows where the row is.
pub data BadRow { message: Text }

// A row's cells, and the names of their columns.
type Row { names: [Text], cells: [Text] }

// `end` is the offset just past the quote, and `row_line` is the line where its row starts.
type OpeningQuote { end: Size, row_line: Int }

// Adds a file's rows, or a problem for each one that can't be read. Its header says whether it
// holds junctions or links.
pub fn Tables.add_file(edit self, file: Str, contents: [u8]) {
  text = contents.utf8() else {
    @refuse_undecodable_lines(file, contents)
    return
  }

  // A file with no quotes is spared the search for a ditto mark, and the copy that drops the spaces
  // around quoted cells.
  has_quotes = text.has('"')
  ditto = if has_quotes { first_ditto_mark(text) } else { none }

  // Reading stops at a ditto mark, so that no later quote can close it.
  readable = text[..ditto?.end else text.size]
  {
    if has_quotes {
      @add_rows(file, trim_around_quotes(readable))
    } else {
      @add_rows(file, readable)
    }
  } catch e {
    if e.kind is :unclosed_quote and ditto is some(mark) {
      message = "a quote stands alone, like a ditto mark, and would hide the lines after it"
      @problems.push(Problem { source: Source { file, line: mark.row_line }, message })
    } else {
      source = Source { file, line: e.line }
      @problems.push(Problem { source, message: "{e.kind.message()}" })
    }
  }
}

// Finds the first cell that spans lines, and has only spaces between its opening quote and the next
// comma or the line's end. The reader's cells won't do, since this one may never close properly.
fn first_ditto_mark(text: Str) -> OpeningQuote? {
  var line = 1, row_line = 1, is_quoted = false, opening: OpeningQuote? = none
  for at, byte in text.bytes {
    if byte == '"' {
      // The second of a doubled quote goes on with the same cell.
      if not is_quoted and text.get(at - 1) != '"' {
        opening = OpeningQuote { end: at + 1, row_line }
      }

      is_quoted = not is_quoted
    }

    if byte is '\r' | '\n' and is_quoted and opening.take() is some(quote) {
      if looks_blank(text[quote.end..at].cut(',').0) { return quote }
    }

    if byte == '\n' {
      line += 1
      if not is_quoted { row_line = line }
    }
  }

  none
}

// Drops what's invisible around each quoted cell, where `csv.repair` would drop only spaces and
// tabs. A quote that's misplaced stays so, for the reader to refuse.
fn trim_around_quotes(text: Str) -> Text {
  var kept = "", start = 0, is_quoted = false
  for piece in text.split('"') {
    end = start + piece.size
    visible = unicode.trim_where(piece, char => char is not '\r' | '\n' and is_invisible(char))

    // Without its space, `"a" "b"` would pass as one cell with a doubled quote.
    separates_quotes = visible.is_empty() and start > 0 and end < text.size
    kept.add(if is_quoted or separates_quotes { piece } else { visible })
    if end < text.size { kept.push('"') }
    start = end + 1
    is_quoted = not is_quoted
  }

  kept
}

fn Tables.refuse_undecodable_lines(edit self, file: Str, contents: [u8]) {
  var line = 0
  for bytes in contents.split('\n') {
    line += 1
    if bytes.utf8() is none {
      @problems.push(Problem { source: Source { file, line }, message: "it isn't UTF-8 text" })
    }
  }
}

fn Tables.add_rows(edit self, file: Str, text: Str) {
  // `csv.named_reader` would take a line of spaces for the header, or for a row that's too short.
  var reader = csv.reader(text, ',')
  has_header = next_filled_row(edit reader)
  names: List<Text> = if has_header {
    reader.row.map(name => trimmed(name).lower_ascii())
  } else {
    []
  }

  holds_links = names.has("from") or names.has("to")
  @check_header(names, holds_links) catch e {
    source = Source { file, line: if has_header { reader.line } else { 1 } }
    @problems.push(Problem { source, message: e.message })
    return
  }

  while next_filled_row(edit reader) {
    source = Source { file, line: reader.line }
    @add_row(Row { names, cells: reader.row }, holds_links, source) catch e {
      @problems.push(Problem { source, message: e.message })
    }
  }
}

// Passes over blank rows, however many cells they have. Returns false at the end of the file.
fn next_filled_row(edit reader: csv.Reader) -> Bool {
  while reader.next() {
    if reader.row.any(text => not looks_blank(text)) { return true }
  }

  false
}

fn Tables.check_header(edit self, names: [Text], holds_links: Bool) {
  named = names.filter(name => not name.is_empty())
  if Set.of(named).size < named.size { fail BadRow { message: "two columns have the same name" } }

  required = if holds_links { link_columns } else { junction_columns }
  missing = required.filter(name => not named.has(name))
  if not missing.is_empty() {
    contents = if holds_links { "links" } else { "junctions" }
    fail BadRow { message: "the header of a table of {contents} lacks {missing.join(", ")}" }
  }

  for name in named {
    is_read = required.has(name) or (holds_links and optional_link_columns.has(name))
    if not is_read { @unread_columns.add(name) }
  }
}

fn Tables.add_row(edit self, row: Row, holds_links: Bool, source: Source) {
  if row.cells.size != row.names.size {
    fail BadRow { message: "a row has a different number of cells than the header" }
  }

  if holds_links {
    @links.push(link_row(row, source))
  } else {
    @junctions.push(junction_row(row, source))
  }
}

fn junction_row(row: Row, source: Source) -> JunctionRow {
  id = required_cell(row, "id")
  survey = required_cell(row, "survey")
  is_outlet = match (cell(row, "kind") else "junction").lower_ascii() {
    "junction" => false
    "outlet" => true
    else => fail bad_cell(row, "kind", "junction or outlet")
  }

  bottom = height(row, "bottom_m") else fail BadRow { message: "bottom_m is blank" }
  JunctionRow { id, survey, is_outlet, bottom, source }
}

fn link_row(row: Row, source: Source) -> LinkRow {
  id = required_cell(row, "id")
  survey = required_cell(row, "survey")
  kind = LinkKind.from_name(required_cell(row, "kind").lower_ascii())
    else fail bad_cell(row, "kind", "pipe, canal, gate, siphon or pump")

  LinkRow {
    id,
    survey,
    kind,
    from: required_cell(row, "from"),
    to: required_cell(row, "to"),
    section: section(row),
    from_bottom: height(row, "from_bottom_m"),
    to_bottom: height(row, "to_bottom_m"),
    source,
  }
}

fn section(row: Row) -> Section? {
  match (length(row, "diameter_mm"), length(row, "width_mm"), length(row, "depth_mm")) {
    (none, none, none) => none
    (some(diameter), none, none) => :round(diameter)
    (none, some(width), some(depth)) => :rectangle(width, depth)
    else => fail BadRow { message: "give either diameter_mm, or both width_mm and depth_mm" }
  }
}

fn length(row: Row, column: Str) -> Length? {
  text = try cell(row, column)
  if text.to_int() is some(number) and Length.of(number) is some(valid) { return valid }
  fail bad_cell(row, column, "whole millimeters from 1 to {network.max_length.with_commas()}")
}

fn height(row: Row, column: Str) -> Height? {
  text = try cell(row, column)
  if heights.parse_meters(text) is some(valid) { return valid }
  fail bad_cell(row, column, "meters such as -1.25, up to a million either way")
}

// Returns none if the cell is blank, or the file has no such column.
fn cell(row: Row, column: Str) -> Str? {
  text = trimmed(row.cells[try row.names.find_where(name => name == column)])
  if text.is_empty() { none } else { text }
}

// Pasted text can carry direction marks, soft hyphens and the like. They count as spaces, or two
// cells that look alike could be read differently.
fn is_invisible(char: Char) -> Bool { char.is_space() or unicode.is_default_ignorable(char) }

fn looks_blank(text: Str) -> Bool { trimmed(text).is_empty() }

fn trimmed(text: Str) -> Str { unicode.trim_where(text, is_invisible) }

fn required_cell(row: Row, column: Str) -> Text {
  cell(row, column) else fail BadRow { message: "{column} is blank" }
}

fn bad_cell(row: Row, column: Str, expected: Str) -> BadRow {
  BadRow { message: "{column} is \"{cell(row, column) else ""}\", but should be {expected}" }
}
