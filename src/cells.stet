// Splits a CSV file into rows of cells, and deals with its quotes, spaces and invisible marks. What
// the columns mean is left to src/tables.stet.
import csv
import unicode

const line_ends = ascii_set("\r\n")

// Says why nothing can be read from this line on.
pub data Unreadable { line: Int, message: Text }

// Passes on each row that isn't blank, with the line that it starts on. The cells aren't trimmed,
// since some are never read.
pub fn each_row(text: Str, handle: fn(Int, [Text]) fails Unreadable) {
  // A file with no quotes is spared the copy.
  if text.has('"') {
    tidied = tidy_quotes(text)
    read_rows(tidied.text, tidied.ditto_line, handle)
  } else {
    read_rows(text, none, handle)
  }
}

fn read_rows(text: Str, ditto_line: Int?, handle: fn(Int, [Text]) fails Unreadable) {
  // `csv.named_reader` would take a line of spaces for the header, or for a row that's too short.
  var reader = csv.reader(text, ',')
  while next_row(edit reader) {
    if ditto_line is some(line) and line == reader.line {
      message = "a quote stands alone, like a ditto mark, and would hide the lines after it"
      fail Unreadable { line, message }
    }

    if not reader.row.all(cell => looks_blank(cell)) { handle(reader.line, reader.row) }
  }
}

fn next_row(edit reader: csv.Reader) -> Bool {
  reader.next() catch e {
    fail Unreadable { line: e.line, message: "{e.kind.message()}" }
  }
}

// `ditto_line` is the line where the first row with a ditto mark starts.
type Tidied { text: Text, ditto_line: Int? = none }

// Drops what's invisible around each quoted cell, where `csv.repair` would drop only spaces and
// tabs, and stops at a ditto mark. A quote that's misplaced stays so, for the reader to refuse.
fn tidy_quotes(text: Str) -> Tidied {
  var kept = "", row_start = 0, rest: Str = text
  while rest.cut('"') is (before, some(opened)) {
    visible = trimmed_within_lines(before)

    // Without its space, `"a" "b"` would pass as one cell with a doubled quote.
    separates_quotes = visible.is_empty() and not kept.is_empty()
    kept.add(if separates_quotes { before } else { visible })
    if visible.cut_last('\n') is (_, some(row)) { row_start = kept.size - row.size }

    (quoted, after) = cut_at_closing_quote(opened)
    if follows_ditto_mark(quoted) {
      // An empty cell stands in for it, so that a misplaced quote earlier in its row is named
      // first.
      return Tidied { text: kept + `""`, ditto_line: 1 + kept[..row_start].count("\n") }
    }

    kept.push('"')
    kept.add(quoted)
    rest = after else return Tidied { text: kept }
    kept.push('"')
  }

  kept.add(trimmed_within_lines(rest))
  Tidied { text: kept }
}

// Splits what follows an opening quote into the cell and, if that's ever closed, the text after it.
fn cut_at_closing_quote(text: Str) -> (Str, Str?) {
  var start = 0
  while text[start..].find('"') is some(distance) {
    at = start + distance
    is_doubled = text.get(at + 1) == '"'
    if not is_doubled { return (text[..at], text[at + 1..]) }
    start = at + 2
  }

  (text, none)
}

// Whether a quoted cell spans lines, and has only spaces before its first comma or line's end.
fn follows_ditto_mark(quoted: Str) -> Bool {
  quoted.find_in(line_ends) is some(end) and looks_blank(quoted[..end].cut(',').0)
}

// Pasted text can carry direction marks, soft hyphens and the like. They count as spaces, or two
// cells that look alike could be read differently.
fn is_invisible(char: Char) -> Bool { char.is_space() or unicode.is_default_ignorable(char) }

pub fn trimmed(text: Str) -> Str { unicode.trim_where(text, is_invisible) }

fn trimmed_within_lines(text: Str) -> Str {
  unicode.trim_where(text, char => char is not '\r' | '\n' and is_invisible(char))
}

fn looks_blank(text: Str) -> Bool { trimmed(text).is_empty() }
