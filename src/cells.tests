// Tests quotes, spaces and invisible marks, by the tables that files with them are read as.
import random
import ./tables { junction_header, lines_read, link_header, problems_in, tables_of }

const ditto_marks: List<Text> = [`"`, ` " `, "\"\t", "\"\u{a0}", "\"\u{200b} "]

const sound_notes: List<Text> = [
  "",
  "brick",
  `""`,
  `""""`,
  `" "`,
  `", old"`,
  `"12"""`,
  "\"a,\n\nb\"",
  "\" a\n\"",
  "\"\"\"\n,\"\"\"",
]

// Each character that Unicode calls white space or default-ignorable, but for CR and LF.
fn all_blanks() -> List<Text> {
  var blanks = List<Text>()
  for code in 0..0x110000 {
    char = Char.of(u32(code)) else continue
    if char is '\n' | '\r' { continue }
    if "{char}".is_blank() or unicode.is_default_ignorable(char) { blanks.push("{char}") }
  }

  blanks
}

test "broken CSV is refused at its line" {
  problems = tables_of(junction_header + "J,s,,1\n" + each("K,s,,1,5\n", "\"K,s,,1\n")).problems
  expect problems.map(problem => problem.source.line) == [3]
}

test "a blank row is dropped wherever it is, and still counts as a line" {
  blank = each("", " ", " \t ", ",", " , , , ", ",,,,,,,", `""`, "\u{a0}") + each("\n", "\r\n")
  tables = tables_of("{blank}{junction_header}{blank}J,s,,1\n{blank}K,s,,2\n{blank}  ")
  expect tables.problems == []
  expect tables.junctions.map(row => "{row.id}:{row.source.line}") == ["J:4", "K:6"]
}

test "whatever counts as blank is dropped around every cell, in the header too" {
  plain = each(junction_header + "J 1,s,,-1.5", link_header + "P,s,pipe,a,b,30,,,1")
  for blank in all_blanks() {
    padded = plain.replace(",", "{blank} ,{blank}").replace("\n", " {blank}\n{blank}")
    expect tables_of(blank + padded + blank) == tables_of(plain)
  }
}

test "whatever counts as blank is dropped inside a cell's quotes, and makes a row blank" {
  plain = "~\n~,~\n{junction_header}\"~J~\",s,\"~\",1\n~\n~,\"~\",~,~\nK,s,,2"
  expected = tables_of(plain.replace("~", ""))
  expect lines_read(expected) == [4, 7]
  for blank in all_blanks() { expect tables_of(plain.replace("~", blank)) == expected }
}

test "an id keeps a mark inside it, and the way that its accent is encoded" {
  id = each("A\u{200e}B", "A\u{ad}B", "\u{e9}", "e\u{301}")
  expect tables_of(junction_header + "{id},s,,1").junctions[0].id == id
}

test "spaces around a quoted cell are dropped too" {
  tables = tables_of(junction_header + " \"J\" , \"Quay,\nN\"\t,, \"1\" \r\nK,s,,2\n")
  expect tables.problems == []
  expect tables.junctions.map(row => "{row.id}|{row.survey}|{row.bottom}|{row.source.line}")
    == ["J|Quay,\nN|1000|2", "K|s|2000|4"]
}

test "any other text beside a quote is still refused" {
  problems = tables_of(junction_header + each(`J,s "t",,1`, `J,"s" t,,1`, `J,"s" "t",,1`)).problems
  expect problems.map(problem => problem.source.line) == [2]
}

test "whatever counts as blank is dropped around a quoted cell, but not within it" {
  for blank in all_blanks() {
    tables = tables_of(junction_header + `~"J,~""~""~,K"~,s,,~"1"~`.replace("~", blank))
    expect tables.junctions.map(row => copy row.id) == [`J,~"~"~,K`.replace("~", blank)]
  }
}

test "no blank lets other text or a lone CR stand beside a quoted cell" {
  row = each(`J,s~"t",,1`, `J,"s"~t,,1`, `J,"s"~"t",,1`, "J,\"s\"~\r,,1", "J,\r~\"s\",,1")
  for blank in all_blanks() {
    problems = tables_of(junction_header + row.replace("~", blank)).problems
    expect problems.map(problem => problem.source.line) == [2]
  }
}

test "whatever blanks are put around a file's cells, it's read or refused just as it was" {
  blanks = all_blanks()
  spaces = blanks.filter(blank => blank.is_blank())
  bad_notes: List<Text> = [`s "t"`, `"s" t`, `"s" "t"`]
  notes = sound_notes + ditto_marks + bad_notes
  var read_count = 0, refused_count = 0
  for seed in 0..3000 {
    var rng = random.new(seed), plain = "", padded = ""
    for number in 0..(2 + rng.below(3)) {
      row = if number == 0 { "id,survey,kind,bottom_m" } else { "J 1,s,,1" }
      var cells = row.split(',').map(text => if rng.chance(0.5) { "\"{text}\"" } else { "{text}" })
      for at in [0, 5] {
        cells.insert(at, if number == 0 { "" } else { notes[rng.below(notes.size)] })
      }

      for at, text in cells {
        pads = List.filled_by(2, _ => {
          choices = if rng.chance(0.5) { spaces[..] } else { blanks[..] }
          List.filled_by(rng.below(3), _ => copy choices[rng.below(choices.size)]).join("")
        })

        end = if at < 5 { "," } else if seed % 2 == 0 { "\n" } else { "\r\n" }
        plain.add("{text}{end}")
        padded.add("{pads[0]}{text}{pads[1]}{end}")
      }
    }

    tables = tables_of(plain)
    expect tables_of(padded) == tables
    if tables.problems.is_empty() { read_count += 1 } else { refused_count += 1 }
  }

  expect read_count >= 300 and refused_count >= 300
}

test "a ditto mark is refused whatever blank follows it" {
  plain = junction_header + each("J,s,,\"~\nK,s,,\"\n", "J,\"~ ~,,1\nK,\",,1\n")
  for blank in all_blanks() {
    expect problems_in(plain.replace("~", blank))
      == ["a.csv:2: a quote stands alone, like a ditto mark, and would hide the lines after it"]
  }
}

test "a ditto mark is refused in the header, and in a row that's otherwise blank" {
  (text, line) = each(
    ("id,survey,kind,bottom_m,\"\nJ,s,,1,\"\nK,s,,1,\n", 1),
    ("\u{feff}\"\n\"\n{junction_header}", 1),
    (junction_header + "\n,,,\"\n\"\n", 3),
  )

  expect tables_of(text).problems.map(problem => problem.source.line) == [line]
}

test "a ditto mark hides no earlier problem" {
  bad_row = each("J,s,,", `J,s,,1"`, `J,"s"t,,1`)
  problems = problems_in(junction_header + "{bad_row}\nK,\",,1\nL,\",,1\n")
  expect problems[0] == problems_in(junction_header + bad_row)[0]
}

test "whatever the notes, every row is read, or the first with a ditto mark is refused" {
  (header, cells) =
    each(("id,survey,kind,bottom_m", "J,s,,1"), ("id,survey,kind,from,to", "U,s,pump,a,b"))
  line_end = each("\n", "\r\n")
  for seed in 0..2000 {
    var rng = random.new(seed), text = "street,{header},note"
    var row_lines = List<Int>(), ditto_lines = List<Int>()
    for _ in 0..(1 + rng.below(5)) {
      notes = List.filled_by(2, _ => {
        if rng.chance(0.2) {
          copy ditto_marks[rng.below(ditto_marks.size)]
        } else {
          copy sound_notes[rng.below(sound_notes.size)]
        }
      })

      line = text.count("\n") + 2
      row_lines.push(line)
      if notes.any(note => ditto_marks.has(note)) { ditto_lines.push(line) }
      text.add("\n{notes[0]},{cells},{notes[1]}")
    }

    tables = tables_of("{text}\n".replace("\n", line_end))
    expect tables.problems.first()?.source.line == ditto_lines.first()
    if ditto_lines.is_empty() { expect lines_read(tables) == row_lines }
  }
}
