import random
import unicode

const junction_header = "id,survey,kind,bottom_m\n"
const link_header = "id,survey,kind,from,to,diameter_mm,width_mm,depth_mm,from_bottom_m\n"

fn tables_of(contents: [u8]) -> Tables {
  var tables = Tables {}
  tables.add_file("a.csv", contents)
  tables
}

fn problems_in(contents: [u8]) -> List<Text> {
  tables_of(contents).problems.map(problem => "{problem.source}: {problem.message}")
}

fn lines_read(tables: Tables) -> List<Int> {
  tables.junctions.map(one => one.source.line) + tables.links.map(one => one.source.line)
}

test "a spreadsheet's export is read, whatever its order of columns" {
  tables = tables_of(
    "\u{feff}Kind, ID ,street,Bottom_m,survey\r\nOutlet, J1 ,\"Quay, N\",-2.5,east\r\n,,,,\r\n"
  )

  source = Source { file: "a.csv", line: 2 }
  expect tables.junctions
    == [JunctionRow { id: "J1", survey: "east", is_outlet: true, bottom: -2500, source }]
  expect tables.problems.is_empty() and tables.unread_columns.keys() == ["street"]
}

test "a link is round, rectangular or has no size" {
  links = tables_of(
    link_header + "P,s,pipe,a,b,300,,,1.5\nC,s,canal,a,b,,4000,2000,\nU,s,pump,a,b,,,,\n"
  ).links

  expect links.map(link => link.section) == [:round(300), :rectangle(4000, 2000), none]
  expect links.map(link => link.from_bottom) == [1500, none, none]
}

test "every bad junction is named by its line" {
  expect problems_in(junction_header + ",s,,1\nJ,,,1\nJ,s,sea,1\nJ,s,,\nJ,s,,1\nJ,s,,1m\n") == [
    "a.csv:2: id is blank",
    "a.csv:3: survey is blank",
    `a.csv:4: kind is "sea", but should be junction or outlet`,
    "a.csv:5: bottom_m is blank",
    `a.csv:7: bottom_m is "1m", but should be meters such as -1.25, up to a million either way`,
  ]
}

test "every bad link is named by its line" {
  rows = "P,s,tube,a,b,1,,,\nP,s,pipe,,b,1,,,\nP,s,pipe,a,b,1,1,1,\nP,s,pipe,a,b,,1,,\n"
  expect problems_in(link_header + rows) == [
    `a.csv:2: kind is "tube", but should be pipe, canal, gate, siphon or pump`,
    "a.csv:3: from is blank",
    "a.csv:4: give either diameter_mm, or both width_mm and depth_mm",
    "a.csv:5: give either diameter_mm, or both width_mm and depth_mm",
  ]
}

test "a size is a positive number of whole millimeters" {
  size = each("0", "-300", "0.3", "10000001")
  expect problems_in(link_header + "P,s,pipe,a,b,{size},,,\n")
    == ["a.csv:2: diameter_mm is \"{size}\", but should be whole millimeters from 1 to 10,000,000"]
}

test "a file without the needed columns is refused" {
  expect problems_in("")
    == ["a.csv:1: the header of a table of junctions lacks id, survey, kind, bottom_m"]
  expect problems_in("id,kind,from\n")
    == ["a.csv:1: the header of a table of links lacks survey, to"]
  expect problems_in("id,survey,kind,bottom_m,to\n")
    == ["a.csv:1: the header of a table of links lacks from"]
}

test "broken CSV is refused at its line" {
  problems = tables_of(junction_header + "J,s,,1\n" + each("K,s,,1,5\n", "\"K,s,,1\n")).problems
  expect problems.map(problem => problem.source.line) == [3]
}

test "a blank row is dropped wherever it is, and still counts as a line" {
  blank = each("", " ", " \t ", ",", " , , , ", ",,,,,,,", `""`, "\u{a0}") + each("\n", "\r\n")
  tables = tables_of("{blank}{junction_header}{blank}J,s,,1\n{blank}K,s,,2\n{blank}  ")
  expect tables.problems == []
  expect tables.junctions.map(row => "{row.id}:{row.source.line}") == ["J:4", "K:6"]
}

// Each character that Unicode calls white space or default-ignorable, but for CR and LF.
fn all_blanks() -> List<Text> {
  var blanks = List<Text>()
  for code in 0..0x110000 {
    char = Char.of(u32(code)) else continue
    if char is '\n' | '\r' { continue }
    if "{char}".is_blank() or unicode.is_default_ignorable(char) { blanks.push("{char}") }
  }

  blanks
}

test "whatever counts as blank is dropped around every cell, in the header too" {
  plain = each(junction_header + "J 1,s,,-1.5", link_header + "P,s,pipe,a,b,30,,,1")
  for blank in all_blanks() {
    padded = plain.replace(",", "{blank} ,{blank}").replace("\n", " {blank}\n{blank}")
    expect tables_of(blank + padded + blank) == tables_of(plain)
  }
}

test "whatever counts as blank is dropped inside a cell's quotes, and makes a row blank" {
  plain = "~\n~,~\n{junction_header}\"~J~\",s,\"~\",1\n~\n~,\"~\",~,~\nK,s,,2"
  expected = tables_of(plain.replace("~", ""))
  expect lines_read(expected) == [4, 7]
  for blank in all_blanks() { expect tables_of(plain.replace("~", blank)) == expected }
}

test "a ditto mark is refused whatever blank follows it" {
  plain = junction_header + each("J,s,,\"~\nK,s,,\"\n", "J,\"~ ~,,1\nK,\",,1\n")
  for blank in all_blanks() {
    expect problems_in(plain.replace("~", blank))
      == ["a.csv:2: a quote stands alone, like a ditto mark, and would hide the lines after it"]
  }
}

test "an id keeps a mark inside it, and the way that its accent is encoded" {
  id = each("A\u{200e}B", "A\u{ad}B", "\u{e9}", "e\u{301}")
  expect tables_of(junction_header + "{id},s,,1").junctions[0].id == id
}

test "a bad header is refused at its own line" {
  expect problems_in("\n \nid,survey\n")
    == ["a.csv:3: the header of a table of junctions lacks kind, bottom_m"]
  expect problems_in("\nid,survey,kind,bottom_m,{each("id", " ID")}\nJ,s,,1,K\n")
    == ["a.csv:2: two columns have the same name"]
  expect problems_in(" \n,\n") == problems_in("")
}

test "several columns may have no name" {
  tables = tables_of("id,survey,,kind,bottom_m,\nJ,s,,,1,\n")
  expect tables.junctions.size == 1 and tables.problems == [] and tables.unread_columns.is_empty()
}

test "a row of the wrong length is refused, and hides no later problem" {
  expect problems_in(junction_header + each("J", "J,s,", "J,s,,1,", ",,,,x") + "\nK,s,,\n") == [
    "a.csv:2: a row has a different number of cells than the header",
    "a.csv:3: bottom_m is blank",
  ]
}

test "each line that isn't UTF-8 is refused, and one with an accent in UTF-8 isn't" {
  bad = [u8(each(0xe9, 0xc3, 0x80, 0xff))]
  expect problems_in(concat([junction_header, "é,s,,1\r\n\nK", bad, ",s,,1\nL,s,,1\nM,s,,1", bad]))
    == ["a.csv:4: it isn't UTF-8 text", "a.csv:6: it isn't UTF-8 text"]
}

test "whatever byte of a row is changed, the row is read or is refused at its line" {
  (header, row) = each((junction_header, "J,s,outlet,-1.5"), (link_header, "P,s,pipe,a,b,30,,,1"))
  for at in 0..row.size {
    for byte in 0..256 {
      var damaged = copy row.bytes
      damaged[at] = u8(byte)
      if damaged.has('\n') { continue }  // That would make two rows.

      tables = tables_of(concat([header, "{row}\n", damaged, "\n{row}\n"]))
      refused_lines = tables.problems.map(problem => problem.source.line)
      expect refused_lines == if lines_read(tables) == [2, 3, 4] { [] } else { [3] }
    }
  }
}

test "spaces around a quoted cell are dropped too" {
  tables = tables_of(junction_header + " \"J\" , \"Quay,\nN\"\t,, \"1\" \r\nK,s,,2\n")
  expect tables.problems == []
  expect tables.junctions.map(row => "{row.id}|{row.survey}|{row.bottom}|{row.source.line}")
    == ["J|Quay,\nN|1000|2", "K|s|2000|4"]
}

test "any other text beside a quote is still refused" {
  problems = tables_of(junction_header + each(`J,s "t",,1`, `J,"s" t,,1`, `J,"s" "t",,1`)).problems
  expect problems.map(problem => problem.source.line) == [2]
}

const ditto_marks: List<Text> = [`"`, ` " `, "\"\t", "\"\u{a0}", "\"\u{200b} "]

const sound_notes: List<Text> = [
  "",
  "brick",
  `""`,
  `""""`,
  `" "`,
  `", old"`,
  `"12"""`,
  "\"a,\n\nb\"",
  "\" a\n\"",
  "\"\"\"\n,\"\"\"",
]

test "whatever the notes, every row is read, or the first with a ditto mark is refused" {
  (header, cells) =
    each(("id,survey,kind,bottom_m", "J,s,,1"), ("id,survey,kind,from,to", "U,s,pump,a,b"))
  line_end = each("\n", "\r\n")
  for seed in 0..2000 {
    var rng = random.new(seed), text = "street,{header},note"
    var row_lines = List<Int>(), ditto_lines = List<Int>()
    for _ in 0..(1 + rng.below(5)) {
      notes = List.filled_by(2, _ => {
        if rng.chance(0.2) {
          copy ditto_marks[rng.below(ditto_marks.size)]
        } else {
          copy sound_notes[rng.below(sound_notes.size)]
        }
      })

      line = text.count("\n") + 2
      row_lines.push(line)
      if notes.any(note => ditto_marks.has(note)) { ditto_lines.push(line) }
      text.add("\n{notes[0]},{cells},{notes[1]}")
    }

    tables = tables_of("{text}\n".replace("\n", line_end))
    expect tables.problems.first()?.source.line == ditto_lines.first()
    if ditto_lines.is_empty() { expect lines_read(tables) == row_lines }
  }
}

test "whatever blanks are put around a file's cells, it's read or refused just as it was" {
  blanks = all_blanks()
  spaces = blanks.filter(blank => blank.is_blank())
  bad_notes: List<Text> = [`s "t"`, `"s" t`, `"s" "t"`]
  notes = sound_notes + ditto_marks + bad_notes
  var read_count = 0, refused_count = 0
  for seed in 0..3000 {
    var rng = random.new(seed), plain = "", padded = ""
    for number in 0..(2 + rng.below(3)) {
      row = if number == 0 { "id,survey,kind,bottom_m" } else { "J 1,s,,1" }
      var cells = row.split(',').map(text => if rng.chance(0.5) { "\"{text}\"" } else { "{text}" })
      for at in [0, 5] {
        cells.insert(at, if number == 0 { "" } else { notes[rng.below(notes.size)] })
      }

      for at, text in cells {
        pads = List.filled_by(2, _ => {
          choices = if rng.chance(0.5) { spaces[..] } else { blanks[..] }
          List.filled_by(rng.below(3), _ => copy choices[rng.below(choices.size)]).join("")
        })

        end = if at < 5 { "," } else if seed % 2 == 0 { "\n" } else { "\r\n" }
        plain.add("{text}{end}")
        padded.add("{pads[0]}{text}{pads[1]}{end}")
      }
    }

    tables = tables_of(plain)
    expect tables_of(padded) == tables
    if tables.problems.is_empty() { read_count += 1 } else { refused_count += 1 }
  }

  expect read_count >= 300 and refused_count >= 300
}

test "whatever counts as blank is dropped around a quoted cell, but not within it" {
  for blank in all_blanks() {
    tables = tables_of(junction_header + `~"J,~""~""~,K"~,s,,~"1"~`.replace("~", blank))
    expect tables.junctions.map(row => copy row.id) == [`J,~"~"~,K`.replace("~", blank)]
  }
}

test "no blank lets other text or a lone CR stand beside a quoted cell" {
  row = each(`J,s~"t",,1`, `J,"s"~t,,1`, `J,"s"~"t",,1`, "J,\"s\"~\r,,1", "J,\r~\"s\",,1")
  for blank in all_blanks() {
    problems = tables_of(junction_header + row.replace("~", blank)).problems
    expect problems.map(problem => problem.source.line) == [2]
  }
}

test "a ditto mark is refused in the header, and in a row that's otherwise blank" {
  (text, line) = each(
    ("id,survey,kind,bottom_m,\"\nJ,s,,1,\"\nK,s,,1,\n", 1),
    ("\u{feff}\"\n\"\n{junction_header}", 1),
    (junction_header + "\n,,,\"\n\"\n", 3),
  )

  expect tables_of(text).problems.map(problem => problem.source.line) == [line]
}

test "a ditto mark hides no earlier problem" {
  bad_row = each("J,s,,", `J,s,,1"`, `J,"s"t,,1`)
  problems = problems_in(junction_header + "{bad_row}\nK,\",,1\nL,\",,1\n")
  expect problems[0] == problems_in(junction_header + bad_row)[0]
}

test "only a diameter alone, or a width with a depth, is a size" {
  cells = "{each("", "1")},{each("", "2")},{each("", "3")}"
  is_read = problems_in(link_header + "P,s,pipe,a,b,{cells},\n").is_empty()
  expect is_read == (cells is ",," | "1,," | ",2,3")
}

test "a bad cell is refused even in an optional column" {
  column = each("diameter_mm", "width_mm", "depth_mm", "from_bottom_m", "to_bottom_m")
  problems = problems_in("id,survey,kind,from,to,{column}\nP,s,pipe,a,b,x\n")
  expect problems.size == 1 and problems[0].starts_with("a.csv:2: {column} is \"x\"")
}

test "a link's kind may be in capitals, and its names keep theirs" {
  link = tables_of(link_header + "Pp,Ss,PUMP,Aa,Bb,,,,\n").links[0]
  expect link.kind == :pump and "{link.id}{link.survey}{link.from}{link.to}" == "PpSsAaBb"
}

test "a link's column isn't read in a table of junctions" {
  expect tables_of("id,survey,kind,bottom_m,depth_mm\n").unread_columns.keys() == ["depth_mm"]
}
