pub const junction_header = "id,survey,kind,bottom_m\n"
pub const link_header = "id,survey,kind,from,to,diameter_mm,width_mm,depth_mm,from_bottom_m\n"

pub fn tables_of(contents: [u8]) -> Tables {
  var tables = Tables {}
  tables.add_file("a.csv", contents)
  tables
}

pub fn problems_in(contents: [u8]) -> List<Text> {
  tables_of(contents).problems.map(problem => "{problem.source}: {problem.message}")
}

pub fn lines_read(tables: Tables) -> List<Int> {
  tables.junctions.map(one => one.source.line) + tables.links.map(one => one.source.line)
}

test "a spreadsheet's export is read, whatever its order of columns" {
  tables = tables_of(
    "\u{feff}Kind, ID ,street,Bottom_m,survey\r\nOutlet, J1 ,\"Quay, N\",-2.5,east\r\n,,,,\r\n"
  )

  source = Source { file: "a.csv", line: 2 }
  expect tables.junctions
    == [JunctionRow { id: "J1", survey: "east", is_outlet: true, bottom: -2500, source }]
  expect tables.problems.is_empty() and tables.unread_columns.keys() == ["street"]
}

test "a link is round, rectangular or has no size" {
  links = tables_of(
    link_header + "P,s,pipe,a,b,300,,,1.5\nC,s,canal,a,b,,4000,2000,\nU,s,pump,a,b,,,,\n"
  ).links

  expect links.map(link => link.section) == [:round(300), :rectangle(4000, 2000), none]
  expect links.map(link => link.from_bottom) == [1500, none, none]
}

test "every bad junction is named by its line" {
  expect problems_in(junction_header + ",s,,1\nJ,,,1\nJ,s,sea,1\nJ,s,,\nJ,s,,1\nJ,s,,1m\n") == [
    "a.csv:2: id is blank",
    "a.csv:3: survey is blank",
    `a.csv:4: kind is "sea", but should be junction or outlet`,
    "a.csv:5: bottom_m is blank",
    `a.csv:7: bottom_m is "1m", but should be meters such as -1.25, up to a million either way`,
  ]
}

test "every bad link is named by its line" {
  rows = "P,s,tube,a,b,1,,,\nP,s,pipe,,b,1,,,\nP,s,pipe,a,b,1,1,1,\nP,s,pipe,a,b,,1,,\n"
  expect problems_in(link_header + rows) == [
    `a.csv:2: kind is "tube", but should be pipe, canal, gate, siphon or pump`,
    "a.csv:3: from is blank",
    "a.csv:4: give either diameter_mm, or both width_mm and depth_mm",
    "a.csv:5: give either diameter_mm, or both width_mm and depth_mm",
  ]
}

test "a size is a positive number of whole millimeters" {
  size = each("0", "-300", "0.3", "10000001")
  expect problems_in(link_header + "P,s,pipe,a,b,{size},,,\n")
    == ["a.csv:2: diameter_mm is \"{size}\", but should be whole millimeters from 1 to 10,000,000"]
}

test "a file without the needed columns is refused" {
  expect problems_in("")
    == ["a.csv:1: the header of a table of junctions lacks id, survey, kind, bottom_m"]
  expect problems_in("id,kind,from\n")
    == ["a.csv:1: the header of a table of links lacks survey, to"]
  expect problems_in("id,survey,kind,bottom_m,to\n")
    == ["a.csv:1: the header of a table of links lacks from"]
}

test "a bad header is refused at its own line" {
  expect problems_in("\n \nid,survey\n")
    == ["a.csv:3: the header of a table of junctions lacks kind, bottom_m"]
  expect problems_in("\nid,survey,kind,bottom_m,{each("id", " ID")}\nJ,s,,1,K\n")
    == ["a.csv:2: two columns have the same name"]
  expect problems_in(" \n,\n") == problems_in("")
}

test "several columns may have no name" {
  tables = tables_of("id,survey,,kind,bottom_m,\nJ,s,,,1,\n")
  expect tables.junctions.size == 1 and tables.problems == [] and tables.unread_columns.is_empty()
}

test "a row of the wrong length is refused, and hides no later problem" {
  expect problems_in(junction_header + each("J", "J,s,", "J,s,,1,", ",,,,x") + "\nK,s,,\n") == [
    "a.csv:2: a row has a different number of cells than the header",
    "a.csv:3: bottom_m is blank",
  ]
}

test "each line that isn't UTF-8 is refused, and one with an accent in UTF-8 isn't" {
  bad = [u8(each(0xe9, 0xc3, 0x80, 0xff))]
  expect problems_in(concat([junction_header, "é,s,,1\r\n\nK", bad, ",s,,1\nL,s,,1\nM,s,,1", bad]))
    == ["a.csv:4: it isn't UTF-8 text", "a.csv:6: it isn't UTF-8 text"]
}

test "whatever byte of a row is changed, the row is read or is refused at its line" {
  (header, row) = each((junction_header, "J,s,outlet,-1.5"), (link_header, "P,s,pipe,a,b,30,,,1"))
  for at in 0..row.size {
    for byte in 0..256 {
      var damaged = copy row.bytes
      damaged[at] = u8(byte)
      if damaged.has('\n') { continue }  // That would make two rows.

      tables = tables_of(concat([header, "{row}\n", damaged, "\n{row}\n"]))
      refused_lines = tables.problems.map(problem => problem.source.line)
      expect refused_lines == if lines_read(tables) == [2, 3, 4] { [] } else { [3] }
    }
  }
}

test "only a diameter alone, or a width with a depth, is a size" {
  cells = "{each("", "1")},{each("", "2")},{each("", "3")}"
  is_read = problems_in(link_header + "P,s,pipe,a,b,{cells},\n").is_empty()
  expect is_read == (cells is ",," | "1,," | ",2,3")
}

test "a bad cell is refused even in an optional column" {
  column = each("diameter_mm", "width_mm", "depth_mm", "from_bottom_m", "to_bottom_m")
  problems = problems_in("id,survey,kind,from,to,{column}\nP,s,pipe,a,b,x\n")
  expect problems.size == 1 and problems[0].starts_with("a.csv:2: {column} is \"x\"")
}

test "a link's kind may be in capitals, and its names keep theirs" {
  link = tables_of(link_header + "Pp,Ss,PUMP,Aa,Bb,,,,\n").links[0]
  expect link.kind == :pump and "{link.id}{link.survey}{link.from}{link.to}" == "PpSsAaBb"
}

test "a link's column isn't read in a table of junctions" {
  expect tables_of("id,survey,kind,bottom_m,depth_mm\n").unread_columns.keys() == ["depth_mm"]
}
