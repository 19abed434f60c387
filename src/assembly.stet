// Joins the rows of all the files into one network. Everything is sorted by name, so that the order
// of files and rows can't change a finding.
import ./heights { Height }
import ./network { Channel, End, Junction, Link, Network, Reading, Section, Structure }
import ./tables { BadRow, JunctionRow, LinkRow, Problem, Tables }

pub data Refused { problems: List<Problem> }

type Assembly {
  survey_numbers: Map<Text, Size>,
  junction_numbers: Map<Text, Size> = Map(),
  junctions: List<Junction> = [],
  links: List<Link> = [],
}

// Fails with all the problems that it finds, in order of file and line.
pub fn assemble(take rows: Tables) -> Network {
  // An unreadable junction would make each of its links look wrong too, so stop here.
  if not rows.problems.is_empty() { refuse(rows.problems) }

  surveys = survey_names(rows)
  var assembly = Assembly { survey_numbers: Map() }, problems = List<Problem>()
  for number, name in surveys { assembly.survey_numbers[name] = number }

  rows.junctions.sort_by(row => (row.id[..], row.survey[..]))
  for row in rows.junctions {
    assembly.add_junction(row) catch e {
      problems.push(Problem { source: row.source, message: "junction {row.id} {e.message}" })
    }
  }

  rows.links.sort_by(row => row.id[..])
  for row in rows.links {
    assembly.add_link(row) catch e {
      problems.push(Problem { source: row.source, message: "{row.kind.name} {row.id} {e.message}" })
    }
  }

  if not problems.is_empty() { refuse(problems) }
  Network { surveys, junctions: assembly.junctions, links: assembly.links }
}

fn refuse(problems: [Problem]) {
  fail Refused {
    problems: problems.sorted_by(problem => (problem.source.file[..], problem.source.line)),
  }
}

fn survey_names(rows: Tables) -> List<Text> {
  var names = Set<Text>()
  for row in rows.junctions { names.add(row.survey) }
  for row in rows.links { names.add(row.survey) }
  names.keys().sorted()
}

fn Assembly.survey_number(self, name: Str) -> Size {
  @survey_numbers.get(name) else panic("every row's survey was numbered")
}

// Rows have to come in order of their ids, and then of their surveys.
fn Assembly.add_junction(edit self, row: JunctionRow) {
  reading = Reading { survey: @survey_number(row.survey), bottom: row.bottom, source: row.source }
  number = @junction_numbers.get(row.id) else {
    @junction_numbers[row.id] = @junctions.size
    @junctions.push(Junction { id: row.id, is_outlet: row.is_outlet, readings: [reading] })
    return
  }

  edit junction = @junctions[number]
  earlier = junction.readings.last() else panic("a junction begins with a reading")
  if earlier.survey == reading.survey {
    fail BadRow { message: "is already listed by survey {row.survey}, at {earlier.source}" }
  }

  if earlier.survey > reading.survey { panic("a junction's rows come in order of their surveys") }

  // The reading is kept even if the kinds differ, so that its survey's links aren't refused too.
  first_source = junction.readings[0].source
  junction.readings.push(reading)
  if row.is_outlet != junction.is_outlet {
    contrast = if row.is_outlet {
      "is an outlet here, but not"
    } else {
      "isn't an outlet here, but is"
    }

    fail BadRow { message: "{contrast} at {first_source}" }
  }
}

// Rows have to come in order of their ids.
fn Assembly.add_link(edit self, row: LinkRow) {
  if @links.last() is some(earlier) and earlier.id == row.id {
    fail BadRow { message: "has the same id as the link at {earlier.source}" }
  }

  from = @junction_number(row.from)
  to = @junction_number(row.to)
  if from == to { fail BadRow { message: "starts and ends at {row.from}" } }

  structure: Structure = match row.kind {
    :pipe => :pipe(@channel(row))
    :canal => :canal(@channel(row))
    :gate => :gate(@channel(row))
    :siphon => :siphon(required_section(row))
    :pump => :pump
  }

  survey = @survey_number(row.survey)
  @links.push(Link { id: row.id, survey, from, to, structure, source: row.source })
}

fn Assembly.junction_number(self, id: Str) -> Size {
  @junction_numbers.get(id) else fail BadRow { message: "joins {id}, which no survey lists" }
}

fn Assembly.channel(self, row: LinkRow) -> Channel {
  Channel {
    section: required_section(row),
    start: @end(row.from, row.survey, row.from_bottom),
    end: @end(row.to, row.survey, row.to_bottom),
  }
}

// Another survey's reading is never borrowed, since it may have another reference level.
fn Assembly.end(self, junction_id: Str, survey: Str, bottom: Height?) -> End {
  junction = @junctions[@junction_number(junction_id)]
  own = junction.reading_by(@survey_number(survey)) else fail BadRow {
    message: "joins {junction_id}, so its survey, {survey}, has to list that junction too",
  }

  End { bottom: bottom else own.bottom, junction_bottom: own.bottom }
}

fn required_section(row: LinkRow) -> Section {
  row.section else fail BadRow { message: "needs diameter_mm, or both width_mm and depth_mm" }
}
