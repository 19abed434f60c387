import ./samples { network_of }

fn problems_in(junctions: [Text], links: [Text]) -> List<Text> {
  _ = network_of(junctions, links) catch e {
    return e.problems.map(problem => "{problem.source}: {problem.message}")
  }

  []
}

test "a junction that two surveys list is one junction with two readings" {
  city = network_of(["B,west,,3", "A,west,,4", "B,east,,1"], [])
  expect city.surveys == ["east", "west"]
  expect city.junctions.map(junction => junction.id) == ["A", "B"]
  expect city.junctions[1].readings.map(reading => reading.bottom) == [1000, 3000]
}

test "a no-break space after an id doesn't split a boundary junction in two" {
  city = network_of(["B\u{a0},west,,3", "B,east,,1"], [])
  expect city.junctions.map(junction => junction.id) == ["B"]
}

test "a channel's end is at its own survey's bottom of the junction, unless it has a height" {
  city = network_of(["A,west,,4", "B,east,,1", "B,west,,3"], ["P,west,pipe,A,B,300,4.2"])
  start = End { bottom: 4200, junction_bottom: 4000 }
  end = End { bottom: 3000, junction_bottom: 3000 }
  expect city.links[0].structure == :pipe(Channel { section: :round(300), start, end })
}

test "a pump or a siphon may join any survey's junctions" {
  expect problems_in(["A,west,,4", "B,east,,9"], ["U,west,pump,A,B", "S,city,siphon,A,B,300"]) == []
}

test "junctions that contradict each other are refused" {
  expect problems_in(["A,s,,1", "A,s,,2", "B,s,,1", "B,t,outlet,1"], ["P,t,pump,A,B"]) == [
    "junctions.csv:3: junction A is already listed by survey s, at junctions.csv:2",
    "junctions.csv:5: junction B is an outlet here, but not at junctions.csv:4",
  ]
}

test "links that don't fit the junctions are refused" {
  links: List<Text> = [
    "P5,s,pipe,A,B,300",
    "P5,s,pump,A,B",
    "P4,s,pipe,A,X,300",
    "P3,s,gate,A,A,300",
    "P2,s,canal,A,C,300",
    "P1,s,siphon,A,B",
  ]

  expect problems_in(["A,s,,2", "B,s,,1", "C,t,,0"], links) == [
    "links.csv:3: pump P5 has the same id as the link at links.csv:2",
    "links.csv:4: pipe P4 joins X, which no survey lists",
    "links.csv:5: gate P3 starts and ends at A",
    "links.csv:6: canal P2 joins C, so its survey, s, has to list that junction too",
    "links.csv:7: siphon P1 needs diameter_mm, or both width_mm and depth_mm",
  ]
}

test "an unreadable junction isn't blamed on its links" {
  expect problems_in(["A,s,,2", "B,s,,"], ["P,s,pipe,A,B,300"])
    == ["junctions.csv:3: bottom_m is blank"]
}

test "an outlet that a later survey doesn't call one is refused too" {
  expect problems_in(["B,s,outlet,1", "B,t,,1"], [])
    == ["junctions.csv:3: junction B isn't an outlet here, but is at junctions.csv:2"]
}

test "problems are listed by file, and then by line" {
  problems = problems_in(["A,s,,1", "A,s,,1"], ["P,s,pump,A,A"])
  expect problems.map(problem => copy problem.cut(' ').0) == ["junctions.csv:3:", "links.csv:2:"]
}

test "a link keeps its kind" {
  kind = each("pipe", "canal", "gate", "siphon", "pump")
  expect network_of(["A,s,,2", "B,s,,1"], ["L,s,{kind},A,B,300"]).links[0].kind() == kind
}
