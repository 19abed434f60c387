import ./samples { network_of }

// Surveys have one-letter names, so a group is written as a word.
fn groups_in(junctions: [Text]) -> List<Text> {
  city = network_of(junctions, [])
  groups_of(city, parties.lone_surveys(city), 50).all.map(group => {
    group.members.map(survey => copy city.surveys[survey]).join("")
  })
}

test "surveys match up to the tolerance, and one that matches none is a group by itself" {
  expect groups_in(["A,a,,0", "A,b,,0.05", "B,c,,0"]) == ["ab", "c"]
  expect groups_in(["A,a,,0", "A,b,,-0.051"]) == ["a", "b"]
}

test "a match takes more than half of the junctions that the two surveys share" {
  half: List<Text> = ["A,a,,0", "A,b,,0", "B,a,,0", "B,b,,1"]
  expect groups_in(half) == ["a", "b"]
  expect groups_in(half + ["C,a,,0", "C,b,,0", "D,a,,0", "D,c,,1"]) == ["ab", "c"]
}

test "surveys that don't match each other are in one group if others connect them" {
  expect groups_in(["A,a,,0", "A,b,,1", "A,c,,0.1", "A,d,,0.05"]) == ["acd", "b"]
}
