import random
import ./samples { network_of }

// Each border is two surveys' names and how many junctions they share, as in "ab3". `wrong` gives
// the meters that are added to some surveys' heights. Errors are written as "b+2000", or for a
// group as "bc+2000".
fn errors_in(
  borders: Str,
  wrong: [(Str, Int)],
  more_junctions: [Text] = [],
  trust: Str = "",
) -> List<Text> {
  var junctions = copy more_junctions
  for border in borders.words() {
    for number in 0..(border[2..].to_int() else panic("a border ends with a count")) {
      for survey in [border[..1], border[1..2]] {
        meters = wrong.filter(((name, _)) => name == survey).sum(((_, added)) => added)
        junctions.push("{border}-{number},{survey},,{meters - number}")
      }
    }
  }

  city = network_of(junctions, [])
  trusted = Set.of(trust.words().filter_map(name => city.survey_named(name)))
  find_reference_errors(city, trusted, 50, 3).errors.map(found => {
    millimeters = found.offset.millimeters
    names = found.surveys.map(survey => copy city.surveys[survey]).join("")
    "{names}{if millimeters > 0 { "+" } else { "" }}{millimeters}"
  })
}

test "surveys that agree have no errors" { expect errors_in("ab5 bc5", []) == [] }

test "a wrong survey is one error, though each of its neighbors disagrees with it too" {
  expect errors_in("ab3 bc3 bd3", [("b", 2)]) == ["b+2000"]
}

test "the evidence may be one junction with each of several neighbors" {
  expect errors_in("ab1 bc1 bd1", [("b", -1)]) == ["b-1000"]
}

test "a survey that agrees with another neighbor isn't the one suspected" {
  expect errors_in("ab1 bc9", [("c", 2)]) == ["c+2000"]
}

test "between two surveys alone, the smaller is suspected" {
  expect errors_in("ab3", [("b", 2)], more_junctions: ["X,a,,0"]) == ["b+2000"]
  expect errors_in("ab3", [("b", 2)], more_junctions: ["X,b,,0"]) == ["a-2000"]
}

test "a survey is judged again once its wrong neighbor is corrected" {
  expect errors_in("ab9 ad9 bc2 cd2", [("b", 2), ("c", 1)]) == ["b+2000", "c+1000"]
}

test "a neighbor isn't blamed because its part of the boundary is easier to search" {
  junctions: List<Text> = [
    "A,a,,0", "A,b,,2", "B,c,,0", "B,b,,2", "C,c,,0", "C,b,,2", "D,c,,0", "D,b,,2", "E,c,,0",
    "E,b,,2",
  ]

  links = ["A,D", "A,E", "B,D", "B,E", "B,C"].map(ends => "{ends.replace(",", "")},b,pump,{ends}")
  errors = find_reference_errors(network_of(junctions, links), Set(), 50, 3).errors
  expect errors.map(found => (copy found.surveys, found.offset.millimeters)) == [([1], 2000)]
}

test "a wrong survey isn't let off because its other neighbor is wrong too" {
  expect errors_in("ac3 ab9 bd5 ce3", [("b", 2), ("d", 1)]) == ["b+2000", "d+1000"]
}

test "where the evidence is even, a sound group is blamed if it's the smaller side" {
  expect errors_in("ac3 ab9 bd5", [("b", 2), ("d", 1)]) == ["ac-2000", "d-1000"]
}

test "a group's evidence may be one junction from each member" {
  expect errors_in("ae9 ab1 ac1 ad1 bc1 cd1", [("b", 2), ("c", 2), ("d", 2)]) == ["bcd+2000"]
}

test "a group is passed over if it has more junctions than the groups that it's against" {
  wrong: List<(Str, Int)> = [("b", 2), ("c", 2)]
  expect errors_in("ab2 bc1 cd2", wrong) == []
  expect errors_in("ab2 bc1 cd2 de1", wrong) == ["bc+2000"]

  // Survey f is a neighbor, but no evidence for that offset is against it.
  expect errors_in("ab2 bc1 cd2 cf1 fg9", wrong + [("f", 7), ("g", 7)]) == []
}

test "a junction counts once in what groups have together" {
  wrong: List<(Str, Int)> = [("b", 2), ("c", 2)]
  expect errors_in("ab2 bc1 cd2", wrong, more_junctions: ["X,a,,0", "X,d,,9"]) == ["bc+2000"]
  expect errors_in("ab2 bc2 cd2", wrong, more_junctions: ["X,a,,0", "X,d,,9"]) == []
}

test "a survey that ties with its own group is blamed alone" {
  junctions: List<Text> = ["X,a,,0", "X,b,,0.05", "X,c,,-0.05", "Y,c,,0"]
  expect errors_in("ac3", [("a", 2)], more_junctions: junctions) == ["a+2000"]
}

test "one copied height can hide a group" {
  wrong: List<(Str, Int)> = [("b", 2), ("c", 2)]
  expect errors_in("ab2 bc3 cd2 ae9 de9", wrong) == ["bc+2000"]
  expect errors_in("ab2 bc3 cd2 ae9 de9", wrong, more_junctions: ["X,b,,0", "X,e,,0"]) == []
}

test "the larger side is blamed if the smaller is trusted" {
  wrong: List<(Str, Int)> = [("b", 2), ("c", 2)]
  expect errors_in("ab3 bc9", wrong) == ["a-2000"]
  expect errors_in("ab3 bc9", wrong, trust: "a") == ["bc+2000"]
}

test "a trusted survey settles its whole group, and a blamed group is settled in its turn" {
  wrong: List<(Str, Int)> = [("c", 2), ("d", 1), ("e", 1)]
  expect errors_in("ab1 bc3 cd4 de9", wrong, trust: "a") == ["c+2000", "de+1000"]
}

test "the usual search finds what checking outward doesn't reach" {
  expect errors_in("ab1 cd3 de1", [("c", 2)], trust: "a") == ["c+2000"]
}

test "a survey that matches a trusted one by chance is still judged alone" {
  expect errors_in("ac1 bc3", [("b", 2)], ["X,a,,0", "X,b,,0"], trust: "a c") == ["b+2000"]
}

test "a wrong survey inside a wrong group can hide it, unless a survey outside is trusted" {
  wrong: List<(Str, Int)> = [("b", 2), ("c", 2), ("d", 7)]
  expect errors_in("ae30 ab2 ac2 bc1 bd5", wrong) == ["d+5000"]
  expect errors_in("ae30 ab2 ac2 bc1 bd5", wrong, trust: "e") == ["bc+2000", "d+7000"]
}

test "a sound group beyond a wrong one is only settled if it's trusted too" {
  wrong: List<(Str, Int)> = [("b", 2), ("d", 1), ("e", 1)]
  expect errors_in("ab3 bc1 cd3 de9", wrong, trust: "a") == ["b+2000", "c-1000"]
  expect errors_in("ab3 bc1 cd3 de9", wrong, trust: "a c") == ["b+2000", "de+1000"]
}

test "an offset is fitted to the outsiders as they are in its turn" {
  rows: List<Text> = ["C,n,,0", "C,e,,-0.04", "C,w,,2.02"]
  expect errors_in("ne9 nw9", [("w", 2)], rows) == ["w+2010"]
  expect errors_in("ne9 nw9 nx3", [("w", 2), ("x", 7)], rows + ["C,x,,7"]) == ["w+2000", "x+7000"]

  // While checking outward, x isn't an outsider until it's settled.
  expect errors_in("ne9 nw9 nx3", [("w", 2), ("x", 7)], rows + ["C,x,,7"], trust: "n")
    == ["w+2010", "x+7000"]
}

// Where the right surveys confirm each other, and make up most of each wrong one's boundary, the
// readings leave no doubt. This goes by what was planted, and knows nothing of how suspects rank.
test "where several surveys are moved by different heights, just those are blamed" {
  for seed in 0..1000 {
    var rng = random.new(seed), names: List<Str> = ["a", "b", "c", "d", "e", "f"]
    var heights = [1, -2, 5, 14]  // No two pairs of these, or of these and 0, are as far apart.
    rng.shuffle(edit names)
    rng.shuffle(edit heights)
    wrong = List.filled_by(2 + rng.below(3), at => (names[at], heights[at]))
    right = names[wrong.size..]

    var borders = ""
    for at in 1..right.size {
      borders.add("{right[rng.below(at)]}{right[at]}{1 + rng.below(3)} ")
    }

    for at, (name, _) in wrong {
      borders.add("{name}{right[rng.below(right.size)]}{9 + rng.below(6)} ")
      if at > 0 { borders.add("{name}{wrong[at - 1].0}{rng.below(5)} ") }
    }

    planted = wrong.map(((name, meters)) => "{name}{if meters > 0 { "+" } else { "" }}{meters}000")
    expect errors_in(borders, wrong).sorted() == planted.sorted()
  }
}
