import random
import ./network

// Junction n of the boundary has the nth difference.
fn boundary_of(differences: [Int]) -> List<Comparison> {
  var boundary = List<Comparison>()
  for junction, difference in differences {
    boundary.push(Comparison { junction, member: 0, neighbor: 1, difference })
  }

  boundary
}

fn verdict_on(differences: [Int], joined: [(Size, Size)], needed: Several) -> Verdict {
  boundary = boundary_of(differences)
  source = network.Source { file: "", line: 1 }
  links = joined.map(((from, to)) => Link { id: "", survey: 0, from, to, structure: :pump, source })
  supported_offset(boundary, adjacent_junctions(differences.size, links), 50, needed)
}

fn offset_from(differences: [Int], joined: [(Size, Size)] = [], needed: Several = 3) -> Offset? {
  if verdict_on(differences, joined, needed) is :supported(offset) { offset } else { none }
}

fn shortfall_of(differences: [Int]) -> Int {
  if verdict_on(differences, [], 3) is :unsupported(shortfall) { shortfall } else { 0 }
}

test "three similar differences make an offset, up or down" {
  expect offset_from([1990, 2030, 2000])?.millimeters == 2000
  expect offset_from([-51, -51, -51])?.millimeters == -51
}

test "fewer than several don't" {
  expect offset_from([]) is none
  expect offset_from([2000, 2000]) is none
  expect offset_from([2000, 2000, 2000], needed: 4) is none
}

test "differences within the tolerance of zero are agreement" {
  expect offset_from([50, 50, 50]) is none
}

test "the differences have to be within the tolerance of one offset" {
  expect offset_from([1950, 2000, 2050]) is not none
  expect offset_from([1950, 1950, 2050])?.millimeters == 2000
  expect offset_from([1949, 2000, 2050]) is none
  expect offset_from([2000, -2000, 2000]) is none
}

test "an outlier neither supports the offset nor moves it" {
  found = offset_from([2000, 90_000, 2000, 2000]) else panic("three of four support it")
  expect found.millimeters == 2000 and found.boundary_size == 4
  expect found.supporters.map(comparison => comparison.junction) == [0, 2, 3]
}

test "a neighbor that's wrong too doesn't pull the offset toward its own" {
  expect offset_from([1830, 1850, 1850, 1870, 2150, 2150, 2150])?.millimeters == 1850
  expect offset_from([1550, 1550, 1550, 1830, 1850, 1850, 1870])?.millimeters == 1850
}

test "more than half of the boundary has to show it" {
  expect offset_from([300, 2000, 2000, 2000, 7000]) is not none
  expect offset_from([300, 900, 2000, 2000, 2000, 7000]) is none
}

test "supporters have to be three for each junction that agrees" {
  expect offset_from([2000, 2000, 2000, 0]) is not none
  expect offset_from([2000, 2000, 2000, 2000, 2000, 0, 0]) is none
}

test "the shortfall is what the largest cluster lacks to be most of the boundary" {
  expect shortfall_of([]) == 1
  expect shortfall_of([0, 0, 50, -50]) == 3
  expect shortfall_of([300, 900, 1950, 2050, 7000, 9000]) == 2
  expect shortfall_of([300, 1950, 2000, 2050, 7000]) == 0
}

test "no offset appears until as many junctions have changed as were lacking" {
  var just_enough = 0
  for seed in 0..20_000 {
    var rng = random.new(seed)
    heights = [0, 51, 1900, 1950, 2000, 2050, 2051, 7000]
    var differences = List.filled_by(rng.below(12), _ => heights[rng.below(heights.size)])
    lacking = shortfall_of(differences)
    changes = rng.below(4)
    for _ in 0..changes {
      at = rng.below(differences.size + 1)
      if at == differences.size { differences.push(2000) } else { differences[at] = 2000 }
    }

    if offset_from(differences) is none { continue }
    expect changes >= lacking
    if changes > 0 and changes == lacking { just_enough += 1 }
  }

  expect just_enough >= 100
}

test "the two ends of a link count once" {
  expect offset_from([2000, 2000, 2000], joined: [each((0, 1), (2, 0))]) is none
  expect offset_from(List.filled(4, 2000), joined: [(0, 1), (1, 2), (2, 3)]) is none
  expect offset_from(List.filled(5, 2000), joined: [(0, 1), (1, 2), (2, 3), (3, 4)])?.witnesses
    == [0, 4, 2]
}

test "a hub doesn't rule out the junctions around it" {
  expect offset_from(List.filled(4, 2000), joined: [(1, 0), (2, 0), (3, 0)])?.witnesses == [1, 2, 3]
}

test "if the largest cluster has too few independent junctions, the next is tried" {
  tied = offset_from([1900, 2000, 2000, 2100], joined: [(0, 1)])
  expect tied?.millimeters == 2050 and tied?.witnesses == [1, 2, 3]

  smaller = offset_from([1900, 1900, 2000, 2000, 2100], joined: [(0, 2), (1, 3)])
  expect smaller?.millimeters == 2050 and smaller?.witnesses == [2, 3, 4]
}

test "independent junctions are found even if the first picks lead nowhere" {
  joined: List<(Size, Size)> = [(0, 3), (0, 4), (1, 3), (1, 4), (1, 2)]
  expect offset_from(List.filled(5, 2000), joined)?.witnesses == [2, 3, 4]
}

test "every other junction of a chain is found, whatever their names" {
  joined: List<(Size, Size)> = [(2, 6), (6, 3), (3, 0), (0, 1), (1, 4), (4, 5)]
  expect offset_from(List.filled(7, 2000), joined, needed: 4)?.witnesses == [2, 5, 1, 3]
}

test "the search finds the last three of 80 junctions" {
  // The first 77 form two groups. Each group is all joined together, and to the last three.
  all = List.filled_by(80, at => Size(at))
  adjacent = all.map(a => all.filter(b => min(a, b) < 77 and (max(a, b) >= 77 or a % 2 == b % 2)))
  expect pick_independent(all, adjacent, 3) == [77, 78, 79]
}

test "a hopeless search ends, and one long pass isn't cut short" {
  pairs = List.filled_by(40, pair => (Size(2 * pair), Size(2 * pair + 1)))
  expect offset_from(List.filled(80, 2000), joined: pairs, needed: 41) is none

  long = List.filled(2 * max_extra_tries, Size(0)) + [1, 2]
  expect pick_independent(long, [[], [], []], 3) == [0, 1, 2]
}

test "asking for thousands of junctions that aren't there takes little time" {
  pairs = List.filled_by(10_000, pair => (Size(2 * pair), Size(2 * pair + 1)))
  differences = List.filled_by(20_000, at => 2000 + at % 110)
  expect offset_from(differences, joined: pairs, needed: each(10_001, 30_000)) is none
}
