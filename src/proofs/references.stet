// Lemmas for the claims in src/references.stet.
part of references

// A survey only agrees with another on its boundary, so counting there counts the whole city.
proof fn agreements_are_counted(
  junctions: [Junction],
  boundary: [boundaries.Comparison],
  survey: Int,
  offsets: [Int],
  tolerance: Int,
) {
  require boundary.size == boundary_in(junctions, survey).size
  require every at, comparison in boundary {
    (comparison.difference.abs() <= tolerance)
      == agrees(junctions[boundary_in(junctions, survey)[at]], survey, 0, offsets, tolerance)
  }

  decreases junctions.size
  claim boundary.count(comparison => comparison.difference.abs() <= tolerance)
    == junctions.count(junction => agrees(junction, survey, 0, offsets, tolerance))

  if junctions.last() is some(last) {
    earlier = if is_on_boundary(last, survey) { boundary[..boundary.size - 1] } else { boundary }
    agreements_are_counted(junctions[..junctions.size - 1], earlier, survey, offsets, tolerance)
  }
}

// Correcting a survey leaves the evidence alone for those that share no junction with it.
proof fn stays_supported(
  city: Network,
  survey: Int,
  offset: Offset,
  before: [Int],
  after: [Int],
  tolerance: Int,
  needed: Int,
) {
  require is_supported(city, survey, offset, before, tolerance, needed)
  require every junction in city.junctions {
    if is_on_boundary(junction, survey) {
      every reading in junction.readings { level(reading, before) == level(reading, after) }
    }
  }

  claim is_supported(city, survey, offset, after, tolerance, needed)

  count_same(
    city.junctions,
    junction => agrees(junction, survey, 0, before, tolerance),
    junction => agrees(junction, survey, 0, after, tolerance),
  )
}
