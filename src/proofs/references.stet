// Lemmas for the claims in src/references.stet.
part of references

// If a test only passes at junctions that were compared, counting there counts the whole city.
proof fn boundary_is_counted(
  junctions: [Junction],
  boundary: [boundaries.Comparison],
  of_junction: fn(Junction) -> Bool,
  of_comparison: fn(boundaries.Comparison) -> Bool,
) {
  require every later in 0..boundary.size {
    every earlier in 0..later { boundary[earlier].junction < boundary[later].junction }
  }

  require every comparison in boundary {
    comparison.junction < junctions.size
      and of_comparison(comparison) == of_junction(junctions[comparison.junction])
  }

  require every at, junction in junctions {
    if of_junction(junction) {
      any comparison in boundary { comparison.junction == at }
    }
  }

  decreases junctions.size
  claim boundary.count(of_comparison) == junctions.count(of_junction)

  if junctions.size > 0 {
    is_compared = boundary.last() is some(last) and last.junction == junctions.size - 1
    earlier = if is_compared { boundary[..boundary.size - 1] } else { boundary }
    boundary_is_counted(junctions[..junctions.size - 1], earlier, of_junction, of_comparison)
  }
}

// Correcting a party leaves the evidence alone for those that share no junction with it.
proof fn stays_supported(
  city: Network,
  members: [Size],
  offset: Offset,
  outsiders: Outsiders,
  before: [Int],
  after: [Int],
  tolerance: Int,
  needed: Int,
) {
  require is_supported(city, members, offset, outsiders, before, tolerance, needed)
  require every junction in city.junctions {
    if parties.is_on_border(junction, members) {
      every reading in junction.readings { level(reading, before) == level(reading, after) }
    }
  }

  claim is_supported(city, members, offset, outsiders, after, tolerance, needed)

  count_same(
    city.junctions,
    junction => agrees(junction, members, 0, outsiders, before, tolerance),
    junction => agrees(junction, members, 0, outsiders, after, tolerance),
  )
}
