// Lemmas for the claims in src/references.stet.
part of references

// If a test only passes at junctions that were compared, counting there counts the whole city.
proof fn boundary_is_counted(
  junctions: [Junction],
  boundary: [boundaries.Comparison],
  of_junction: fn(Junction) -> Bool,
  of_comparison: fn(boundaries.Comparison) -> Bool,
) {
  require every later in 0..boundary.size {
    every earlier in 0..later { boundary[earlier].junction < boundary[later].junction }
  }

  require every comparison in boundary {
    comparison.junction < junctions.size
      and of_comparison(comparison) == of_junction(junctions[comparison.junction])
  }

  require every at, junction in junctions {
    if of_junction(junction) {
      any comparison in boundary { comparison.junction == at }
    }
  }

  decreases junctions.size
  claim boundary.count(of_comparison) == junctions.count(of_junction)

  if junctions.size > 0 {
    is_compared = boundary.last() is some(last) and last.junction == junctions.size - 1
    earlier = if is_compared { boundary[..boundary.size - 1] } else { boundary }
    boundary_is_counted(junctions[..junctions.size - 1], earlier, of_junction, of_comparison)
  }
}

// What holds of the errors after each correction.
spec fn References.are_sound(self, city: Network, tolerance: Size, needed: Int) -> Bool {
  @offsets == offsets_after(@errors, city.surveys.size)
    and are_supported(city, @errors, tolerance, needed)
    and are_fitted(city, @errors, tolerance)
    and blames_each_once(@errors)
    and every error in @errors {
      every survey in error.surveys { survey < @offsets.size and @offsets[survey] != 0 }
    }
}

// Whether each new error blames one of these parties, and was found against these outsiders.
spec fn are_added(
  before: [ReferenceError],
  after: [ReferenceError],
  judged: [Party],
  outsiders: Outsiders,
) -> Bool {
  every error in after {
    before.has(error)
      or (error.outsiders == outsiders and any party in judged { party.members == error.surveys })
  }
}

// An offset that suits every member and outsider suits the closest two.
proof fn fit_is_supported(
  city: Network,
  members: [Size],
  offset: Offset,
  millimeters: Int,
  baseline: Baseline,
  needed: Int,
) {
  require may_blame(city, members, offset, baseline, needed)
  require Int.min_value() <= millimeters <= Int.max_value()
  require millimeters == offset.millimeters
    or fits(city.junctions, members, offset.supporters, millimeters, baseline)

  claim may_blame(city, members, Offset { ..offset, millimeters }, baseline, needed)
}

spec fn is_corrected(before: References, after: References, error: ReferenceError) -> Bool {
  after.errors == before.errors + [error]
    and after.offsets.size == before.offsets.size
    and every survey, offset in after.offsets {
      offset
        == if error.surveys.has(survey) { error.offset.millimeters } else { before.offsets[survey] }
    }
}

proof fn stays_sound(
  city: Network,
  before: References,
  after: References,
  error: ReferenceError,
  tolerance: Size,
  needed: Int,
) {
  require before.are_sound(city, tolerance, needed), is_corrected(before, after, error)
  require may_blame(
    city,
    error.surveys,
    error.offset,
    before.baseline(error.outsiders, tolerance),
    needed,
  )
  require fits_if_any_does(
    city.junctions,
    error.surveys,
    error.offset,
    before.baseline(error.outsiders, tolerance),
  )

  claim after.are_sound(city, tolerance, needed)

  prove after.errors[..before.errors.size] == before.errors
  prove after.offsets == offsets_after(after.errors, city.surveys.size)
}

// Whether two parties have no survey or junction in common.
spec fn are_apart(junctions: [Junction], members: [Size], others: [Size]) -> Bool {
  (every member in members { not others.has(member) }) and every junction in junctions {
    every own in junction.readings {
      every other in junction.readings {
        not (members.has(own.survey) and others.has(other.survey))
      }
    }
  }
}

proof fn untouched_is_apart(junctions: [Junction], members: [Size], culprit: Party) {
  require culprit.is_of(junctions)
  require every member in members { not culprit.members.has(member) }
  require every at, junction in junctions {
    every reading in junction.readings {
      not (culprit.border.has(at) and members.has(reading.survey))
    }
  }

  claim are_apart(junctions, members, culprit.members)
}

// Correcting a party leaves the evidence alone for those that share no junction with it.
proof fn stays_supported(
  city: Network,
  members: [Size],
  offset: Offset,
  before: Baseline,
  after: Baseline,
  needed: Int,
) {
  require after.outsiders == before.outsiders and after.tolerance == before.tolerance
  require is_supported(city, members, offset, before, needed)
  require every junction in city.junctions {
    every own in junction.readings {
      every other in junction.readings {
        if members.has(own.survey) {
          before.offsets.get(other.survey) == after.offsets.get(other.survey)
        }
      }
    }
  }

  claim is_supported(city, members, offset, after, needed)

  count_same(
    city.junctions,
    junction => is_on_boundary(junction, members, before),
    junction => is_on_boundary(junction, members, after),
  )
  count_same(
    city.junctions,
    junction => agrees(junction, members, 0, before),
    junction => agrees(junction, members, 0, after),
  )
}
