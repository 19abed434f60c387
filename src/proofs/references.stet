// Lemmas for the claims in src/references.stet.
part of references

// What holds of the errors after each correction.
spec fn References.are_sound(self, inquiry: Inquiry) -> Bool {
  @offsets == offsets_after(@errors, inquiry.city.surveys.size)
    and are_supported(inquiry.city, @errors, inquiry.tolerance, inquiry.needed)
    and are_fitted(inquiry.city, @errors, inquiry.tolerance)
    and blames_each_once(@errors)
    and every error in @errors {
      every survey in error.surveys { survey < @offsets.size and @offsets[survey] != 0 }
    }
}

// Whether each new error blames one of these parties, and was found against these outsiders.
spec fn are_added(
  before: [ReferenceError],
  after: [ReferenceError],
  judged: [Party],
  outsiders: Outsiders,
) -> Bool {
  every error in after {
    before.has(error)
      or (error.outsiders == outsiders and any party in judged { party.members == error.surveys })
  }
}

// An offset that suits every member and outsider suits the closest two.
proof fn fit_is_supported(
  city: Network,
  members: [Size],
  offset: Offset,
  millimeters: Int,
  baseline: Baseline,
  needed: Int,
) {
  require may_blame(city, members, offset, baseline, needed)
  require Int.min_value() <= millimeters <= Int.max_value()
  require millimeters == offset.millimeters
    or fits(city.junctions, members, offset.supporters, millimeters, baseline)

  claim may_blame(city, members, Offset { ..offset, millimeters }, baseline, needed)
}

spec fn is_corrected(before: References, after: References, error: ReferenceError) -> Bool {
  after.errors == before.errors + [error]
    and after.offsets.size == before.offsets.size
    and every survey, offset in after.offsets {
      offset
        == if error.surveys.has(survey) { error.offset.millimeters } else { before.offsets[survey] }
    }
}

proof fn stays_sound(
  inquiry: Inquiry,
  before: References,
  after: References,
  error: ReferenceError,
) {
  spec baseline = before.baseline(error.outsiders, inquiry.tolerance)

  require before.are_sound(inquiry), is_corrected(before, after, error)
  require may_blame(inquiry.city, error.surveys, error.offset, baseline, inquiry.needed)
  require fits_if_any_does(inquiry.city.junctions, error.surveys, error.offset, baseline)

  claim after.are_sound(inquiry)

  prove after.errors[..before.errors.size] == before.errors
  prove after.offsets == offsets_after(after.errors, inquiry.city.surveys.size)
}

// Whether two parties have no survey or junction in common.
spec fn are_apart(junctions: [Junction], members: [Size], others: [Size]) -> Bool {
  (every member in members { not others.has(member) }) and every junction in junctions {
    every own in junction.readings {
      every other in junction.readings {
        not (members.has(own.survey) and others.has(other.survey))
      }
    }
  }
}

proof fn untouched_is_apart(junctions: [Junction], members: [Size], culprit: Party) {
  require culprit.is_of(junctions)
  require every member in members { not culprit.members.has(member) }
  require every at, junction in junctions {
    every reading in junction.readings {
      not (culprit.border.has(at) and members.has(reading.survey))
    }
  }

  claim are_apart(junctions, members, culprit.members)
}

// Correcting a party leaves the evidence alone for those that share no junction with it.
proof fn stays_supported(
  city: Network,
  members: [Size],
  offset: Offset,
  before: Baseline,
  after: Baseline,
  needed: Int,
) {
  require after.outsiders == before.outsiders and after.tolerance == before.tolerance
  require is_supported(city, members, offset, before, needed)
  require every junction in city.junctions {
    every own in junction.readings {
      every other in junction.readings {
        if members.has(own.survey) {
          before.offsets.get(other.survey) == after.offsets.get(other.survey)
        }
      }
    }
  }

  claim is_supported(city, members, offset, after, needed)

  count_same(
    city.junctions,
    junction => is_on_boundary(junction, members, before),
    junction => is_on_boundary(junction, members, after),
  )
  count_same(
    city.junctions,
    junction => agrees(junction, members, 0, before),
    junction => agrees(junction, members, 0, after),
  )
}
