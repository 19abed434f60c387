// Lemmas for the claims in src/references.stet.
part of references

// What holds of the errors after each correction.
spec fn References.are_sound(self, inquiry: Inquiry) -> Bool {
  @offsets == offsets_after(@errors, inquiry.city.surveys.size)
    and are_supported(inquiry.city, @errors, inquiry.tolerance, inquiry.needed)
    and are_fitted(inquiry.city, @errors, inquiry.tolerance)
    and blames_each_once(@errors)
    and every error in @errors {
      every survey in error.surveys { survey < @offsets.size and @offsets[survey] != 0 }
    }
}

// Whether each new error blames one of these parties, and was found against these outsiders.
spec fn are_added(
  before: [ReferenceError],
  after: [ReferenceError],
  judged: [Party],
  outsiders: Outsiders,
) -> Bool {
  every error in after {
    before.has(error)
      or (error.outsiders == outsiders and any party in judged { party.members == error.surveys })
  }
}

// An offset that suits every member and outsider suits the closest two.
proof fn fit_is_supported(
  inquiry: Inquiry,
  members: [Size],
  offset: Offset,
  millimeters: Int,
  baseline: Baseline,
) {
  require may_blame(inquiry.city, members, offset, baseline, inquiry.needed)
  require Int.min_value() <= millimeters <= Int.max_value()
  require millimeters == offset.millimeters
    or fits(inquiry.city.junctions, members, offset.supporters, millimeters, baseline)

  claim may_blame(inquiry.city, members, Offset { ..offset, millimeters }, baseline, inquiry.needed)
}

spec fn is_corrected(before: References, after: References, error: ReferenceError) -> Bool {
  after.errors == before.errors + [error]
    and after.offsets.size == before.offsets.size
    and every survey, offset in after.offsets {
      offset
        == if error.surveys.has(survey) { error.offset.millimeters } else { before.offsets[survey] }
    }
}

proof fn stays_sound(
  inquiry: Inquiry,
  before: References,
  after: References,
  error: ReferenceError,
) {
  spec baseline = before.baseline(error.outsiders, inquiry.tolerance)

  require before.are_sound(inquiry), is_corrected(before, after, error)
  require may_blame(inquiry.city, error.surveys, error.offset, baseline, inquiry.needed)
  require fits_if_any_does(inquiry.city.junctions, error.surveys, error.offset, baseline)

  claim after.are_sound(inquiry)

  prove after.offsets == offsets_after(after.errors, inquiry.city.surveys.size)
}
