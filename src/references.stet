// Works out which surveys were entered against the wrong reference level.
//
// One wrong survey also makes its neighbors disagree with it. So the survey or group with the
// strongest evidence is corrected first, and its neighbors are then judged again, against the
// correction.
part proofs/references

import ./boundaries { Baseline, Outsiders }
import ./evidence { Offset, Several }
import ./groups
import ./inquiry { Inquiry }
import ./network { Network }
import ./parties { Party }
import ./support { fits, fits_if_any_does, is_supported, may_blame }
import ./suspects { Suspects }

// `offset` says by how much the surveys are too high, compared with those `outsiders`.
pub data ReferenceError { surveys: List<Size>, offset: Offset, outsiders: Outsiders }

// `offsets` has the millimeters for every survey, which are 0 for one that has no error.
pub data References { errors: List<ReferenceError>, offsets: List<Int> }

// Each survey's offset once these errors are corrected.
pub spec fn offsets_after(errors: [ReferenceError], survey_count: Int) -> [Int] {
  claim result.size == max(survey_count, 0)
  claim every offset in result { Int.min_value() <= offset <= Int.max_value() }

  last = errors.last() else return range_list(0, max(survey_count, 0)).map(_ => 0)
  before = offsets_after(errors[..errors.size - 1], survey_count)
  range_list(0, before.size).map(survey => {
    is_blamed = any member in last.surveys { member == survey }
    if is_blamed { last.offset.millimeters } else { before[survey] }
  })
}

spec fn baseline_after(
  city: Network,
  errors: [ReferenceError],
  outsiders: Outsiders,
  tolerance: Size,
) -> Baseline {
  Baseline { outsiders, offsets: offsets_after(errors, city.surveys.size), tolerance }
}

// Each error is supported once those that are reported before it have been corrected.
pub spec fn are_supported(
  city: Network,
  errors: [ReferenceError],
  tolerance: Size,
  needed: Int,
) -> Bool {
  every at, error in errors {
    is_supported(
      city,
      error.surveys,
      error.offset,
      baseline_after(city, errors[..at], error.outsiders, tolerance),
      needed,
    )
  }
}

// Each offset fits if any would, once the errors that are reported before it have been corrected.
pub spec fn are_fitted(city: Network, errors: [ReferenceError], tolerance: Size) -> Bool {
  every at, error in errors {
    fits_if_any_does(
      city.junctions,
      error.surveys,
      error.offset,
      baseline_after(city, errors[..at], error.outsiders, tolerance),
    )
  }
}

pub spec fn blames_each_once(errors: [ReferenceError]) -> Bool {
  every later in 0..errors.size {
    every earlier in 0..later {
      every survey in errors[earlier].surveys { not errors[later].surveys.has(survey) }
    }
  }
}

pub fn find_reference_errors(
  city: Network,
  trusted: Set<Size>,
  tolerance: Size,
  needed: Several,
) -> References {
  claim are_supported(city, result.errors, tolerance, needed)
  claim are_fitted(city, result.errors, tolerance)
  claim blames_each_once(result.errors)
  claim result.offsets == offsets_after(result.errors, city.surveys.size)
  claim every error in result.errors {
    every survey in error.surveys { not trusted.has(survey) }
  }

  claim every error in result.errors { error.outsiders is :everyone or not trusted.is_empty() }

  alone = parties.lone_surveys(city)
  grouped = groups.groups_of(city, alone, tolerance)
  inquiry = Inquiry(city, grouped, tolerance, needed)
  var found = References { errors: [], offsets: List.filled(city.surveys.size, 0) }

  other_groups = grouped.all.filter(group => not group.has_any(trusted))
  if not trusted.is_empty() {
    settled = Outsiders.settled(Frozen.of(grouped.grouped_with(trusted)))
    found.blame_in_turn(inquiry, other_groups, settled)
  }

  // A group that's larger than all of its neighbors would be passed over whatever its evidence.
  // That's usually most of the city, which would be slow to judge after each correction.
  judged = alone.filter(survey => not survey.has_any(trusted)) + other_groups.filter(group => {
    group.members.size > 1 and not grouped.are_smaller_than(group, group.neighbors(city))
  })

  // Only a party that's judged can be blamed.
  prove every party in judged {
    every survey in party.members { not trusted.has(survey) }
  }

  found.blame_in_turn(inquiry, judged, :everyone)
  found
}

// Blames and corrects the party with the strongest evidence, and so on until none has enough.
fn References.blame_in_turn(edit self, inquiry: Inquiry, judged: [Party], outsiders: Outsiders) {
  proved require every party in judged { party.is_of(inquiry.city.junctions) }
  proved require @are_sound(inquiry)

  claim @are_sound(inquiry)
  claim are_added(old @errors, @errors, judged, outsiders)

  tolerance = inquiry.tolerance
  var suspects = Suspects(inquiry, judged, @baseline(outsiders, tolerance))
  while suspects.take_strongest() is some((number, suspected)) {
    invariant @are_sound(inquiry) and are_added(old @errors, @errors, judged, outsiders)
    invariant suspects.are_current(@baseline(outsiders, tolerance))

    spec before = @baseline(outsiders, tolerance)
    culprit = judged[number]
    @blame(inquiry, culprit, suspected, outsiders)

    corrected = @baseline(outsiders, tolerance)
    proof suspects.stay_current_away_from(culprit, before, corrected)
    suspects.judge_again_around(culprit, corrected)
  }
}

// Fits the suspected offset to all of the outsiders, and corrects the culprit by it.
fn References.blame(
  edit self,
  inquiry: Inquiry,
  culprit: Party,
  suspected: Offset,
  outsiders: Outsiders,
) {
  proved require @are_sound(inquiry)
  proved require may_blame(
    inquiry.city,
    culprit.members,
    suspected,
    @baseline(outsiders, inquiry.tolerance),
    inquiry.needed,
  )

  claim @are_sound(inquiry)
  claim are_added(old @errors, @errors, [culprit], outsiders)

  spec before = self
  baseline = @baseline(outsiders, inquiry.tolerance)
  millimeters = nearest_fit(inquiry.city, culprit, suspected, baseline)

  // Moving the offset loses none of its support.
  proof fit_is_supported(inquiry, culprit.members, suspected, millimeters, baseline)

  offset = Offset { ..suspected, millimeters }
  error = ReferenceError { surveys: culprit.members, offset, outsiders }
  @add(error)
  proof stays_sound(inquiry, before, self, error)
}

fn References.baseline(self, outsiders: Outsiders, tolerance: Size) -> Baseline {
  Baseline { outsiders, offsets: @offsets, tolerance }
}

fn References.add(edit self, error: ReferenceError) {
  claim is_corrected(old self, self, error)

  for survey in error.surveys { @offsets[survey] = error.offset.millimeters }
  @errors.push(error)
}

// The evidence has only the closest member and outsider at each junction. This moves its offset as
// little as it takes to suit all the others too, or not at all if no offset does.
fn nearest_fit(city: Network, party: Party, offset: Offset, baseline: Baseline) -> Int {
  claim result == offset.millimeters
    or fits(city.junctions, party.members, offset.supporters, result, baseline)
  claim every drop: Int {
    if fits(city.junctions, party.members, offset.supporters, drop, baseline) {
      fits(city.junctions, party.members, offset.supporters, result, baseline)
        and (result - offset.millimeters).abs() <= (drop - offset.millimeters).abs()
    }
  }

  leeways = offset.supporters.map(supporter => {
    boundaries.leeway_at(city.junctions[supporter.junction], party, baseline)
  })

  least = leeways.map(leeway => leeway.least).max() else panic("an offset has supporters")
  most = leeways.map(leeway => leeway.most).min() else panic("an offset has supporters")
  if least <= most { offset.millimeters.clamp(least, most) } else { offset.millimeters }
}
