// Works out which surveys were entered against the wrong reference level.
//
// One wrong survey also makes its neighbors disagree with it. So the survey with the strongest
// evidence is corrected first, and its neighbors are then judged again, against the correction.
part proofs/references

import ./boundaries { boundary_in, is_on_boundary, level }
import ./evidence { Offset, Several }
import ./network { Junction, Link, Network }

// `offset` says by how much the survey is too high.
pub data ReferenceError { survey: Size, offset: Offset }

// `offsets` has the millimeters for every survey, which are 0 for one that has no error.
pub data References { errors: List<ReferenceError>, offsets: List<Int> }

// Whether another survey is within the tolerance of this one, once this one is lowered by `drop`.
spec fn agrees(junction: Junction, survey: Int, drop: Int, offsets: [Int], tolerance: Int) -> Bool {
  any own in junction.readings {
    any other in junction.readings {
      own.survey == survey
        and other.survey != survey
        and (level(own, offsets) - drop - level(other, offsets)).abs() <= tolerance
    }
  }
}

// The survey agrees with no other at each supporter, and would once the offset was taken off.
spec fn mends_supporters(
  junctions: [Junction],
  survey: Int,
  offset: Offset,
  offsets: [Int],
  tolerance: Int,
) -> Bool {
  every supporter in offset.supporters {
    supporter.junction < junctions.size
      and not agrees(junctions[supporter.junction], survey, 0, offsets, tolerance)
      and agrees(junctions[supporter.junction], survey, offset.millimeters, offsets, tolerance)
  }
}

spec fn has_distinct_supporters(offset: Offset) -> Bool {
  every later in 0..offset.supporters.size {
    every earlier in 0..later {
      offset.supporters[earlier].junction < offset.supporters[later].junction
    }
  }
}

// The supporters are most of the survey's boundary, and three for each junction that agrees.
spec fn outweighs_the_rest(
  junctions: [Junction],
  survey: Int,
  offset: Offset,
  offsets: [Int],
  tolerance: Int,
) -> Bool {
  offset.boundary_size == junctions.count(junction => is_on_boundary(junction, survey))
    and 2 * offset.supporters.size > offset.boundary_size
    and offset.supporters.size
      >= 3 * junctions.count(junction => agrees(junction, survey, 0, offsets, tolerance))
}

// The witnesses are `needed` different supporters, and no link joins two of them.
spec fn has_witnesses(links: [Link], offset: Offset, needed: Int) -> Bool {
  witnesses = offset.witnesses
  witnesses.size == needed
    and witnesses.size >= 3
    and (every witness in witnesses {
      any supporter in offset.supporters { supporter.junction == witness }
    })
    and (every later in 0..witnesses.size {
      every earlier in 0..later { witnesses[earlier] != witnesses[later] }
    })
    and every link in links {
      link.from == link.to or not (witnesses.has(link.from) and witnesses.has(link.to))
    }
}

// Whether the city's own readings, less `offsets`, and its own links support the survey's offset.
spec fn is_supported(
  city: Network,
  survey: Int,
  offset: Offset,
  offsets: [Int],
  tolerance: Int,
  needed: Int,
) -> Bool {
  mends_supporters(city.junctions, survey, offset, offsets, tolerance)
    and has_distinct_supporters(offset)
    and outweighs_the_rest(city.junctions, survey, offset, offsets, tolerance)
    and has_witnesses(city.links, offset, needed)
}

// Each survey's offset once these errors are corrected.
pub spec fn offsets_after(errors: [ReferenceError], survey_count: Int) -> [Int] {
  claim result.size == max(survey_count, 0)

  last = errors.last() else return range_list(0, max(survey_count, 0)).map(_ => 0)
  before = offsets_after(errors[..errors.size - 1], survey_count)
  if last.survey < before.size {
    before.with_item_at(last.survey, last.offset.millimeters)
  } else {
    before
  }
}

// Each error is supported once those that are reported before it have been corrected.
pub spec fn are_supported(
  city: Network,
  errors: [ReferenceError],
  tolerance: Int,
  needed: Int,
) -> Bool {
  every at, error in errors {
    is_supported(
      city,
      error.survey,
      error.offset,
      offsets_after(errors[..at], city.surveys.size),
      tolerance,
      needed,
    )
  }
}

pub spec fn blames_each_once(errors: [ReferenceError]) -> Bool {
  every later in 0..errors.size {
    every earlier in 0..later { errors[earlier].survey != errors[later].survey }
  }
}

pub fn find_reference_errors(city: Network, tolerance: Size, needed: Several) -> References {
  claim are_supported(city, result.errors, tolerance, needed)
  claim blames_each_once(result.errors)
  claim result.offsets == offsets_after(result.errors, city.surveys.size)

  borders = boundaries.boundaries_of(city)
  adjacent = evidence.adjacent_junctions(city.junctions.size, city.links)
  sizes = survey_sizes(city)

  var errors = List<ReferenceError>(), offsets = List.filled(city.surveys.size, 0)
  var suspects = Map<Size, Offset>(), to_judge = Set<Size>()
  for survey, _ in city.surveys { to_judge.add(survey) }

  loop {
    invariant offsets == offsets_after(errors, city.surveys.size)
    invariant are_supported(city, errors, tolerance, needed)
    invariant blames_each_once(errors)
    invariant every error in errors { error.survey < offsets.size and offsets[error.survey] != 0 }
    invariant every survey, _ in suspects { survey < offsets.size and offsets[survey] == 0 }

    // A suspect's evidence is only out of date if it's about to be judged again.
    invariant every survey, offset in suspects {
      to_judge.has(survey) or is_supported(city, survey, offset, offsets, tolerance, needed)
    }

    for survey in to_judge {
      invariant every suspect, _ in suspects { suspect < offsets.size and offsets[suspect] == 0 }
      invariant every suspect, offset in suspects {
        _rest.has(suspect) or is_supported(city, suspect, offset, offsets, tolerance, needed)
      }

      if offsets[survey] != 0 { continue }
      match judge(city, survey, borders[survey], adjacent, offsets, tolerance, needed) {
        some(offset) => suspects[survey] = offset
        none => _ = suspects.swap_remove(survey)
      }
    }

    // Where the evidence is even, as between two surveys alone, the smaller one is suspected.
    ranks = suspects.map((survey, offset) => (-strength(offset), sizes[survey], survey))
    (_, _, culprit) = ranks.min() else break
    offset = suspects.swap_remove(culprit) else panic("it was picked from the suspects")
    spec before = offsets
    offsets[culprit] = offset.millimeters
    errors.push(ReferenceError { survey: culprit, offset })
    to_judge = surveys_at(city, borders[culprit])
    prove every survey, kept in suspects {
      if not to_judge.has(survey) { is_supported(city, survey, kept, offsets, tolerance, needed) }
    } by {
      prove every at, junction in city.junctions {
        if is_on_boundary(junction, survey) { not is_on_boundary(junction, culprit) }
      } by {
        prove if is_on_boundary(junction, culprit) { borders[culprit].has(at) }
      }

      stays_supported(city, survey, kept, before, offsets, tolerance, needed)
    }
  }

  References { errors, offsets }
}

fn judge(
  city: Network,
  survey: Size,
  border: [Size],
  adjacent: [List<Size>],
  offsets: [Int],
  tolerance: Size,
  needed: Several,
) -> Offset? {
  proved require border == boundary_in(city.junctions, survey)
  proved require evidence.lists_both_ends(adjacent, city.links)

  claim if result is some(offset) {
    is_supported(city, survey, offset, offsets, tolerance, needed)
  }

  boundary = border.map(at => boundaries.compare_at(city, at, survey, offsets))
  prove every at, comparison in boundary {
    comparison.junction == border[at]
      and boundaries.is_closest(comparison, city.junctions[border[at]], survey, offsets)
  }

  prove every at, comparison in boundary {
    (comparison.difference.abs() <= tolerance)
      == agrees(city.junctions[border[at]], survey, 0, offsets, tolerance)
  }

  proof agreements_are_counted(city.junctions, boundary, survey, offsets, tolerance)
  offset = try evidence.supported_offset(boundary, adjacent, tolerance, needed)
  prove mends_supporters(city.junctions, survey, offset, offsets, tolerance)
  prove has_distinct_supporters(offset)
  prove outweighs_the_rest(city.junctions, survey, offset, offsets, tolerance)
  prove has_witnesses(city.links, offset, needed)
  offset
}

// The boundary junctions that an offset mends, less those that already agree. One that disagrees
// either way isn't counted, or a wrong survey would look better for having a wrong neighbor.
fn strength(offset: Offset) -> Int { offset.supporters.size - offset.agreeing_count }

// Counts each survey's junctions.
fn survey_sizes(city: Network) -> List<Int> {
  var sizes = List.filled(city.surveys.size, 0)
  for junction in city.junctions {
    for reading in junction.readings { sizes[reading.survey] += 1 }
  }

  sizes
}

fn surveys_at(city: Network, junctions: [Size]) -> Set<Size> {
  claim every junction in junctions {
    every reading in city.junctions[junction].readings { result.has(reading.survey) }
  }

  var surveys = Set<Size>()
  for junction in junctions {
    for reading in city.junctions[junction].readings { surveys.add(reading.survey) }
  }

  surveys
}
