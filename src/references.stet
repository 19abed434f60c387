// Works out which surveys were entered against the wrong reference level.
//
// One wrong survey also makes its neighbors disagree with it. So the survey with the strongest
// evidence is corrected first, and its neighbors are then judged again, against the correction.
import ./boundaries
import ./evidence { Offset, Several }
import ./network { Network }

// `offset` says by how much the survey is too high.
pub data ReferenceError { survey: Size, offset: Offset }

// `offsets` has the millimeters for every survey, which are 0 for one that has no error.
pub data References { errors: List<ReferenceError>, offsets: List<Int> }

pub fn find_reference_errors(city: Network, tolerance: Size, needed: Several) -> References {
  borders = boundaries.boundaries_of(city)
  adjacent = evidence.adjacent_junctions(city.junctions.size, city.links)
  sizes = survey_sizes(city)

  var errors = List<ReferenceError>(), offsets = List.filled(city.surveys.size, 0)
  var suspects = Map<Size, Offset>(), to_judge = Set<Size>()
  for survey, _ in city.surveys { to_judge.add(survey) }

  loop {
    for survey in to_judge {
      if offsets[survey] != 0 { continue }
      boundary = borders[survey].map(at => boundaries.compare_at(city, at, survey, offsets))
      match evidence.supported_offset(boundary, adjacent, tolerance, needed) {
        some(offset) => suspects[survey] = offset
        none => _ = suspects.swap_remove(survey)
      }
    }

    // Where the evidence is even, as between two surveys alone, the smaller one is suspected.
    ranks = suspects.map((survey, offset) => (-strength(offset), sizes[survey], survey))
    (_, _, culprit) = ranks.min() else break
    offset = suspects.swap_remove(culprit) else panic("it was picked from the suspects")
    offsets[culprit] = offset.millimeters
    errors.push(ReferenceError { survey: culprit, offset })
    to_judge = surveys_at(city, borders[culprit])
  }

  References { errors, offsets }
}

// The boundary junctions that an offset explains, less those that it doesn't.
fn strength(offset: Offset) -> Int {
  offset.supporters.size - (offset.boundary_size - offset.supporters.size)
}

// Counts each survey's junctions.
fn survey_sizes(city: Network) -> List<Int> {
  var sizes = List.filled(city.surveys.size, 0)
  for junction in city.junctions {
    for reading in junction.readings { sizes[reading.survey] += 1 }
  }

  sizes
}

fn surveys_at(city: Network, junctions: [Size]) -> Set<Size> {
  var surveys = Set<Size>()
  for junction in junctions {
    for reading in city.junctions[junction].readings { surveys.add(reading.survey) }
  }

  surveys
}
