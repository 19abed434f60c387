// Compares the surveys at their boundary junctions, which are those that several of them list.
import ./network { Junction, Network, Reading }

// A reading, less the offset of its survey.
pub spec fn level(reading: Reading, offsets: [Int]) -> Int {
  reading.bottom - (offsets.get(reading.survey) else 0)
}

pub spec fn is_on_boundary(junction: Junction, survey: Int) -> Bool {
  junction.readings.size >= 2 and any reading in junction.readings { reading.survey == survey }
}

pub spec fn is_mismatched(junction: Junction, offsets: [Int], tolerance: Int) -> Bool {
  any high in junction.readings {
    any low in junction.readings { level(high, offsets) - level(low, offsets) > tolerance }
  }
}

// `offsets` has the millimeters by which each survey is thought to be too high.
pub fn corrected(reading: Reading, offsets: [Int]) -> Int {
  reading.bottom - offsets[reading.survey]
}

// A junction whose highest and lowest readings are `spread` millimeters apart.
pub data Mismatch { junction: Size, spread: Int }

// Finds the disagreements that the offsets don't explain.
pub fn find_mismatches(city: Network, offsets: [Int], tolerance: Size) -> List<Mismatch> {
  claim every mismatch in result { mismatch.junction < city.junctions.size }
  claim every number, junction in city.junctions {
    (any mismatch in result { mismatch.junction == number })
      == is_mismatched(junction, offsets, tolerance)
  }

  var found = List<Mismatch>()
  for number, junction in city.junctions {
    bottoms = junction.readings.map(reading => corrected(reading, offsets))
    (some(lowest), some(highest)) =
      (bottoms.min(), bottoms.max()) else panic("a junction has a reading")
    spread = highest - lowest
    if spread > tolerance { found.push(Mismatch { junction: number, spread }) }
  }

  found
}

// How far a survey's bottom of a junction is above a neighboring survey's, in millimeters.
pub data Comparison { junction: Size, neighbor: Size, difference: Int }

// The positions of a survey's boundary junctions, in order.
pub spec fn boundary_in(junctions: [Junction], survey: Int) -> [Int] {
  claim every at in result {
    0 <= at < junctions.size and is_on_boundary(junctions[at], survey)
  }

  claim every at, junction in junctions {
    if is_on_boundary(junction, survey) { result.has(at) }
  }

  claim every later in 0..result.size {
    every earlier in 0..later { result[earlier] < result[later] }
  }

  claim result.size == junctions.count(junction => is_on_boundary(junction, survey))

  last = junctions.last() else return []
  before = boundary_in(junctions[..junctions.size - 1], survey)
  if is_on_boundary(last, survey) { before + [junctions.size - 1] } else { before }
}

// Lists each survey's boundary junctions.
pub fn boundaries_of(city: Network) -> List<List<Size>> {
  claim result.size == city.surveys.size
  claim every survey, boundary in result { boundary == boundary_in(city.junctions, survey) }

  var boundaries = List.filled(city.surveys.size, List<Size>())
  for number, junction in city.junctions {
    if junction.readings.size < 2 { continue }
    for done, reading in junction.readings {
      invariant every survey, boundary in boundaries {
        boundary
          == boundary_in(city.junctions[..number], survey)
            + if any earlier in junction.readings[..done] { earlier.survey == survey } {
              [number]
            } else {
              []
            }
      }

      boundaries[reading.survey].push(number)
    }
  }

  boundaries
}

// Whether the comparison is of the survey's reading with the closest of the other surveys'.
pub spec fn is_closest(
  comparison: Comparison,
  junction: Junction,
  survey: Int,
  offsets: [Int],
) -> Bool {
  (any own in junction.readings { own.survey == survey }) and every own in junction.readings {
    if own.survey == survey {
      (any other in junction.readings {
        other.survey != survey
          and other.survey == comparison.neighbor
          and comparison.difference == level(own, offsets) - level(other, offsets)
      })
        and every other in junction.readings {
          other.survey == survey
            or comparison.difference.abs() <= (level(own, offsets) - level(other, offsets)).abs()
        }
    }
  }
}

// Compares a survey with the neighbor that's closest to it. So a junction is one piece of evidence
// however many surveys meet there, and isn't against a survey that any other agrees with.
pub fn compare_at(city: Network, junction: Size, survey: Size, offsets: [Int]) -> Comparison {
  claim result.junction == junction
  claim is_closest(result, city.junctions[junction], survey, offsets)

  here = city.junctions[junction]
  own = corrected(here.reading_by(survey) else panic("it's on the survey's boundary"), offsets)
  var closest: Comparison? = none
  for done, other in here.readings {
    invariant if closest is some(best) {
      best.junction == junction and best.neighbor != survey and any reading in here.readings {
        reading.survey == best.neighbor and best.difference == own - level(reading, offsets)
      }
    }

    invariant every reading in here.readings[..done] {
      reading.survey == survey
        or (closest is some(best)
          and best.difference.abs() <= (own - level(reading, offsets)).abs())
    }

    if other.survey == survey { continue }
    difference = own - corrected(other, offsets)
    if closest is some(best) and best.difference.abs() <= difference.abs() { continue }
    closest = Comparison { junction, neighbor: other.survey, difference }
  }

  closest else panic("a boundary junction has a second reading")
}
