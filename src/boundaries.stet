// Compares the surveys at their boundary junctions, which are those that several of them list.
import ./network { Network, Reading }

// `offsets` has the millimeters by which each survey is thought to be too high.
pub fn corrected(reading: Reading, offsets: [Int]) -> Int {
  reading.bottom - offsets[reading.survey]
}

// A junction whose highest and lowest readings are `spread` millimeters apart.
pub data Mismatch { junction: Size, spread: Int }

// Finds the disagreements that the offsets don't explain.
pub fn find_mismatches(city: Network, offsets: [Int], tolerance: Size) -> List<Mismatch> {
  var found = List<Mismatch>()
  for number, junction in city.junctions {
    bottoms = junction.readings.map(reading => corrected(reading, offsets))
    (some(lowest), some(highest)) =
      (bottoms.min(), bottoms.max()) else panic("a junction has a reading")
    spread = highest - lowest
    if spread > tolerance { found.push(Mismatch { junction: number, spread }) }
  }

  found
}

// How far a survey's bottom of a junction is above a neighboring survey's, in millimeters.
pub data Comparison { junction: Size, neighbor: Size, difference: Int }

// Lists each survey's boundary junctions.
pub fn boundaries_of(city: Network) -> List<List<Size>> {
  var boundaries = List.filled(city.surveys.size, List<Size>())
  for number, junction in city.junctions {
    if junction.readings.size < 2 { continue }
    for reading in junction.readings { boundaries[reading.survey].push(number) }
  }

  boundaries
}

// Compares a survey with the neighbor that's closest to it. So a junction is one piece of evidence
// however many surveys meet there, and isn't against a survey that any other agrees with.
pub fn compare_at(city: Network, junction: Size, survey: Size, offsets: [Int]) -> Comparison {
  here = city.junctions[junction]
  own = corrected(here.reading_by(survey) else panic("it's on the survey's boundary"), offsets)
  var closest: Comparison? = none
  for other in here.readings {
    if other.survey == survey { continue }
    difference = own - corrected(other, offsets)
    if closest is some(best) and best.difference.abs() <= difference.abs() { continue }
    closest = Comparison { junction, neighbor: other.survey, difference }
  }

  closest else panic("a boundary junction has a second reading")
}
