// Compares the surveys at their boundary junctions, which are those that several of them list.
import ./network { Network, Reading }

// `offsets` has the millimeters by which each survey is thought to be too high.
pub fn corrected(reading: Reading, offsets: [Int]) -> Int {
  reading.bottom - offsets[reading.survey]
}

// A junction whose highest and lowest readings are `spread` millimeters apart.
pub data Mismatch { junction: Size, spread: Int }

// Finds the disagreements that the offsets don't explain.
pub fn find_mismatches(city: Network, offsets: [Int], tolerance: Size) -> List<Mismatch> {
  var found = List<Mismatch>()
  for number, junction in city.junctions {
    bottoms = junction.readings.map(reading => corrected(reading, offsets))
    (some(lowest), some(highest)) =
      (bottoms.min(), bottoms.max()) else panic("a junction has a reading")
    spread = highest - lowest
    if spread > tolerance { found.push(Mismatch { junction: number, spread }) }
  }

  found
}
