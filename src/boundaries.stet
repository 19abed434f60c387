// Compares the surveys at their boundary junctions, which are those that several of them list.
import ./network { Junction, Network, Reading }
import ./parties { Party }

// A reading, less the offset of its survey.
pub spec fn level(reading: Reading, offsets: [Int]) -> Int {
  reading.bottom - (offsets.get(reading.survey) else 0)
}

// The surveys that a party is compared with, apart from its own members. A survey starts settled if
// it's in a group with a trusted one, and any other is settled once it has been corrected. The list
// is frozen so that each reference error can keep its outsiders without a copy.
pub type Outsiders = everyone | settled(starts_settled: Frozen<List<Bool>>)

// What a party is measured against: the heights of its outsiders, less each survey's offset so far,
// to within the tolerance.
pub data Baseline { outsiders: read Outsiders, offsets: [Int], tolerance: Size }

pub spec fn is_among(survey: Size, baseline: Baseline) -> Bool {
  if baseline.outsiders is :settled(starts_settled) {
    (starts_settled.get(survey) else false) or (baseline.offsets.get(survey) else 0) != 0
  } else {
    true
  }
}

fn Baseline.has(self, survey: Size) -> Bool {
  match @outsiders {
    :everyone => true
    :settled(starts_settled) => @offsets[survey] != 0 or starts_settled[survey]
  }
}

// Whether one reading is a member's, and the other an outsider's.
pub spec fn are_opposed(own: Reading, other: Reading, members: [Size], baseline: Baseline) -> Bool {
  members.has(own.survey) and not members.has(other.survey) and is_among(other.survey, baseline)
}

pub spec fn is_on_boundary(junction: Junction, members: [Size], baseline: Baseline) -> Bool {
  any own in junction.readings {
    any other in junction.readings { are_opposed(own, other, members, baseline) }
  }
}

pub spec fn is_mismatched(junction: Junction, offsets: [Int], tolerance: Int) -> Bool {
  any high in junction.readings {
    any low in junction.readings { level(high, offsets) - level(low, offsets) > tolerance }
  }
}

// `offsets` has the millimeters by which each survey is thought to be too high.
pub fn corrected(reading: Reading, offsets: [Int]) -> Int {
  reading.bottom - offsets[reading.survey]
}

fn lowest_and_highest(readings: [Reading], offsets: [Int]) -> (Int, Int) {
  claim every reading in readings { result.0 <= level(reading, offsets) <= result.1 }
  claim any reading in readings { level(reading, offsets) == result.0 }
  claim any reading in readings { level(reading, offsets) == result.1 }

  bottoms = readings.map(reading => corrected(reading, offsets))
  (some(lowest), some(highest)) = (bottoms.min(), bottoms.max()) else panic("there's a reading")
  (lowest, highest)
}

// A junction whose highest and lowest readings are `spread` millimeters apart.
pub data Mismatch { junction: Size, spread: Int }

// Finds the disagreements that the offsets don't explain.
pub fn find_mismatches(city: Network, offsets: [Int], tolerance: Size) -> List<Mismatch> {
  claim every mismatch in result { mismatch.junction < city.junctions.size }
  claim every number, junction in city.junctions {
    (any mismatch in result { mismatch.junction == number })
      == is_mismatched(junction, offsets, tolerance)
  }

  var found = List<Mismatch>()
  for number, junction in city.junctions {
    (lowest, highest) = lowest_and_highest(junction.readings, offsets)
    spread = highest - lowest
    if spread > tolerance { found.push(Mismatch { junction: number, spread }) }
  }

  found
}

// How far a member's bottom of a junction is above a neighboring survey's, in millimeters.
pub data Comparison { junction: Size, member: Size, neighbor: Size, difference: Int }

// Whether the comparison is of a member and an outsider at the junction.
pub spec fn is_made_at(
  comparison: Comparison,
  junction: Junction,
  members: [Size],
  baseline: Baseline,
) -> Bool {
  any own in junction.readings {
    any other in junction.readings {
      are_opposed(own, other, members, baseline)
        and own.survey == comparison.member
        and other.survey == comparison.neighbor
        and comparison.difference == level(own, baseline.offsets) - level(other, baseline.offsets)
    }
  }
}

// Whether it's of the closest two.
pub spec fn is_closest(
  comparison: Comparison,
  junction: Junction,
  members: [Size],
  baseline: Baseline,
) -> Bool {
  is_made_at(comparison, junction, members, baseline) and every own in junction.readings {
    every other in junction.readings {
      if are_opposed(own, other, members, baseline) {
        comparison.difference.abs()
          <= (level(own, baseline.offsets) - level(other, baseline.offsets)).abs()
      }
    }
  }
}

spec fn is_as_close(closest: Comparison?, own: Reading, other: Reading, offsets: [Int]) -> Bool {
  closest is some(best)
    and best.difference.abs() <= (level(own, offsets) - level(other, offsets)).abs()
}

// Compares the closest member and outsider, if the junction has both. So a junction is one piece of
// evidence however many surveys meet there, and isn't against a party that any outsider agrees
// with. Ties go to the first member, and then the first outsider.
fn compare_at(city: Network, junction: Size, party: Party, baseline: Baseline) -> Comparison? {
  claim junction < city.junctions.size
  claim (result is not none) == is_on_boundary(city.junctions[junction], party.members, baseline)
  claim if result is some(found) {
    found.junction == junction
      and is_closest(found, city.junctions[junction], party.members, baseline)
  }

  readings = city.junctions[junction].readings
  var closest: Comparison? = none
  for owns_done, own in readings {
    // `closest` is the closest pair for the members so far.
    invariant if closest is some(best) {
      best.junction == junction
        and is_made_at(best, city.junctions[junction], party.members, baseline)
    }

    invariant every earlier in readings[..owns_done] {
      every reading in readings {
        if are_opposed(earlier, reading, party.members, baseline) {
          is_as_close(closest, earlier, reading, baseline.offsets)
        }
      }
    }

    if not party.has(own.survey) { continue }
    bottom = corrected(own, baseline.offsets)
    for others_done, other in readings {
      // That stays so as each outsider is tried with this member.
      invariant if closest is some(best) {
        best.junction == junction
          and is_made_at(best, city.junctions[junction], party.members, baseline)
      }

      invariant every earlier in readings[..owns_done] {
        every reading in readings {
          if are_opposed(earlier, reading, party.members, baseline) {
            is_as_close(closest, earlier, reading, baseline.offsets)
          }
        }
      }

      invariant every reading in readings[..others_done] {
        if are_opposed(own, reading, party.members, baseline) {
          is_as_close(closest, own, reading, baseline.offsets)
        }
      }

      difference = bottom - corrected(other, baseline.offsets)
      if closest is some(best) and best.difference.abs() <= difference.abs() { continue }
      if party.has(other.survey) or not baseline.has(other.survey) { continue }
      closest = Comparison { junction, member: own.survey, neighbor: other.survey, difference }
      if difference == 0 { return closest }
    }
  }

  closest
}

// Makes one comparison at each of the party's boundary junctions, in order.
pub fn compare(city: Network, party: Party, baseline: Baseline) -> List<Comparison> {
  proved require party.is_of(city.junctions)

  claim every comparison in result {
    comparison.junction < city.junctions.size
      and is_closest(comparison, city.junctions[comparison.junction], party.members, baseline)
  }

  claim every at, junction in city.junctions {
    if is_on_boundary(junction, party.members, baseline) {
      any comparison in result { comparison.junction == at }
    }
  }

  claim every later in 0..result.size {
    every earlier in 0..later { result[earlier].junction < result[later].junction }
  }

  party.border.filter_map(at => compare_at(city, at, party, baseline))
}

// The offsets from `least` to `most`. There are none if `least` is the greater.
pub data Leeway { least: Int, most: Int }

// Whether each member is within the tolerance of every outsider, once lowered by `drop`.
pub spec fn all_agree(junction: Junction, members: [Size], drop: Int, baseline: Baseline) -> Bool {
  every own in junction.readings {
    every other in junction.readings {
      if are_opposed(own, other, members, baseline) {
        (level(own, baseline.offsets) - drop - level(other, baseline.offsets)).abs()
          <= baseline.tolerance
      }
    }
  }
}

// The party's offsets that would leave no disagreement with an outsider at a boundary junction.
pub fn leeway_at(junction: Junction, party: Party, baseline: Baseline) -> Leeway {
  claim every drop: Int {
    all_agree(junction, party.members, drop, baseline) == (result.least <= drop <= result.most)
  }

  owns = junction.readings.filter(own => party.has(own.survey))
  others = junction.readings.filter(other => {
    not party.has(other.survey) and baseline.has(other.survey)
  })

  (own_low, own_high) = lowest_and_highest(owns, baseline.offsets)
  (other_low, other_high) = lowest_and_highest(others, baseline.offsets)
  prove every own in junction.readings {
    every other in junction.readings {
      are_opposed(own, other, party.members, baseline) == (owns.has(own) and others.has(other))
    }
  }

  prove every drop: Int {
    if all_agree(junction, party.members, drop, baseline) {
      every own in owns {
        every other in others {
          (level(own, baseline.offsets) - drop - level(other, baseline.offsets)).abs()
            <= baseline.tolerance
        }
      }
    }
  }

  Leeway {
    least: own_high - other_low - baseline.tolerance,
    most: own_low - other_high + baseline.tolerance,
  }
}
