// Judges one party at a time, by the evidence on its boundary.
import ./boundaries { Baseline, Comparison, is_on_boundary }
import ./evidence { Offset, Several, Verdict }
import ./groups { Groups }
import ./network { Junction, Network }
import ./parties { Party }
import ./support { agrees, is_supported }

// All that stays the same while a city's parties are judged and corrected. An offset takes `needed`
// independent junctions.
pub type Inquiry {
  pub readonly city: read Network,
  pub readonly tolerance: Size,
  pub readonly needed: Several,
  grouped: read Groups,
  adjacent: List<List<Size>>,
}
  claim evidence.lists_both_ends(@adjacent, @city.links)

pub fn Inquiry.new(city: Network, grouped: Groups, tolerance: Size, needed: Several) -> Inquiry {
  adjacent = evidence.adjacent_junctions(city.junctions.size, city.links)
  Inquiry { city, tolerance, needed, grouped, adjacent }
}

pub fn Inquiry.verdict_on(self, party: Party, baseline: Baseline) -> Verdict {
  proved require party.is_of(@city.junctions)

  claim if result is :supported(offset) {
    offset.millimeters != 0 and is_supported(@city, party.members, offset, baseline, @needed)
  }

  boundary = boundaries.compare(@city, party, baseline)
  verdict = evidence.supported_offset(boundary, @adjacent, baseline.tolerance, @needed)

  // What was counted on the boundary holds of the whole city.
  proof boundary_is_counted(
    @city.junctions,
    boundary,
    junction => is_on_boundary(junction, party.members, baseline),
    _ => true,
  )

  proof boundary_is_counted(
    @city.junctions,
    boundary,
    junction => agrees(junction, party.members, 0, baseline),
    comparison => comparison.difference.abs() <= baseline.tolerance,
  )

  prove if verdict is :supported(offset) {
    support.mends_supporters(@city.junctions, party.members, offset, baseline)
  }

  prove if verdict is :supported(offset) {
    support.outweighs_the_rest(@city.junctions, party.members, offset, baseline)
  }

  verdict
}

// Whether it's a group of several that's larger than the groups that its evidence is against. Size
// is no excuse against the settled surveys.
pub fn Inquiry.spares_as_larger_side(
  self,
  party: Party,
  offset: Offset,
  baseline: Baseline,
) -> Bool {
  baseline.outsiders is :everyone
    and party.members.size > 1
    and @grouped.are_smaller_than(party, offset.supporters.map(supporter => supporter.neighbor))
}

// If a test only passes at junctions that were compared, counting there counts the whole city.
proof fn boundary_is_counted(
  junctions: [Junction],
  boundary: [Comparison],
  of_junction: fn(Junction) -> Bool,
  of_comparison: fn(Comparison) -> Bool,
) {
  require every later in 0..boundary.size {
    every earlier in 0..later { boundary[earlier].junction < boundary[later].junction }
  }

  require every comparison in boundary {
    comparison.junction < junctions.size
      and of_comparison(comparison) == of_junction(junctions[comparison.junction])
  }

  require every at, junction in junctions {
    if of_junction(junction) {
      any comparison in boundary { comparison.junction == at }
    }
  }

  decreases junctions.size
  claim boundary.count(of_comparison) == junctions.count(of_junction)

  if junctions.size > 0 {
    is_compared = boundary.last() is some(last) and last.junction == junctions.size - 1
    earlier = if is_compared { boundary[..boundary.size - 1] } else { boundary }
    boundary_is_counted(junctions[..junctions.size - 1], earlier, of_junction, of_comparison)
  }
}
