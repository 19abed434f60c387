// States what it takes for the city's own readings and links to justify one offset. Only claims use
// these rules, so they share no slip with the code that finds an offset.
import ./boundaries { Baseline, Comparison, all_agree, are_opposed, is_on_boundary, level }
import ./evidence { Offset }
import ./network { Junction, Link, Network }

// Whether an outsider is within the tolerance of a member, once the members are lowered by `drop`.
pub spec fn agrees(junction: Junction, members: [Size], drop: Int, baseline: Baseline) -> Bool {
  any own in junction.readings {
    any other in junction.readings {
      are_opposed(own, other, members, baseline)
        and (level(own, baseline.offsets) - drop - level(other, baseline.offsets)).abs()
          <= baseline.tolerance
    }
  }
}

// No member agrees with an outsider at any supporter, and one would once the offset was taken off.
pub spec fn mends_supporters(
  junctions: [Junction],
  members: [Size],
  offset: Offset,
  baseline: Baseline,
) -> Bool {
  every supporter in offset.supporters {
    supporter.junction < junctions.size
      and not agrees(junctions[supporter.junction], members, 0, baseline)
      and agrees(junctions[supporter.junction], members, offset.millimeters, baseline)
  }
}

spec fn has_distinct_supporters(offset: Offset) -> Bool {
  every later in 0..offset.supporters.size {
    every earlier in 0..later {
      offset.supporters[earlier].junction < offset.supporters[later].junction
    }
  }
}

// The supporters are most of the members' boundary, and three for each junction that agrees.
pub spec fn outweighs_the_rest(
  junctions: [Junction],
  members: [Size],
  offset: Offset,
  baseline: Baseline,
) -> Bool {
  offset.boundary_size == junctions.count(junction => is_on_boundary(junction, members, baseline))
    and 2 * offset.supporters.size > offset.boundary_size
    and offset.supporters.size
      >= 3 * junctions.count(junction => agrees(junction, members, 0, baseline))
}

// The witnesses are `needed` different supporters, and no link joins two of them.
spec fn has_witnesses(links: [Link], offset: Offset, needed: Int) -> Bool {
  witnesses = offset.witnesses
  witnesses.size == needed
    and witnesses.size >= 3
    and (every witness in witnesses {
      any supporter in offset.supporters { supporter.junction == witness }
    })
    and (every later in 0..witnesses.size {
      every earlier in 0..later { witnesses[earlier] != witnesses[later] }
    })
    and every link in links {
      link.from == link.to or not (witnesses.has(link.from) and witnesses.has(link.to))
    }
}

// Whether the city's readings, as corrected so far, and its links support the members' offset.
pub spec fn is_supported(
  city: Network,
  members: [Size],
  offset: Offset,
  baseline: Baseline,
  needed: Int,
) -> Bool {
  mends_supporters(city.junctions, members, offset, baseline)
    and has_distinct_supporters(offset)
    and outweighs_the_rest(city.junctions, members, offset, baseline)
    and has_witnesses(city.links, offset, needed)
}

// Whether lowering the members by `drop` leaves no disagreement with an outsider at any supporter.
pub spec fn fits(
  junctions: [Junction],
  members: [Size],
  supporters: [Comparison],
  drop: Int,
  baseline: Baseline,
) -> Bool {
  every supporter in supporters {
    supporter.junction < junctions.size
      and all_agree(junctions[supporter.junction], members, drop, baseline)
  }
}

pub spec fn fits_if_any_does(
  junctions: [Junction],
  members: [Size],
  offset: Offset,
  baseline: Baseline,
) -> Bool {
  every drop: Int {
    if fits(junctions, members, offset.supporters, drop, baseline) {
      fits(junctions, members, offset.supporters, offset.millimeters, baseline)
    }
  }
}

// An offset of 0 means that a survey hasn't been blamed, so a real one can't be 0.
pub spec fn may_blame(
  city: Network,
  members: [Size],
  offset: Offset,
  baseline: Baseline,
  needed: Int,
) -> Bool {
  offset.millimeters != 0
    and (every member in members {
      member < baseline.offsets.size and baseline.offsets[member] == 0
    })
    and is_supported(city, members, offset, baseline, needed)
}
