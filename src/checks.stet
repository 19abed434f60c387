// Runs every check on a network.
import ./bottlenecks { Bottleneck, Ratio }
import ./boundaries { Mismatch }
import ./depths { BelowBottom }
import ./evidence { Several }
import ./network { Link, Network }
import ./references { References }
import ./slopes { Step }
import ./tracing { DeadEnd, Reversal }

pub data Thresholds {
  allowed_rise: Size,
  bottleneck_ratio: Ratio,
  tolerance: Size,
  min_junctions: Several,
}

pub data Faults {
  references: References,
  mismatches: List<Mismatch>,
  dead_ends: List<DeadEnd>,
  reversals: List<Reversal>,
  uphill_links: List<Size>,
  steps: List<Step>,
  bottlenecks: List<Bottleneck>,
  below_bottom: List<BelowBottom>,
}

// `trusted` has the surveys whose reference level is known to be right.
pub fn check(city: Network, thresholds: Thresholds, trusted: Set<Size>) -> Faults {
  // The junctions under dead ends and reversed links are exactly those that can't reach an outlet.
  claim every junction in 0..city.junctions.size {
    tracing.is_named(junction, result.reversals, result.dead_ends)
      != tracing.can_drain(city, junction)
  }

  // A junction with nothing but closed gates to leave by never passes as drained.
  claim every number, junction in city.junctions {
    if not junction.is_outlet and not any link in city.links { link.leaves(number) } {
      tracing.is_named(number, result.reversals, result.dead_ends)
    }
  }

  // Every channel that climbs is reported, as uphill or else as reversed.
  claim every number, link in city.links {
    result.uphill_links.has(number)
      == (slopes.climbs(link, thresholds.allowed_rise)
        and not tracing.is_reversed(result.reversals, number))
  }

  // Nobody is told to turn a pump, a siphon, a closed gate, or a channel that falls.
  claim every reversal in result.reversals { tracing.may_be_backward(city.links, reversal.link) }

  // Nor to turn a link whose water already gets to an outlet.
  claim every reversal in result.reversals {
    not tracing.can_drain(city, city.links[reversal.link].to)
  }

  // Nor one that isn't reversed with every gate open.
  spec while_open = tracing.reversals_with_gates_open(city, thresholds.allowed_rise)
  claim every reversal in result.reversals { tracing.is_reversed(while_open, reversal.link) }
  claim if every link in city.links { link.is_open } { result.reversals == while_open }

  // Steps and bottlenecks are exactly where the rules put them, once those links are turned.
  claim every number, junction in city.junctions {
    links = tracing.mended_links(city.links, result.reversals)
    (any step in result.steps { step.junction == number })
      == (not junction.is_outlet and slopes.has_step(links, number, thresholds.allowed_rise))
  }

  claim every number, junction in city.junctions {
    links = tracing.mended_links(city.links, result.reversals)
    (any bottleneck in result.bottlenecks { bottleneck.junction == number })
      == (not junction.is_outlet
        and bottlenecks.is_choked(city.junctions, links, number, thresholds.bottleneck_ratio))
  }

  // Every channel that lies too far below one of its junctions is reported, and no other link is.
  claim every number, link in city.links {
    (any found in result.below_bottom { found.link == number })
      == depths.lies_below(link, thresholds.tolerance)
  }

  // An offset is suggested only if the city's own readings and links support it, and just once.
  claim references.are_supported(
    city, result.references.errors, thresholds.tolerance, thresholds.min_junctions,
  )
  claim references.blames_each_once(result.references.errors)

  // No offset leaves a disagreement with an outsider at its junctions, if another leaves none.
  claim references.are_fitted(city, result.references.errors, thresholds.tolerance)

  // Unless a survey is trusted, that evidence takes in all of the outsiders.
  claim every error in result.references.errors {
    error.outsiders is :everyone or not trusted.is_empty()
  }

  // A trusted survey is never blamed, alone or in a group.
  claim every error in result.references.errors {
    every survey in error.surveys { not trusted.has(survey) }
  }

  // The mismatches are exactly the disagreements that those offsets leave.
  claim result.references.offsets
    == references.offsets_after(result.references.errors, city.surveys.size)
  claim every number, junction in city.junctions {
    (any mismatch in result.mismatches { mismatch.junction == number })
      == boundaries.is_mismatched(junction, result.references.offsets, thresholds.tolerance)
  }

  // The later checks see backward links turned around, so that each mistake is reported once.
  traced = tracing.trace_network(city, thresholds.allowed_rise)
  mended = traced.mended
  connections = mended.connections()
  levels =
    references.find_reference_errors(city, trusted, thresholds.tolerance, thresholds.min_junctions)
  Faults {
    references: levels,
    mismatches: boundaries.find_mismatches(city, levels.offsets, thresholds.tolerance),
    dead_ends: traced.dead_ends,
    reversals: traced.reversals,
    uphill_links: slopes.uphill_links(mended.links, thresholds.allowed_rise),
    steps: slopes.uphill_steps(mended, connections, thresholds.allowed_rise),
    bottlenecks: bottlenecks.find_bottlenecks(mended, connections, thresholds.bottleneck_ratio),
    // These are the links as they were entered, since that settles a tie between the two ends.
    below_bottom: depths.find_below_bottom(city.links, thresholds.tolerance),
  }
}

// Nobody is told to turn a link just because some gates are closed.
pub proof fn closing_gates_adds_no_reversal(
  city: Network,
  opened: Network,
  thresholds: Thresholds,
  trusted: Set<Size>,
) {
  require opened.junctions == city.junctions
  require opened.links == city.links.map(link => Link { ..link, is_open: true })

  claim if check(city, thresholds, trusted) returns found
      and check(opened, thresholds, trusted) returns while_open {
    every reversal in found.reversals { tracing.is_reversed(while_open.reversals, reversal.link) }
  }
}
