// Runs every check on a network.
import ./network { Network }
import ./slopes
import ./tracing { DeadEnd, Reversal }

pub data Thresholds { allowed_rise: Size = 0 }

pub data Faults { dead_ends: List<DeadEnd>, reversals: List<Reversal>, uphill_links: List<Size> }

pub fn check(city: Network, thresholds: Thresholds) -> Faults {
  // The later checks see backward links turned around, so that each mistake is reported once.
  traced = tracing.trace_network(city, thresholds.allowed_rise)
  Faults {
    dead_ends: traced.dead_ends,
    reversals: traced.reversals,
    uphill_links: slopes.uphill_links(traced.links, thresholds.allowed_rise),
  }
}
