// Runs every check on a network.
import ./network { Network }
import ./slopes
import ./tracing { DeadEnd }

pub data Thresholds { allowed_rise: Size = 0 }

pub data Faults { dead_ends: List<DeadEnd>, uphill_links: List<Size> }

pub fn check(city: Network, thresholds: Thresholds) -> Faults {
  traced = tracing.trace_network(city)
  Faults {
    dead_ends: traced.dead_ends,
    uphill_links: slopes.uphill_links(city.links, thresholds.allowed_rise),
  }
}
