// Runs every check on a network.
import ./network { Network }
import ./slopes

pub data Thresholds { allowed_rise: Size = 0 }

pub data Faults { uphill_links: List<Size> }

pub fn check(city: Network, thresholds: Thresholds) -> Faults {
  Faults { uphill_links: slopes.uphill_links(city.links, thresholds.allowed_rise) }
}
