// Finds where water would have to run uphill.
import ./network { Connections, Link, Network }

pub spec fn climbs(link: Link, allowed_rise: Int) -> Bool {
  match link.structure {
    :pipe(channel) | :canal(channel) | :gate(channel) => {
      channel.end.bottom > channel.start.bottom + allowed_rise
    }
    :siphon(_) | :pump => false
  }
}

// Returns the positions of the links that climb by more than `allowed_rise` millimeters.
pub fn uphill_links(links: [Link], allowed_rise: Size) -> List<Size> {
  claim every number in result { number < links.size }
  claim every number, link in links { result.has(number) == climbs(link, allowed_rise) }

  // Nobody is sent to look at a pump or a siphon for lifting water.
  claim every number in result { links[number].structure is not :pump | :siphon(_) }

  var uphill = List<Size>()
  for number, link in links {
    if link.channel() is some(channel) and channel.rise() > allowed_rise { uphill.push(number) }
  }

  uphill
}

// A junction whose lowest way out, `outflow`, starts `rise` millimeters above where `inflow` ends.
pub data Step { junction: Size, inflow: Size, outflow: Size, rise: Int }

// Finds the climbs that lie between channels, where each channel may well fall.
pub fn uphill_steps(city: Network, connections: [Connections], allowed_rise: Size) -> List<Step> {
  var steps = List<Step>()
  for junction, joined in connections {
    if city.junctions[junction].is_outlet { continue }
    if joined.outflows.any(number => city.links[number].channel() is none) { continue }

    entries = joined.inflows.filter_map(number => {
      ((try city.links[number].channel()).end.above_junction(), number)
    })

    exits = joined.outflows.filter_map(number => {
      ((try city.links[number].channel()).start.above_junction(), number)
    })

    (entry_height, inflow) = entries.min() else continue
    (exit_height, outflow) = exits.min() else continue
    rise = exit_height - entry_height
    if rise > allowed_rise { steps.push(Step { junction, inflow, outflow, rise }) }
  }

  steps
}
