// Finds where water would have to run uphill.
import ./network { Connections, Link, Network }

pub spec fn climbs(link: Link, allowed_rise: Int) -> Bool {
  match link.structure {
    :pipe(channel) | :canal(channel) | :gate(channel) => {
      channel.end.bottom > channel.start.bottom + allowed_rise
    }
    :siphon(_) | :pump => false
  }
}

// Returns the positions of the links that climb by more than `allowed_rise` millimeters.
pub fn uphill_links(links: [Link], allowed_rise: Size) -> List<Size> {
  claim every number in result { number < links.size }
  claim every number, link in links { result.has(number) == climbs(link, allowed_rise) }

  // Nobody is sent to look at a pump or a siphon for lifting water.
  claim every number in result { links[number].structure is not :pump | :siphon(_) }

  var uphill = List<Size>()
  for number, link in links {
    if link.channel() is some(channel) and channel.rise() > allowed_rise { uphill.push(number) }
  }

  uphill
}

// A junction whose lowest way out, `outflow`, starts `rise` millimeters above where `inflow` ends.
pub data Step { junction: Size, inflow: Size, outflow: Size, rise: Int }

// Whether the junction has ways out, and all of them start too far above some channel coming in.
pub spec fn has_step(links: [Link], junction: Int, allowed_rise: Int) -> Bool {
  (any link in links { link.leaves(junction) }) and any inflow in links {
    inflow.enters(junction) and every outflow in links {
      if outflow.leaves(junction) { starts_above(outflow, inflow, allowed_rise) }
    }
  }
}

// Each end is measured from its own survey's bottom of the junction.
spec fn starts_above(outflow: Link, inflow: Link, allowed_rise: Int) -> Bool {
  (some(exit), some(entry)) = (outflow.channel(), inflow.channel()) else return false
  exit.start.bottom - exit.start.junction_bottom
    > entry.end.bottom - entry.end.junction_bottom + allowed_rise
}

// Finds the climbs that lie between channels, where each channel may well fall.
pub fn uphill_steps(city: Network, connections: [Connections], allowed_rise: Size) -> List<Step> {
  proved require connections.size == city.junctions.size
  proved require every junction, joined in connections { joined.are_of(city.links, junction) }

  claim every number, junction in city.junctions {
    (any step in result { step.junction == number })
      == (not junction.is_outlet and has_step(city.links, number, allowed_rise))
  }

  var steps = List<Step>()
  for junction, joined in connections {
    if city.junctions[junction].is_outlet { continue }
    if step_at(city.links, junction, joined, allowed_rise) is some(step) { steps.push(step) }
  }

  steps
}

fn step_at(links: [Link], junction: Size, joined: Connections, allowed_rise: Size) -> Step? {
  proved require joined.are_of(links, junction)

  claim (result is not none) == has_step(links, junction, allowed_rise)
  claim if result is some(step) { step.junction == junction }

  if joined.outflows.any(number => links[number].channel() is none) { return none }

  entries = joined.inflows.filter_map(number => {
    ((try links[number].channel()).end.above_junction(), number)
  })

  exits = joined.outflows.filter_map(number => {
    ((try links[number].channel()).start.above_junction(), number)
  })

  (entry_height, inflow) = try entries.min()
  (exit_height, outflow) = try exits.min()
  prove joined.inflows.has(inflow) and links[inflow].channel()?.end.above_junction() == entry_height
  prove joined.outflows.has(outflow)
    and links[outflow].channel()?.start.above_junction() == exit_height

  rise = exit_height - entry_height
  if rise > allowed_rise { Step { junction, inflow, outflow, rise } } else { none }
}
