// Finds junctions where a large channel feeds ones that are far smaller.
import ./loops { only_leads_back }
import ./network { Connections, Junction, Link, Network, Section }

// How many times larger a channel has to be than all that it feeds.
pub type Ratio = Int where it >= 2

// `inflow` is the junction's largest link in, and `outflows` are its ways out, which are
// all the open links that leave it and don't only lead back.
pub data Bottleneck { junction: Size, inflow: Size, outflows: List<Size> }

// Whether some link into the junction overwhelms all its ways out together.
pub spec fn is_choked(junctions: [Junction], links: [Link], junction: Int, ratio: Int) -> Bool {
  any link in links {
    link.enters(junction)
      and overwhelms(link.section(), sections_out(junctions, links, junction), ratio)
  }
}

spec fn sections_out(junctions: [Junction], links: [Link], junction: Int) -> [Section?] {
  links
    .filter(link => link.leaves(junction) and not only_leads_back(junctions, links, link))
    .map(link => link.section())
}

pub fn find_bottlenecks(
  city: Network,
  connections: [Connections],
  ratio: Ratio,
) -> List<Bottleneck> {
  proved require connections.size == city.junctions.size
  proved require every junction, joined in connections { joined.are_of(city.links, junction) }

  claim every number, junction in city.junctions {
    (any bottleneck in result { bottleneck.junction == number })
      == (not junction.is_outlet and is_choked(city.junctions, city.links, number, ratio))
  }

  leads_back = loops.leading_back(city, connections)
  var found = List<Bottleneck>()
  for junction, joined in connections {
    invariant every bottleneck in found { bottleneck.junction < junction }

    if city.junctions[junction].is_outlet { continue }
    ways_out = joined.outflows.filter(number => not leads_back[number])
    inflows = sections_of(city.links, joined.inflows)
    outflows = sections_of(city.links, ways_out)
    proof ways_out_have_sections(
      city, junction, leads_back, city.links.size, joined.outflows, outflows,
    )
    prove outflows == sections_out(city.junctions, city.links, junction)
    prove (any inflow in inflows { overwhelms(inflow, outflows, ratio) })
      == is_choked(city.junctions, city.links, junction, ratio)
    if choked_inflow(inflows, outflows, ratio) is some(at) {
      found.push(Bottleneck { junction, inflow: joined.inflows[at], outflows: ways_out })
    }
  }

  found
}

fn sections_of(links: [Link], numbers: [Size]) -> List<Section?> {
  numbers.map(number => links[number].section())
}

// Returns the position of the largest inflow, if it's `ratio` times all the outflows together. A
// pump has no section: its size says little about what it moves, so it's taken to be enough.
fn choked_inflow(inflows: [Section?], outflows: [Section?], ratio: Ratio) -> Size? {
  claim (result is not none) == any inflow in inflows { overwhelms(inflow, outflows, ratio) }
  claim if result is some(at) {
    at < inflows.size and overwhelms(inflows[at], outflows, ratio)
  }

  // A channel is never flagged if it has a way out that's as large as itself.
  claim if result is some(at) {
    every outflow in outflows { exact_area(outflow) < exact_area(inflows[at]) }
  }

  // With no way out it's a dead end, which is reported as one.
  if outflows.is_empty() { return none }

  var room: i128 = 0
  for outflow in outflows { room += area(try outflow) }

  largest = try inflows.find_max_by(inflow => area_or_zero(inflow))
  if room <= area_or_zero(inflows[largest]) / ratio { largest } else { none }
}

fn area_or_zero(section: Section?) -> Int {
  if section is some(known) { area(known) } else { 0 }
}

// In units of 1/452 of a square millimeter, which keeps circles whole: pi/4 is 355/452 to six
// places.
fn area(section: Section) -> Int {
  match section {
    :round(diameter) => 355 * diameter * diameter
    :rectangle(width, depth) => 452 * width * depth
  }
}

spec fn exact_area(section: Section?) -> Int {
  match section {
    some(:round(diameter)) => 355 * diameter * diameter
    some(:rectangle(width, depth)) => 452 * width * depth
    none => 0
  }
}

spec fn overwhelms(inflow: Section?, outflows: [Section?], ratio: Int) -> Bool {
  outflows.size > 0
    and (every outflow in outflows { outflow is not none })
    and exact_area(inflow) >= ratio * outflows.sum(outflow => exact_area(outflow))
}

// Goes through the first `count` links, of which `outflows` leave the junction.
proof fn ways_out_have_sections(
  city: Network,
  junction: Int,
  leads_back: [Bool],
  count: Int,
  outflows: [Size],
  sections: [Section?],
) {
  require 0 <= count <= city.links.size and leads_back.size == city.links.size
  require every number, link in city.links {
    if link.leaves(junction) {
      leads_back[number] == only_leads_back(city.junctions, city.links, link)
    }
  }

  require outflows == network.outflows_of(city.links[..count], junction)
  require sections
    == outflows.filter(number => not leads_back[number]).map(number => city.links[number].section())

  decreases count
  claim sections
    == city.links[..count]
      .filter(
        link => link.leaves(junction) and not only_leads_back(city.junctions, city.links, link)
      )
      .map(link => link.section())

  if count > 0 {
    earlier = if city.links[count - 1].leaves(junction) {
      outflows[..outflows.size - 1]
    } else {
      outflows
    }

    is_way_out = city.links[count - 1].leaves(junction) and not leads_back[count - 1]
    earlier_sections = if is_way_out { sections[..sections.size - 1] } else { sections }
    ways_out_have_sections(city, junction, leads_back, count - 1, earlier, earlier_sections)
  }
}
