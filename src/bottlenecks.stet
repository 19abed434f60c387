// Finds junctions where a large channel feeds ones that are far smaller.
import ./network { Connections, Link, Network, Section }

// How many times larger a channel has to be than all that it feeds.
pub type Ratio = Int where it >= 2

// `inflow` is the junction's largest link in, and `outflows` are all its links out.
pub data Bottleneck { junction: Size, inflow: Size, outflows: List<Size> }

// Whether some link into the junction overwhelms all the links out of it together.
pub spec fn is_choked(links: [Link], junction: Int, ratio: Int) -> Bool {
  any link in links {
    link.to == junction and overwhelms(link.section(), sections_out(links, junction), ratio)
  }
}

spec fn sections_out(links: [Link], junction: Int) -> [Section?] {
  links.filter(link => link.from == junction).map(link => link.section())
}

pub fn find_bottlenecks(
  city: Network,
  connections: [Connections],
  ratio: Ratio,
) -> List<Bottleneck> {
  proved require connections.size == city.junctions.size
  proved require every junction, joined in connections { joined.are_of(city.links, junction) }

  claim every number, junction in city.junctions {
    (any bottleneck in result { bottleneck.junction == number })
      == (not junction.is_outlet and is_choked(city.links, number, ratio))
  }

  var found = List<Bottleneck>()
  for junction, joined in connections {
    invariant every bottleneck in found { bottleneck.junction < junction }

    if city.junctions[junction].is_outlet { continue }
    inflows = sections_of(city.links, joined.inflows)
    outflows = sections_of(city.links, joined.outflows)
    proof outflows_have_sections(city.links, junction, outflows)
    prove (any inflow in inflows { overwhelms(inflow, outflows, ratio) })
      == is_choked(city.links, junction, ratio)
    if choked_inflow(inflows, outflows, ratio) is some(at) {
      found.push(Bottleneck { junction, inflow: joined.inflows[at], outflows: joined.outflows })
    }
  }

  found
}

fn sections_of(links: [Link], numbers: [Size]) -> List<Section?> {
  numbers.map(number => links[number].section())
}

// Returns the position of the largest inflow, if it's `ratio` times all the outflows together. A
// pump has no section: its size says little about what it moves, so it's taken to be enough.
fn choked_inflow(inflows: [Section?], outflows: [Section?], ratio: Ratio) -> Size? {
  claim (result is not none) == any inflow in inflows { overwhelms(inflow, outflows, ratio) }
  claim if result is some(at) {
    at < inflows.size and overwhelms(inflows[at], outflows, ratio)
  }

  // A channel is never flagged if it has a way out that's as large as itself.
  claim if result is some(at) {
    every outflow in outflows { exact_area(outflow) < exact_area(inflows[at]) }
  }

  // With no way out it's a dead end, which is reported as one.
  if outflows.is_empty() { return none }

  var room: i128 = 0
  for outflow in outflows { room += area(try outflow) }

  largest = try inflows.find_max_by(inflow => area_or_zero(inflow))
  if room <= area_or_zero(inflows[largest]) / ratio { largest } else { none }
}

fn area_or_zero(section: Section?) -> Int {
  if section is some(known) { area(known) } else { 0 }
}

// In units of 1/452 of a square millimeter, which keeps circles whole: pi/4 is 355/452 to six
// places.
fn area(section: Section) -> Int {
  match section {
    :round(diameter) => 355 * diameter * diameter
    :rectangle(width, depth) => 452 * width * depth
  }
}

spec fn exact_area(section: Section?) -> Int {
  match section {
    some(:round(diameter)) => 355 * diameter * diameter
    some(:rectangle(width, depth)) => 452 * width * depth
    none => 0
  }
}

spec fn overwhelms(inflow: Section?, outflows: [Section?], ratio: Int) -> Bool {
  outflows.size > 0
    and (every outflow in outflows { outflow is not none })
    and exact_area(inflow) >= ratio * outflows.sum(outflow => exact_area(outflow))
}

proof fn outflows_have_sections(links: [Link], junction: Int, sections: [Section?]) {
  require sections.size == network.outflows_of(links, junction).size
  require every at, number in network.outflows_of(links, junction) {
    sections[at] == links[number].section()
  }

  decreases links.size
  claim sections == sections_out(links, junction)

  if links.last() is some(last) {
    earlier = if last.from == junction { sections[..sections.size - 1] } else { sections }
    outflows_have_sections(links[..links.size - 1], junction, earlier)
  }
}
