// Traces water toward the outlets, and explains why some of it can't get there.
import graph { Graph }
import ./network { Network }
import ./reach { Arc, reaches_goal }

// A place that water can't leave: one junction, or several that only lead to each other. The water
// of the junctions in `upstream` can get there, and not to an outlet.
pub data DeadEnd { junctions: List<Size>, upstream: List<Size> }

pub data Trace { dead_ends: List<DeadEnd> }

pub fn trace_network(city: Network) -> Trace {
  is_outlet = city.junctions.map(junction => junction.is_outlet)
  arcs = city.links.map(link => Arc { from: link.from, to: link.to })
  Trace { dead_ends: dead_ends(reaches_goal(is_outlet, arcs), arcs) }
}

// Names each junction that doesn't drain just once, even if it leads to several dead ends.
fn dead_ends(drains: [Bool], arcs: [Arc]) -> List<DeadEnd> {
  stranded_arcs = arcs.filter(arc => not drains[arc.from])
  downstream = graph_of(drains.size, stranded_arcs)
  components = downstream.strongly_connected_components()
  var has_exit = List.filled(components.count, false)
  for arc in stranded_arcs {
    component = components.labels[arc.from]
    if component != components.labels[arc.to] { has_exit[component] = true }
  }

  var found = List<DeadEnd>()
  for component, is_left in has_exit {
    members: List<Size> = components.members(component).map(member => Size(member)).sorted()
    if not is_left and not drains[members[0]] {
      found.push(DeadEnd { junctions: members, upstream: [] })
    }
  }

  found.sort_by(dead_end => dead_end.junctions[0])
  destinations = downstream.first_goal(found.map(dead_end => Int(dead_end.junctions[0])))
  for junction, destination in destinations {
    if destination is some(number) and has_exit[components.labels[junction]] {
      found[number].upstream.push(junction)
    }
  }

  found
}

fn graph_of(junction_count: Size, arcs: [Arc]) -> Graph {
  Graph.from_edges(junction_count, arcs.map(arc => (Int(arc.from), Int(arc.to))))
    else panic("links join the network's junctions, and fewer than 2^30 fit in memory")
}
