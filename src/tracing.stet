// Traces water toward the outlets, and explains why some of it can't get there.
import graph { Graph }
import ./network { Junction, Link, Network }
import ./reach { Arc, positions_of, reaches_goal }
import ./routes

// A place that water can't leave: one junction, or several that only lead to each other. The water
// of the junctions in `upstream` can get there, and not to an outlet. `closed_gates` start there
// and end elsewhere.
pub data DeadEnd { junctions: List<Size>, upstream: List<Size>, closed_gates: List<Size> }

// A link that was probably entered backward. Turning it lets the junctions in `freed` drain.
pub data Reversal { link: Size, freed: List<Size> }

// `mended` is the network with the reversed links turned around.
pub data Trace { reversals: List<Reversal>, dead_ends: List<DeadEnd>, mended: Network }

// Where water can go by these links. There's an arc for each one that's open, and `drains` says for
// each junction whether they lead from it to an outlet.
type Flow { links: [Link], is_outlet: List<Bool>, arcs: List<Arc>, drains: List<Bool> }

fn Flow.new(junctions: [Junction], links: [Link]) -> Flow {
  is_outlet = junctions.map(junction => junction.is_outlet)
  arcs = links.filter_map(link => {
    if link.is_open { Arc { from: link.from, to: link.to } } else { none }
  })

  drains = reaches_goal(is_outlet, arcs)
  Flow { links, is_outlet, arcs, drains }
}

pub spec fn is_reversed(reversals: [Reversal], number: Int) -> Bool {
  any reversal in reversals { reversal.link == number }
}

// Whether that link is an open channel that climbs or is level.
pub spec fn may_be_backward(links: [Link], number: Int) -> Bool {
  0 <= number < links.size and links[number].is_open and match links[number].structure {
    :pipe(channel) | :canal(channel) | :gate(channel) => {
      channel.start.bottom <= channel.end.bottom
    }
    :siphon(_) | :pump => false
  }
}

pub spec fn mended_links(links: [Link], reversals: [Reversal]) -> [Link] {
  range_list(0, links.size).map(number => {
    if is_reversed(reversals, number) { links[number].turned() } else { links[number] }
  })
}

// Whether the junction is an outlet, or the open links as they were entered lead from it to one.
pub spec fn can_drain(city: Network, junction: Int) -> Bool {
  is_outlet = city.junctions.map(each_junction => each_junction.is_outlet)
  arcs = city.links.filter(link => link.is_open).map(link => Arc { from: link.from, to: link.to })
  any steps: reach.Steps { reach.is_within(is_outlet, arcs, junction, steps.count) }
}

pub spec fn is_named(junction: Int, reversals: [Reversal], ends: [DeadEnd]) -> Bool {
  (any reversal in reversals { reversal.freed.has(junction) }) or any dead_end in ends {
    dead_end.junctions.has(junction) or dead_end.upstream.has(junction)
  }
}

pub fn trace_network(city: Network, allowed_rise: Size) -> Trace {
  claim every reversal in result.reversals {
    may_be_backward(city.links, reversal.link) and reversal.freed.has(city.links[reversal.link].to)
  }

  claim every junction in 0..city.junctions.size {
    is_named(junction, result.reversals, result.dead_ends) != can_drain(city, junction)
  }

  spec while_open = reversals_with_gates_open(city, allowed_rise)
  claim every reversal in result.reversals { is_reversed(while_open, reversal.link) }
  claim if every link in city.links { link.is_open } { result.reversals == while_open }

  claim result.mended.junctions == city.junctions
  claim result.mended.links == mended_links(city.links, result.reversals)

  entered = Flow(city.junctions, city.links)

  // Closing a gate strands water without making any row wrong. So if any is closed, a first search
  // with every gate open decides which links may be turned.
  turnable = if city.links.all(link => link.is_open) {
    open_climbing_or_level(city.links)
  } else {
    reversals_with_gates_open(city, allowed_rise)
      .map(reversal => reversal.link)
      .filter(number => city.links[number].is_open)
  }

  reversals = find_reversals(entered, turnable, allowed_rise)
  prove if every link in city.links { link.is_open } { with_gates_open(city.links) == city.links }
  mended = with_links_turned(city, reversals)
  ends = dead_ends(Flow(mended.junctions, mended.links))

  // The explanations rest on searches that aren't proved, so they're checked against one that is.
  if unnamed_junctions(city.junctions.size, reversals, ends) != entered.drains {
    panic("the findings name exactly the junctions that can't drain")
  }

  Trace { reversals, dead_ends: ends, mended }
}

fn with_links_turned(city: Network, reversals: [Reversal]) -> Network {
  claim result.junctions == city.junctions
  claim result.links == mended_links(city.links, reversals)

  var mended = copy city
  for reversal in reversals {
    mended.links[reversal.link] = city.links[reversal.link].turned()
  }

  mended
}

fn unnamed_junctions(junction_count: Size, reversals: [Reversal], ends: [DeadEnd]) -> List<Bool> {
  claim result.size == junction_count
  claim every junction, is_unnamed in result { is_unnamed != is_named(junction, reversals, ends) }

  named = reversals.flat_map(reversal => copy reversal.freed)
    + ends.flat_map(dead_end => dead_end.junctions + dead_end.upstream)
  var unnamed = List.filled(junction_count, true)
  for junction in named { unnamed[junction] = false }
  unnamed
}

// Runs a whole search of the city as it would be with no gate closed.
pub fn reversals_with_gates_open(city: Network, allowed_rise: Size) -> List<Reversal> {
  links = with_gates_open(city.links)
  find_reversals(Flow(city.junctions, links), open_climbing_or_level(links), allowed_rise)
}

fn with_gates_open(links: [Link]) -> List<Link> {
  links.map(link => Link { ..link, is_open: true })
}

// Heights say nothing about which way a pump or a siphon runs, so those are taken at their word.
fn open_climbing_or_level(links: [Link]) -> List<Size> {
  positions_of(
    links.map(link => link.is_open and link.channel() is some(channel) and channel.rise() >= 0)
  )
}

// Turns the links that are to blame, working upstream from what already drains, to see which
// junctions each one frees.
fn find_reversals(flow: Flow, turnable: [Size], allowed_rise: Size) -> List<Reversal> {
  claim every reversal in result { turnable.has(reversal.link) }
  claim every reversal in result { reversal.freed.has(flow.links[reversal.link].to) }

  suspects = suspect_links(flow, turnable)
  var exits = List.filled(flow.drains.size, List<Size>())
  for link in links_to_turn(flow, suspects, allowed_rise) {
    invariant every listed in exits {
      every number in listed { turnable.has(number) }
    }

    exits[flow.links[link].from].push(link)
  }

  upstream = graph_of(flow.drains.size, flow.arcs).reversed()
  var drains = copy flow.drains, pending = positions_of(flow.drains), reversals = List<Reversal>()
  while pending.pop() is some(drained) {
    for link in exits[drained] {
      // allow(slow-guard): it checks one start.
      marked = upstream.mark_reached(edit drains, [flow.links[link].to], (_, _) => true)
      freed: List<Size> = marked.map(junction => Size(junction)).sorted()
      if not freed.has(flow.links[link].to) { panic("each link that's turned is needed") }
      pending.extend(freed)
      reversals.push(Reversal { link, freed })
    }
  }

  reversals.sorted_by(reversal => reversal.link)
}

// Picks the suspects that drain all that can be drained, with the fewest level links and then the
// fewest that climb. They're chosen together, since one may make another needless.
fn links_to_turn(flow: Flow, suspects: [Size], allowed_rise: Size) -> List<Size> {
  claim every number in result { suspects.has(number) }

  var arcs = copy flow.arcs, costs = List.filled(arcs.size, 0)
  open_count = arcs.size
  for number in suspects {
    link = flow.links[number]
    arcs.push(backward_arc(link))

    // A link that climbs is at fault either way, so a level one costs more than all of those.
    climbs = link.channel() is some(channel) and channel.rise() > allowed_rise
    costs.push(if climbs { 1 } else { suspects.size + 1 })
  }

  used = routes.cheapest_arcs(flow.drains, arcs, costs)
  used.filter(arc => arc >= open_count).map(arc => suspects[arc - open_count])
}

// Lists the links that may have been entered backward. One that leads on to a dead end that no
// turning could drain is left out, since that dead end explains it better.
fn suspect_links(flow: Flow, turnable: [Size]) -> List<Size> {
  claim every number in result { turnable.has(number) }

  backward = turnable.map(number => backward_arc(flow.links[number]))
  is_hopeless =
    reaches_goal(flow.is_outlet, flow.arcs + backward).map(could_drain => not could_drain)
  leads_to_hopeless = reaches_goal(is_hopeless, flow.arcs)
  turnable.filter(number => not leads_to_hopeless[flow.links[number].to])
}

fn backward_arc(link: Link) -> Arc { Arc { from: link.to, to: link.from } }

// Names each junction that doesn't drain just once, even if it leads to several dead ends.
fn dead_ends(flow: Flow) -> List<DeadEnd> {
  stranded_arcs = flow.arcs.filter(arc => not flow.drains[arc.from])
  downstream = graph_of(flow.drains.size, stranded_arcs)
  components = downstream.strongly_connected_components()
  var has_exit = List.filled(components.count, false)
  for arc in stranded_arcs {
    component = components.labels[arc.from]
    if component != components.labels[arc.to] { has_exit[component] = true }
  }

  var closed_exits = Map<Int, List<Size>>()
  for number, link in flow.links {
    if not link.is_open and components.labels[link.from] != components.labels[link.to] {
      closed_exits.get_or_insert(components.labels[link.from], []).push(number)
    }
  }

  var found = List<DeadEnd>()
  for component, is_left in has_exit {
    members: List<Size> = components.members(component).map(member => Size(member)).sorted()
    if not is_left and not flow.drains[members[0]] {
      closed_gates = closed_exits.swap_remove(component) else []
      found.push(DeadEnd { junctions: members, upstream: [], closed_gates })
    }
  }

  found.sort_by(dead_end => dead_end.junctions[0])

  // allow(slow-guard): it checks each dead end once.
  destinations = downstream.first_goal(found.map(dead_end => Int(dead_end.junctions[0])))
  for junction, destination in destinations {
    if destination is some(number) and has_exit[components.labels[junction]] {
      found[number].upstream.push(junction)
    }
  }

  found
}

fn graph_of(junction_count: Size, arcs: [Arc]) -> Graph {
  Graph.from_edges(junction_count, arcs.map(arc => (Int(arc.from), Int(arc.to))))
    else panic("links join the network's junctions, and fewer than 2^30 fit in memory")
}
