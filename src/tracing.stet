// Traces water toward the outlets, and explains why some of it can't get there.
import graph { Graph }
import ./network { Link, Network }
import ./reach { Arc, positions_of, reaches_goal }
import ./routes

// A place that water can't leave: one junction, or several that only lead to each other. The water
// of the junctions in `upstream` can get there, and not to an outlet. `closed_gates` start there
// and end elsewhere.
pub data DeadEnd { junctions: List<Size>, upstream: List<Size>, closed_gates: List<Size> }

// A link that was probably entered backward. Turning it lets the junctions in `freed` drain.
pub data Reversal { link: Size, freed: List<Size> }

// `mended` is the network with the reversed links turned around.
pub data Trace { reversals: List<Reversal>, dead_ends: List<DeadEnd>, mended: Network }

pub spec fn is_reversed(reversals: [Reversal], number: Int) -> Bool {
  any reversal in reversals { reversal.link == number }
}

// Whether that link is an open channel that climbs or is level.
pub spec fn may_be_backward(links: [Link], number: Int) -> Bool {
  0 <= number < links.size and links[number].is_open and match links[number].structure {
    :pipe(channel) | :canal(channel) | :gate(channel) => {
      channel.start.bottom <= channel.end.bottom
    }
    :siphon(_) | :pump => false
  }
}

pub spec fn mended_links(links: [Link], reversals: [Reversal]) -> [Link] {
  range_list(0, links.size).map(number => {
    if is_reversed(reversals, number) { links[number].turned() } else { links[number] }
  })
}

// Whether the junction is an outlet, or the open links as they were entered lead from it to one.
pub spec fn can_drain(city: Network, junction: Int) -> Bool {
  is_outlet = city.junctions.map(each_junction => each_junction.is_outlet)
  arcs = city.links.filter(link => link.is_open).map(link => Arc { from: link.from, to: link.to })
  any steps: reach.Steps { reach.is_within(is_outlet, arcs, junction, steps.count) }
}

pub spec fn is_named(junction: Int, reversals: [Reversal], ends: [DeadEnd]) -> Bool {
  (any reversal in reversals { reversal.freed.has(junction) }) or any dead_end in ends {
    dead_end.junctions.has(junction) or dead_end.upstream.has(junction)
  }
}

pub fn trace_network(city: Network, allowed_rise: Size) -> Trace {
  claim every reversal in result.reversals {
    may_be_backward(city.links, reversal.link) and reversal.freed.has(city.links[reversal.link].to)
  }

  claim every junction in 0..city.junctions.size {
    is_named(junction, result.reversals, result.dead_ends) != can_drain(city, junction)
  }

  spec while_open = reversals_of_open(
    city.junctions.map(junction => junction.is_outlet),
    with_gates_open(city.links),
    allowed_rise,
  )
  claim every reversal in result.reversals { is_reversed(while_open, reversal.link) }
  claim if every link in city.links { link.is_open } { result.reversals == while_open }

  claim result.mended.junctions == city.junctions
  claim result.mended.links == mended_links(city.links, result.reversals)

  is_outlet = city.junctions.map(junction => junction.is_outlet)
  drains = reaches_goal(is_outlet, arcs_of(city.links))
  turnable = turnable_links(is_outlet, city.links, allowed_rise)
  reversals = find_reversals(is_outlet, drains, city.links, turnable, allowed_rise)
  prove if every link in city.links { link.is_open } { with_gates_open(city.links) == city.links }
  var mended = copy city
  for done, reversal in reversals {
    invariant every number, link in city.links {
      mended.links[number]
        == if is_reversed(reversals[..done], number) { link.turned() } else { link }
    }

    mended.links[reversal.link] = city.links[reversal.link].turned()
  }

  ends = dead_ends(is_outlet, mended.links)

  // The explanations rest on searches that aren't proved, so they're checked against one that is.
  if unnamed_junctions(drains.size, reversals, ends) != drains {
    panic("the findings name exactly the junctions that can't drain")
  }

  Trace { reversals, dead_ends: ends, mended }
}

fn unnamed_junctions(junction_count: Size, reversals: [Reversal], ends: [DeadEnd]) -> List<Bool> {
  claim result.size == junction_count
  claim every junction, is_unnamed in result { is_unnamed != is_named(junction, reversals, ends) }

  named = reversals.flat_map(reversal => copy reversal.freed)
    + ends.flat_map(dead_end => dead_end.junctions + dead_end.upstream)
  var unnamed = List.filled(junction_count, true)
  for junction in named { unnamed[junction] = false }
  unnamed
}

// Lists the links that may be called reversed. Closing a gate strands water without making any row
// wrong, so it leaves only those that are reversed with every gate open.
fn turnable_links(is_outlet: [Bool], links: [Link], allowed_rise: Size) -> List<Size> {
  claim every number in result { may_be_backward(links, number) }
  claim if every link in links { link.is_open } {
    result == climbing_or_level(links)
  } else {
    while_open = reversals_of_open(is_outlet, with_gates_open(links), allowed_rise)
    every number in result { is_reversed(while_open, number) }
  }

  if links.all(link => link.is_open) { return climbing_or_level(links) }
  reversals_of_open(is_outlet, with_gates_open(links), allowed_rise)
    .map(reversal => reversal.link)
    .filter(number => links[number].is_open)
}

pub fn with_gates_open(links: [Link]) -> List<Link> {
  links.map(link => Link { ..link, is_open: true })
}

// The reversals among links that are all open.
pub fn reversals_of_open(is_outlet: [Bool], links: [Link], allowed_rise: Size) -> List<Reversal> {
  drains = reaches_goal(is_outlet, arcs_of(links))
  find_reversals(is_outlet, drains, links, climbing_or_level(links), allowed_rise)
}

// Heights say nothing about which way a pump or a siphon runs, so those are taken at their word.
fn climbing_or_level(links: [Link]) -> List<Size> {
  positions_of(links.map(link => link.channel() is some(channel) and channel.rise() >= 0))
}

// Turns the links that are to blame, working upstream from what already drains, to see which
// junctions each one frees.
fn find_reversals(
  is_outlet: [Bool],
  take drains: List<Bool>,
  links: [Link],
  turnable: [Size],
  allowed_rise: Size,
) -> List<Reversal> {
  claim every reversal in result { turnable.has(reversal.link) }
  claim every reversal in result { reversal.freed.has(links[reversal.link].to) }

  suspects = suspect_links(is_outlet, links, turnable)
  var exits = List.filled(drains.size, List<Size>())
  for link in links_to_turn(drains, links, suspects, allowed_rise) {
    invariant every listed in exits {
      every number in listed { turnable.has(number) }
    }

    exits[links[link].from].push(link)
  }

  upstream = graph_of(drains.size, arcs_of(links)).reversed()
  var pending = positions_of(drains), reversals = List<Reversal>()
  while pending.pop() is some(drained) {
    for link in exits[drained] {
      // allow(slow-guard): it checks one start.
      marked = upstream.mark_reached(edit drains, [links[link].to], (_, _) => true)
      freed: List<Size> = marked.map(junction => Size(junction)).sorted()
      if not freed.has(links[link].to) { panic("each link that's turned is needed") }
      pending.extend(freed)
      reversals.push(Reversal { link, freed })
    }
  }

  reversals.sorted_by(reversal => reversal.link)
}

// Picks the suspects that drain all that can be drained, with the fewest level links and then the
// fewest that climb. They're chosen together, since one may make another needless.
fn links_to_turn(
  drains: [Bool],
  links: [Link],
  suspects: [Size],
  allowed_rise: Size,
) -> List<Size> {
  claim every number in result { suspects.has(number) }

  var arcs = arcs_of(links), costs = List.filled(arcs.size, 0)
  open_count = arcs.size
  for number in suspects {
    link = links[number]
    arcs.push(Arc { from: link.to, to: link.from })

    // A link that climbs is at fault either way, so a level one costs more than all of those.
    climbs = link.channel() is some(channel) and channel.rise() > allowed_rise
    costs.push(if climbs { 1 } else { suspects.size + 1 })
  }

  used = routes.cheapest_arcs(drains, arcs, costs)
  used.filter(arc => arc >= open_count).map(arc => suspects[arc - open_count])
}

// Lists the links that may have been entered backward. One that leads on to a dead end that no
// turning could drain is left out, since that dead end explains it better.
fn suspect_links(is_outlet: [Bool], links: [Link], turnable: [Size]) -> List<Size> {
  claim every number in result { turnable.has(number) }

  arcs = arcs_of(links)
  backward = turnable.map(number => Arc { from: links[number].to, to: links[number].from })
  is_hopeless = reaches_goal(is_outlet, arcs + backward).map(could_drain => not could_drain)
  leads_to_hopeless = reaches_goal(is_hopeless, arcs)
  turnable.filter(number => not leads_to_hopeless[links[number].to])
}

// Names each junction that doesn't drain just once, even if it leads to several dead ends.
fn dead_ends(is_outlet: [Bool], links: [Link]) -> List<DeadEnd> {
  arcs = arcs_of(links)
  drains = reaches_goal(is_outlet, arcs)
  stranded_arcs = arcs.filter(arc => not drains[arc.from])
  downstream = graph_of(drains.size, stranded_arcs)
  components = downstream.strongly_connected_components()
  var has_exit = List.filled(components.count, false)
  for arc in stranded_arcs {
    component = components.labels[arc.from]
    if component != components.labels[arc.to] { has_exit[component] = true }
  }

  var closed_exits = Map<Int, List<Size>>()
  for number, link in links {
    if not link.is_open and components.labels[link.from] != components.labels[link.to] {
      closed_exits.get_or_insert(components.labels[link.from], []).push(number)
    }
  }

  var found = List<DeadEnd>()
  for component, is_left in has_exit {
    members: List<Size> = components.members(component).map(member => Size(member)).sorted()
    if not is_left and not drains[members[0]] {
      closed_gates = closed_exits.swap_remove(component) else []
      found.push(DeadEnd { junctions: members, upstream: [], closed_gates })
    }
  }

  found.sort_by(dead_end => dead_end.junctions[0])

  // allow(slow-guard): it checks each dead end once.
  destinations = downstream.first_goal(found.map(dead_end => Int(dead_end.junctions[0])))
  for junction, destination in destinations {
    if destination is some(number) and has_exit[components.labels[junction]] {
      found[number].upstream.push(junction)
    }
  }

  found
}

fn graph_of(junction_count: Size, arcs: [Arc]) -> Graph {
  Graph.from_edges(junction_count, arcs.map(arc => (Int(arc.from), Int(arc.to))))
    else panic("links join the network's junctions, and fewer than 2^30 fit in memory")
}

fn arcs_of(links: [Link]) -> List<Arc> {
  links.filter_map(link => if link.is_open { Arc { from: link.from, to: link.to } } else { none })
}
