// Finds the links whose water has to come back before it can reach an outlet, in O(n log n) time
// for n links. It's the first half of Lengauer and Tarjan's algorithm for dominators. The graph
// library has the whole of that, but unproved, and the claims about bottlenecks rest on this.
//
// A depth-first search ranks the junctions, going upstream from the outlets, so each one drains by
// way of lower ranks alone. Water has got past a junction, then, once it's at any lower rank.
import ./network { Connections, Junction, Link, Network }
import ./reach { Steps }

part proofs/loops

// Whether the link's water can reach an outlet, but only through the junction that it left.
pub spec fn only_leads_back(junctions: [Junction], links: [Link], link: Link) -> Bool {
  drains_without(junctions, links, link.to, [])
    and not drains_without(junctions, links, link.to, [link.from])
}

// Whether a route leads from `start` to an outlet through none of the `avoided` junctions.
spec fn drains_without(junctions: [Junction], links: [Link], start: Size, avoided: [Size]) -> Bool {
  any steps: Steps { drains_within(junctions, links, start, avoided, steps.count) }
}

spec fn drains_within(
  junctions: [Junction],
  links: [Link],
  start: Size,
  avoided: [Size],
  steps: Int,
) -> Bool {
  decreases steps

  if start >= junctions.size or avoided.has(start) { return false }
  if junctions[start].is_outlet { return true }
  if steps <= 0 { return false }
  any link in links {
    link.leaves(start) and drains_within(junctions, links, link.to, avoided, steps - 1)
  }
}

const outlet_rank = -1

// A junction's rank is its position in `order`, or `outlet_rank`, or none if it can't drain.
// `parents` has, for each rank, the one that the search found it from.
type Ranking { order: List<Size>, parents: List<Int>, ranks: List<Int?> }

// Stands for the chain of parents from one rank down to `to`. Water that goes along it can also
// turn off, and get down to the rank `lowest`.
type Shortcut { to: Int, lowest: Int }

// Says for each open link whether it only leads back. Those that leave an outlet aren't judged.
pub fn leading_back(city: Network, connections: [Connections]) -> List<Bool> {
  proved require connections.size == city.junctions.size
  proved require every junction, joined in connections { joined.are_of(city.links, junction) }

  claim result.size == city.links.size
  claim every number, link in city.links {
    if link.is_open
        and link.from < city.junctions.size
        and not city.junctions[link.from].is_outlet {
      result[number] == only_leads_back(city.junctions, city.links, link)
    }
  }

  ranking = search_upstream(city, connections)
  var shortcuts = ranking.parents.map(parent => Shortcut { to: parent, lowest: parent })
  var leads_back = List.filled(city.links.size, false)
  for rank, junction in reverse ranking.order {
    // Each junction that's done has a shortcut that says which lower ranks its water can get past.
    invariant are_sound(city, ranking, shortcuts, rank - 1)

    parent = ranking.parents[rank]
    outflows = connections[junction].outflows
    var lowest = parent
    for done, number in outflows {
      // `lowest` is as far down as the links so far can take the water.
      invariant is_lowest(city, ranking, rank, outflows[..done], lowest)
      invariant every other, link in city.links {
        leads_back[other]
          == (((ranking.of(link.from) is some(own) and own > rank) or outflows[..done].has(other))
            and link.is_open
            and only_leads_back(city.junctions, city.links, link))
      }

      reached = lowest_reached(city, ranking, edit shortcuts, number, rank)
      proof leads_back_unless_past(city, ranking, city.links[number], rank)
      leads_back[number] = reached == rank
      if reached is some(lower) { lowest = min(lowest, lower) }
    }

    proof new_shortcut_is_sound(city, ranking, rank, outflows, lowest)
    shortcuts[rank] = Shortcut { to: parent, lowest }
  }

  leads_back
}

fn search_upstream(city: Network, connections: [Connections]) -> Ranking {
  proved require connections.size == city.junctions.size
  proved require every junction, joined in connections { joined.are_of(city.links, junction) }

  claim result.is_of(city)

  ranks: List<Int?> =
    city.junctions.map(junction => if junction.is_outlet { outlet_rank } else { none })
  var ranking = Ranking { order: [], parents: [], ranks }, pending = List<(Size, Int)>()
  for done, link in city.links {
    invariant every earlier in city.links[..done] {
      if earlier.is_open and ranking.of(earlier.to) is not none {
        pending.has((earlier.from, outlet_rank))
      }
    }

    if link.is_open and city.junctions[link.to].is_outlet { pending.push((link.from, outlet_rank)) }
  }

  while pending.pop() is some((junction, parent)) {
    invariant ranking.is_tree_in(city)
    invariant ranking.is_depth_first(city, pending)
    invariant every entry in pending {
      feeds(city, ranking, entry.0, entry.1)
        and descends(ranking.parents, ranking.order.size - 1, entry.1)
    }

    invariant every later in 0..pending.size {
      every earlier in 0..later { pending[earlier].1 <= pending[later].1 }
    }

    if ranking.ranks[junction] is not none { continue }
    rank = ranking.order.size
    ranking.ranks[junction] = rank
    ranking.order.push(junction)
    ranking.parents.push(parent)
    for done, number in connections[junction].inflows {
      invariant every earlier in connections[junction].inflows[..done] {
        pending.has((city.links[earlier].from, rank))
      }

      pending.push((city.links[number].from, rank))
    }
  }

  ranking
}

// The lowest rank that a link's water can get to, if it stops at `limit` or any below that. Each
// shortcut that's taken is joined to the next, or a long canal would take quadratic time.
fn lowest_reached(
  city: Network,
  ranking: Ranking,
  edit shortcuts: List<Shortcut>,
  link: Size,
  limit: Size,
) -> Int? {
  proved require ranking.is_of(city) and limit < ranking.order.size
  proved require are_sound(city, ranking, shortcuts, limit)

  claim are_sound(city, ranking, shortcuts, limit)
  claim (result is none) == (ranking.of(city.links[link].to) is none)
  claim if result is some(lowest) {
    outlet_rank <= lowest <= limit and every first in 0..=limit {
      (lowest < first) == link_gets_past(city, ranking, city.links[link], first, limit)
    }
  }

  proof only_lower_ranks_get_past(city, ranking, limit)
  start = try ranking.ranks[city.links[link].to]
  var at = start, lowest = start
  while at > limit {
    invariant are_sound(city, ranking, shortcuts, limit)
    invariant every first in 0..=limit {
      gets_past(city, ranking, start, first, limit)
        == (lowest < first or gets_past(city, ranking, at, first, limit))
    }

    if shortcuts[at].to > limit {
      next = shortcuts[shortcuts[at].to]
      shortcuts[at] = Shortcut { to: next.to, lowest: min(shortcuts[at].lowest, next.lowest) }
    }

    lowest = min(lowest, shortcuts[at].lowest)
    at = shortcuts[at].to
  }

  lowest
}
