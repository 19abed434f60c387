// Invariants and lemmas for the claims in src/loops.stet.
part of loops

spec fn Ranking.of(self, junction: Size) -> Int? {
  if junction < @ranks.size { @ranks[junction] } else { none }
}

spec fn Ranking.is_of(self, city: Network) -> Bool {
  @is_tree_in(city) and @is_depth_first(city, [])
}

// `ranks` and `order` agree, and each ranked junction has a link to its parent, which is lower.
spec fn Ranking.is_tree_in(self, city: Network) -> Bool {
  @ranks.size == city.junctions.size
    and @parents.size == @order.size
    and (every junction, rank in @ranks {
      if city.junctions[junction].is_outlet {
        rank == outlet_rank
      } else {
        if rank is some(at) { 0 <= at < @order.size and @order[at] == junction }
      }
    })
    and (every rank, junction in @order { @of(junction) == rank })
    and every rank, parent in @parents {
      outlet_rank <= parent < rank and feeds(city, self, @order[rank], parent)
    }
}

// Each open link into a ranked junction is pending, or comes from a lower rank or from a
// descendant.
spec fn Ranking.is_depth_first(self, city: Network, pending: [(Size, Int)]) -> Bool {
  every link in city.links {
    not link.is_open or match (@of(link.from), @of(link.to)) {
      (some(from), some(to)) => descends(@parents, from, to)
      (none, some(to)) => pending.has((link.from, to))
      (_, none) => true
    }
  }
}

spec fn feeds(city: Network, ranking: Ranking, junction: Size, rank: Int) -> Bool {
  any link in city.links { link.leaves(junction) and ranking.of(link.to) == rank }
}

// No chain of parents from `rank` or below skips over `ancestor`.
spec fn descends(parents: [Int], rank: Int, ancestor: Int) -> Bool {
  every at, parent in parents {
    if ancestor < at <= rank { parent >= ancestor }
  }
}

spec fn Ranking.between(self, first: Int, last: Int) -> [Size] {
  opaque
  if 0 <= first <= last < @order.size { @order[first..last + 1] } else { [] }
}

// Whether that rank still drains when those from `first` to `last` are avoided.
spec fn gets_past(city: Network, ranking: Ranking, rank: Int, first: Int, last: Int) -> Bool {
  rank < 0
    or (rank < ranking.order.size
      and drains_without(
        city.junctions,
        city.links,
        ranking.order[rank],
        ranking.between(first, last),
      ))
}

spec fn link_gets_past(city: Network, ranking: Ranking, link: Link, first: Int, last: Int) -> Bool {
  ranking.of(link.to) is some(rank) and gets_past(city, ranking, rank, first, last)
}

// Whichever ranks up to `limit` are avoided, the shortcut says whether `rank` gets past them.
spec fn is_sound(
  city: Network,
  ranking: Ranking,
  rank: Int,
  to: Int,
  lowest: Int,
  limit: Int,
) -> Bool {
  outlet_rank <= lowest <= to < rank and every last in 0..=limit {
    every first in 0..=last {
      gets_past(city, ranking, rank, first, last)
        == (lowest < first or gets_past(city, ranking, to, first, last))
    }
  }
}

spec fn are_sound(city: Network, ranking: Ranking, shortcuts: [Shortcut], limit: Int) -> Bool {
  shortcuts.size == ranking.order.size and every rank, shortcut in shortcuts {
    if rank > limit {
      is_sound(city, ranking, rank, shortcut.to, shortcut.lowest, limit)
    }
  }
}

// `lowest` is the lowest of the rank's parent and all that those links out of it can get to.
spec fn is_lowest(
  city: Network,
  ranking: Ranking,
  rank: Int,
  outflows: [Size],
  lowest: Int,
) -> Bool {
  parent = ranking.parents.get(rank) else return false
  outlet_rank <= lowest <= parent and every first in 0..=parent {
    (lowest < first) == any_gets_past(city, ranking, outflows, first, rank)
  }
}

spec fn any_gets_past(
  city: Network,
  ranking: Ranking,
  outflows: [Size],
  first: Int,
  last: Int,
) -> Bool {
  any number in outflows {
    number < city.links.size and link_gets_past(city, ranking, city.links[number], first, last)
  }
}

proof fn drains_by_link(city: Network, link: Link, avoided: [Size]) {
  require city.links.has(link) and link.is_open
  require link.from < city.junctions.size and not avoided.has(link.from)
  require drains_without(city.junctions, city.links, link.to, avoided)
  claim drains_without(city.junctions, city.links, link.from, avoided)

  prove every steps: Steps {
    if drains_within(city.junctions, city.links, link.to, avoided, steps.count) {
      drains_within(
        city.junctions,
        city.links,
        link.from,
        avoided,
        Steps { count: max(steps.count, 0) + 1 }.count,
      )
    }
  }
}

proof fn avoiding_fewer_keeps_routes(
  city: Network,
  start: Size,
  avoided: [Size],
  fewer: [Size],
  steps: Int,
) {
  require every junction in fewer { avoided.has(junction) }
  require drains_within(city.junctions, city.links, start, avoided, steps)
  decreases steps
  claim drains_within(city.junctions, city.links, start, fewer, steps)

  if steps > 0
      and city.links.first_where(
        link => link.leaves(start)
          and drains_within(city.junctions, city.links, link.to, avoided, steps - 1)
      ) is some(exit) {
    avoiding_fewer_keeps_routes(city, exit.to, avoided, fewer, steps - 1)
  }
}

proof fn still_drains(city: Network, start: Size, avoided: [Size], fewer: [Size]) {
  require every junction in fewer { avoided.has(junction) }
  require drains_without(city.junctions, city.links, start, avoided)
  claim drains_without(city.junctions, city.links, start, fewer)

  prove every steps: Steps {
    if drains_within(city.junctions, city.links, start, avoided, steps.count) {
      drains_within(city.junctions, city.links, start, fewer, steps.count)
    }
  } by {
    avoiding_fewer_keeps_routes(city, start, avoided, fewer, steps.count)
  }
}

proof fn all_that_drain_are_ranked(
  city: Network,
  ranking: Ranking,
  start: Size,
  avoided: [Size],
  steps: Int,
) {
  require ranking.is_of(city) and drains_within(city.junctions, city.links, start, avoided, steps)
  decreases steps
  claim ranking.of(start) is not none

  if steps > 0
      and city.links.first_where(
        link => link.leaves(start)
          and drains_within(city.junctions, city.links, link.to, avoided, steps - 1)
      ) is some(exit) {
    all_that_drain_are_ranked(city, ranking, exit.to, avoided, steps - 1)
  }
}

proof fn drains_by_parent(city: Network, ranking: Ranking, rank: Int, avoided: [Size]) {
  require ranking.is_tree_in(city) and 0 <= rank < ranking.order.size
  require every junction in avoided { ranking.of(junction) is some(at) and at >= 0 and at != rank }
  require ranking.parents[rank] < 0
    or drains_without(city.junctions, city.links, ranking.order[ranking.parents[rank]], avoided)
  claim drains_without(city.junctions, city.links, ranking.order[rank], avoided)

  parent = ranking.parents[rank]
  if city.links.first_where(
    link => link.leaves(ranking.order[rank]) and ranking.of(link.to) == parent
  ) is some(exit) {
    drains_by_link(city, exit, avoided)
  }
}

// Water can follow the chain of parents to an ancestor that drains, if none between is avoided.
proof fn drains_by_parents(
  city: Network,
  ranking: Ranking,
  rank: Int,
  ancestor: Int,
  avoided: [Size],
) {
  require ranking.is_tree_in(city) and outlet_rank <= ancestor <= rank < ranking.order.size
  require descends(ranking.parents, rank, ancestor)
  require every junction in avoided {
    ranking.of(junction) is some(at) and at >= 0 and not ancestor < at <= rank
  }

  require ancestor < 0
    or drains_without(city.junctions, city.links, ranking.order[ancestor], avoided)
  decreases rank + 1
  claim rank < 0 or drains_without(city.junctions, city.links, ranking.order[rank], avoided)

  if rank > ancestor {
    drains_by_parents(city, ranking, ranking.parents[rank], ancestor, avoided)
    drains_by_parent(city, ranking, rank, avoided)
  }
}

proof fn only_lower_ranks_get_past(city: Network, ranking: Ranking, last: Int) {
  require ranking.is_tree_in(city) and last < ranking.order.size
  claim every first in 0..=last {
    every rank in outlet_rank..=last {
      gets_past(city, ranking, rank, first, last) == (rank < first)
    }
  } by {
    if rank < first {
      drains_by_parents(city, ranking, rank, outlet_rank, ranking.between(first, last))
    }
  }
}

proof fn leads_back_unless_past(city: Network, ranking: Ranking, link: Link, rank: Int) {
  require ranking.is_tree_in(city) and rank >= 0 and ranking.of(link.from) == rank
  claim if ranking.of(link.to) is not none {
    only_leads_back(city.junctions, city.links, link)
      != link_gets_past(city, ranking, link, rank, rank)
  }

  if ranking.of(link.to) is some(next) { drains_by_parents(city, ranking, next, outlet_rank, []) }
}

// A route from `rank` or above first goes below it either under the avoided ranks, or at an
// ancestor.
proof fn routes_turn_off_or_descend(
  city: Network,
  ranking: Ranking,
  rank: Int,
  first: Int,
  last: Int,
  start: Size,
  steps: Int,
) {
  require ranking.is_of(city) and 0 <= first <= last < rank < ranking.order.size
  require not gets_past(city, ranking, ranking.parents[rank], first, last)
  require every link in city.links {
    if link.leaves(ranking.order[rank]) { not link_gets_past(city, ranking, link, first, rank) }
  }

  require ranking.of(start) is some(own) and own >= rank
  require drains_within(city.junctions, city.links, start, ranking.between(first, last), steps)
  decreases steps
  claim drains_without(city.junctions, city.links, start, ranking.between(first, rank))

  avoided = ranking.between(first, last)
  if city.links.first_where(
    link => link.leaves(start)
      and drains_within(city.junctions, city.links, link.to, avoided, steps - 1)
  ) is some(exit) {
    all_that_drain_are_ranked(city, ranking, exit.to, avoided, steps - 1)
    if ranking.of(exit.to) is some(next) {
      if next >= rank {
        routes_turn_off_or_descend(city, ranking, rank, first, last, exit.to, steps - 1)
      } else if next > last {
        drains_by_parents(city, ranking, ranking.parents[rank], next, avoided)
      } else {
        drains_by_parents(city, ranking, next, outlet_rank, ranking.between(first, rank))
      }

      drains_by_link(city, exit, ranking.between(first, rank))
    }
  }
}

// The heart of the proof. A route that comes down between `last` and `rank` lands on an ancestor,
// since the search is depth-first, so the parent could have taken the water there too.
proof fn gets_past_by_link_or_parent(
  city: Network,
  ranking: Ranking,
  rank: Int,
  first: Int,
  last: Int,
) {
  require ranking.is_of(city) and 0 <= first <= last < rank < ranking.order.size
  claim gets_past(city, ranking, rank, first, last)
    == (gets_past(city, ranking, ranking.parents[rank], first, last) or any link in city.links {
      link.leaves(ranking.order[rank]) and link_gets_past(city, ranking, link, first, rank)
    })

  avoided = ranking.between(first, last)
  if gets_past(city, ranking, ranking.parents[rank], first, last) {
    drains_by_parent(city, ranking, rank, avoided)
  } else if city.links.first_where(
    link => link.leaves(ranking.order[rank]) and link_gets_past(city, ranking, link, first, rank)
  ) is some(exit) {
    still_drains(city, exit.to, ranking.between(first, rank), avoided)
    drains_by_link(city, exit, avoided)
  } else {
    prove every steps: Steps {
      not drains_within(city.junctions, city.links, ranking.order[rank], avoided, steps.count)
    } by {
      if drains_within(city.junctions, city.links, ranking.order[rank], avoided, steps.count) {
        routes_turn_off_or_descend(
          city,
          ranking,
          rank,
          first,
          last,
          ranking.order[rank],
          steps.count,
        )
      }
    }
  }
}

proof fn new_shortcut_is_sound(
  city: Network,
  ranking: Ranking,
  rank: Int,
  outflows: [Size],
  lowest: Int,
) {
  require ranking.is_of(city) and is_lowest(city, ranking, rank, outflows, lowest)
  require every number, link in city.links {
    outflows.has(number) == link.leaves(ranking.order[rank])
  }

  claim is_sound(city, ranking, rank, ranking.parents[rank], lowest, rank - 1)

  parent = ranking.parents[rank]
  prove every last in 0..rank {
    every first in 0..=last {
      gets_past(city, ranking, rank, first, last)
        == (lowest < first or gets_past(city, ranking, parent, first, last))
    }
  } by {
    gets_past_by_link_or_parent(city, ranking, rank, first, last)
    only_lower_ranks_get_past(city, ranking, last)
  }
}
