// Decides whether a party's boundary shows that all of its heights are off by the same amount.
import ./boundaries { Comparison }
import ./network { Link }

// How many independent junctions an offset needs.
pub type Several = Int where it >= 3

// The search for independent junctions could take exponential time, so it gives up after this many
// more tries than one pass takes. That covers every subset of 16 junctions, and every three of 80.
const max_extra_tries = 100_000

// `supporters` are the junctions that show the offset, out of `boundary_size`. `witnesses` are
// enough of them to meet the rule, no two of which are joined by a link. `agreeing_count` of the
// boundary's junctions agree with a neighbor without the offset.
pub data Offset {
  millimeters: Int,
  supporters: List<Comparison>,
  witnesses: List<Size>,
  boundary_size: Size,
  agreeing_count: Size,
}

// The `shortfall` is how many junctions the largest cluster lacks to be most of the boundary. Until
// that many have changed or been added, no offset can be supported.
pub type Verdict = supported(Offset) | unsupported(shortfall: Int)

pub spec fn lists_both_ends(adjacent: [List<Size>], links: [Link]) -> Bool {
  every link in links {
    link.from < adjacent.size
      and link.to < adjacent.size
      and adjacent[link.from].has(link.to)
      and adjacent[link.to].has(link.from)
  }
}

// Lists for each junction those that a link joins it to, in either direction.
pub fn adjacent_junctions(junction_count: Size, links: [Link]) -> List<List<Size>> {
  claim result.size == junction_count
  claim lists_both_ends(result, links)

  var adjacent = List.filled(junction_count, List<Size>())
  for link in links {
    adjacent[link.from].push(link.to)
    adjacent[link.to].push(link.from)
  }

  adjacent
}

// `boundary` has one comparison for each of a party's boundary junctions.
pub fn supported_offset(
  boundary: [Comparison],
  adjacent: [List<Size>],
  tolerance: Size,
  needed: Several,
) -> Verdict {
  // The evidence is real: each supporter is on the boundary, disagrees with its neighbor, and
  // would agree once the offset is taken off.
  claim if result is :supported(offset) {
    every supporter in offset.supporters {
      boundary.has(supporter)
        and supporter.difference.abs() > tolerance
        and (supporter.difference - offset.millimeters).abs() <= tolerance
    }
  }

  // Several of the supporters are independent.
  claim if result is :supported(offset) {
    offset.witnesses.size == needed and are_independent(offset.witnesses, adjacent)
  }

  claim if result is :supported(offset) {
    every witness in offset.witnesses {
      any supporter in offset.supporters { supporter.junction == witness }
    }
  }

  // A party that mostly agrees with its neighbors is never told to move.
  claim if result is :supported(offset) { 2 * offset.supporters.size > boundary.size }
  claim if result is :supported(offset) {
    offset.supporters.size
      >= 3 * boundary.count(comparison => comparison.difference.abs() <= tolerance)
  }

  // No supporter is counted twice or left out.
  claim if result is :supported(offset) {
    offset.boundary_size == boundary.size
      and offset.supporters == boundary.filter(comparison => {
        comparison.difference.abs() > tolerance
          and (comparison.difference - offset.millimeters).abs() <= tolerance
      })
  }

  apart = boundary.map(comparison => comparison.difference).filter(one => one.abs() > tolerance)
  agreeing_count = boundary.count(comparison => comparison.difference.abs() <= tolerance)
  majority = boundary.size / 2 + 1
  var most_supporters = 0
  for millimeters in cluster_centers(apart, tolerance) {
    supporters = boundary.filter(comparison => {
      comparison.difference.abs() > tolerance
        and (comparison.difference - millimeters).abs() <= tolerance
    })

    most_supporters = max(most_supporters, supporters.size)

    // A junction that already agrees counts heavily against, since the offset would spoil it.
    if supporters.size < majority or supporters.size < 3 * agreeing_count { break }

    candidates = least_joined_first(supporters, adjacent)
    witnesses = pick_independent(candidates, adjacent, needed) else continue
    return :supported(Offset {
      millimeters,
      supporters,
      witnesses,
      boundary_size: boundary.size,
      agreeing_count,
    })
  }

  :unsupported(max(majority - most_supporters, 0))
}

// A cluster is values that are all within `tolerance` of one center, and that no other could join.
// The largest comes first. Values outside a cluster, such as the differences from a neighbor that's
// wrong too, have no pull on its center.
fn cluster_centers(values: [Int], tolerance: Size) -> List<Int> {
  sorted = values.sorted()
  var ranked = List<(Int, Int)>(), start = 0
  for end, highest in sorted {
    while highest - sorted[start] > 2 * tolerance { start += 1 }
    lowest = sorted[start]
    if sorted.get(end + 1) is some(next) and next - lowest <= 2 * tolerance { continue }

    size = end + 1 - start
    median = sorted[(start + end) / 2]
    ranked.push((-size, median.clamp(highest - tolerance, lowest + tolerance)))
  }

  ranked.sorted().map(((_, center)) => center)
}

// In this order, picking a junction rules out few others.
fn least_joined_first(supporters: [Comparison], adjacent: [List<Size>]) -> List<Size> {
  junctions = supporters.map(comparison => comparison.junction)
  is_supporter = Set.of(junctions)
  ranked = junctions.map(junction => {
    (Set.of(adjacent[junction]).count(other => is_supporter.has(other)), junction)
  })

  ranked.sorted().map(((_, junction)) => junction)
}

// The two ends of a link were often leveled from one setup, and so share any slip that was made
// there. They count as one piece of evidence.
//
// This picks each junction that it can, in order, and takes back a pick when too few are left.
fn pick_independent(junctions: [Size], adjacent: [List<Size>], needed: Several) -> List<Size>? {
  claim if result is some(found) { found.size == needed and are_independent(found, adjacent) }
  claim if result is some(found) {
    every junction in found { junctions.has(junction) }
  }

  var picked = List<Size>(), after_picks = List<Size>(), next: Size = 0
  var is_picked = Set<Size>()
  for _ in 0..(junctions.size + max_extra_tries) {
    invariant are_independent(picked, adjacent) and every one in picked { is_picked.has(one) }

    while junctions.size - next < needed - picked.size {
      invariant are_independent(picked, adjacent) and every one in picked { is_picked.has(one) }

      next = try after_picks.pop()
      _ = is_picked.swap_remove(try picked.pop())
    }

    junction = junctions[next]
    next += 1
    if is_picked.has(junction) or adjacent[junction].any(other => is_picked.has(other)) { continue }
    picked.push(junction)
    is_picked.add(junction)
    after_picks.push(next)
    if picked.size == needed { return picked }
  }

  none
}

spec fn are_independent(junctions: [Size], adjacent: [List<Size>]) -> Bool {
  every later in 0..junctions.size {
    every earlier in 0..later {
      junctions[earlier] != junctions[later]
        and junctions[later] < adjacent.size
        and not adjacent[junctions[later]].has(junctions[earlier])
    }
  }
}
