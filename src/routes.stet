// Finds the cheapest set of arcs that leads every junction to a goal, by Edmonds' algorithm for a
// minimum spanning arborescence. It takes O(n log² n) time for n arcs.
//
// Each junction takes its cheapest exit. Where those exits form a loop, its members become one
// group, which takes an exit in the same way. That exit replaces a member's own, so it only costs
// the difference.
import graph { UnionFind }
import ./reach { Arc, reaches_goal }

// A junction, or a loop of smaller groups. Each exit is a price and an arc's position, and it costs
// the group that price less `paid`.
type Group {
  exits: Heap<(Int, Size)> = Heap(),
  paid: Int = 0,
  chosen: Size? = none,
  parent: Size? = none,
}

// The first groups are the junctions, and each loop comes after its members. `outermost` has the
// largest group so far for each root of `merged`.
type Forest { groups: List<Group>, merged: UnionFind, outermost: List<Size> }

// Returns the position of one arc out of each junction that isn't a goal and can reach one. `costs`
// has a cost for each arc. Of a group's equally cheap exits, it takes the first.
pub fn cheapest_arcs(is_goal: [Bool], arcs: [Arc], costs: [Int]) -> List<Size> {
  var forest = Forest {
    groups: List.filled(is_goal.size, Group {}),
    merged: UnionFind(),
    outermost: List.filled_by(is_goal.size, junction => junction),
  }

  can_reach = reaches_goal(is_goal, arcs)
  for number, arc in arcs {
    if is_goal[arc.from] or not can_reach[arc.to] { continue }
    forest.groups[arc.from].add_exit(number, costs[number])
  }

  var connected = UnionFind(), group: Size = 0
  while group < forest.groups.size {
    if forest.choose_exit(group, arcs) is some(exit) {
      closes_loop = not connected.union(exit.from, exit.to)
      if closes_loop { forest.merge_loop(group, arcs) }
    }

    group += 1
  }

  forest.kept_exits(arcs)
}

fn Group.add_exit(edit self, arc: Size, cost: Int) {
  @exits.push((cost + @paid, arc), (a, b) => a < b)
}

fn Forest.group_of(edit self, junction: Size) -> Size { @outermost[@merged.find(junction)] }

// Returns none for a goal, and for a junction that can't reach one.
fn Forest.choose_exit(edit self, group: Size, arcs: [Arc]) -> Arc? {
  loop {
    (price, number) = try @groups[group].exits.pop((a, b) => a < b)
    if @group_of(arcs[number].to) == group { continue }
    @groups[group].chosen = number
    @groups[group].paid = price
    return arcs[number]
  }
}

fn Forest.chosen_arc(self, group: Size, arcs: [Arc]) -> Arc {
  arcs[@groups[group].chosen else panic("each member of a loop has chosen an exit")]
}

fn Forest.merge_loop(edit self, first: Size, arcs: [Arc]) {
  var members = List<Size>(), next = first
  loop {
    members.push(next)
    next = @group_of(@chosen_arc(next, arcs).to)
    if next == first { break }
  }

  junction = @chosen_arc(first, arcs).from
  var whole = Group {}
  for member in members {
    _ = @merged.union(junction, @chosen_arc(member, arcs).from)
    edit inner = @groups[member]
    inner.parent = @groups.size

    // Only the shorter list of exits is moved, or nested loops would take quadratic time.
    var other = Group { exits: replace(edit inner.exits, Heap()), paid: inner.paid }
    if other.exits.size > whole.exits.size { swap(edit whole, edit other) }
    for (price, number) in other.exits.unordered() { whole.add_exit(number, price - other.paid) }
  }

  @outermost[@merged.find(junction)] = @groups.size
  @groups.push(whole)
}

// A group's exit replaces those of the smaller groups that it starts in.
fn Forest.kept_exits(self, arcs: [Arc]) -> List<Size> {
  var kept = List<Size>(), is_replaced = List.filled(@groups.size, false)
  for group in reverse 0..@groups.size {
    if is_replaced[group] { continue }
    number = @groups[group].chosen else continue
    kept.push(number)

    var inner = arcs[number].from
    while inner != group {
      is_replaced[inner] = true
      inner = @groups[inner].parent else panic("a group's exit starts inside it")
    }
  }

  kept
}
