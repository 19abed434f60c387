// Follows arcs to find where water could go.

// A way for water to pass from one junction to another.
pub data Arc { from: Size, to: Size }

// Says for each junction whether it's a goal, or arcs lead from it to one.
pub fn reaches_goal(is_goal: [Bool], arcs: [Arc]) -> List<Bool> {
  feeders = feeders_of(is_goal.size, arcs)
  var reaches = copy is_goal, pending = positions_of(is_goal)
  while pending.pop() is some(junction) {
    for feeder in feeders[junction] {
      if not reaches[feeder] {
        reaches[feeder] = true
        pending.push(feeder)
      }
    }
  }

  reaches
}

// Lists for each junction the junctions that have an arc to it.
fn feeders_of(junction_count: Size, arcs: [Arc]) -> List<List<Size>> {
  var feeders = List.filled(junction_count, List<Size>())
  for arc in arcs { feeders[arc.to].push(arc.from) }
  feeders
}

pub fn positions_of(flags: [Bool]) -> List<Size> {
  var positions = List<Size>()
  for position, is_set in flags {
    if is_set { positions.push(position) }
  }

  positions
}
