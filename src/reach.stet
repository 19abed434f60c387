// Follows arcs to find where water could go.

// A way for water to pass from one junction to another.
pub data Arc { from: Size, to: Size }

pub spec data Steps { count: Int }

// Whether the junction is a goal, or at most `steps` arcs lead from it to one.
pub spec fn is_within(is_goal: [Bool], arcs: [Arc], junction: Int, steps: Int) -> Bool {
  decreases steps

  if not 0 <= junction < is_goal.size { return false }
  if is_goal[junction] { return true }
  if steps <= 0 { return false }
  any arc in arcs {
    arc.from == junction and is_within(is_goal, arcs, arc.to, steps - 1)
  }
}

// Says for each junction whether it's a goal, or arcs lead from it to one.
pub fn reaches_goal(is_goal: [Bool], arcs: [Arc]) -> List<Bool> {
  require arcs.all(arc => arc.from < is_goal.size and arc.to < is_goal.size)

  claim result.size == is_goal.size
  claim every junction, is_reached in result {
    is_reached == any steps: Steps { is_within(is_goal, arcs, junction, steps.count) }
  }

  feeders = feeders_of(is_goal.size, arcs)
  var reaches = copy is_goal, pending = positions_of(is_goal)
  spec var rounds = 0
  while pending.pop() is some(junction) {
    invariant every at in pending { at < reaches.size and reaches[at] }

    // A goal stays marked.
    invariant every at in 0..reaches.size {
      if is_goal[at] { reaches[at] }
    }

    invariant every at in 0..reaches.size {
      if reaches[at] { is_within(is_goal, arcs, at, rounds) }
    }

    // So when nothing is pending, no arc leads from an unmarked junction to a marked one.
    invariant every arc in arcs {
      if reaches[arc.to] { reaches[arc.from] or pending.has(arc.to) }
    }

    prove every at in 0..reaches.size {
      if reaches[at] { is_within(is_goal, arcs, at, rounds + 1) }
    } by {
      one_more_step(is_goal, arcs, at, rounds)
    }

    for done, feeder in feeders[junction] {
      invariant every at in pending { at < reaches.size and reaches[at] }
      invariant every at in 0..reaches.size {
        if is_goal[at] { reaches[at] }
      }

      invariant every at in 0..reaches.size {
        if reaches[at] { is_within(is_goal, arcs, at, rounds + 1) }
      }

      invariant every arc in arcs {
        if reaches[arc.to] and arc.to != junction { reaches[arc.from] or pending.has(arc.to) }
      }

      invariant every earlier in feeders[junction][..done] { reaches[earlier] }

      if not reaches[feeder] {
        reaches[feeder] = true
        pending.push(feeder)
      }
    }

    spec rounds += 1
  }

  prove every at in 0..reaches.size {
    every steps: Steps {
      if is_within(is_goal, arcs, at, steps.count) { reaches[at] }
    }
  } by {
    covers_routes(is_goal, arcs, reaches, at, steps.count)
  }

  reaches
}

proof fn one_more_step(is_goal: [Bool], arcs: [Arc], junction: Int, steps: Int) {
  decreases steps
  claim if is_within(is_goal, arcs, junction, steps) {
    is_within(is_goal, arcs, junction, steps + 1)
  }

  if steps > 0 {
    prove every arc in arcs {
      if is_within(is_goal, arcs, arc.to, steps - 1) { is_within(is_goal, arcs, arc.to, steps) }
    } by {
      one_more_step(is_goal, arcs, arc.to, steps - 1)
    }
  }
}

// Marks that cover the goals, and whatever has an arc to a mark, cover every route to a goal.
proof fn covers_routes(is_goal: [Bool], arcs: [Arc], marks: [Bool], junction: Int, steps: Int) {
  require marks.size == is_goal.size
  require every arc in arcs { arc.from < marks.size and arc.to < marks.size }
  require every at in 0..marks.size {
    if is_goal[at] { marks[at] }
  }

  require every arc in arcs {
    if marks[arc.to] { marks[arc.from] }
  }

  decreases steps
  claim if is_within(is_goal, arcs, junction, steps) { marks[junction] }

  if steps > 0 {
    prove every arc in arcs {
      if is_within(is_goal, arcs, arc.to, steps - 1) { marks[arc.to] }
    } by {
      covers_routes(is_goal, arcs, marks, arc.to, steps - 1)
    }
  }
}

// Lists for each junction the junctions that have an arc to it.
fn feeders_of(junction_count: Size, arcs: [Arc]) -> List<List<Size>> {
  claim result.size == junction_count
  claim every arc in arcs { result[arc.to].has(arc.from) }
  claim every to, feeding in result {
    every from in feeding { arcs.has(Arc { from, to }) }
  }

  var feeders = List.filled(junction_count, List<Size>())
  for arc in arcs { feeders[arc.to].push(arc.from) }
  feeders
}

pub fn positions_of(flags: [Bool]) -> List<Size> {
  claim every position in result { position < flags.size }
  claim every position, is_set in flags { result.has(position) == is_set }

  var positions = List<Size>()
  for position, is_set in flags {
    if is_set { positions.push(position) }
  }

  positions
}
