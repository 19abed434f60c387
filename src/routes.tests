import random

// Every way to choose at most one arc out of each junction.
fn choices_of(junction_count: Int, arcs: [Arc]) -> List<List<Size>> {
  var choices: List<List<Size>> = [[]]
  for junction in 0..junction_count {
    earlier = copy choices
    for number, arc in arcs {
      if arc.from == junction { choices += earlier.map(choice => choice + [number]) }
    }
  }

  choices
}

test "the arcs lead to a goal from wherever one can be reached, and no others are cheaper" {
  for seed in 0..3000 {
    var rng = random.new(seed)
    is_goal = List.filled_by(2 + rng.below(6), _ => rng.chance(0.2))
    arcs = List.filled_by(rng.below(16), _ => {
      Arc { from: rng.below(is_goal.size), to: rng.below(is_goal.size) }
    })

    costs: List<Int> = arcs.map(arc => rng.below(6) + if is_goal[arc.to] { 4 } else { 0 })
    valid = choices_of(is_goal.size, arcs).filter(choice => {
      reaches_goal(is_goal, choice.map(number => arcs[number])) == reaches_goal(is_goal, arcs)
    })

    found = cheapest_arcs(is_goal, arcs, costs)
    expect valid.has(found.sorted_by(number => arcs[number].from))
    expect found.sum(number => costs[number])
      == valid.map(choice => choice.sum(number => costs[number])).min()
  }
}

test "loops that are nested 100,000 deep take little time" {
  // Each junction has a free arc to both of its neighbors, and a dear one to the goal.
  goal: Size = 100_000
  var arcs = List<Arc>()
  for at in 1..goal {
    arcs += [Arc { from: at, to: at - 1 }, Arc { from: at - 1, to: at }, Arc { from: at, to: goal }]
  }

  costs: List<Int> = arcs.map(arc => if arc.to == goal { 1 } else { 0 })
  found = cheapest_arcs(List.filled_by(goal + 1, at => at == goal), arcs, costs)
  expect found.size == goal and found.sum(number => costs[number]) == 1
}
