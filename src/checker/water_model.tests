// A slow, plain reading of the rules about where water goes. It calls none of the checks' code, so
// that one slip can't change both.
import ../towns { Town, Way }

// A link that's called reversed, and the places that turning it is said to free.
pub data Turn { way: Int, freed: List<Int> }

// A closed gate leads nowhere. Once any is closed, a link that isn't reversed with every gate open
// is taken at its word, like a pump.
pub fn as_traced(town: Town, reversed_while_open: [Int]) -> Town {
  if town.closed.is_empty() { return town }
  var traced = Town { ..town, closed: [] }
  for number, edit way in traced.ways {
    if town.closed.has(number) { way.to = way.from }
    if not reversed_while_open.has(number) { way.kind = "pump" }
  }

  traced
}

pub fn downstream_of(town: Town, start: Int) -> Set<Int> {
  var reached = Set.of([start])
  for _ in town.places {
    for way in town.ways {
      if reached.has(way.from) { reached.add(way.to) }
    }
  }

  reached
}

pub fn drains(town: Town, place: Int) -> Bool {
  downstream_of(town, place).any(other => town.places[other].is_outlet)
}

pub fn lifts(way: Way) -> Bool { way.kind == "pump" or way.kind == "siphon" }

pub fn climb(town: Town, way: Way) -> Int {
  town.bottom(way.to, way.survey) + way.end - town.bottom(way.from, way.survey) - way.start
}

fn is_turnable(town: Town, way: Way) -> Bool { not lifts(way) and climb(town, way) >= 0 }

// The links that could be backward, and lead to no place that would stay stranded whatever was
// turned.
pub fn suspects_in(town: Town) -> List<Int> {
  var both_ways = copy town, suspects = List<Int>()
  for way in town.ways {
    if is_turnable(town, way) {
      both_ways.ways.push(Way { ..way, from: way.to, to: way.from })
    }
  }

  hopeless = Set.of(town.places_where(place => not drains(both_ways, place)))
  for number, way in town.ways {
    if is_turnable(town, way) and not downstream_of(town, way.to).has_any(hopeless) {
      suspects.push(number)
    }
  }

  suspects
}

// Of two links into the same place or loop, one that climbs is blamed before a level one, and then
// the first by name.
fn is_blamed_before(town: Town, first: Int, second: Int) -> Bool {
  (a, b) = (town.ways[first], town.ways[second])
  a_climbs = climb(town, a) > town.thresholds.allowed_rise
  b_climbs = climb(town, b) > town.thresholds.allowed_rise
  downstream_of(town, b.to).has(a.to)
    and downstream_of(town, a.to).has(b.to)
    and (not a_climbs, first) < (not b_climbs, second)
}

// Whether the reversals can be made in some order, so that each is the one to blame in its turn
// and frees just what it says, and no link that would free anything is left.
pub fn are_due(town: Town, mended: Town, suspects: [Int], reversals: [Turn]) -> Bool {
  stranded = mended.places_where(place => not drains(mended, place))
  useful = suspects.filter(number => {
    stranded.has(town.ways[number].to) and not stranded.has(town.ways[number].from)
  })

  if reversals.is_empty() { return useful.is_empty() }
  reversals.any(reversal => {
    number = reversal.way
    var next = copy mended
    next.turn(number)
    useful.has(number)
      and not useful.any(other => is_blamed_before(town, other, number))
      and reversal.freed == stranded.filter(place => drains(next, place))
      and are_due(town, next, suspects, reversals.filter(other => other != reversal))
  })
}

fn stranded_once_turned(town: Town, turned: [Int]) -> List<Int> {
  var is_drained = town.places.map(place => place.is_outlet)
  for _ in town.places {
    for number, way in town.ways {
      (from, to) = if turned.has(number) { (way.to, way.from) } else { (way.from, way.to) }
      if is_drained[to] { is_drained[from] = true }
    }
  }

  town.places_where(place => not is_drained[place])
}

// How many places stay stranded, how many level links are blamed, and how many links in all.
pub fn cost_of_turning(town: Town, turned: [Int]) -> (Int, Int, Int) {
  level = turned.count(number => climb(town, town.ways[number]) <= town.thresholds.allowed_rise)
  (stranded_once_turned(town, turned).size, level, turned.size)
}

// The most that water from any channel has to climb to leave the place.
pub fn step_at(town: Town, at: Int) -> Int? {
  outs = town.ways.filter(way => way.from == at)
  if town.places[at].is_outlet or outs.any(out => lifts(out)) { return none }
  ins = town.ways.filter(way => way.to == at and not lifts(way))
  ins.filter_map(way => outs.map(out => out.start - way.end).min()).max()
}

// In billionths of a square millimeter, with another value of pi than the code's.
pub fn area(way: Way) -> Int {
  match way.section {
    :round(diameter) => 785_398_163 * diameter * diameter
    :rectangle(width, depth) => 1_000_000_000 * width * depth
  }
}

pub fn largest_area_into(town: Town, at: Int) -> Int? {
  town.ways.filter(way => way.to == at and way.kind != "pump").map(way => area(way)).max()
}

// Leaves out each link whose water drains, but wouldn't if nothing left the place.
pub fn ways_out(town: Town, at: Int) -> List<Way> {
  blocked = Town { ..town, ways: town.ways.filter(way => way.from != at) }
  town.ways.filter(way => way.from == at and drains(town, way.to) == drains(blocked, way.to))
}

pub fn is_choked(town: Town, at: Int) -> Bool {
  outs = ways_out(town, at)
  if town.places[at].is_outlet or outs.is_empty() { return false }
  outs.all(out => out.kind != "pump")
    and largest_area_into(town, at) is some(largest)
    and largest >= town.thresholds.bottleneck_ratio * outs.sum(out => area(out))
}
