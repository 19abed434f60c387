// Compares the findings about the water in made-up towns with a slow model's, and with what was
// planted.
import random
import ../checks { findings_for, junctions_named, links_named, numbers, of_kind, town_count }
import ../findings { Finding }
import ../towns { Layout, Town, Way }
import ./water_model {
  Turn, are_due, area, as_traced, climb, cost_of_turning, downstream_of, drains, is_choked,
  largest_area_into, lifts, step_at, suspects_in, ways_out,
}

const draining_layouts: List<Layout> = [:tangle, :maze, :gated_maze, :stormy]

// A town as its water should be traced, and the findings for the town as it was entered.
fn traced_with_findings(town: Town) -> (Town, List<Finding>) {
  while_open = findings_for(Town { ..town, closed: [] })
  (as_traced(town, links_named(while_open, :reversed_link)), findings_for(town))
}

fn with_reversals_turned(town: Town, found: [Finding]) -> Town {
  var mended = copy town
  for number in links_named(found, :reversed_link) { mended.turn(number) }
  mended
}

// The links that a finding names, in its own order.
fn ways_of(town: Town, one: Finding) -> List<Way> {
  one.links.map(id => copy town.ways[numbers([id])[0]])
}

// The millimeters of each height that a line quotes.
fn heights_in(line: Str) -> List<Int> {
  line.words().filter(word => word.has('.')).filter_map(word => word.replace(".", "").to_int())
}

test "each junction that can't reach an outlet is named once, and no other is" {
  layout = each(draining_layouts)
  for seed in 0..town_count {
    (town, found) = traced_with_findings(layout.town(seed))
    named = junctions_named(found, :dead_end) + numbers(found.flat_map(one => copy one.cut_off))
    expect named.sorted() == town.places_where(place => not drains(town, place))
  }
}

test "turning the reversed links drains what they cut off, and leaves just the dead ends" {
  layout = each(draining_layouts)
  for seed in 0..town_count {
    (town, found) = traced_with_findings(layout.town(seed))
    mended = with_reversals_turned(town, found)
    for reversal in of_kind(found, :reversed_link) {
      expect numbers(reversal.cut_off).all(place => drains(mended, place))
    }

    for one in of_kind(found, :dead_end) {
      trap = Set.of(numbers(one.junctions))
      expect trap.all(place => downstream_of(mended, place) == trap)
      expect numbers(one.cut_off).all(place => {
        not drains(mended, place) and downstream_of(mended, place).has_all(trap)
      })
    }
  }
}

test "each reversal that's due is reported, and the right link is blamed" {
  layout = each(draining_layouts)
  var contested = 0
  for seed in 0..town_count {
    (town, found) = traced_with_findings(layout.town(seed))
    reversals = of_kind(found, :reversed_link)
      .map(one => Turn { way: numbers(one.links)[0], freed: numbers(one.cut_off) })
    suspects = suspects_in(town)
    expect are_due(town, town, suspects, reversals)
    if 0 < reversals.size < suspects.count(number => not drains(town, town.ways[number].to)) {
      contested += 1
    }
  }

  expect contested >= if layout == :stormy { 50 } else { 100 }
}

test "no other choice of links to turn drains more, or as much with fewer blamed" {
  layout = each(draining_layouts)
  for seed in 0..town_count {
    (town, found) = traced_with_findings(layout.town(seed))
    var choices: List<List<Int>> = [[]]
    for suspect in suspects_in(town) { choices += choices.map(choice => choice + [suspect]) }
    expect cost_of_turning(town, links_named(found, :reversed_link))
      == choices.map(choice => cost_of_turning(town, choice)).min()
  }
}

test "of channels that were entered backward, each is found and no other link is blamed" {
  layout = each(Layout.sound_tree, Layout.sound_with_branches)
  for seed in 0..500 {
    var town = layout.town(seed), rng = random.new(-seed), turned = List<Int>()
    expect findings_for(town) == []
    for number in 0..town.ways.size {
      if lifts(town.ways[number]) or rng.chance(0.7) { continue }
      town.turn(number)
      turned.push(number)
    }

    // Where water has another way out, a backward channel is only known to be uphill.
    found = findings_for(town)
    expect found.size == turned.size
    expect (links_named(found, :reversed_link) + links_named(found, :uphill)).sorted() == turned
    if layout == :sound_tree { expect links_named(found, :reversed_link) == turned }
  }
}

test "each climbing channel is reported once, and no pump, siphon or falling channel is" {
  allowed: Size = each(0, 1, 400)
  for seed in 0..town_count {
    var town = Layout.tangle.town(seed)
    town.thresholds.allowed_rise = allowed
    found = findings_for(town)
    for number, way in town.ways {
      is_reversed = links_named(found, :reversed_link).has(number)
      climbs = not lifts(way) and climb(town, way) > allowed
      reports = of_kind(found, :uphill).filter(one => numbers(one.links) == [number])
      expect reports.map(one => one.millimeters)
        == if climbs and not is_reversed { [climb(town, way)] } else { [] }
      if is_reversed { expect not lifts(way) and climb(town, way) >= 0 }
    }

    for one in of_kind(found, :uphill) + of_kind(found, :reversed_link) {
      way = ways_of(town, one)[0]
      expect one.junctions.map(id => numbers([id])[0]) == [way.from, way.to]
    }
  }
}

test "steps are where the plain rule puts them, with their height and their two channels" {
  for seed in 0..town_count {
    found = findings_for(Layout.tangle.town(seed))
    town = with_reversals_turned(Layout.tangle.town(seed), found)
    expect junctions_named(found, :uphill_step) == town.places_where(at => {
      step_at(town, at) is some(rise) and rise > town.thresholds.allowed_rise
    })

    for step in of_kind(found, :uphill_step) {
      at = numbers(step.junctions)[0]
      [way, out] = ways_of(town, step) else panic("a step names two links")
      expect way.to == at and out.from == at
      expect step.millimeters == step_at(town, at) and step.millimeters == out.start - way.end
    }
  }
}

test "a step's height can be worked out from the heights in its evidence" {
  for seed in 0..town_count {
    for step in of_kind(findings_for(Layout.tangle.town(seed)), :uphill_step) {
      [entry, entry_floor, exit, exit_floor] =
        step.evidence.flat_map(line => heights_in(line)) else panic("a step quotes four heights")
      expect step.millimeters == (exit - exit_floor) - (entry - entry_floor)
    }
  }
}

test "bottlenecks are where the plain rule puts them, with the largest way in and each way out" {
  layout = each(Layout.tangle, Layout.looped)
  var beside_loops = 0
  for seed in 0..town_count {
    entered = layout.town(seed)
    found = findings_for(entered)
    town = with_reversals_turned(entered, found)
    expect junctions_named(found, :bottleneck) == town.places_where(at => is_choked(town, at))

    for choke in of_kind(found, :bottleneck) {
      at = numbers(choke.junctions)[0]
      named = ways_of(town, choke)
      expect named[0].to == at and area(named[0]) == largest_area_into(town, at)
      expect named[1..] == ways_out(town, at)
      if named[1..].size < town.ways.count(way => way.from == at) { beside_loops += 1 }
    }
  }

  expect beside_loops >= if layout == :looped { 300 } else { 1 }
}

test "no loop that leaves a bottleneck and comes back to it hides it, or is named as a way out" {
  for seed in 0..town_count {
    var town = Layout.tangle.town(seed), rng = random.new(-seed)
    choke = of_kind(findings_for(town), :bottleneck).first() else continue
    at = numbers(choke.junctions)[0]
    if not drains(town, at) { continue }

    town.add_loop(at, edit rng)
    expect of_kind(findings_for(town), :bottleneck).any(one => {
      one.junctions == choke.junctions and one.links[1..] == choke.links[1..]
    })
  }
}

test "each channel that's too far below a junction is reported once, in order, at its deeper end" {
  for seed in 0..town_count {
    town = Layout.tangle.town(seed)
    var due = List<(List<Int>, List<Int>, Int?)>()
    for number, way in town.ways {
      (at, height) = if way.end < way.start { (way.to, way.end) } else { (way.from, way.start) }
      if not lifts(way) and height < -town.thresholds.tolerance {
        due.push(([number], [at], -height))
      }
    }

    found = findings_for(town)
    below = of_kind(found, :below_bottom)
    expect below.map(one => (numbers(one.links), numbers(one.junctions), one.millimeters)) == due
    expect found.last_items(below.size) == below
  }
}
