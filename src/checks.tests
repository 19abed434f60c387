// Runs the whole checker on made-up towns.
import random
import ./findings { Finding, Kind }
import ./towns { Layout, Town, Way }

pub const town_count = 3000

pub fn findings_for(town: Town, row_order: Int = 0) -> List<Finding> {
  findings_in(town.network(row_order), town)
}

// Checks the city with the town's options.
pub fn findings_in(city: Network, town: Town) -> List<Finding> {
  trusted = Set.of(town.trusted.filter_map(survey => city.survey_named("s{survey}")))
  findings.describe(city, check(city, town.thresholds, trusted), trusted)
}

pub fn of_kind(found: [Finding], kind: Kind) -> List<Finding> {
  found.filter(one => one.kind == kind)
}

pub fn numbers(names: [Text]) -> List<Int> {
  names.map(id => id[1..].to_int() else panic("a name is a letter and a number")).sorted()
}

pub fn links_named(found: [Finding], kind: Kind) -> List<Int> {
  numbers(of_kind(found, kind).flat_map(one => copy one.links))
}

pub fn junctions_named(found: [Finding], kind: Kind) -> List<Int> {
  numbers(of_kind(found, kind).flat_map(one => copy one.junctions))
}

// The words quote heights and line numbers, which some tests change on purpose.
fn without_words(found: [Finding]) -> List<Finding> {
  found.map(one => Finding { ..one, summary: "", evidence: [] })
}

fn downstream_of(town: Town, start: Int) -> Set<Int> {
  var reached = Set.of([start])
  for _ in town.places {
    for way in town.ways {
      if reached.has(way.from) { reached.add(way.to) }
    }
  }

  reached
}

fn drains(town: Town, place: Int) -> Bool {
  downstream_of(town, place).any(other => town.places[other].is_outlet)
}

fn lifts(way: Way) -> Bool { way.kind == "pump" or way.kind == "siphon" }

fn climb(town: Town, way: Way) -> Int {
  town.bottom(way.to, way.survey) + way.end - town.bottom(way.from, way.survey) - way.start
}

fn with_reversals_turned(town: Town, found: [Finding]) -> Town {
  var mended = copy town
  for number in links_named(found, :reversed_link) { mended.turn(number) }
  mended
}

test "the towns have every kind of finding" {
  var kinds = List<Kind>()
  for seed in 0..town_count {
    kinds.append(findings_for(Layout.tangle.town(seed)).map(one => one.kind))
  }

  for kind in Kind.all { expect kinds.count(seen => seen == kind) >= 30 }
}

const draining_layouts: List<Layout> = [:tangle, :maze, :gated_maze, :stormy]

// A town as its water should be traced, and the findings for the town as it was entered.
fn traced_with_findings(town: Town) -> (Town, List<Finding>) {
  (as_traced(town), findings_for(town))
}

// A closed gate leads nowhere. Once any is closed, a link that isn't reversed with every gate open
// is taken at its word, like a pump.
fn as_traced(town: Town) -> Town {
  if town.closed.is_empty() { return town }
  var traced = Town { ..town, closed: [] }
  reversed_while_open = links_named(findings_for(traced), :reversed_link)
  for number, edit way in traced.ways {
    if town.closed.has(number) { way.to = way.from }
    if not reversed_while_open.has(number) { way.kind = "pump" }
  }

  traced
}

test "each junction that can't reach an outlet is named once, and no other is" {
  layout = each(draining_layouts)
  for seed in 0..town_count {
    (town, found) = traced_with_findings(layout.town(seed))
    named = junctions_named(found, :dead_end) + numbers(found.flat_map(one => copy one.cut_off))
    expect named.sorted() == town.places_where(place => not drains(town, place))
  }
}

test "turning the reversed links drains what they cut off, and leaves just the dead ends" {
  layout = each(draining_layouts)
  for seed in 0..town_count {
    (town, found) = traced_with_findings(layout.town(seed))
    mended = with_reversals_turned(town, found)
    for reversal in of_kind(found, :reversed_link) {
      expect numbers(reversal.cut_off).all(place => drains(mended, place))
    }

    for one in of_kind(found, :dead_end) {
      trap = Set.of(numbers(one.junctions))
      expect trap.all(place => downstream_of(mended, place) == trap)
      expect numbers(one.cut_off).all(place => {
        not drains(mended, place) and downstream_of(mended, place).has_all(trap)
      })
    }
  }
}

fn is_turnable(town: Town, way: Way) -> Bool { not lifts(way) and climb(town, way) >= 0 }

// The links that could be backward, and lead to no place that would stay stranded whatever was
// turned.
fn suspects_in(town: Town) -> List<Int> {
  var both_ways = copy town, suspects = List<Int>()
  for way in town.ways {
    if is_turnable(town, way) {
      both_ways.ways.push(Way { ..way, from: way.to, to: way.from })
    }
  }

  hopeless = Set.of(town.places_where(place => not drains(both_ways, place)))
  for number, way in town.ways {
    if is_turnable(town, way) and not downstream_of(town, way.to).has_any(hopeless) {
      suspects.push(number)
    }
  }

  suspects
}

// Of two links into the same place or loop, one that climbs is blamed before a level one, and then
// the first by name.
fn is_blamed_before(town: Town, first: Int, second: Int) -> Bool {
  (a, b) = (town.ways[first], town.ways[second])
  a_climbs = climb(town, a) > town.thresholds.allowed_rise
  b_climbs = climb(town, b) > town.thresholds.allowed_rise
  downstream_of(town, b.to).has(a.to)
    and downstream_of(town, a.to).has(b.to)
    and (not a_climbs, first) < (not b_climbs, second)
}

// Whether the reversals can be made in some order, so that each is the one to blame in its turn
// and frees just what it says, and no link that would free anything is left.
fn are_due(town: Town, mended: Town, suspects: [Int], reversals: [Finding]) -> Bool {
  stranded = mended.places_where(place => not drains(mended, place))
  useful = suspects.filter(number => {
    stranded.has(town.ways[number].to) and not stranded.has(town.ways[number].from)
  })

  if reversals.is_empty() { return useful.is_empty() }
  reversals.any(reversal => {
    number = numbers(reversal.links)[0]
    var next = copy mended
    next.turn(number)
    useful.has(number)
      and not useful.any(other => is_blamed_before(town, other, number))
      and numbers(reversal.cut_off) == stranded.filter(place => drains(next, place))
      and are_due(town, next, suspects, reversals.filter(other => other != reversal))
  })
}

test "each reversal that's due is reported, and the right link is blamed" {
  layout = each(draining_layouts)
  var contested = 0
  for seed in 0..town_count {
    (town, found) = traced_with_findings(layout.town(seed))
    reversals = of_kind(found, :reversed_link)
    suspects = suspects_in(town)
    expect are_due(town, town, suspects, reversals)
    if 0 < reversals.size < suspects.count(number => not drains(town, town.ways[number].to)) {
      contested += 1
    }
  }

  expect contested >= if layout == :stormy { 50 } else { 100 }
}

fn stranded_once_turned(town: Town, turned: [Int]) -> List<Int> {
  var is_drained = town.places.map(place => place.is_outlet)
  for _ in town.places {
    for number, way in town.ways {
      (from, to) = if turned.has(number) { (way.to, way.from) } else { (way.from, way.to) }
      if is_drained[to] { is_drained[from] = true }
    }
  }

  town.places_where(place => not is_drained[place])
}

// How many places stay stranded, how many level links are blamed, and how many links in all.
fn cost_of_turning(town: Town, turned: [Int]) -> (Int, Int, Int) {
  level = turned.count(number => climb(town, town.ways[number]) <= town.thresholds.allowed_rise)
  (stranded_once_turned(town, turned).size, level, turned.size)
}

test "no other choice of links to turn drains more, or as much with fewer blamed" {
  layout = each(draining_layouts)
  for seed in 0..town_count {
    (town, found) = traced_with_findings(layout.town(seed))
    var choices: List<List<Int>> = [[]]
    for suspect in suspects_in(town) { choices += choices.map(choice => choice + [suspect]) }
    expect cost_of_turning(town, links_named(found, :reversed_link))
      == choices.map(choice => cost_of_turning(town, choice)).min()
  }
}

test "of channels that were entered backward, each is found and no other link is blamed" {
  layout = each(Layout.sound_tree, Layout.sound_with_branches)
  for seed in 0..500 {
    var town = layout.town(seed), rng = random.new(-seed), turned = List<Int>()
    expect findings_for(town) == []
    for number in 0..town.ways.size {
      if lifts(town.ways[number]) or rng.chance(0.7) { continue }
      town.turn(number)
      turned.push(number)
    }

    // Where water has another way out, a backward channel is only known to be uphill.
    found = findings_for(town)
    expect found.size == turned.size
    expect (links_named(found, :reversed_link) + links_named(found, :uphill)).sorted() == turned
    if layout == :sound_tree { expect links_named(found, :reversed_link) == turned }
  }
}

test "each climbing channel is reported once, and no pump, siphon or falling channel is" {
  allowed: Size = each(0, 1, 400)
  for seed in 0..town_count {
    var town = Layout.tangle.town(seed)
    town.thresholds.allowed_rise = allowed
    found = findings_for(town)
    for number, way in town.ways {
      is_reversed = links_named(found, :reversed_link).has(number)
      climbs = not lifts(way) and climb(town, way) > allowed
      reports = of_kind(found, :uphill).filter(one => numbers(one.links) == [number])
      expect reports.map(one => one.millimeters)
        == if climbs and not is_reversed { [climb(town, way)] } else { [] }
      if is_reversed { expect not lifts(way) and climb(town, way) >= 0 }
    }

    for one in of_kind(found, :uphill) + of_kind(found, :reversed_link) {
      way = ways_of(town, one)[0]
      expect one.junctions.map(id => numbers([id])[0]) == [way.from, way.to]
    }
  }
}

// The links that a finding names, in its own order.
fn ways_of(town: Town, one: Finding) -> List<Way> {
  one.links.map(id => copy town.ways[numbers([id])[0]])
}

// The most that water from any channel has to climb to leave the place.
fn step_at(town: Town, at: Int) -> Int? {
  outs = town.ways.filter(way => way.from == at)
  if town.places[at].is_outlet or outs.any(out => lifts(out)) { return none }
  ins = town.ways.filter(way => way.to == at and not lifts(way))
  ins.filter_map(way => outs.map(out => out.start - way.end).min()).max()
}

test "steps are where the plain rule puts them, with their height and their two channels" {
  for seed in 0..town_count {
    found = findings_for(Layout.tangle.town(seed))
    town = with_reversals_turned(Layout.tangle.town(seed), found)
    expect junctions_named(found, :uphill_step) == town.places_where(at => {
      step_at(town, at) is some(rise) and rise > town.thresholds.allowed_rise
    })

    for step in of_kind(found, :uphill_step) {
      at = numbers(step.junctions)[0]
      [way, out] = ways_of(town, step) else panic("a step names two links")
      expect way.to == at and out.from == at
      expect step.millimeters == step_at(town, at) and step.millimeters == out.start - way.end
    }
  }
}

// The millimeters of each height that a line quotes.
fn heights_in(line: Str) -> List<Int> {
  line.words().filter(word => word.has('.')).filter_map(word => word.replace(".", "").to_int())
}

test "a step's height can be worked out from the heights in its evidence" {
  for seed in 0..town_count {
    for step in of_kind(findings_for(Layout.tangle.town(seed)), :uphill_step) {
      [entry, entry_floor, exit, exit_floor] =
        step.evidence.flat_map(line => heights_in(line)) else panic("a step quotes four heights")
      expect step.millimeters == (exit - exit_floor) - (entry - entry_floor)
    }
  }
}

// In billionths of a square millimeter, with another value of pi than the code's.
fn area(way: Way) -> Int {
  match way.section {
    :round(diameter) => 785_398_163 * diameter * diameter
    :rectangle(width, depth) => 1_000_000_000 * width * depth
  }
}

fn largest_area_into(town: Town, at: Int) -> Int? {
  town.ways.filter(way => way.to == at and way.kind != "pump").map(way => area(way)).max()
}

// Leaves out each link whose water drains, but wouldn't if nothing left the place.
fn ways_out(town: Town, at: Int) -> List<Way> {
  blocked = Town { ..town, ways: town.ways.filter(way => way.from != at) }
  town.ways.filter(way => way.from == at and drains(town, way.to) == drains(blocked, way.to))
}

test "bottlenecks are where the plain rule puts them, with the largest way in and each way out" {
  layout = each(Layout.tangle, Layout.looped)
  var beside_loops = 0
  for seed in 0..town_count {
    entered = layout.town(seed)
    found = findings_for(entered)
    town = with_reversals_turned(entered, found)
    expect junctions_named(found, :bottleneck) == town.places_where(at => {
      outs = ways_out(town, at)
      if town.places[at].is_outlet or outs.is_empty() { return false }
      outs.all(out => out.kind != "pump")
        and largest_area_into(town, at) is some(largest)
        and largest >= town.thresholds.bottleneck_ratio * outs.sum(out => area(out))
    })

    for choke in of_kind(found, :bottleneck) {
      at = numbers(choke.junctions)[0]
      named = ways_of(town, choke)
      expect named[0].to == at and area(named[0]) == largest_area_into(town, at)
      expect named[1..] == ways_out(town, at)
      if named[1..].size < town.ways.count(way => way.from == at) { beside_loops += 1 }
    }
  }

  expect beside_loops >= if layout == :looped { 300 } else { 1 }
}

test "no loop that leaves a bottleneck and comes back to it hides it, or is named as a way out" {
  for seed in 0..town_count {
    var town = Layout.tangle.town(seed), rng = random.new(-seed)
    choke = of_kind(findings_for(town), :bottleneck).first() else continue
    at = numbers(choke.junctions)[0]
    if not drains(town, at) { continue }

    town.add_loop(at, edit rng)
    expect of_kind(findings_for(town), :bottleneck).any(one => {
      one.junctions == choke.junctions and one.links[1..] == choke.links[1..]
    })
  }
}

test "each channel that's too far below a junction is reported once, in order, at its deeper end" {
  for seed in 0..town_count {
    town = Layout.tangle.town(seed)
    var due = List<(List<Int>, List<Int>, Int?)>()
    for number, way in town.ways {
      (at, height) = if way.end < way.start { (way.to, way.end) } else { (way.from, way.start) }
      if not lifts(way) and height < -town.thresholds.tolerance {
        due.push(([number], [at], -height))
      }
    }

    found = findings_for(town)
    below = of_kind(found, :below_bottom)
    expect below.map(one => (numbers(one.links), numbers(one.junctions), one.millimeters)) == due
    expect found.last_items(below.size) == below
  }
}

test "raising or lowering the whole town changes no finding" (seed: Int, shift: i16) {
  var moved = Layout.tangle.town(seed)
  for survey in moved.surveys() { moved.raise(survey, shift) }
  expect without_words(findings_for(moved)) == without_words(findings_for(Layout.tangle.town(seed)))
}

fn flow_findings(town: Town) -> List<Finding> {
  without_words(findings_for(town))
    .filter(one => one.kind is not :reference_error | :height_mismatch)
}

test "a wrong reference level sets off no finding about the flow" (seed: Int, shift: i16) {
  var moved = Layout.tangle.town(seed)
  moved.raise(each(moved.surveys()), shift)
  expect flow_findings(moved) == flow_findings(Layout.tangle.town(seed))
}

test "trusting a survey changes no finding about the flow" (seed: Int) {
  var trusting = Layout.tangle.town(seed)
  trusting.trust_some(seed)
  expect flow_findings(trusting) == flow_findings(Layout.tangle.town(seed))
}

test "the order of the rows changes no finding" (seed: Int, row_order: Int) {
  town = Layout.tangle.town(seed)
  expect without_words(findings_for(town, row_order: row_order))
    == without_words(findings_for(town))
}

// Leaves out the findings about the surveys' levels, and about a closed gate's own heights.
fn about_the_water(town: Town, found: [Finding]) -> List<Finding> {
  found.filter(one => match one.kind {
    :reference_error | :height_mismatch => false
    :uphill | :below_bottom => not town.closed.has(numbers(one.links)[0])
    :dead_end | :reversed_link | :uphill_step | :bottleneck => true
  })
}

// The finding as it would be if a dead end said nothing of its closed gates.
fn without_gates(one: Finding) -> Finding {
  if one.kind != :dead_end { return one }
  Finding {
    ..one,
    summary: one.summary.replace("no open link", "no link"),
    evidence: one.evidence.filter(line => not line.contains(" is closed ")),
    links: [],
  }
}

test "closing gates never adds a reversed link" {
  var kept = 0
  for seed in 0..town_count {
    town = Layout.stormy.town(seed)
    reversed = links_named(findings_for(town), :reversed_link)
    while_open = links_named(findings_for(Town { ..town, closed: [] }), :reversed_link)
    expect reversed.all(number => while_open.has(number))
    if not town.closed.is_empty() { kept += reversed.size }
  }

  expect kept >= 100
}

test "water is followed as if the closed gates weren't there, unless that would turn other links" {
  var changed = 0
  for seed in 0..town_count {
    town = Layout.stormy.town(seed)
    opened = Town { ..town, closed: [] }
    var gateless = opened.network()
    gateless.links.retain(link => not town.closed.has(numbers([link.id])[0]))

    found = about_the_water(town, findings_for(town))
    expected = about_the_water(town, findings_in(gateless, town))
    if links_named(found, :reversed_link) != links_named(expected, :reversed_link) { continue }
    expect found.map(one => without_gates(one)) == expected
    if found != about_the_water(town, findings_for(opened)) { changed += 1 }
  }

  expect changed >= 1000
}

test "a closed gate that climbs is uphill, and closing it changes no other finding about heights" {
  for seed in 0..town_count {
    town = Layout.stormy.town(seed)
    found = findings_for(town)
    expect links_named(found, :uphill).filter(number => town.closed.has(number))
      == town.closed.filter(number => climb(town, town.ways[number]) > town.thresholds.allowed_rise)

    while_open = findings_for(Town { ..town, closed: [] })
    for kind in [Kind.reference_error, :height_mismatch, :below_bottom] {
      expect of_kind(found, kind) == of_kind(while_open, kind)
    }
  }
}

test "a dead end names just the closed gates that start in it and end outside, in order" {
  var with_several = 0, with_one_inside = 0
  for seed in 0..town_count {
    town = Layout.stormy.town(seed)
    for one in of_kind(findings_for(town), :dead_end) {
      trap = numbers(one.junctions)
      starting = town.closed.filter(number => trap.has(town.ways[number].from))
      leaving = starting.filter(number => not trap.has(town.ways[number].to))
      expect one.links == leaving.map(number => "L{number.zero_pad(2)}")
      expect one.summary.starts_with(if leaving.is_empty() { "no link" } else { "no open link" })
      expect one.evidence.count(line => line.contains(" is closed ")) == leaving.size
      if leaving.size > 1 { with_several += 1 }
      if leaving != starting { with_one_inside += 1 }
    }
  }

  expect with_several >= 100 and with_one_inside >= 10
}
