// Runs the whole checker on made-up towns.
import random
import ./findings { Finding, Kind }
import ./towns { Layout, Town, Way }

pub const town_count = 3000

pub fn findings_for(town: Town, row_order: Int = 0) -> List<Finding> {
  findings_in(town.network(row_order), town)
}

// Checks the city with the town's options.
pub fn findings_in(city: Network, town: Town) -> List<Finding> {
  trusted = Set.of(town.trusted.filter_map(survey => city.survey_named("s{survey}")))
  findings.describe(city, check(city, town.thresholds, trusted), trusted)
}

pub fn of_kind(found: [Finding], kind: Kind) -> List<Finding> {
  found.filter(one => one.kind == kind)
}

pub fn numbers(names: [Text]) -> List<Int> {
  names.map(id => id[1..].to_int() else panic("a name is a letter and a number")).sorted()
}

pub fn links_named(found: [Finding], kind: Kind) -> List<Int> {
  numbers(of_kind(found, kind).flat_map(one => copy one.links))
}

pub fn junctions_named(found: [Finding], kind: Kind) -> List<Int> {
  numbers(of_kind(found, kind).flat_map(one => copy one.junctions))
}

// The words quote heights and line numbers, which some tests change on purpose.
fn without_words(found: [Finding]) -> List<Finding> {
  found.map(one => Finding { ..one, summary: "", evidence: [] })
}

fn downstream_of(town: Town, start: Int) -> Set<Int> {
  var reached = Set.of([start])
  for _ in town.places {
    for way in town.ways {
      if reached.has(way.from) { reached.add(way.to) }
    }
  }

  reached
}

fn drains(town: Town, place: Int) -> Bool {
  downstream_of(town, place).any(other => town.places[other].is_outlet)
}

fn lifts(way: Way) -> Bool { way.kind == "pump" or way.kind == "siphon" }

fn climb(town: Town, way: Way) -> Int {
  town.bottom(way.to, way.survey) + way.end - town.bottom(way.from, way.survey) - way.start
}

fn with_reversals_turned(town: Town, found: [Finding]) -> Town {
  var mended = copy town
  for number in links_named(found, :reversed_link) { mended.turn(number) }
  mended
}

test "the towns have every kind of finding" {
  var kinds = List<Kind>()
  for seed in 0..town_count {
    kinds.append(findings_for(Layout.tangle.town(seed)).map(one => one.kind))
  }

  for kind in Kind.all { expect kinds.count(seen => seen == kind) >= 30 }
}

const draining_layouts: List<Layout> = [:tangle, :maze, :gated_maze, :stormy]

// A town as its water should be traced, and the findings for the town as it was entered.
fn traced_with_findings(town: Town) -> (Town, List<Finding>) {
  (as_traced(town), findings_for(town))
}

// A closed gate leads nowhere. Once any is closed, a link that isn't reversed with every gate open
// is taken at its word, like a pump.
fn as_traced(town: Town) -> Town {
  if town.closed.is_empty() { return town }
  var traced = Town { ..town, closed: [] }
  reversed_while_open = links_named(findings_for(traced), :reversed_link)
  for number, edit way in traced.ways {
    if town.closed.has(number) { way.to = way.from }
    if not reversed_while_open.has(number) { way.kind = "pump" }
  }

  traced
}

test "each junction that can't reach an outlet is named once, and no other is" {
  layout = each(draining_layouts)
  for seed in 0..town_count {
    (town, found) = traced_with_findings(layout.town(seed))
    named = junctions_named(found, :dead_end) + numbers(found.flat_map(one => copy one.cut_off))
    expect named.sorted() == town.places_where(place => not drains(town, place))
  }
}

test "turning the reversed links drains what they cut off, and leaves just the dead ends" {
  layout = each(draining_layouts)
  for seed in 0..town_count {
    (town, found) = traced_with_findings(layout.town(seed))
    mended = with_reversals_turned(town, found)
    for reversal in of_kind(found, :reversed_link) {
      expect numbers(reversal.cut_off).all(place => drains(mended, place))
    }

    for one in of_kind(found, :dead_end) {
      trap = Set.of(numbers(one.junctions))
      expect trap.all(place => downstream_of(mended, place) == trap)
      expect numbers(one.cut_off).all(place => {
        not drains(mended, place) and downstream_of(mended, place).has_all(trap)
      })
    }
  }
}

fn is_turnable(town: Town, way: Way) -> Bool { not lifts(way) and climb(town, way) >= 0 }

// The links that could be backward, and lead to no place that would stay stranded whatever was
// turned.
fn suspects_in(town: Town) -> List<Int> {
  var both_ways = copy town, suspects = List<Int>()
  for way in town.ways {
    if is_turnable(town, way) {
      both_ways.ways.push(Way { ..way, from: way.to, to: way.from })
    }
  }

  hopeless = Set.of(town.places_where(place => not drains(both_ways, place)))
  for number, way in town.ways {
    if is_turnable(town, way) and not downstream_of(town, way.to).has_any(hopeless) {
      suspects.push(number)
    }
  }

  suspects
}

// Of two links into the same place or loop, one that climbs is blamed before a level one, and then
// the first by name.
fn is_blamed_before(town: Town, first: Int, second: Int) -> Bool {
  (a, b) = (town.ways[first], town.ways[second])
  a_climbs = climb(town, a) > town.thresholds.allowed_rise
  b_climbs = climb(town, b) > town.thresholds.allowed_rise
  downstream_of(town, b.to).has(a.to)
    and downstream_of(town, a.to).has(b.to)
    and (not a_climbs, first) < (not b_climbs, second)
}

// Whether the reversals can be made in some order, so that each is the one to blame in its turn
// and frees just what it says, and no link that would free anything is left.
fn are_due(town: Town, mended: Town, suspects: [Int], reversals: [Finding]) -> Bool {
  stranded = mended.places_where(place => not drains(mended, place))
  useful = suspects.filter(number => {
    stranded.has(town.ways[number].to) and not stranded.has(town.ways[number].from)
  })

  if reversals.is_empty() { return useful.is_empty() }
  reversals.any(reversal => {
    number = numbers(reversal.links)[0]
    var next = copy mended
    next.turn(number)
    useful.has(number)
      and not useful.any(other => is_blamed_before(town, other, number))
      and numbers(reversal.cut_off) == stranded.filter(place => drains(next, place))
      and are_due(town, next, suspects, reversals.filter(other => other != reversal))
  })
}

test "each reversal that's due is reported, and the right link is blamed" {
  layout = each(draining_layouts)
  var contested = 0
  for seed in 0..town_count {
    (town, found) = traced_with_findings(layout.town(seed))
    reversals = of_kind(found, :reversed_link)
    suspects = suspects_in(town)
    expect are_due(town, town, suspects, reversals)
    if 0 < reversals.size < suspects.count(number => not drains(town, town.ways[number].to)) {
      contested += 1
    }
  }

  expect contested >= if layout == :stormy { 50 } else { 100 }
}

fn stranded_once_turned(town: Town, turned: [Int]) -> List<Int> {
  var is_drained = town.places.map(place => place.is_outlet)
  for _ in town.places {
    for number, way in town.ways {
      (from, to) = if turned.has(number) { (way.to, way.from) } else { (way.from, way.to) }
      if is_drained[to] { is_drained[from] = true }
    }
  }

  town.places_where(place => not is_drained[place])
}

// How many places stay stranded, how many level links are blamed, and how many links in all.
fn cost_of_turning(town: Town, turned: [Int]) -> (Int, Int, Int) {
  level = turned.count(number => climb(town, town.ways[number]) <= town.thresholds.allowed_rise)
  (stranded_once_turned(town, turned).size, level, turned.size)
}

test "no other choice of links to turn drains more, or as much with fewer blamed" {
  layout = each(draining_layouts)
  for seed in 0..town_count {
    (town, found) = traced_with_findings(layout.town(seed))
    var choices: List<List<Int>> = [[]]
    for suspect in suspects_in(town) { choices += choices.map(choice => choice + [suspect]) }
    expect cost_of_turning(town, links_named(found, :reversed_link))
      == choices.map(choice => cost_of_turning(town, choice)).min()
  }
}

test "of channels that were entered backward, each is found and no other link is blamed" {
  layout = each(Layout.sound_tree, Layout.sound_with_branches)
  for seed in 0..500 {
    var town = layout.town(seed), rng = random.new(-seed), turned = List<Int>()
    expect findings_for(town) == []
    for number in 0..town.ways.size {
      if lifts(town.ways[number]) or rng.chance(0.7) { continue }
      town.turn(number)
      turned.push(number)
    }

    // Where water has another way out, a backward channel is only known to be uphill.
    found = findings_for(town)
    expect found.size == turned.size
    expect (links_named(found, :reversed_link) + links_named(found, :uphill)).sorted() == turned
    if layout == :sound_tree { expect links_named(found, :reversed_link) == turned }
  }
}

test "each climbing channel is reported once, and no pump, siphon or falling channel is" {
  allowed: Size = each(0, 1, 400)
  for seed in 0..town_count {
    var town = Layout.tangle.town(seed)
    town.thresholds.allowed_rise = allowed
    found = findings_for(town)
    for number, way in town.ways {
      is_reversed = links_named(found, :reversed_link).has(number)
      climbs = not lifts(way) and climb(town, way) > allowed
      reports = of_kind(found, :uphill).filter(one => numbers(one.links) == [number])
      expect reports.map(one => one.millimeters)
        == if climbs and not is_reversed { [climb(town, way)] } else { [] }
      if is_reversed { expect not lifts(way) and climb(town, way) >= 0 }
    }

    for one in of_kind(found, :uphill) + of_kind(found, :reversed_link) {
      way = ways_of(town, one)[0]
      expect one.junctions.map(id => numbers([id])[0]) == [way.from, way.to]
    }
  }
}

// The links that a finding names, in its own order.
fn ways_of(town: Town, one: Finding) -> List<Way> {
  one.links.map(id => copy town.ways[numbers([id])[0]])
}

// The most that water from any channel has to climb to leave the place.
fn step_at(town: Town, at: Int) -> Int? {
  outs = town.ways.filter(way => way.from == at)
  if town.places[at].is_outlet or outs.any(out => lifts(out)) { return none }
  ins = town.ways.filter(way => way.to == at and not lifts(way))
  ins.filter_map(way => outs.map(out => out.start - way.end).min()).max()
}

test "steps are where the plain rule puts them, with their height and their two channels" {
  for seed in 0..town_count {
    found = findings_for(Layout.tangle.town(seed))
    town = with_reversals_turned(Layout.tangle.town(seed), found)
    expect junctions_named(found, :uphill_step) == town.places_where(at => {
      step_at(town, at) is some(rise) and rise > town.thresholds.allowed_rise
    })

    for step in of_kind(found, :uphill_step) {
      at = numbers(step.junctions)[0]
      [way, out] = ways_of(town, step) else panic("a step names two links")
      expect way.to == at and out.from == at
      expect step.millimeters == step_at(town, at) and step.millimeters == out.start - way.end
    }
  }
}

// The millimeters of each height that a line quotes.
fn heights_in(line: Str) -> List<Int> {
  line.words().filter(word => word.has('.')).filter_map(word => word.replace(".", "").to_int())
}

test "a step's height can be worked out from the heights in its evidence" {
  for seed in 0..town_count {
    for step in of_kind(findings_for(Layout.tangle.town(seed)), :uphill_step) {
      [entry, entry_floor, exit, exit_floor] =
        step.evidence.flat_map(line => heights_in(line)) else panic("a step quotes four heights")
      expect step.millimeters == (exit - exit_floor) - (entry - entry_floor)
    }
  }
}

// In billionths of a square millimeter, with another value of pi than the code's.
fn area(way: Way) -> Int {
  match way.section {
    :round(diameter) => 785_398_163 * diameter * diameter
    :rectangle(width, depth) => 1_000_000_000 * width * depth
  }
}

fn largest_area_into(town: Town, at: Int) -> Int? {
  town.ways.filter(way => way.to == at and way.kind != "pump").map(way => area(way)).max()
}

// Leaves out each link whose water drains, but wouldn't if nothing left the place.
fn ways_out(town: Town, at: Int) -> List<Way> {
  blocked = Town { ..town, ways: town.ways.filter(way => way.from != at) }
  town.ways.filter(way => way.from == at and drains(town, way.to) == drains(blocked, way.to))
}

test "bottlenecks are where the plain rule puts them, with the largest way in and each way out" {
  layout = each(Layout.tangle, Layout.looped)
  var beside_loops = 0
  for seed in 0..town_count {
    entered = layout.town(seed)
    found = findings_for(entered)
    town = with_reversals_turned(entered, found)
    expect junctions_named(found, :bottleneck) == town.places_where(at => {
      outs = ways_out(town, at)
      if town.places[at].is_outlet or outs.is_empty() { return false }
      outs.all(out => out.kind != "pump")
        and largest_area_into(town, at) is some(largest)
        and largest >= town.thresholds.bottleneck_ratio * outs.sum(out => area(out))
    })

    for choke in of_kind(found, :bottleneck) {
      at = numbers(choke.junctions)[0]
      named = ways_of(town, choke)
      expect named[0].to == at and area(named[0]) == largest_area_into(town, at)
      expect named[1..] == ways_out(town, at)
      if named[1..].size < town.ways.count(way => way.from == at) { beside_loops += 1 }
    }
  }

  expect beside_loops >= if layout == :looped { 300 } else { 1 }
}

test "no loop that leaves a bottleneck and comes back to it hides it, or is named as a way out" {
  for seed in 0..town_count {
    var town = Layout.tangle.town(seed), rng = random.new(-seed)
    choke = of_kind(findings_for(town), :bottleneck).first() else continue
    at = numbers(choke.junctions)[0]
    if not drains(town, at) { continue }

    town.add_loop(at, edit rng)
    expect of_kind(findings_for(town), :bottleneck).any(one => {
      one.junctions == choke.junctions and one.links[1..] == choke.links[1..]
    })
  }
}

test "each channel that's too far below a junction is reported once, in order, at its deeper end" {
  for seed in 0..town_count {
    town = Layout.tangle.town(seed)
    var due = List<(List<Int>, List<Int>, Int?)>()
    for number, way in town.ways {
      (at, height) = if way.end < way.start { (way.to, way.end) } else { (way.from, way.start) }
      if not lifts(way) and height < -town.thresholds.tolerance {
        due.push(([number], [at], -height))
      }
    }

    found = findings_for(town)
    below = of_kind(found, :below_bottom)
    expect below.map(one => (numbers(one.links), numbers(one.junctions), one.millimeters)) == due
    expect found.last_items(below.size) == below
  }
}

fn are_apart(town: Town, a: Int, b: Int) -> Bool {
  a != b and not town.ways.any(way => (way.from, way.to) == (a, b) or (way.to, way.from) == (a, b))
}

// Whether any `count` of the places are all apart from each other.
fn has_apart(town: Town, places: [Int], count: Int) -> Bool {
  if count == 0 { return true }
  first = places.first() else return false
  has_apart(town, places.filter(other => are_apart(town, first, other)), count - 1)
    or has_apart(town, places[1..], count)
}

fn spread_at(town: Town, at: Int) -> Int {
  bottoms = town.places[at].bottoms.filter_map(bottom => bottom).sorted()
  bottoms[bottoms.size - 1] - bottoms[0]
}

const surveyed_layouts: List<Layout> = [:tangle, :patchwork, :districts]

test "each offset has enough junctions apart that it mends, and what's left is a mismatch" {
  layout = each(surveyed_layouts)
  has_trust = each(false, true)
  for seed in 0..town_count {
    var town = layout.town(seed)
    if has_trust { town.trust_some(seed) }
    found = findings_for(town)
    tolerance = town.thresholds.tolerance
    for blame in blames_in(found) {
      for survey in blame.surveys { town.raise(survey, -blame.millimeters) }
      expect has_apart(town, blame.places, town.thresholds.min_junctions)
      for at in blame.places {
        expect gap_at(town, at, blame.surveys) is some(gap) and gap.abs() <= tolerance
      }
    }

    expect junctions_named(found, :height_mismatch)
      == town.places_where(at => spread_at(town, at) > tolerance)
    for mismatch in of_kind(found, :height_mismatch) {
      expect mismatch.millimeters == spread_at(town, numbers(mismatch.junctions)[0])
    }
  }
}

data Blame { surveys: List<Int>, millimeters: Int, places: List<Int> }

fn blames_in(found: [Finding]) -> List<Blame> {
  of_kind(found, :reference_error).map(error => {
    surveys = match (error.survey, error.surveys) {
      (some(one), none) => numbers([one])
      (none, some(several)) if several.size > 1 => numbers(several)
      else => panic("it names either one survey or several")
    }

    millimeters = error.millimeters else panic("it has an offset")
    Blame { surveys, millimeters, places: numbers(error.junctions) }
  })
}

fn listed_by(town: Town, surveys: [Int]) -> List<Int> {
  town.places_where(at => surveys.any(survey => town.places[at].bottoms[survey] is not none))
}

fn is_match(town: Town, a: Int, b: Int) -> Bool {
  gaps = town.places.filter_map(place => (try place.bottoms[a]) - (try place.bottoms[b]))
  2 * gaps.count(gap => gap.abs() <= town.thresholds.tolerance) > gaps.size
}

fn groups_in(town: Town) -> List<List<Int>> {
  var groups = List<List<Int>>()
  for survey in town.surveys() {
    joined = groups.filter(group => group.any(member => is_match(town, member, survey)))
    groups.retain(group => not joined.has(group))
    groups.push(joined.flat_map(group => copy group).sorted() + [survey])
  }

  groups
}

// These surveys, and all that are in a group with one of them.
fn with_their_groups(surveys: [Int], groups: [List<Int>]) -> List<Int> {
  groups.filter(group => surveys.any(survey => group.has(survey))).flat_map(group => copy group)
}

// How far a member is above an outsider, and which outsider, for each such pair at the place.
fn pairs_at(town: Town, at: Int, members: [Int]) -> List<(Int, Int)> {
  bottoms = town.places[at].bottoms
  var pairs = List<(Int, Int)>()
  for member in members {
    own = bottoms[member] else continue
    for outsider, bottom in bottoms {
      if bottom is some(other) and not members.has(outsider) { pairs.push((own - other, outsider)) }
    }
  }

  pairs
}

fn closest_at(town: Town, at: Int, members: [Int]) -> (Int, Int)? {
  pairs_at(town, at, members).min_by(((gap, _)) => gap.abs())
}

fn gap_at(town: Town, at: Int, members: [Int]) -> Int? { (try closest_at(town, at, members)).0 }

// Tries each cluster of similar differences that's not part of a larger one, largest first.
fn due_blame(town: Town, surveys: [Int]) -> Blame? {
  tolerance = town.thresholds.tolerance
  boundary = town.places_where(_ => true).filter_map(at => (try gap_at(town, at, surveys), at))
  agreeing = boundary.count(((gap, _)) => gap.abs() <= tolerance)
  clusters = boundary.sorted().map(((lowest, _)) => {
    boundary.filter(((gap, _)) => gap.abs() > tolerance and lowest <= gap <= lowest + 2 * tolerance)
  })

  for cluster in clusters.sorted_by(cluster => -cluster.size) {
    if clusters.any(other => other.size > cluster.size and cluster.all(one => other.has(one))) {
      continue
    }

    if 2 * cluster.size <= boundary.size or cluster.size < 3 * agreeing { continue }
    places = cluster.map(((_, at)) => at)
    if not has_apart(town, places, town.thresholds.min_junctions) { continue }

    gaps = cluster.map(((gap, _)) => gap).sorted()
    var millimeters = gaps[(gaps.size - 1) / 2]
    while gaps.any(gap => gap > millimeters + tolerance) { millimeters += 1 }
    while gaps.any(gap => gap < millimeters - tolerance) { millimeters -= 1 }
    return nearest_fit(town, Blame { surveys, millimeters, places })
  }

  none
}

// Tries offsets ever further from the blame's own, for one that suits every member and outsider.
fn nearest_fit(town: Town, blame: Blame) -> Blame {
  tolerance = town.thresholds.tolerance
  pairs = blame.places.flat_map(at => pairs_at(town, at, blame.surveys))
  for distance in 0..=(2 * tolerance) {
    for millimeters in [blame.millimeters - distance, blame.millimeters + distance] {
      if pairs.all(((gap, _)) => (gap - millimeters).abs() <= tolerance) {
        return Blame { ..blame, millimeters }
      }
    }
  }

  blame
}

// The lowest is blamed first.
fn rank(town: Town, blame: Blame) -> (Int, Int, Int, Int) {
  listed = listed_by(town, blame.surveys)
  agreeing = listed.count(at => {
    gap_at(town, at, blame.surveys) is some(gap) and gap.abs() <= town.thresholds.tolerance
  })

  (agreeing - blame.places.size, listed.size, blame.surveys[0], blame.surveys.size)
}

fn is_too_large(town: Town, blame: Blame, groups: [List<Int>]) -> Bool {
  against = blame.places.filter_map(at => (try closest_at(town, at, blame.surveys)).1)
  blame.surveys.size > 1
    and listed_by(town, blame.surveys).size
      > listed_by(town, with_their_groups(against, groups)).size
}

// The town as it would be if only these surveys listed its places.
fn as_seen_by(town: Town, surveys: [Int]) -> Town {
  var seen = copy town
  for edit place in seen.places {
    for survey in 0..place.bottoms.size {
      if not surveys.has(survey) { place.bottoms[survey] = none }
    }
  }

  seen
}

// Judges each group that isn't settled, in a town of just itself and those that are.
fn due_outward(edit town: Town, groups: [List<Int>]) -> List<Blame> {
  var blames = List<Blame>(), settled = with_their_groups(town.trusted, groups)
  loop {
    due = groups
      .filter(group => not settled.has(group[0]))
      .filter_map(group => due_blame(as_seen_by(town, settled + group), group))
    worst =
      due.min_by(blame => rank(as_seen_by(town, settled + blame.surveys), blame)) else return blames

    for survey in worst.surveys { town.raise(survey, -worst.millimeters) }
    settled.extend(worst.surveys)
    blames.push(worst)
  }
}

// Judges every survey and group afresh after each correction.
fn due_blames(take town: Town) -> List<Blame> {
  groups = groups_in(town)
  var blames = due_outward(edit town, groups)
  var left = groups + town.surveys().map(survey => List.filled(1, survey))
  loop {
    spared = town.trusted + blames.flat_map(blame => copy blame.surveys)
    left.retain(surveys => not surveys.any(survey => spared.has(survey)))
    due = left
      .filter_map(surveys => due_blame(town, surveys))
      .filter(blame => not is_too_large(town, blame, groups))
    worst = due.min_by(blame => rank(town, blame)) else return blames

    for survey in worst.surveys { town.raise(survey, -worst.millimeters) }
    blames.push(worst)
  }
}

test "each offset that's due is reported, and the right survey or group is blamed" {
  var with_several = 0, with_group = 0
  for seed in 0..town_count {
    for layout in surveyed_layouts {
      town = layout.town(seed)
      blames = blames_in(findings_for(town))
      expect blames == due_blames(town)
      if blames.size > 1 { with_several += 1 }
      if blames.any(blame => blame.surveys.size > 1) { with_group += 1 }
    }
  }

  expect with_several >= 100 and with_group >= 300
}

test "with trusted surveys, each offset that's due is reported, outward from them first" {
  var changed = 0
  for seed in 0..town_count {
    for layout in surveyed_layouts {
      var town = layout.town(seed)
      untrusting = blames_in(findings_for(town))
      town.trust_some(seed)
      blames = blames_in(findings_for(town))
      expect blames == due_blames(town)
      if blames != untrusting { changed += 1 }
    }
  }

  expect changed >= 1000
}

test "where one survey is moved, only it or a smaller group is blamed, for just that height" {
  var found_count = 0
  for seed in 0..town_count {
    var town = Layout.sound_patchwork.town(seed)
    survey = seed % town.surveys().size
    millimeters = [town.thresholds.tolerance + 1, -1850, 900_000][seed / 7 % 3]
    town.raise(survey, millimeters)

    // If one neighbor lists the whole boundary, nothing shows which of the two has moved.
    places = town.places_where(at => gap_at(town, at, [survey]) is not none)
    surveys = town.surveys()
    if surveys.count(other => places.all(at => town.places[at].bottoms[other] is not none)) > 1 {
      continue
    }

    // The same goes for a group, and then the larger side is taken to be right.
    rival = groups_in(town).first_where(group => {
      listed = listed_by(town, group)
      places.all(at => listed.has(at))
        and (listed.size, group[0]) < (listed_by(town, [survey]).size, survey)
    })

    found = findings_for(town)
    if has_apart(town, places, town.thresholds.min_junctions) {
      planted = Blame { surveys: [survey], millimeters, places }
      due = match rival {
        some(group) => Blame { surveys: group, millimeters: -millimeters, places }
        none => planted
      }

      expect blames_in(found) == [due] and found.size == 1
      if rival is none { found_count += 1 }

      // Trusting any survey of that group puts the blame where it belongs.
      group = rival else continue
      town.trusted = [group[seed % group.size]]
      expect blames_in(findings_for(town)) == [planted] and findings_for(town).size == 1
    } else {
      expect junctions_named(found, :height_mismatch) == places and found.size == places.size
    }
  }

  expect found_count >= 500
}

// Taking off what was planted would leave no mismatch, so none is needed.
test "where surveys that agreed are moved together, that's one finding, however many meet" {
  has_trust = each(false, true)
  for seed in 0..town_count {
    var town = Layout.crowded.town(seed), rng = random.new(-seed)
    expect findings_for(town) == []

    millimeters = [1850, -300][rng.below(2)]
    for survey in 0..=rng.below(town.surveys().size - 1) { town.raise(survey, millimeters) }
    if has_trust { town.trusted = [rng.below(town.surveys().size)] }
    expect findings_for(town).map(one => one.kind) == [:reference_error]
  }
}

test "raising or lowering the whole town changes no finding" (seed: Int, shift: i16) {
  var moved = Layout.tangle.town(seed)
  for survey in moved.surveys() { moved.raise(survey, shift) }
  expect without_words(findings_for(moved)) == without_words(findings_for(Layout.tangle.town(seed)))
}

fn flow_findings(town: Town) -> List<Finding> {
  without_words(findings_for(town))
    .filter(one => one.kind is not :reference_error | :height_mismatch)
}

test "a wrong reference level sets off no finding about the flow" (seed: Int, shift: i16) {
  var moved = Layout.tangle.town(seed)
  moved.raise(each(moved.surveys()), shift)
  expect flow_findings(moved) == flow_findings(Layout.tangle.town(seed))
}

test "trusting a survey changes no finding about the flow" (seed: Int) {
  var trusting = Layout.tangle.town(seed)
  trusting.trust_some(seed)
  expect flow_findings(trusting) == flow_findings(Layout.tangle.town(seed))
}

test "the order of the rows changes no finding" (seed: Int, row_order: Int) {
  town = Layout.tangle.town(seed)
  expect without_words(findings_for(town, row_order: row_order))
    == without_words(findings_for(town))
}

// Leaves out the findings about the surveys' levels, and about a closed gate's own heights.
fn about_the_water(town: Town, found: [Finding]) -> List<Finding> {
  found.filter(one => match one.kind {
    :reference_error | :height_mismatch => false
    :uphill | :below_bottom => not town.closed.has(numbers(one.links)[0])
    :dead_end | :reversed_link | :uphill_step | :bottleneck => true
  })
}

// The finding as it would be if a dead end said nothing of its closed gates.
fn without_gates(one: Finding) -> Finding {
  if one.kind != :dead_end { return one }
  Finding {
    ..one,
    summary: one.summary.replace("no open link", "no link"),
    evidence: one.evidence.filter(line => not line.contains(" is closed ")),
    links: [],
  }
}

test "closing gates never adds a reversed link" {
  var kept = 0
  for seed in 0..town_count {
    town = Layout.stormy.town(seed)
    reversed = links_named(findings_for(town), :reversed_link)
    while_open = links_named(findings_for(Town { ..town, closed: [] }), :reversed_link)
    expect reversed.all(number => while_open.has(number))
    if not town.closed.is_empty() { kept += reversed.size }
  }

  expect kept >= 100
}

test "water is followed as if the closed gates weren't there, unless that would turn other links" {
  var changed = 0
  for seed in 0..town_count {
    town = Layout.stormy.town(seed)
    opened = Town { ..town, closed: [] }
    var gateless = opened.network()
    gateless.links.retain(link => not town.closed.has(numbers([link.id])[0]))

    found = about_the_water(town, findings_for(town))
    expected = about_the_water(town, findings_in(gateless, town))
    if links_named(found, :reversed_link) != links_named(expected, :reversed_link) { continue }
    expect found.map(one => without_gates(one)) == expected
    if found != about_the_water(town, findings_for(opened)) { changed += 1 }
  }

  expect changed >= 1000
}

test "a closed gate that climbs is uphill, and closing it changes no other finding about heights" {
  for seed in 0..town_count {
    town = Layout.stormy.town(seed)
    found = findings_for(town)
    expect links_named(found, :uphill).filter(number => town.closed.has(number))
      == town.closed.filter(number => climb(town, town.ways[number]) > town.thresholds.allowed_rise)

    while_open = findings_for(Town { ..town, closed: [] })
    for kind in [Kind.reference_error, :height_mismatch, :below_bottom] {
      expect of_kind(found, kind) == of_kind(while_open, kind)
    }
  }
}

test "a dead end names just the closed gates that start in it and end outside, in order" {
  var with_several = 0, with_one_inside = 0
  for seed in 0..town_count {
    town = Layout.stormy.town(seed)
    for one in of_kind(findings_for(town), :dead_end) {
      trap = numbers(one.junctions)
      starting = town.closed.filter(number => trap.has(town.ways[number].from))
      leaving = starting.filter(number => not trap.has(town.ways[number].to))
      expect one.links == leaving.map(number => "L{number.zero_pad(2)}")
      expect one.summary.starts_with(if leaving.is_empty() { "no link" } else { "no open link" })
      expect one.evidence.count(line => line.contains(" is closed ")) == leaving.size
      if leaving.size > 1 { with_several += 1 }
      if leaving != starting { with_one_inside += 1 }
    }
  }

  expect with_several >= 100 and with_one_inside >= 10
}
