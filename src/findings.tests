// Checks the findings for made-up towns against slow, plain readings of the rules, which call none
// of the checks' code.
import ./checks { Thresholds }
import ./towns { Town, Way, survey_count, town_from }

const town_count = 1500

fn findings_for(town: Town, allowed_rise: Size = 0, row_order: Int = 0) -> List<Finding> {
  city = town.network(row_order)
  thresholds = Thresholds { allowed_rise, bottleneck_ratio: 4, tolerance: 50, min_junctions: 3 }
  describe(city, checks.check(city, thresholds))
}

fn of_kind(found: [Finding], kind: Kind) -> List<Finding> { found.filter(one => one.kind == kind) }

fn numbers(names: [Text]) -> List<Int> {
  names.map(id => id[1..].to_int() else panic("a name is a letter and a number")).sorted()
}

fn links_named(found: [Finding], kind: Kind) -> List<Int> {
  numbers(of_kind(found, kind).flat_map(one => copy one.links))
}

fn junctions_named(found: [Finding], kind: Kind) -> List<Int> {
  numbers(of_kind(found, kind).flat_map(one => copy one.junctions))
}

// The words quote heights and line numbers, which some tests change on purpose.
fn without_words(found: [Finding]) -> List<Finding> {
  found.map(one => Finding { ..one, summary: "", evidence: [] })
}

fn places_where(town: Town, is_wanted: fn(Int) -> Bool) -> List<Int> {
  List.filled_by(town.places.size, place => Int(place)).filter(place => is_wanted(place))
}

fn downstream_of(town: Town, start: Int) -> Set<Int> {
  var reached = Set.of([start])
  for _ in town.places {
    for way in town.ways {
      if reached.has(way.from) { reached.add(way.to) }
    }
  }

  reached
}

fn drains(town: Town, place: Int) -> Bool {
  downstream_of(town, place).any(other => town.places[other].is_outlet)
}

fn lifts(way: Way) -> Bool { way.kind == "pump" or way.kind == "siphon" }

fn climb(town: Town, way: Way) -> Int {
  town.bottom(way.to, way.survey) + way.end - town.bottom(way.from, way.survey) - way.start
}

fn with_reversals_turned(town: Town, found: [Finding]) -> Town {
  var mended = copy town
  for number in links_named(found, :reversed_link) {
    way = town.ways[number]
    mended.ways[number] = Way { ..way, from: way.to, to: way.from, start: way.end, end: way.start }
  }

  mended
}

test "the towns have every kind of finding" {
  var kinds = List<Kind>()
  for seed in 0..town_count {
    kinds.append(findings_for(town_from(seed)).map(one => one.kind))
  }

  for kind in Kind.all { expect kinds.count(seen => seen == kind) >= 30 }
}

test "each junction that can't reach an outlet is named once, and no other is" {
  for seed in 0..town_count {
    town = town_from(seed)
    found = findings_for(town)
    named = junctions_named(found, :dead_end) + numbers(found.flat_map(one => copy one.cut_off))
    expect named.sorted() == places_where(town, place => not drains(town, place))
  }
}

test "turning the reversed links drains what they cut off, and leaves just the dead ends" {
  for seed in 0..town_count {
    found = findings_for(town_from(seed))
    mended = with_reversals_turned(town_from(seed), found)
    for reversal in of_kind(found, :reversed_link) {
      expect numbers(reversal.cut_off).all(place => drains(mended, place))
    }

    for one in of_kind(found, :dead_end) {
      trap = Set.of(numbers(one.junctions))
      expect trap.all(place => downstream_of(mended, place) == trap)
      expect numbers(one.cut_off).all(place => {
        not drains(mended, place) and downstream_of(mended, place).has_all(trap)
      })
    }
  }
}

test "each climbing channel is reported once, and no pump, siphon or falling channel is" {
  allowed = each(0, 1)
  for seed in 0..town_count {
    town = town_from(seed)
    found = findings_for(town, allowed_rise: allowed)
    for number, way in town.ways {
      is_reversed = links_named(found, :reversed_link).has(number)
      climbs = not lifts(way) and climb(town, way) > allowed
      expect links_named(found, :uphill).has(number) == (climbs and not is_reversed)
      if is_reversed { expect not lifts(way) and climb(town, way) >= -allowed }
    }
  }
}

test "steps and bottlenecks are where the plain rules put them" {
  for seed in 0..town_count {
    found = findings_for(town_from(seed))
    town = with_reversals_turned(town_from(seed), found)
    var steps = List<Int>(), chokes = List<Int>()
    for at, place in town.places {
      ins = town.ways.filter(way => way.to == at)
      outs = town.ways.filter(way => way.from == at)
      if place.is_outlet or outs.is_empty() { continue }
      if ins.any(
        way => not lifts(way) and outs.all(out => not lifts(out) and out.start > way.end)
      ) {
        steps.push(at)
      }

      room = outs.sum(out => out.diameter * out.diameter)
      is_fed = ins.any(way => way.kind != "pump" and way.diameter * way.diameter >= 4 * room)
      if is_fed and outs.all(out => out.kind != "pump") { chokes.push(at) }
    }

    expect junctions_named(found, :uphill_step) == steps
    expect junctions_named(found, :bottleneck) == chokes
  }
}

fn are_apart(town: Town, a: Int, b: Int) -> Bool {
  a != b and not town.ways.any(way => (way.from, way.to) == (a, b) or (way.to, way.from) == (a, b))
}

test "each offset has three junctions apart that it mends, and what's left is a mismatch" {
  for seed in 0..town_count {
    var town = town_from(seed)
    found = findings_for(town)
    for error in of_kind(found, :reference_error) {
      (some(survey_name), some(offset)) =
        (error.survey, error.millimeters) else panic("it has both")
      survey = numbers([survey_name])[0]
      town.raise(survey, -offset)
      shown = numbers(error.junctions)
      expect shown.any(a => shown.any(b => shown.any(c => {
        are_apart(town, a, b) and are_apart(town, a, c) and are_apart(town, b, c)
      })))

      for at in shown {
        own = town.bottom(at, survey)
        expect town.places[at].bottoms.count(other => other is some(h) and (h - own).abs() <= 50)
          >= 2
      }
    }

    expect junctions_named(found, :height_mismatch) == places_where(town, at => {
      bottoms = town.places[at].bottoms.filter_map(bottom => bottom)
      bottoms.any(a => bottoms.any(b => a - b > 50))
    })
  }
}

test "raising or lowering the whole town changes no finding" (seed: Int, shift: i16) {
  var moved = town_from(seed)
  for survey in 0..survey_count { moved.raise(survey, shift) }
  expect without_words(findings_for(moved)) == without_words(findings_for(town_from(seed)))
}

fn flow_findings(town: Town) -> List<Finding> {
  without_words(findings_for(town))
    .filter(one => one.kind is not :reference_error | :height_mismatch)
}

test "a wrong reference level sets off no finding about the flow" (seed: Int, shift: i16) {
  var moved = town_from(seed)
  moved.raise(each(0..survey_count), shift)
  expect flow_findings(moved) == flow_findings(town_from(seed))
}

test "the order of the rows changes no finding" (seed: Int, row_order: Int) {
  town = town_from(seed)
  expect without_words(findings_for(town, row_order: row_order))
    == without_words(findings_for(town))
}
