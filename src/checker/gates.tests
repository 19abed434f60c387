// Compares made-up towns that have closed gates with the same towns opened, or without those gates.
import ../checks { findings_for, findings_in, links_named, numbers, of_kind, town_count }
import ../findings { Finding, Kind }
import ../towns { Layout, Town }
import ./water_model { climb }

// Leaves out the findings about the surveys' levels, and about a closed gate's own heights.
fn about_the_water(town: Town, found: [Finding]) -> List<Finding> {
  found.filter(one => match one.kind {
    :reference_error | :height_mismatch => false
    :uphill | :below_bottom => not town.closed.has(numbers(one.links)[0])
    :dead_end | :reversed_link | :uphill_step | :bottleneck => true
  })
}

// The finding as it would be if a dead end said nothing of its closed gates.
fn without_gates(one: Finding) -> Finding {
  if one.kind != :dead_end { return one }
  Finding {
    ..one,
    summary: one.summary.replace("no open link", "no link"),
    evidence: one.evidence.filter(line => not line.contains(" is closed ")),
    links: [],
  }
}

test "closing gates never adds a reversed link" {
  var kept = 0
  for seed in 0..town_count {
    town = Layout.stormy.town(seed)
    reversed = links_named(findings_for(town), :reversed_link)
    while_open = links_named(findings_for(Town { ..town, closed: [] }), :reversed_link)
    expect reversed.all(number => while_open.has(number))
    if not town.closed.is_empty() { kept += reversed.size }
  }

  expect kept >= 100
}

test "water is followed as if the closed gates weren't there, unless that would turn other links" {
  var changed = 0
  for seed in 0..town_count {
    town = Layout.stormy.town(seed)
    opened = Town { ..town, closed: [] }
    var gateless = opened.network()
    gateless.links.retain(link => not town.closed.has(numbers([link.id])[0]))

    found = about_the_water(town, findings_for(town))
    expected = about_the_water(town, findings_in(gateless, town))
    if links_named(found, :reversed_link) != links_named(expected, :reversed_link) { continue }
    expect found.map(one => without_gates(one)) == expected
    if found != about_the_water(town, findings_for(opened)) { changed += 1 }
  }

  expect changed >= 1000
}

test "a closed gate that climbs is uphill, and closing it changes no other finding about heights" {
  for seed in 0..town_count {
    town = Layout.stormy.town(seed)
    found = findings_for(town)
    expect links_named(found, :uphill).filter(number => town.closed.has(number))
      == town.closed.filter(number => climb(town, town.ways[number]) > town.thresholds.allowed_rise)

    while_open = findings_for(Town { ..town, closed: [] })
    for kind in [Kind.reference_error, :height_mismatch, :below_bottom] {
      expect of_kind(found, kind) == of_kind(while_open, kind)
    }
  }
}

test "a dead end names just the closed gates that start in it and end outside, in order" {
  var with_several = 0, with_one_inside = 0
  for seed in 0..town_count {
    town = Layout.stormy.town(seed)
    for one in of_kind(findings_for(town), :dead_end) {
      trap = numbers(one.junctions)
      starting = town.closed.filter(number => trap.has(town.ways[number].from))
      leaving = starting.filter(number => not trap.has(town.ways[number].to))
      expect one.links == leaving.map(number => "L{number.zero_pad(2)}")
      expect one.summary.starts_with(if leaving.is_empty() { "no link" } else { "no open link" })
      expect one.evidence.count(line => line.contains(" is closed ")) == leaving.size
      if leaving.size > 1 { with_several += 1 }
      if leaving != starting { with_one_inside += 1 }
    }
  }

  expect with_several >= 100 and with_one_inside >= 10
}
