// Puts faults into words, with the rows that someone should look at.
import json { Json }
import ./bottlenecks { Bottleneck }
import ./boundaries { Comparison, Mismatch }
import ./checks { Faults }
import ./depths { BelowBottom }
import ./heights { in_meters }
import ./network { Link, Network, Reading }
import ./references { ReferenceError }
import ./slopes { Step }
import ./tracing { DeadEnd, Reversal }

pub table Kind    | title: Str {
  reference_error | "reference error"
  height_mismatch | "height mismatch"
  dead_end        | "dead end"
  reversed_link   | "reversed link"
  uphill          | "uphill"
  uphill_step     | "uphill step"
  bottleneck      | "bottleneck"
  below_bottom    | "below bottom"
}

// The summary and evidence are for people. The rest is for programs, such as one that marks the
// findings on a map.
pub data Finding {
  kind: Kind,
  summary: Text,
  evidence: List<Text>,
  survey: Text? = none,
  surveys: List<Text>? = none,
  millimeters: Int? = none,
  junctions: List<Text>,
  links: List<Text> = [],
  cut_off: List<Text> = [],
}

pub Finding is Json

pub fn describe(city: Network, faults: Faults, trusted: Set<Size>) -> List<Finding> {
  offsets = faults.references.offsets
  faults.references.errors.map(found => reference_error(city, found, trusted))
    + faults.mismatches.map(found => height_mismatch(city, found, offsets))
    + faults.dead_ends.map(found => dead_end(city, found))
    + faults.reversals.map(found => reversed_link(city, found))
    + faults.uphill_links.map(number => uphill(city, city.links[number]))
    + faults.steps.map(found => uphill_step(city, found))
    + faults.bottlenecks.map(found => bottleneck(city, found))
    + faults.below_bottom.map(found => below_bottom(city, found))
}

fn reference_error(city: Network, found: ReferenceError, trusted: Set<Size>) -> Finding {
  offset = found.offset
  names = found.surveys.map(survey => copy city.surveys[survey])
  is_group = names.size > 1
  (subject, possessive) = if is_group {
    ("surveys {cut_short(names)} are", "their")
  } else {
    ("survey {names[0]} is", "its")
  }

  var evidence: List<Text> = [
    "{offset.supporters.size} of {possessive} {offset.boundary_size} boundary junctions show this, "
      + "among them {some_names(city, offset.witnesses.sorted())}, which no link joins",
  ]

  evidence.append(offset.supporters.map(supporter => comparison_line(city, supporter)))
  neighbor = offset.supporters[0].neighbor
  if offset.supporters.all(supporter => supporter.neighbor == neighbor)
      and not trusted.has(neighbor) {
    evidence.push("all are shared with {city.surveys[neighbor]}, so check its reference level too")
  }

  direction = if offset.millimeters > 0 { "high" } else { "low" }
  Finding {
    kind: :reference_error,
    summary: "{subject} probably {in_meters(offset.millimeters.abs())} too {direction}",
    evidence,
    survey: if is_group { none } else { names[0] },
    surveys: if is_group { names } else { none },
    millimeters: offset.millimeters,
    junctions: ids(city, offset.supporters.map(supporter => supporter.junction)),
  }
}

fn comparison_line(city: Network, comparison: Comparison) -> Text {
  junction = city.junctions[comparison.junction]
  (some(own), some(other)) = (
    junction.reading_by(comparison.member),
    junction.reading_by(comparison.neighbor),
  ) else panic("a comparison is of two readings")

  // This is the neighbor's offset when they were compared, which is 0 if it was only found later.
  neighbor_offset = other.bottom - (own.bottom - comparison.difference)
  "{junction.id}: {reading_line(city, own, 0)} against {reading_line(city, other, neighbor_offset)}"
}

fn height_mismatch(city: Network, found: Mismatch, offsets: [Int]) -> Finding {
  junction = city.junctions[found.junction]
  Finding {
    kind: :height_mismatch,
    summary: "the surveys of junction {junction.id} are {in_meters(found.spread)} apart",
    evidence: junction.readings.map(
      reading => reading_line(city, reading, offsets[reading.survey])
    ),
    millimeters: found.spread,
    junctions: [junction.id],
  }
}

fn dead_end(city: Network, found: DeadEnd) -> Finding {
  first = city.junctions[found.junctions[0]]
  var evidence = first.readings.map(reading => {
    "{first.id} isn't marked as an outlet ({city.surveys[reading.survey]}, {reading.source})"
  })

  for number in found.closed_gates {
    gate = city.links[number]
    evidence.push("{name(gate)} is closed ({city.surveys[gate.survey]}, {gate.source})")
  }

  if not found.upstream.is_empty() {
    evidence.push("also cut off from every outlet: {some_names(city, found.upstream)}")
  }

  subject = if found.closed_gates.is_empty() { "no link" } else { "no open link" }
  summary = if found.junctions.size == 1 {
    "{subject} leaves junction {first.id}"
  } else {
    "{subject} leaves the loop of junctions {some_names(city, found.junctions)}"
  }

  Finding {
    kind: :dead_end,
    summary,
    evidence,
    junctions: ids(city, found.junctions),
    links: found.closed_gates.map(number => copy city.links[number].id),
    cut_off: ids(city, found.upstream),
  }
}

fn reversed_link(city: Network, found: Reversal) -> Finding {
  link = city.links[found.link]
  Finding {
    kind: :reversed_link,
    summary: "{name(link)} is entered {route(city, link)}, but probably runs the other way",
    evidence: [
      slope_line(city, link),
      "cut off from every outlet until it's turned: {some_names(city, found.freed)}",
    ],
    junctions: ids(city, [link.from, link.to]),
    links: [link.id],
    cut_off: ids(city, found.freed),
  }
}

fn uphill(city: Network, link: Link) -> Finding {
  channel = link.channel() else panic("only a channel can be uphill")
  Finding {
    kind: :uphill,
    summary: "{name(link)} climbs {in_meters(channel.rise())} {route(city, link)}",
    evidence: [slope_line(city, link)],
    millimeters: channel.rise(),
    junctions: ids(city, [link.from, link.to]),
    links: [link.id],
  }
}

fn uphill_step(city: Network, found: Step) -> Finding {
  junction = city.junctions[found.junction]
  inflow = city.links[found.inflow]
  outflow = city.links[found.outflow]
  Finding {
    kind: :uphill_step,
    summary: "water has to climb {in_meters(found.rise)} to leave junction {junction.id}",
    evidence: [
      "in: {end_line(city, inflow, found.junction)}",
      "out: {end_line(city, outflow, found.junction)}",
    ],
    millimeters: found.rise,
    junctions: [junction.id],
    links: [inflow.id, outflow.id],
  }
}

fn bottleneck(city: Network, found: Bottleneck) -> Finding {
  junction = city.junctions[found.junction]
  inflow = city.links[found.inflow]
  Finding {
    kind: :bottleneck,
    summary: "{name(inflow)} is far larger than all that leaves junction {junction.id}",
    evidence: ["in: {size_line(city, inflow)}"]
      + found.outflows.map(number => "out: {size_line(city, city.links[number])}"),
    junctions: [junction.id],
    links: [inflow.id] + found.outflows.map(number => copy city.links[number].id),
  }
}

fn below_bottom(city: Network, found: BelowBottom) -> Finding {
  junction = city.junctions[found.junction]
  link = city.links[found.link]
  Finding {
    kind: :below_bottom,
    summary: "{name(link)} lies {in_meters(found.depth)} below the bottom of "
      + "junction {junction.id}",
    evidence: [end_line(city, link, found.junction)],
    millimeters: found.depth,
    junctions: [junction.id],
    links: [link.id],
  }
}

fn name(link: Link) -> Text { "{link.kind()} {link.id}" }

fn route(city: Network, link: Link) -> Text {
  "from {city.junctions[link.from].id} to {city.junctions[link.to].id}"
}

fn slope_line(city: Network, link: Link) -> Text {
  channel = link.channel() else panic("only a channel has a slope")
  "starts at {in_meters(channel.start.bottom)} and ends at {in_meters(channel.end.bottom)}"
    + " ({city.surveys[link.survey]}, {link.source})"
}

// Quotes the end of a channel that's at the junction, whichever way the channel was entered.
fn end_line(city: Network, link: Link, junction: Size) -> Text {
  channel = link.channel() else panic("only a channel's ends have heights")
  end = if link.from == junction { channel.start } else { channel.end }
  "{name(link)} at {in_meters(end.bottom)}, with the junction's bottom at "
    + "{in_meters(end.junction_bottom)} ({city.surveys[link.survey]}, {link.source})"
}

fn reading_line(city: Network, reading: Reading, offset: Int) -> Text {
  line = "{in_meters(reading.bottom)} ({city.surveys[reading.survey]}, {reading.source})"
  if offset == 0 {
    line
  } else {
    "{line}, or {in_meters(reading.bottom - offset)} once corrected"
  }
}

fn size_line(city: Network, link: Link) -> Text {
  section = link.section() else panic("a pump is no part of a bottleneck")
  "{name(link)}, {section} ({city.surveys[link.survey]}, {link.source})"
}

fn ids(city: Network, junctions: [Size]) -> List<Text> {
  junctions.map(junction => copy city.junctions[junction].id)
}

fn some_names(city: Network, junctions: [Size]) -> Text { cut_short(ids(city, junctions)) }

// One missing link can strand a whole district, so a long list is cut short.
fn cut_short(names: [Text]) -> Text {
  shown = names.first_items(10)
  more = names.size - shown.size
  if more == 0 { shown.join(", ") } else { "{shown.join(", ")} and {more.with_commas()} more" }
}
