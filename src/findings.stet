// Puts faults into words, with the rows that someone should look at.
import ./checks { Faults }
import ./heights { in_meters }
import ./network { Link, Network }

pub table Kind | title: Str {
  uphill       | "uphill"
}

pub data Finding { kind: Kind, summary: Text, evidence: List<Text> }

pub fn describe(city: Network, faults: Faults) -> List<Finding> {
  faults.uphill_links.map(number => uphill(city, city.links[number]))
}

fn uphill(city: Network, link: Link) -> Finding {
  channel = link.channel() else panic("only a channel can be uphill")
  Finding {
    kind: :uphill,
    summary: "{name(link)} climbs {in_meters(channel.rise())} {route(city, link)}",
    evidence: [slope_line(city, link)],
  }
}

fn name(link: Link) -> Text { "{link.kind()} {link.id}" }

fn route(city: Network, link: Link) -> Text {
  "from {city.junctions[link.from].id} to {city.junctions[link.to].id}"
}

fn slope_line(city: Network, link: Link) -> Text {
  channel = link.channel() else panic("only a channel has a slope")
  "starts at {in_meters(channel.start.bottom)} and ends at {in_meters(channel.end.bottom)}"
    + " ({city.surveys[link.survey]}, {link.source})"
}
