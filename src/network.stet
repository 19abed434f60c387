// The drainage network, as the surveys describe it. Surveys, junctions and links refer to each
// other by their positions in a Network's lists.
import ./heights { Height }

// Ten kilometers, which is wider than any canal.
pub const max_length = 10_000_000

// Millimeters across a channel.
pub type Length = Int where 1 <= it <= max_length

pub type Section = round(diameter: Length) | rectangle(width: Length, depth: Length)

pub Section is Shown {
  fn text(self) -> Text {
    match self {
      :round(diameter) => "{diameter} mm round"
      :rectangle(width, depth) => "{width} x {depth} mm"
    }
  }
}

// The row that something was read from.
pub data Source { file: Text, line: Int }

pub Source is Shown {
  fn text(self) -> Text { "{@file}:{@line}" }
}

// A junction's bottom, as one survey measured it.
pub data Reading { survey: Size, bottom: Height, source: Source }

// A junction has one reading from each survey that lists it, in the surveys' order. With two or
// more, it's a boundary junction.
pub data Junction { id: Text, is_outlet: Bool, readings: List<Reading> }
  where every at in 1..readings.size { readings[at - 1].survey < readings[at].survey }

pub fn Junction.reading_by(self, survey: Size) -> read Reading? {
  claim if result is some(found) { found.survey == survey and @readings.has(found) }
  claim every reading in @readings {
    if reading.survey == survey { result is some(found) and found.bottom == reading.bottom }
  }

  @readings.first_where(reading => reading.survey == survey)
}

// The height of a channel's bottom where it meets a junction, and of that junction's own bottom.
pub data End { bottom: Height, junction_bottom: Height }

// A link that water runs along by gravity. All of its heights come from its own survey, so they
// can be compared with each other even if that survey's reference level is wrong.
pub data Channel { section: Section, start: End, end: End }

// Pumps and siphons may lift water, so they have no heights to check.
pub type Structure = pipe(Channel) | canal(Channel) | gate(Channel) | siphon(Section) | pump

// A closed gate carries no water, but it still has its heights, and still joins its junctions.
pub data Link {
  id: Text,
  survey: Size,
  from: Size,
  to: Size,
  structure: Structure,
  source: Source,
  is_open: Bool = true,
}

pub data Network { surveys: List<Text>, junctions: List<Junction>, links: List<Link> }

pub fn Network.survey_named(self, name: Str) -> Size? { Size(try @surveys.find(name)) }

spec fn has_gate(links: [Link], id: Str) -> Bool {
  any link in links { link.structure is :gate(_) and link.id == id }
}

// Closes the gates with these ids, and returns the ids that are no gate's.
pub fn Network.close_gates(edit self, ids: Set<Text>) -> Set<Text> {
  claim @surveys == old @surveys and @junctions == old @junctions
  claim @links.size == old @links.size
  claim every number, link in old @links {
    is_named = link.structure is :gate(_) and ids.has(link.id)
    @links[number] == Link { ..link, is_open: link.is_open and not is_named }
  }

  claim every id: Text {
    result.has(id) == (ids.has(id) and not has_gate(old @links, id))
  }

  var found = Set<Text>()
  for done, edit link in @links {
    invariant every id: Text {
      found.has(id) == (ids.has(id) and has_gate((old @links)[..done], id))
    }

    if link.structure is :gate(_) and ids.has(link.id) {
      link.is_open = false
      found.add(link.id)
    }
  }

  ids.difference(found)
}

// The open links that end at a junction, and those that start there.
pub data Connections { inflows: List<Size> = [], outflows: List<Size> = [] }

// A closed gate is neither a way out of a junction nor a way in.
pub spec fn Link.leaves(self, junction: Int) -> Bool { @is_open and @from == junction }
pub spec fn Link.enters(self, junction: Int) -> Bool { @is_open and @to == junction }

// The positions of the links that leave a junction, in order.
pub spec fn outflows_of(links: [Link], junction: Int) -> [Int] {
  claim every number in result { 0 <= number < links.size and links[number].leaves(junction) }
  claim every number, link in links {
    if link.leaves(junction) { result.has(number) }
  }

  last = links.last() else return []
  before = outflows_of(links[..links.size - 1], junction)
  if last.leaves(junction) { before + [links.size - 1] } else { before }
}

pub spec fn Connections.are_of(self, links: [Link], junction: Int) -> Bool {
  @outflows == outflows_of(links, junction)
    and (every number in @inflows { number < links.size and links[number].enters(junction) })
    and every number, link in links {
      if link.enters(junction) { @inflows.has(number) }
    }
}

pub fn Network.connections(self) -> List<Connections> {
  claim result.size == @junctions.size
  claim every junction, joined in result { joined.are_of(@links, junction) }

  var connections = List.filled(@junctions.size, Connections {})
  for number, link in @links {
    invariant every junction, joined in connections { joined.are_of(@links[..number], junction) }

    if not link.is_open { continue }
    connections[link.from].outflows.push(number)
    connections[link.to].inflows.push(number)
  }

  connections
}

pub fn Link.kind(self) -> Str {
  match @structure {
    :pipe(_) => "pipe"
    :canal(_) => "canal"
    :gate(_) => "gate"
    :siphon(_) => "siphon"
    :pump => "pump"
  }
}

pub fn Link.channel(self) -> Channel? {
  // Claims call this as the code does, so a slip here would otherwise change both.
  claim (result is none) == (@structure is :siphon(_) | :pump)
  claim if @structure is :pipe(channel) | :canal(channel) | :gate(channel) { result == channel }

  match @structure {
    :pipe(channel) | :canal(channel) | :gate(channel) => channel
    :siphon(_) | :pump => none
  }
}

pub fn Link.section(self) -> Section? {
  claim (result is none) == (@structure is :pump)
  claim if @channel() is some(channel) { result == channel.section }
  claim if @structure is :siphon(section) { result == section }

  match @structure {
    :pipe(channel) | :canal(channel) | :gate(channel) => channel.section
    :siphon(section) => section
    :pump => none
  }
}

// How much higher the channel ends than it starts, in millimeters. It's negative if it falls.
pub fn Channel.rise(self) -> Int { @end.bottom - @start.bottom }

// The same link, as it would have been entered from its other end.
pub fn Link.turned(self) -> Link {
  claim result.from == @to and result.to == @from and result.section() == @section()
  claim result.is_open == @is_open
  claim if @channel() is some(was) {
    result.channel() is some(now) and now.start == was.end and now.end == was.start
  }

  structure: Structure = match @structure {
    :pipe(channel) => :pipe(channel.turned())
    :canal(channel) => :canal(channel.turned())
    :gate(channel) => :gate(channel.turned())
    :siphon(_) | :pump => @structure
  }

  Link { ..self, from: @to, to: @from, structure }
}

fn Channel.turned(self) -> Channel { Channel { ..self, start: @end, end: @start } }

// Unlike the heights themselves, this can be compared between two surveys.
pub fn End.above_junction(self) -> Int { @bottom - @junction_bottom }
