// A party is the surveys that are judged as one: a survey alone, or a group of several.
import ./network { Junction, Network }

// A party has three sets of junctions, each within the last:
// - Its `junctions` are all that its members list, each once.
// - Its `border` is those that any other survey lists too. That never changes.
// - Its boundary is those that one of its outsiders lists, so `boundaries.compare` finds it afresh.
//   It's the whole border, except while only the settled surveys are outsiders.
//
// All of the lists are in order.
pub data Party { members: List<Size>, junctions: List<Size>, border: List<Size> }
  where members.is_sorted()

pub fn Party.has(self, survey: Size) -> Bool {
  claim result == @members.has(survey)

  // Most parties are one survey, and this is asked of every reading on their borders.
  if @members is [only] { return only == survey }
  @members.get(@members.partition_point(member => member < survey)) == survey
}

pub fn Party.has_any(self, surveys: Set<Size>) -> Bool {
  @members.any(member => surveys.has(member))
}

// The other surveys that list a junction of its border, with repeats.
pub fn Party.neighbors(self, city: Network) -> List<Size> {
  @border
    .flat_map(at => city.junctions[at].readings.map(reading => reading.survey))
    .filter(survey => not @has(survey))
}

pub spec fn is_on_border(junction: Junction, members: [Size]) -> Bool {
  (any reading in junction.readings { members.has(reading.survey) })
    and any reading in junction.readings { not members.has(reading.survey) }
}

// Whether the party's border is in order, and misses none of these junctions that belongs on it.
pub spec fn Party.is_of(self, junctions: [Junction]) -> Bool {
  (every later in 0..@border.size {
    every earlier in 0..later { @border[earlier] < @border[later] }
  })
    and every at, junction in junctions {
      if is_on_border(junction, @members) { @border.has(at) }
    }
}

// Makes a party of each list of surveys, which has to be in order.
pub fn parties_of(city: Network, memberships: [List<Size>]) -> List<Party> {
  claim every party in result { party.is_of(city.junctions) }

  listed = junctions_by_survey(city)
  memberships.map(members => party_of(city, members, listed))
}

// Makes a party of each survey.
pub fn lone_surveys(city: Network) -> List<Party> {
  claim every party in result { party.is_of(city.junctions) }

  parties_of(city, List.filled_by(city.surveys.size, survey => List.filled(1, Size(survey))))
}

spec fn covers_readings(listed: [List<Size>], junctions: [Junction]) -> Bool {
  every at, junction in junctions {
    every reading in junction.readings {
      reading.survey < listed.size and listed[reading.survey].has(at)
    }
  }
}

fn junctions_by_survey(city: Network) -> List<List<Size>> {
  claim covers_readings(result, city.junctions)

  var listed = List.filled(city.surveys.size, List<Size>())
  for at, junction in city.junctions {
    for reading in junction.readings { listed[reading.survey].push(at) }
  }

  listed
}

fn party_of(city: Network, members: [Size], listed: [List<Size>]) -> Party {
  proved require covers_readings(listed, city.junctions)

  claim result.is_of(city.junctions)

  var junctions = members.flat_map(member => copy listed[member])
  junctions.sort()
  junctions.dedup()
  prove every member in members {
    every at in listed[member] { junctions.has(at) }
  }

  prove every later in 0..junctions.size {
    every earlier in 0..later { junctions[earlier] < junctions[later] }
  }

  party = Party { members, junctions, border: [] }
  border = party.junctions.filter(at => {
    city.junctions[at].readings.any(reading => not party.has(reading.survey))
  })

  prove every later in 0..border.size {
    every earlier in 0..later { border[earlier] < border[later] }
  }

  prove every at, junction in city.junctions {
    if is_on_border(junction, members) { party.junctions.has(at) }
  }

  prove every at, junction in city.junctions {
    if is_on_border(junction, members) { border.has(at) }
  }

  Party { ..party, border }
}
