// Sorts the surveys into groups that seem to share a reference level.
import graph { UnionFind }
import ./network { Network }
import ./parties { Party }

// `numbers` has the position in `all` of each survey's group.
pub type Groups { pub readonly all: List<Party>, numbers: List<Size> }

// A group is a survey with all that matches connect to it. `surveys` has a party for each survey.
pub fn groups_of(city: Network, surveys: [Party], tolerance: Size) -> Groups {
  var connected = UnionFind(), leads = List.filled(surveys.size, 0)
  for survey, party in surveys {
    for other in later_matches(city, survey, party.border, tolerance, edit leads) {
      _ = connected.union(survey, other)
    }
  }

  // A survey's label is the first survey in its group.
  var memberships = List<List<Size>>(), numbers = List<Size>()
  for survey, first in connected.labels(surveys.size) {
    number = if first == survey { memberships.size } else { numbers[first] }
    if first == survey { memberships.push([]) }
    memberships[number].push(survey)
    numbers.push(number)
  }

  Groups { all: parties.parties_of(city, memberships), numbers }
}

// The surveys after this one that match it, which means that they're within the tolerance at more
// than half of the junctions that the two share. `leads` is room to count each survey's agreements
// less its disagreements, and is all 0 before and after.
fn later_matches(
  city: Network,
  survey: Size,
  border: [Size],
  tolerance: Size,
  edit leads: [Int],
) -> List<Size> {
  for at in border {
    own = city.junctions[at].reading_by(survey) else panic("it's on the survey's border")
    for other in city.junctions[at].readings {
      leads[other.survey] += if (own.bottom - other.bottom).abs() <= tolerance { 1 } else { -1 }
    }
  }

  var matches = List<Size>()
  for at in border {
    for other in city.junctions[at].readings {
      if other.survey > survey and leads[other.survey] > 0 { matches.push(other.survey) }
      leads[other.survey] = 0
    }
  }

  matches
}

// Says for each survey whether it's in a group with one of these.
pub fn Groups.grouped_with(self, surveys: Set<Size>) -> List<Bool> {
  has_one = @all.map(group => group.has_any(surveys))
  @numbers.map(number => has_one[number])
}

// Whether the party has more junctions than the groups of these surveys have together.
pub fn Groups.are_smaller_than(self, party: Party, surveys: [Size]) -> Bool {
  var together = Set<Size>()
  for number in Set.of(surveys.map(survey => @numbers[survey])) {
    // This many of a group's junctions settle it, and the group may be most of the city.
    together.extend(@all[number].junctions.first_items(party.junctions.size))
  }

  together.size < party.junctions.size
}
