// A slow, plain reading of the rules about the surveys' levels. It calls none of the checks' code,
// so that one slip can't change both.
import ../towns { Town }

pub data Blame { surveys: List<Int>, millimeters: Int, places: List<Int> }

fn are_apart(town: Town, a: Int, b: Int) -> Bool {
  a != b and not town.ways.any(way => (way.from, way.to) == (a, b) or (way.to, way.from) == (a, b))
}

// Whether any `count` of the places are all apart from each other.
pub fn has_apart(town: Town, places: [Int], count: Int) -> Bool {
  if count == 0 { return true }
  first = places.first() else return false
  has_apart(town, places.filter(other => are_apart(town, first, other)), count - 1)
    or has_apart(town, places[1..], count)
}

pub fn spread_at(town: Town, at: Int) -> Int {
  bottoms = town.places[at].bottoms.filter_map(bottom => bottom).sorted()
  bottoms[bottoms.size - 1] - bottoms[0]
}

pub fn listed_by(town: Town, surveys: [Int]) -> List<Int> {
  town.places_where(at => surveys.any(survey => town.places[at].bottoms[survey] is not none))
}

fn is_match(town: Town, a: Int, b: Int) -> Bool {
  gaps = town.places.filter_map(place => (try place.bottoms[a]) - (try place.bottoms[b]))
  2 * gaps.count(gap => gap.abs() <= town.thresholds.tolerance) > gaps.size
}

pub fn groups_in(town: Town) -> List<List<Int>> {
  var groups = List<List<Int>>()
  for survey in town.surveys() {
    joined = groups.filter(group => group.any(member => is_match(town, member, survey)))
    groups.retain(group => not joined.has(group))
    groups.push(joined.flat_map(group => copy group).sorted() + [survey])
  }

  groups
}

// These surveys, and all that are in a group with one of them.
fn with_their_groups(surveys: [Int], groups: [List<Int>]) -> List<Int> {
  groups.filter(group => surveys.any(survey => group.has(survey))).flat_map(group => copy group)
}

// How far a member is above an outsider, and which outsider, for each such pair at the place.
fn pairs_at(town: Town, at: Int, members: [Int]) -> List<(Int, Int)> {
  bottoms = town.places[at].bottoms
  var pairs = List<(Int, Int)>()
  for member in members {
    own = bottoms[member] else continue
    for outsider, bottom in bottoms {
      if bottom is some(other) and not members.has(outsider) { pairs.push((own - other, outsider)) }
    }
  }

  pairs
}

fn closest_at(town: Town, at: Int, members: [Int]) -> (Int, Int)? {
  pairs_at(town, at, members).min_by(((gap, _)) => gap.abs())
}

pub fn gap_at(town: Town, at: Int, members: [Int]) -> Int? { (try closest_at(town, at, members)).0 }

// Tries each cluster of similar differences that's not part of a larger one, largest first.
fn due_blame(town: Town, surveys: [Int]) -> Blame? {
  tolerance = town.thresholds.tolerance
  boundary = town.places_where(_ => true).filter_map(at => (try gap_at(town, at, surveys), at))
  agreeing = boundary.count(((gap, _)) => gap.abs() <= tolerance)
  clusters = boundary.sorted().map(((lowest, _)) => {
    boundary.filter(((gap, _)) => gap.abs() > tolerance and lowest <= gap <= lowest + 2 * tolerance)
  })

  for cluster in clusters.sorted_by(cluster => -cluster.size) {
    if clusters.any(other => other.size > cluster.size and cluster.all(one => other.has(one))) {
      continue
    }

    if 2 * cluster.size <= boundary.size or cluster.size < 3 * agreeing { continue }
    places = cluster.map(((_, at)) => at)
    if not has_apart(town, places, town.thresholds.min_junctions) { continue }

    gaps = cluster.map(((gap, _)) => gap).sorted()
    var millimeters = gaps[(gaps.size - 1) / 2]
    while gaps.any(gap => gap > millimeters + tolerance) { millimeters += 1 }
    while gaps.any(gap => gap < millimeters - tolerance) { millimeters -= 1 }
    return nearest_fit(town, Blame { surveys, millimeters, places })
  }

  none
}

// Tries offsets ever further from the blame's own, for one that suits every member and outsider.
fn nearest_fit(town: Town, blame: Blame) -> Blame {
  tolerance = town.thresholds.tolerance
  pairs = blame.places.flat_map(at => pairs_at(town, at, blame.surveys))
  for distance in 0..=(2 * tolerance) {
    for millimeters in [blame.millimeters - distance, blame.millimeters + distance] {
      if pairs.all(((gap, _)) => (gap - millimeters).abs() <= tolerance) {
        return Blame { ..blame, millimeters }
      }
    }
  }

  blame
}

// The lowest is blamed first.
fn rank(town: Town, blame: Blame) -> (Int, Int, Int, Int) {
  listed = listed_by(town, blame.surveys)
  agreeing = listed.count(at => {
    gap_at(town, at, blame.surveys) is some(gap) and gap.abs() <= town.thresholds.tolerance
  })

  (agreeing - blame.places.size, listed.size, blame.surveys[0], blame.surveys.size)
}

fn is_too_large(town: Town, blame: Blame, groups: [List<Int>]) -> Bool {
  against = blame.places.filter_map(at => (try closest_at(town, at, blame.surveys)).1)
  blame.surveys.size > 1
    and listed_by(town, blame.surveys).size
      > listed_by(town, with_their_groups(against, groups)).size
}

// The town as it would be if only these surveys listed its places.
fn as_seen_by(town: Town, surveys: [Int]) -> Town {
  var seen = copy town
  for edit place in seen.places {
    for survey in 0..place.bottoms.size {
      if not surveys.has(survey) { place.bottoms[survey] = none }
    }
  }

  seen
}

// Judges each group that isn't settled, in a town of just itself and those that are.
fn due_outward(edit town: Town, groups: [List<Int>]) -> List<Blame> {
  var blames = List<Blame>(), settled = with_their_groups(town.trusted, groups)
  loop {
    due = groups
      .filter(group => not settled.has(group[0]))
      .filter_map(group => due_blame(as_seen_by(town, settled + group), group))
    worst =
      due.min_by(blame => rank(as_seen_by(town, settled + blame.surveys), blame)) else return blames

    for survey in worst.surveys { town.raise(survey, -worst.millimeters) }
    settled.extend(worst.surveys)
    blames.push(worst)
  }
}

// Judges every survey and group afresh after each correction.
pub fn due_blames(take town: Town) -> List<Blame> {
  groups = groups_in(town)
  var blames = due_outward(edit town, groups)
  var left = groups + town.surveys().map(survey => List.filled(1, survey))
  loop {
    spared = town.trusted + blames.flat_map(blame => copy blame.surveys)
    left.retain(surveys => not surveys.any(survey => spared.has(survey)))
    due = left
      .filter_map(surveys => due_blame(town, surveys))
      .filter(blame => not is_too_large(town, blame, groups))
    worst = due.min_by(blame => rank(town, blame)) else return blames

    for survey in worst.surveys { town.raise(survey, -worst.millimeters) }
    blames.push(worst)
  }
}
