// Makes up small, tangled towns for generated tests. Heights and sizes come from short lists, so
// that ties, loops and level channels are common.
import random
import ./checks { Thresholds }
import ./heights { in_meters }
import ./network { Network, Section }
import ./samples { network_of }

// `bottoms` has a height for each survey that lists the junction.
pub data Place { is_outlet: Bool, bottoms: List<Int?> }

// `start` and `end` are above the survey's bottoms of the two junctions.
pub data Way { survey: Int, kind: Text, from: Int, to: Int, section: Section, start: Int, end: Int }

// Junction 7 is called J07 and link 7 is called L07, so that names sort as their numbers do.
// `thresholds`, the `trusted` surveys and the `closed` gates are the options for checking the town.
pub data Town {
  places: List<Place>,
  ways: List<Way>,
  thresholds: Thresholds,
  trusted: List<Int> = [],
  closed: List<Int> = [],
}

// The kinds of town. Each is described at the function that makes it.
pub type Layout =
  | tangle
  | maze
  | gated_maze
  | looped
  | stormy
  | patchwork
  | districts
  | crowded
  | sound_patchwork
  | sound_tree
  | sound_with_branches

pub fn Layout.town(self, seed: Int) -> Town {
  match self {
    :tangle => tangle_from(seed)
    :maze => maze_from(seed)
    :gated_maze => gated_maze_from(seed)
    :looped => looped_town_from(seed)
    :stormy => stormy_town_from(seed)
    :patchwork => patchwork_from(seed, has_faults: true)
    :districts => districts_from(seed)
    :crowded => crowded_town_from(seed)
    :sound_patchwork => patchwork_from(seed, has_faults: false)
    :sound_tree => sound_town_from(seed, has_branches: false)
    :sound_with_branches => sound_town_from(seed, has_branches: true)
  }
}

const kinds: List<Text> = ["pipe", "pipe", "pipe", "canal", "gate", "siphon", "pump"]

// Some are exactly 2, 4 or 9 times another. 177 x 177 and 177 x 178 lie on either side of 4 times
// the smallest circle.
const sections: List<Section> = [
  :round(100),
  :round(100),
  :round(200),
  :round(201),
  :round(600),
  :rectangle(100, 100),
  :rectangle(200, 100),
  :rectangle(100, 400),
  :rectangle(399, 100),
  :rectangle(177, 177),
  :rectangle(177, 178),
  :rectangle(900, 400),
]

const default_thresholds = Thresholds {
  allowed_rise: 0,
  bottleneck_ratio: 4,
  tolerance: 50,
  min_junctions: 3,
}

// Half of the towns get the defaults.
fn some_thresholds(edit rng: random.Rng) -> Thresholds {
  if rng.chance(0.5) { return default_thresholds }

  Thresholds {
    allowed_rise: [0, 1, 399, 400][rng.below(4)],
    bottleneck_ratio: [2, 3, 4, 9][rng.below(4)],
    tolerance: [0, 25, 49, 60, 300][rng.below(5)],
    min_junctions: [3, 3, 4, 5][rng.below(4)],
  }
}

// A town of three surveys, which may have faults of every kind.
fn tangle_from(seed: Int) -> Town {
  survey_count = 3
  var rng = random.new(seed)
  var town = Town { places: [], ways: [], thresholds: some_thresholds(edit rng) }
  errors = List.filled_by(survey_count, _ => [0, 0, 0, 60, -2000][rng.below(5)])
  for _ in 0..(2 + rng.below(9)) {
    level = [-1, 0, 0, 1, 700][rng.below(5)]
    owner = rng.below(survey_count)
    bottoms = List.filled_by(survey_count, survey => {
      slip = [0, 0, 0, 0, 0, 0, 50, -300][rng.below(8)]
      if survey == owner or rng.chance(0.6) { some(level + errors[survey] + slip) } else { none }
    })

    town.places.push(Place { is_outlet: rng.chance(0.2), bottoms })
  }

  tolerance = Int(town.thresholds.tolerance)
  end_heights = [0, 0, 0, 0, 0, 0, 1, 1, 400, 400, -tolerance, -tolerance - 1, -400]
  for _ in 0..rng.below(20) {
    way = Way {
      survey: rng.below(survey_count),
      kind: kinds[rng.below(kinds.size)],
      from: rng.below(town.places.size),
      to: rng.below(town.places.size),
      section: sections[rng.below(sections.size)],
      start: end_heights[rng.below(end_heights.size)],
      end: end_heights[rng.below(end_heights.size)],
    }

    is_listed = [way.from, way.to].all(at => town.places[at].bottoms[way.survey] is not none)
    if is_listed and way.from != way.to { town.ways.push(way) }
  }

  town
}

fn plain_way(kind: Str, from: Int, to: Int) -> Way {
  Way { survey: 0, kind, from, to, section: :round(300), start: 0, end: 0 }
}

// A town with one survey and one outlet, where several links could often be blamed.
fn maze_from(seed: Int) -> Town {
  var rng = random.new(seed)
  var town = Town { places: [], ways: [], thresholds: some_thresholds(edit rng) }
  for at in 0..(4 + rng.below(6)) {
    town.places.push(Place { is_outlet: at == 0, bottoms: [[0, 0, 1, 400, 700][rng.below(5)]] })
  }

  for _ in 0..(town.places.size + rng.below(5)) {
    from = rng.below(town.places.size)
    to = 1 + rng.below(town.places.size - 1)
    if from != to {
      town.ways.push(plain_way(kinds[rng.below(kinds.size)], from, to))
    }
  }

  town
}

// A maze with so few gates closed that several links can often still be turned.
fn gated_maze_from(seed: Int) -> Town {
  var town = maze_from(seed)
  town.close_some(seed, share: 0.15)
  town
}

// A tangle, a maze or a town full of loops, with many gates closed.
fn stormy_town_from(seed: Int) -> Town {
  var town = match seed % 3 {
    0 => tangle_from(seed)
    1 => maze_from(seed)
    else => looped_town_from(seed)
  }

  town.close_some(seed, share: 0.3)
  town
}

// A level town with one or two outlets, whose loops nest in each other and cross.
fn looped_town_from(seed: Int) -> Town {
  var rng = random.new(seed)
  var town = Town { places: [], ways: [], thresholds: some_thresholds(edit rng) }
  outlet_count = 1 + rng.below(2)
  for at in 0..(outlet_count + 1 + rng.below(3)) {
    town.places.push(Place { is_outlet: at < outlet_count, bottoms: [0] })
    if at >= outlet_count { town.add_way(at, rng.below(at), 0, edit rng) }
  }

  for _ in 0..rng.below(4) { town.add_loop(rng.below(town.places.size), edit rng) }
  for _ in 0..rng.below(5) {
    (from, to) = (rng.below(town.places.size), rng.below(town.places.size))
    if from != to { town.add_way(from, to, 0, edit rng) }
  }

  if rng.chance(0.3) { town.turn(rng.below(town.ways.size)) }
  rng.shuffle(edit town.ways)
  town
}

// Adds a level route that leaves the place and comes back, through one to three new ones.
pub fn Town.add_loop(edit self, at: Int, edit rng: random.Rng) {
  survey = @places[at].bottoms.find_where(bottom => bottom is not none) else panic("it's listed")
  var last = at
  for _ in 0..(1 + rng.below(3)) {
    @places.push(Place { is_outlet: false, bottoms: @places[at].bottoms })
    @add_way(last, @places.size - 1, survey, edit rng)
    last = @places.size - 1
  }

  @add_way(last, at, survey, edit rng)
}

fn Town.add_way(edit self, from: Int, to: Int, survey: Int, edit rng: random.Rng) {
  way = plain_way(kinds[rng.below(kinds.size)], from, to)
  @ways.push(Way { ..way, survey, section: sections[rng.below(sections.size)] })
}

// A town of two to five surveys with long boundaries, whose slips are about the size of the
// tolerance. With `has_faults` false, its surveys all agree exactly.
fn patchwork_from(seed: Int, has_faults: Bool) -> Town {
  var rng = random.new(seed)
  var town = Town { places: [], ways: [], thresholds: some_thresholds(edit rng) }
  tolerance = Int(town.thresholds.tolerance)
  errors = List.filled_by(2 + rng.below(4), _ => [0, 0, tolerance + 1, 2000, -2000][rng.below(5)])
  slips = [0, 0, 0, 0, 0, 1, tolerance, 2 * tolerance, -2 * tolerance, -2000]
  for _ in 0..(4 + rng.below(20)) {
    level = rng.below(1000) - 500
    listers = [rng.below(errors.size), rng.below(errors.size)]
    bottoms = List.filled_by(errors.size, survey => {
      fault = if has_faults { errors[survey] + slips[rng.below(slips.size)] } else { 0 }
      if listers.has(survey) or rng.chance(0.1) { some(level + fault) } else { none }
    })

    town.places.push(Place { is_outlet: true, bottoms })
  }

  for _ in 0..rng.below(2 * town.places.size) {
    (from, to) = (rng.below(town.places.size), rng.below(town.places.size))
    if from != to { town.ways.push(plain_way("pump", from, to)) }
  }

  town
}

// A town of three to eight surveys in a rough row, where neighbors often share a level.
fn districts_from(seed: Int) -> Town {
  var rng = random.new(seed)
  var town = Town { places: [], ways: [], thresholds: some_thresholds(edit rng) }
  tolerance = Int(town.thresholds.tolerance)
  var errors = List<Int>(), error = 0
  for _ in 0..(3 + rng.below(6)) {
    if rng.chance(0.6) { error = [0, 0, tolerance + 1, 2000, -2000][rng.below(5)] }
    errors.push(error)
  }

  var positions = List.filled_by(errors.size, position => position)
  rng.shuffle(edit positions)
  for _ in 0..(6 + rng.below(30)) {
    level = rng.below(1000) - 500
    first = rng.below(errors.size)
    listers = [first, first + [0, 1, 1, 1, 2][rng.below(5)]]
    bottoms = positions.map(position => {
      slip = if rng.chance(0.2) { [1, tolerance, -tolerance, -2000][rng.below(4)] } else { 0 }
      is_listed = listers.has(position) or rng.chance(0.05)
      if is_listed { some(level + errors[position] + slip) } else { none }
    })

    town.places.push(Place { is_outlet: true, bottoms })
  }

  for _ in 0..rng.below(town.places.size) {
    (from, to) = (rng.below(town.places.size), rng.below(town.places.size))
    if from != to { town.ways.push(plain_way("pump", from, to)) }
  }

  town
}

// A town of three to six surveys that all list every place, and agree only within the tolerance.
fn crowded_town_from(seed: Int) -> Town {
  var rng = random.new(seed)
  listers = 3 + rng.below(4)
  places = List.filled_by(3 + rng.below(6), _ => {
    Place { is_outlet: true, bottoms: List.filled_by(listers, _ => some(rng.below(51) - 25)) }
  })

  Town { places, ways: [], thresholds: default_thresholds }
}

// A town with no faults. Each place falls to a lower one, or with `has_branches` perhaps to two.
fn sound_town_from(seed: Int, has_branches: Bool) -> Town {
  var rng = random.new(seed)
  var town = Town { places: [], ways: [], thresholds: some_thresholds(edit rng) }
  var lowest_first = List.filled_by(2 + rng.below(12), at => Int(at))
  rng.shuffle(edit lowest_first)
  town.places = List.filled(lowest_first.size, Place { is_outlet: true, bottoms: [-5000] })
  for rank in 1..lowest_first.size {
    at = lowest_first[rank]
    town.places[at] = Place { is_outlet: false, bottoms: [1000 * rank - 5000] }
    for _ in 0..(if has_branches { 1 + rng.below(2) } else { 1 }) {
      town.ways.push(plain_way(kinds[rng.below(kinds.size)], at, lowest_first[rng.below(rank)]))
    }
  }

  town
}

// Trusts one or two of the surveys that list a junction.
pub fn Town.trust_some(edit self, seed: Int) {
  var rng = random.new(~seed)
  count = 1 + rng.below(2)
  while @trusted.size < count {
    bottoms = @places[rng.below(@places.size)].bottoms
    survey = rng.below(bottoms.size)
    if bottoms[survey] is not none { @trusted.push(survey) }
  }
}

// Makes about that share of the channels into closed gates.
fn Town.close_some(edit self, seed: Int, share: F64) {
  var rng = random.new(~seed)
  for number, edit way in @ways {
    if way.kind != "pump" and way.kind != "siphon" and rng.chance(share) {
      way.kind = "gate"
      @closed.push(number)
    }
  }
}

pub fn Town.turn(edit self, number: Int) {
  way = @ways[number]
  @ways[number] = Way { ..way, from: way.to, to: way.from, start: way.end, end: way.start }
}

pub fn Town.surveys(self) -> List<Int> {
  List.filled_by(@places[0].bottoms.size, survey => Int(survey))
}

pub fn Town.places_where(self, is_wanted: fn(Int) -> Bool) -> List<Int> {
  List.filled_by(@places.size, place => Int(place)).filter(place => is_wanted(place))
}

pub fn Town.bottom(self, place: Int, survey: Int) -> Int {
  @places[place].bottoms[survey] else panic("that survey doesn't list the junction")
}

pub fn Town.raise(edit self, survey: Int, millimeters: Int) {
  for edit place in @places {
    if edit place.bottoms[survey] is some(bottom) { bottom += millimeters }
  }
}

// The seed chooses the order of the rows.
pub fn Town.network(self, seed: Int = 0) -> Network {
  var junctions = List<Text>(), links = List<Text>()
  for number, place in @places {
    kind = if place.is_outlet { "outlet" } else { "junction" }
    for survey, listed in place.bottoms {
      if listed is some(bottom) {
        junctions.push("J{number.zero_pad(2)},s{survey},{kind},{meters(bottom)}")
      }
    }
  }

  for number, way in @ways {
    start = @end_cell(way.from, way.survey, way.start)
    end = @end_cell(way.to, way.survey, way.end)
    ends = "J{way.from.zero_pad(2)},J{way.to.zero_pad(2)}"
    measures = match way.section {
      :round(diameter) => "{diameter},{start},{end}"
      :rectangle(width, depth) => ",{start},{end},{width},{depth}"
    }

    links.push("L{number.zero_pad(2)},s{way.survey},{way.kind},{ends},{measures}")
  }

  var rng = random.new(seed)
  rng.shuffle(edit junctions)
  rng.shuffle(edit links)
  var city = network_of(junctions, links)
  _ = city.close_gates(Set.of(@closed.map(number => "L{number.zero_pad(2)}")))
  city
}

// It's blank for a pump at a junction that its survey doesn't list.
fn Town.end_cell(self, place: Int, survey: Int, above: Int) -> Text {
  if @places[place].bottoms[survey] is some(bottom) { meters(bottom + above) } else { "" }
}

fn meters(millimeters: Int) -> Text { in_meters(millimeters).trim_suffix(" m") }
