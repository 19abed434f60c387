// Compares the reference errors and height mismatches of made-up towns with a slow model's, and
// with what was planted.
import random
import ../checks { findings_for, junctions_named, numbers, of_kind, town_count }
import ../findings { Finding }
import ../towns { Layout }
import ./levels_model { Blame, due_blames, gap_at, groups_in, has_apart, listed_by, spread_at }

const surveyed_layouts: List<Layout> = [:tangle, :patchwork, :districts]

fn blames_in(found: [Finding]) -> List<Blame> {
  of_kind(found, :reference_error).map(error => {
    surveys = match (error.survey, error.surveys) {
      (some(one), none) => numbers([one])
      (none, some(several)) if several.size > 1 => numbers(several)
      else => panic("it names either one survey or several")
    }

    millimeters = error.millimeters else panic("it has an offset")
    Blame { surveys, millimeters, places: numbers(error.junctions) }
  })
}

test "each offset has enough junctions apart that it mends, and what's left is a mismatch" {
  layout = each(surveyed_layouts)
  has_trust = each(false, true)
  for seed in 0..town_count {
    var town = layout.town(seed)
    if has_trust { town.trust_some(seed) }
    found = findings_for(town)
    tolerance = town.thresholds.tolerance
    for blame in blames_in(found) {
      for survey in blame.surveys { town.raise(survey, -blame.millimeters) }
      expect has_apart(town, blame.places, town.thresholds.min_junctions)
      for at in blame.places {
        expect gap_at(town, at, blame.surveys) is some(gap) and gap.abs() <= tolerance
      }
    }

    expect junctions_named(found, :height_mismatch)
      == town.places_where(at => spread_at(town, at) > tolerance)
    for mismatch in of_kind(found, :height_mismatch) {
      expect mismatch.millimeters == spread_at(town, numbers(mismatch.junctions)[0])
    }
  }
}

test "each offset that's due is reported, and the right survey or group is blamed" {
  var with_several = 0, with_group = 0
  for seed in 0..town_count {
    for layout in surveyed_layouts {
      town = layout.town(seed)
      blames = blames_in(findings_for(town))
      expect blames == due_blames(town)
      if blames.size > 1 { with_several += 1 }
      if blames.any(blame => blame.surveys.size > 1) { with_group += 1 }
    }
  }

  expect with_several >= 100 and with_group >= 300
}

test "with trusted surveys, each offset that's due is reported, outward from them first" {
  var changed = 0
  for seed in 0..town_count {
    for layout in surveyed_layouts {
      var town = layout.town(seed)
      untrusting = blames_in(findings_for(town))
      town.trust_some(seed)
      blames = blames_in(findings_for(town))
      expect blames == due_blames(town)
      if blames != untrusting { changed += 1 }
    }
  }

  expect changed >= 1000
}

test "where one survey is moved, only it or a smaller group is blamed, for just that height" {
  var found_count = 0
  for seed in 0..town_count {
    var town = Layout.sound_patchwork.town(seed)
    survey = seed % town.surveys().size
    millimeters = [town.thresholds.tolerance + 1, -1850, 900_000][seed / 7 % 3]
    town.raise(survey, millimeters)

    // If one neighbor lists the whole boundary, nothing shows which of the two has moved.
    places = town.places_where(at => gap_at(town, at, [survey]) is not none)
    surveys = town.surveys()
    if surveys.count(other => places.all(at => town.places[at].bottoms[other] is not none)) > 1 {
      continue
    }

    // The same goes for a group, and then the larger side is taken to be right.
    rival = groups_in(town).first_where(group => {
      listed = listed_by(town, group)
      places.all(at => listed.has(at))
        and (listed.size, group[0]) < (listed_by(town, [survey]).size, survey)
    })

    found = findings_for(town)
    if has_apart(town, places, town.thresholds.min_junctions) {
      planted = Blame { surveys: [survey], millimeters, places }
      due = match rival {
        some(group) => Blame { surveys: group, millimeters: -millimeters, places }
        none => planted
      }

      expect blames_in(found) == [due] and found.size == 1
      if rival is none { found_count += 1 }

      // Trusting any survey of that group puts the blame where it belongs.
      group = rival else continue
      town.trusted = [group[seed % group.size]]
      expect blames_in(findings_for(town)) == [planted] and findings_for(town).size == 1
    } else {
      expect junctions_named(found, :height_mismatch) == places and found.size == places.size
    }
  }

  expect found_count >= 500
}

// Taking off what was planted would leave no mismatch, so none is needed.
test "where surveys that agreed are moved together, that's one finding, however many meet" {
  has_trust = each(false, true)
  for seed in 0..town_count {
    var town = Layout.crowded.town(seed), rng = random.new(-seed)
    expect findings_for(town) == []

    millimeters = [1850, -300][rng.below(2)]
    for survey in 0..=rng.below(town.surveys().size - 1) { town.raise(survey, millimeters) }
    if has_trust { town.trusted = [rng.below(town.surveys().size)] }
    expect findings_for(town).map(one => one.kind) == [:reference_error]
  }
}
