// Lemmas for the claims in src/suspects.stet.
part of suspects

// Whether two parties have no survey or junction in common.
spec fn are_apart(junctions: [Junction], members: [Size], others: [Size]) -> Bool {
  (every member in members { not others.has(member) }) and every junction in junctions {
    every own in junction.readings {
      every other in junction.readings {
        not (members.has(own.survey) and others.has(other.survey))
      }
    }
  }
}

proof fn untouched_is_apart(junctions: [Junction], members: [Size], culprit: Party) {
  require culprit.is_of(junctions)
  require every member in members { not culprit.members.has(member) }
  require every at, junction in junctions {
    every reading in junction.readings {
      not (culprit.border.has(at) and members.has(reading.survey))
    }
  }

  claim are_apart(junctions, members, culprit.members)
}

proof fn untouched_are_apart(suspects: Suspects, culprit: Party, touching: Set<Size>) {
  require culprit.is_of(suspects.inquiry.city.junctions)
  require touching == parties_touching(suspects.inquiry.city, culprit, suspects.parties_with)

  claim every number, party in suspects.judged {
    if not touching.has(number) {
      are_apart(suspects.inquiry.city.junctions, party.members, culprit.members)
    }
  } by {
    untouched_is_apart(suspects.inquiry.city.junctions, party.members, culprit)
  }
}

// Correcting a party leaves the evidence alone for those that share no junction with it.
proof fn stays_supported(
  city: Network,
  members: [Size],
  offset: Offset,
  before: Baseline,
  after: Baseline,
  needed: Int,
) {
  require after.outsiders == before.outsiders and after.tolerance == before.tolerance
  require is_supported(city, members, offset, before, needed)
  require every junction in city.junctions {
    every own in junction.readings {
      every other in junction.readings {
        if members.has(own.survey) {
          before.offsets.get(other.survey) == after.offsets.get(other.survey)
        }
      }
    }
  }

  claim is_supported(city, members, offset, after, needed)

  count_same(
    city.junctions,
    junction => is_on_boundary(junction, members, before),
    junction => is_on_boundary(junction, members, after),
  )
  count_same(
    city.junctions,
    junction => agrees(junction, members, 0, before),
    junction => agrees(junction, members, 0, after),
  )
}

pub proof fn Suspects.stay_current_away_from(
  self,
  culprit: Party,
  before: Baseline,
  after: Baseline,
) {
  require @are_current(before)
  require after.outsiders == before.outsiders and after.tolerance == before.tolerance
  require every survey: Size {
    culprit.members.has(survey) or after.offsets.get(survey) == before.offsets.get(survey)
  }

  claim @are_current_away_from(culprit, after)

  prove every number, offset in @evidence {
    if are_apart(@inquiry.city.junctions, @judged[number].members, culprit.members) {
      @holds(number, offset, after)
    }
  } by {
    stays_supported(@inquiry.city, @judged[number].members, offset, before, after, @inquiry.needed)
  }
}
