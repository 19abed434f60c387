// Tracks which parties have enough evidence to be blamed, as one after another is corrected.
part proofs/suspects

import ./boundaries { Baseline, is_on_boundary }
import ./evidence { Offset }
import ./inquiry { Inquiry }
import ./network { Junction, Network }
import ./parties { Party }
import ./support { agrees, is_supported, may_blame }

// A party's number is its position in `judged`. The suspects are those that have `evidence`.
//
// A large group has many neighbors, and would be slow to judge after each one's correction. So
// `shortfalls` has how many more of each party's junctions have to change before it could become a
// suspect, and it isn't judged again until then.
pub type Suspects {
  pub readonly inquiry: read Inquiry,
  pub readonly judged: [Party],
  parties_with: List<List<Size>>,
  evidence: Map<Size, Offset>,
  shortfalls: List<Int>,
}
  claim every party in @judged { party.is_of(@inquiry.city.junctions) }
  claim lists_each_party(@parties_with, @judged)

spec fn Suspects.holds(self, number: Size, offset: Offset, baseline: Baseline) -> Bool {
  number < @judged.size
    and may_blame(@inquiry.city, @judged[number].members, offset, baseline, @inquiry.needed)
}

// Whether each suspect's evidence holds against this baseline.
pub spec fn Suspects.are_current(self, baseline: Baseline) -> Bool {
  every number, offset in @evidence { @holds(number, offset, baseline) }
}

// The same, but leaving out the suspects that have a survey or a junction in common with the
// culprit.
pub spec fn Suspects.are_current_away_from(self, culprit: Party, baseline: Baseline) -> Bool {
  every number, offset in @evidence {
    number < @judged.size
      and (@holds(number, offset, baseline)
        or not are_apart(@inquiry.city.junctions, @judged[number].members, culprit.members))
  }
}

pub fn Suspects.new(inquiry: Inquiry, judged: [Party], baseline: Baseline) -> Suspects {
  from inquiry, judged
  proved require every party in judged { party.is_of(inquiry.city.junctions) }

  claim result.inquiry == inquiry and result.judged == judged
  claim result.are_current(baseline)

  var suspects = Suspects {
    inquiry,
    judged,
    parties_with: parties_by_survey(inquiry.city.surveys.size, judged),
    evidence: Map(),
    shortfalls: List.filled(judged.size, 0),
  }

  for number in 0..judged.size { suspects.judge(number, baseline) }

  suspects
}

// Removes the suspect with the strongest evidence, and returns its number and that evidence.
pub fn Suspects.take_strongest(edit self) -> (Size, Offset)? {
  // Where the evidence is even, as between two surveys alone, the smaller one is suspected. A
  // survey is listed before its group, and so wins a tie with it.
  ranks = @evidence.map((number, offset) => {
    (-strength(offset), @judged[number].junctions.size, @judged[number].members[0], number)
  })

  (_, _, _, first) = try ranks.min()
  (first, @evidence.swap_remove(first) else panic("it was picked from the suspects"))
}

// The boundary junctions that an offset mends, less those that already agree. One that disagrees
// either way isn't counted, or a wrong survey would look better for having a wrong neighbor.
fn strength(offset: Offset) -> Int { offset.supporters.size - offset.agreeing_count }

// Catches up with a correction of the culprit, which `baseline` already includes.
pub fn Suspects.judge_again_around(edit self, culprit: Party, baseline: Baseline) {
  proved require culprit.is_of(@inquiry.city.junctions)
  proved require @are_current_away_from(culprit, baseline)

  claim @are_current(baseline)

  touching = parties_touching(@inquiry.city, culprit, @parties_with)
  proof untouched_are_apart(self, culprit, touching)
  for number in touching {
    invariant every other, offset in @evidence {
      _rest.has(other) or @holds(other, offset, baseline)
    }

    // The correction changed a neighbor's boundary only along the culprit's border, so that's the
    // most of a shortfall that it can have made up.
    @shortfalls[number] -= culprit.border.size
    _ = @evidence.swap_remove(number)
    if @shortfalls[number] <= 0 { @judge(number, baseline) }
  }
}

// A party is passed over once any of its members has been blamed.
fn Suspects.judge(edit self, number: Size, baseline: Baseline) {
  claim every other, offset in @evidence {
    (old @evidence).get(other) == offset or @holds(other, offset, baseline)
  }

  party = @judged[number]
  if party.members.any(member => baseline.offsets[member] != 0) { return }
  match take @inquiry.verdict_on(party, baseline) {
    :supported(offset) => if not @inquiry.spares_as_larger_side(party, offset, baseline) {
      @evidence[number] = offset
    }
    :unsupported(shortfall) => @shortfalls[number] = shortfall
  }
}

spec fn lists_each_party(parties_with: [List<Size>], judged: [Party]) -> Bool {
  every number, party in judged {
    every member in party.members {
      member < parties_with.size and parties_with[member].has(number)
    }
  }
}

// Lists for each survey the positions of the parties that it's in.
fn parties_by_survey(survey_count: Size, judged: [Party]) -> List<List<Size>> {
  claim lists_each_party(result, judged)

  var parties_with = List.filled(survey_count, List<Size>())
  for number, party in judged {
    for member in party.members { parties_with[member].push(number) }
  }

  parties_with
}

// The parties that have a survey or a junction in common with the culprit.
fn parties_touching(city: Network, culprit: Party, parties_with: [List<Size>]) -> Set<Size> {
  claim every member in culprit.members {
    every number in parties_with[member] { result.has(number) }
  }

  claim every at in culprit.border {
    at < city.junctions.size and every reading in city.junctions[at].readings {
      reading.survey < parties_with.size
        and every number in parties_with[reading.survey] { result.has(number) }
    }
  }

  var touching = Set<Size>()
  for member in culprit.members { touching.extend(parties_with[member]) }
  for at in culprit.border {
    for reading in city.junctions[at].readings { touching.extend(parties_with[reading.survey]) }
  }

  touching
}
