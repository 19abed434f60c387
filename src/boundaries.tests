import ./samples { network_of }

fn three_surveys() -> Network {
  network_of(["A,r,,1", "B,r,,2", "B,s,,2.05", "C,r,,-3", "C,s,,-1", "C,t,,-2.9"], [])
}

test "readings mismatch when they're further apart than the tolerance" {
  expect find_mismatches(three_surveys(), [0, 0, 0], 50) == [Mismatch { junction: 2, spread: 2000 }]
  expect find_mismatches(three_surveys(), [0, 0, 0], 49).map(found => found.spread) == [50, 2000]
}

test "an offset explains some mismatches, and reveals others" {
  expect find_mismatches(three_surveys(), [0, 2000, 0], 100)
    == [Mismatch { junction: 1, spread: 1950 }]
}

fn compared(
  city: Network,
  junction: Size,
  members: [Size],
  offsets: [Int],
  outsiders: Outsiders = :everyone,
) -> Comparison? {
  baseline = Baseline { outsiders, offsets, tolerance: 50 }
  compare_at(city, junction, parties.parties_of(city, [copy members])[0], baseline)
}

test "where three surveys meet, each is compared with the closest" {
  expect compared(three_surveys(), 2, [0], [0, 0, 0])
    == Comparison { junction: 2, member: 0, neighbor: 2, difference: -100 }
  expect compared(three_surveys(), 2, [0], [0, 1990, 0])
    == Comparison { junction: 2, member: 0, neighbor: 1, difference: -10 }
}

test "a party's closest member is compared with an outsider, and never with another member" {
  expect compared(three_surveys(), 2, [0, 2], [0, 0, 0])
    == Comparison { junction: 2, member: 2, neighbor: 1, difference: -1900 }
  expect compared(three_surveys(), 1, [0, 1], [0, 0, 0]) is none
}

test "ties go to the first member, and then the first outsider" {
  city = network_of(["A,a,,6", "A,b,,0", "A,c,,5", "A,d,,-1", "A,e,,1"], [])
  expect compared(city, 0, [1, 2], [0, 0, 0, 0, 0])
    == Comparison { junction: 0, member: 1, neighbor: 3, difference: 1000 }
}

test "the settled outsiders are the trusted groups, and the surveys that have been corrected" {
  nobody = Outsiders.settled(Frozen.of([false, false, false]))
  expect compared(three_surveys(), 2, [0], [0, 0, 0], nobody) is none

  settled = Outsiders.settled(Frozen.of([false, true, false]))
  expect compared(three_surveys(), 2, [0], [0, 0, 0], settled)?.neighbor == 1
  expect compared(three_surveys(), 2, [0], [0, 0, 7], settled)?.neighbor == 2
}
