import ./samples { network_of }

fn three_surveys() -> Network {
  network_of(["A,r,,1", "B,r,,2", "B,s,,2.05", "C,r,,-3", "C,s,,-1", "C,t,,-2.9"], [])
}

test "readings mismatch when they're further apart than the tolerance" {
  expect find_mismatches(three_surveys(), [0, 0, 0], 50) == [Mismatch { junction: 2, spread: 2000 }]
  expect find_mismatches(three_surveys(), [0, 0, 0], 49).map(found => found.spread) == [50, 2000]
}

test "an offset explains some mismatches, and reveals others" {
  expect find_mismatches(three_surveys(), [0, 2000, 0], 100)
    == [Mismatch { junction: 1, spread: 1950 }]
}

test "a survey's boundary is the junctions that it shares" {
  expect boundaries_of(three_surveys()) == [[1, 2], [1, 2], [2]]
}

test "where three surveys meet, each is compared with the closest" {
  expect compare_at(three_surveys(), 2, 0, [0, 0, 0])
    == Comparison { junction: 2, neighbor: 2, difference: -100 }
  expect compare_at(three_surveys(), 2, 0, [0, 1990, 0])
    == Comparison { junction: 2, neighbor: 1, difference: -10 }
}
