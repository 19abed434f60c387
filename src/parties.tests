import ./samples { network_of }

fn three_surveys() -> Network {
  network_of(["A,s,,0", "B,r,,0", "B,s,,0", "C,r,,0", "C,s,,0", "C,t,,0"], [])
}

test "a survey's border is the junctions that it shares" {
  expect lone_surveys(three_surveys()).map(party => copy party.border) == [[1, 2], [1, 2], [2]]
}

test "a party counts each junction once, and one that only members share isn't on its border" {
  expect parties_of(three_surveys(), [[0, 1]])
    == [Party { members: [0, 1], junctions: [0, 1, 2], border: [2] }]
}
