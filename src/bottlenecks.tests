import ./samples { network_of }

test "a pipe that feeds one of half its diameter is a bottleneck" {
  expect choked_inflow([:round(600)], [:round(300)], 4) == 0
  expect choked_inflow([:round(600)], [:round(301)], 4) is none
  expect choked_inflow([:round(600)], [:round(300)], 5) is none
  expect choked_inflow([:round(300)], [:round(3000)], 4) is none
}

test "round and rectangular sections are compared by area" {
  expect choked_inflow([:rectangle(2000, 1000)], [:round(797)], 4) == 0
  expect choked_inflow([:rectangle(2000, 1000)], [:round(798)], 4) is none
}

test "the ways out count together, and the ways in one at a time" {
  expect choked_inflow([:round(600)], [:round(300), :round(300)], 4) is none
  expect choked_inflow([:round(500), :round(500)], [:round(300)], 4) is none
  expect choked_inflow([:round(100), none, :round(900)], [:round(300), :round(300)], 4) == 2
}

test "a pump is never a bottleneck, and nor is a dead end" {
  expect choked_inflow([:round(3000)], [:round(100), none], 4) is none
  expect choked_inflow([none], [:round(1)], 4) is none
  expect choked_inflow([:round(3000)], [], 4) is none
}

test "the largest sizes and ratios don't overflow" {
  huge: Section? = :rectangle(network.max_length, network.max_length)
  expect choked_inflow([huge], List.filled(1000, huge), Int.max_value()) is none
}

test "gates and siphons can choke a canal, but an outlet can't" {
  kind = each("junction", "outlet")
  city = network_of(
    ["A,s,,3", "B,s,{kind},2", "C,s,,1"],
    ["AB,s,canal,A,B,3000", "BC,s,{each("gate", "siphon")},B,C,300"],
  )

  expect find_bottlenecks(city, city.connections(), 4)
    == if kind == "outlet" { [] } else { [Bottleneck { junction: 1, inflow: 0, outflows: [1] }] }
}
