import ./samples { network_of }

fn is_flagged(kind: Str, from: Str, to: Str, allowed_rise: Size = 0) -> Bool {
  city = network_of(["A,s,,{from}", "B,s,,{to}"], ["L,s,{kind},A,B,300"])
  uphill_links(city.links, allowed_rise) == [0]
}

test "a channel that climbs by a millimeter is uphill, and a level one isn't" {
  kind = each("pipe", "canal", "gate")
  expect is_flagged(kind, "1", "1.001")
  expect not is_flagged(kind, "1", "1.0004")
  expect not is_flagged(kind, "1", "0.999")
}

test "pumps and siphons may climb" { expect not is_flagged(each("pump", "siphon"), "-5", "20") }

test "below sea level, only the slope matters" {
  expect not is_flagged("pipe", "-4", "-5")
  expect is_flagged("pipe", "-5", "-4")
}

test "a small rise can be allowed" {
  expect not is_flagged("canal", "0", "0.020", allowed_rise: 20)
  expect is_flagged("canal", "0", "0.021", allowed_rise: 20)
}

test "a channel's own heights count before its junctions'" {
  city = network_of(["A,s,,1", "B,s,,2"], ["P,s,pipe,A,B,300,2.5", "Q,s,pipe,B,A,300,,2.5"])
  expect uphill_links(city.links, 0) == [1]
}
