import ./samples { network_of }

fn is_flagged(kind: Str, from: Str, to: Str, allowed_rise: Size = 0) -> Bool {
  city = network_of(["A,s,,{from}", "B,s,,{to}"], ["L,s,{kind},A,B,300"])
  uphill_links(city.links, allowed_rise) == [0]
}

test "a channel that climbs by a millimeter is uphill, and a level one isn't" {
  kind = each("pipe", "canal", "gate")
  expect is_flagged(kind, "1", "1.001")
  expect not is_flagged(kind, "1", "1.0004")
  expect not is_flagged(kind, "1", "0.999")
}

test "pumps and siphons may climb" { expect not is_flagged(each("pump", "siphon"), "-5", "20") }

test "below sea level, only the slope matters" {
  expect not is_flagged("pipe", "-4", "-5")
  expect is_flagged("pipe", "-5", "-4")
}

test "a small rise can be allowed" {
  expect not is_flagged("canal", "0", "0.020", allowed_rise: 20)
  expect is_flagged("canal", "0", "0.021", allowed_rise: 20)
}

test "a channel's own heights count before its junctions'" {
  city = network_of(["A,s,,1", "B,s,,2"], ["P,s,pipe,A,B,300,2.5", "Q,s,pipe,B,A,300,,2.5"])
  expect uphill_links(city.links, 0) == [1]
}

// Pipe AB ends at the bottom of junction B, which is at 1 m in survey s and 6 m in survey t.
fn steps_with(exits: [Text], kind: Str = "", allowed_rise: Size = 0) -> List<Step> {
  city = network_of(
    ["A,s,,2", "B,s,{kind},1", "C,s,,0", "B,t,{kind},6", "C,t,,5"],
    ["AB,s,pipe,A,B,300"] + exits,
  )

  uphill_steps(city, city.connections(), allowed_rise)
}

test "a way out that starts above the way in is a step" {
  expect steps_with(["BC,s,pipe,B,C,300,1.4"])
    == [Step { junction: 1, inflow: 0, outflow: 1, rise: 400 }]
  expect steps_with(["BC,s,pipe,B,C,300,1.4"], allowed_rise: 400) == []
  expect steps_with(["BC,s,pipe,B,C,300,1.4"], kind: "outlet") == []
}

test "a high overflow beside a low way out, a pump or a siphon is no step" {
  expect steps_with(["BC,s,pipe,B,C,300,1.4", "L,s,{each("pipe", "pump", "siphon")},B,C,300"]) == []
}

test "two surveys' reference levels don't make a step, or hide one" {
  expect steps_with(["BC,t,pipe,B,C,300"]) == []
  expect steps_with(["BC,t,pipe,B,C,300,6.001"]).map(step => step.rise) == [1]
}
