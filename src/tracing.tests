import ./samples { network_of }

// Junctions are written as "A=3 B=2", with their heights in meters, and Z is an outlet. Links are
// written as "AB BC", for pipes, or as "AB:pump". "AB:closed" is a closed gate.
fn sketch(junctions: Str, links: Str) -> Network {
  var city = network_of(
    junctions.words().map(word => {
      "{word[..1]},s,{if word.starts_with("Z") { "outlet" } else { "" }},{word[2..]}"
    }),
    links.words().map(word => {
      kind = (word.cut(':').1 else "pipe").replace("closed", "gate")
      "{word},s,{kind},{word[..1]},{word[1..2]},300"
    }),
  )

  gates = city.links.map(link => copy link.id).filter(id => id.ends_with(":closed"))
  _ = city.close_gates(Set.of(gates))
  city
}

fn names(city: Network, junctions: [Size]) -> Text {
  junctions.map(junction => copy city.junctions[junction].id).join("")
}

// Each dead end is written as its junctions, "<" and the junctions upstream of it.
fn dead_ends_in(junctions: Str, links: Str) -> List<Text> {
  city = sketch(junctions, links)
  trace_network(city, 0).dead_ends.map(found => {
    "{names(city, found.junctions)}<{names(city, found.upstream)}"
  })
}

test "water may reach an outlet by any kind of link" {
  expect dead_ends_in("A=0 B=-1 C=4 D=5 E=3 Z=2", "AB:canal BC:pump CD:siphon DE:gate EZ") == []
}

test "a missing link is one dead end, however much lies upstream" {
  expect dead_ends_in("A=4 B=3 C=3 D=2 E=1 Z=0", "AB BD CD EZ") == ["D<ABC"]
}

test "a junction with another way out isn't stranded by a dead end" {
  expect dead_ends_in("A=3 B=2 Z=0", "AB AZ") == ["B<"]
}

test "a closed loop is one dead end, and a loop with a way out is none" {
  expect dead_ends_in("A=3 B=2 C=1 Z=0", "AB BC CB:pump") == ["BC<A"]
  expect dead_ends_in("A=3 B=2 C=1 Z=0", "AB BC CB:pump CZ") == []
}

test "a junction with no links is a dead end, and an unused outlet isn't" {
  expect dead_ends_in("A=1 Z=0", "") == ["A<"]
}

test "a junction above two dead ends is named once" {
  expect dead_ends_in("A=3 B=2 C=1", "AB AC") == ["B<A", "C<"]
}

// Each reversal is written as its link, "<" and the junctions that it frees.
fn reversals_in(junctions: Str, links: Str, allowed_rise: Size = 0) -> List<Text> {
  city = sketch(junctions, links)
  trace_network(city, allowed_rise).reversals
    .map(found => { "{city.links[found.link].id}<{names(city, found.freed)}" })
}

test "a backward link is reported in place of the dead end that it makes" {
  expect reversals_in("A=3 B=2 C=1 Z=0", "AB CB CZ") == ["CB<AB"]
  expect dead_ends_in("A=3 B=2 C=1 Z=0", "AB CB CZ") == []
}

test "a run of backward links is found, even out of an outlet" {
  expect reversals_in("A=3 B=2 C=1 Z=0", "BA CB ZC") == ["BA<A", "CB<B", "ZC<C"]
}

test "a level canal can be backward too, but one that falls can't" {
  expect reversals_in("A=1 B=1 Z=0", "BA:canal BZ") == ["BA:canal<A"]
  expect reversals_in("A=0.999 B=1 Z=0", "BA:canal BZ") == []
  expect reversals_in("A=0.999 B=1 Z=0", "BA:canal BZ", allowed_rise: 1) == []
}

test "a pump or a siphon is never called backward" {
  links = "BZ BA:" + each("pump", "siphon")
  expect reversals_in("A=2 B=1 Z=0", links) == []
  expect dead_ends_in("A=2 B=1 Z=0", links) == ["A<"]
}

test "a climbing link isn't backward if water gets out beyond it" {
  expect reversals_in("A=1 B=2 Z=0", "AB AZ BZ") == []
}

test "a climbing link isn't backward if it leads on to a real dead end" {
  expect reversals_in("A=1 B=2 C=0.5 Z=0", "AB AZ BC") == []
  expect dead_ends_in("A=1 B=2 C=0.5 Z=0", "AB AZ BC") == ["C<B"]
}

test "a climbing link is suspected before a level one" {
  expect reversals_in("A=2 B=2 C=1 Z=0", "AB AZ CB CZ") == ["CB<B"]
}

test "a link whose climb is allowed is suspected no sooner than a level one" {
  expect reversals_in("A=2 B=2 C=1 Z=0", "AB AZ CB CZ", allowed_rise: 1000) == ["AB<B"]
}

test "one backward link is preferred to two" {
  expect reversals_in("A=2 B=2 C=1 D=1 Z=0", "AB AZ BC DC DZ") == ["DC<BC"]
}

test "a sound link isn't blamed for junctions that the backward ones cut off" {
  expect reversals_in("A=1 B=2 C=1 D=2 E=1 Z=0", "DB DZ BA EA CE CZ") == ["CE<E", "EA<AB"]
  expect reversals_in("A=1 E=2 C=1 D=2 B=1 Z=0", "DE DZ EA BA CB CZ") == ["BA<AE", "CB<B"]
}

test "a climbing link isn't blamed if a link that has to be turned drains its end too" {
  expect reversals_in("A=3 B=5 C=3 D=4 Z=0", "DB DZ BA CA CZ") == ["CA<AB"]
}

test "no water passes a closed gate, whichever way it was entered" {
  links = each("AB BZ:closed", "AB ZB:closed")
  expect dead_ends_in("A=2 B=1 Z=0", links) == ["B<A"]
  expect reversals_in("A=2 B=1 Z=0", links) == []
}

test "a closed gate doesn't lead to a dead end, or complete a loop" {
  expect dead_ends_in("A=2 B=1", "AB:closed") == ["A<", "B<"]
  expect dead_ends_in("A=1 B=1", "AB BA:closed") == ["B<A"]
}

test "a level canal up to a closed gate isn't backward, though it would drain the other way" {
  expect reversals_in("A=1 B=1 Z=0", "AB:canal AZ BZ:gate") == []
  expect reversals_in("A=1 B=1 Z=0", "AB:canal AZ BZ:closed") == []
  expect dead_ends_in("A=1 B=1 Z=0", "AB:canal AZ BZ:closed") == ["B<"]
}

test "a backward link isn't turned if its water would only get to a closed gate" {
  expect reversals_in("A=2 B=1 Z=0", "BA BZ:gate") == ["BA<A"]
  expect reversals_in("A=2 B=1 Z=0", "BA BZ:closed") == []
}

test "with a gate closed, a dead end is real if the links that may still be turned can't drain it" {
  (junctions, links) = ("A=2 B=3 D=2 E=2 H=1 Z=0", "AB AE AZ BD ED EH")
  expect reversals_in(junctions, links + " AZ:gate") == ["AB<B"]
  expect reversals_in(junctions, links + " AZ:closed") == []
}
