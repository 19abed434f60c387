// Runs the whole checker on made-up towns. The tests here span every kind of finding. The ones in
// checker/ each take a subject, and share these helpers.
import ./findings { Finding, Kind }
import ./towns { Layout, Town }

pub const town_count = 3000

pub fn findings_for(town: Town, row_order: Int = 0) -> List<Finding> {
  findings_in(town.network(row_order), town)
}

// Checks the city with the town's options.
pub fn findings_in(city: Network, town: Town) -> List<Finding> {
  trusted = Set.of(town.trusted.filter_map(survey => city.survey_named("s{survey}")))
  findings.describe(city, check(city, town.thresholds, trusted), trusted)
}

pub fn of_kind(found: [Finding], kind: Kind) -> List<Finding> {
  found.filter(one => one.kind == kind)
}

pub fn numbers(names: [Text]) -> List<Int> {
  names.map(id => id[1..].to_int() else panic("a name is a letter and a number")).sorted()
}

pub fn links_named(found: [Finding], kind: Kind) -> List<Int> {
  numbers(of_kind(found, kind).flat_map(one => copy one.links))
}

pub fn junctions_named(found: [Finding], kind: Kind) -> List<Int> {
  numbers(of_kind(found, kind).flat_map(one => copy one.junctions))
}

// The words quote heights and line numbers, which some tests change on purpose.
fn without_words(found: [Finding]) -> List<Finding> {
  found.map(one => Finding { ..one, summary: "", evidence: [] })
}

fn flow_findings(town: Town) -> List<Finding> {
  without_words(findings_for(town))
    .filter(one => one.kind is not :reference_error | :height_mismatch)
}

test "the towns have every kind of finding" {
  var kinds = List<Kind>()
  for seed in 0..town_count {
    kinds.append(findings_for(Layout.tangle.town(seed)).map(one => one.kind))
  }

  for kind in Kind.all { expect kinds.count(seen => seen == kind) >= 30 }
}

test "raising or lowering the whole town changes no finding" (seed: Int, shift: i16) {
  var moved = Layout.tangle.town(seed)
  for survey in moved.surveys() { moved.raise(survey, shift) }
  expect without_words(findings_for(moved)) == without_words(findings_for(Layout.tangle.town(seed)))
}

test "a wrong reference level sets off no finding about the flow" (seed: Int, shift: i16) {
  var moved = Layout.tangle.town(seed)
  moved.raise(each(moved.surveys()), shift)
  expect flow_findings(moved) == flow_findings(Layout.tangle.town(seed))
}

test "trusting a survey changes no finding about the flow" (seed: Int) {
  var trusting = Layout.tangle.town(seed)
  trusting.trust_some(seed)
  expect flow_findings(trusting) == flow_findings(Layout.tangle.town(seed))
}

test "the order of the rows changes no finding" (seed: Int, row_order: Int) {
  town = Layout.tangle.town(seed)
  expect without_words(findings_for(town, row_order: row_order))
    == without_words(findings_for(town))
}
