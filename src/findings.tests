import ./ranking { Imitation }

fn finding_for(names: [Str]) -> Finding {
  ranking = Ranking(:client, [
    Imitation { kind: :client, name: "Edge", imitates: "Chrome" },
    Imitation { kind: :client, name: "Opera", imitates: "Chrome" },
    Imitation { kind: :client, name: "Chrome", imitates: "Safari" },
  ])

  decide(names.map(name => Identity { name, version: none, evidence: [] }), ranking)
}

fn Finding.reasons(self) -> List<Text> {
  @set_aside.map(entry => "{entry.identity.name} by {entry.imitated_by.join(", ")}")
}

test "an imitator wins, and what it imitates is set aside" {
  finding = finding_for(["Chrome", "Edge", "Safari"])
  expect finding.only()?.name == "Edge"
  expect finding.reasons() == ["Chrome by Edge", "Safari by Chrome, Edge"]
}

test "a chain counts even if its middle didn't match" {
  expect finding_for(["Edge", "Safari"]).reasons() == ["Safari by Edge"]
}

test "an imitator that didn't match sets nothing aside" {
  expect finding_for(["Safari"]).only()?.name == "Safari"
}

test "matches that aren't ranked are reported together" {
  finding = finding_for(["Chrome", "Edge", "Lynx", "Opera"])
  expect finding.best.map(identity => identity.name) == ["Edge", "Lynx", "Opera"]
  expect finding.only() is none
  expect finding.reasons() == ["Chrome by Edge, Opera"]
}

test "with no matches, nothing is named" {
  expect finding_for([]) == Finding { best: [], set_aside: [] }
  expect finding_for([]).only() is none
}
