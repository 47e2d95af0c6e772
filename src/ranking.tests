fn ranking_of(pairs: [(Str, Str)]) -> Ranking {
  Ranking(:client, pairs.map(((name, imitates)) => Imitation { kind: :client, name, imitates }))
}

test "imitation carries along a chain, whichever link is listed first" {
  var links = [("Edge", "Chrome"), ("Chrome", "Safari"), ("Safari", "Mozilla")]
  links.swap(0, each(0..3))
  links.swap(1, each(1..3))
  ranking = ranking_of(links)
  expect ranking.outranked["Edge"].keys().sorted() == ["Chrome", "Mozilla", "Safari"]
  expect ranking.outranked["Safari"].keys() == ["Mozilla"]
}

test "a circle is refused" {
  expect ranking_of([("A", "A")]) fails CircularImitation { .. }
  expect ranking_of([("A", "B"), ("C", "A"), ("B", "C"), ("D", "A")]) fails CircularImitation {
    imitation: Imitation { name: "B", imitates: "C", .. },
  }
}

test "neither a repeat nor a second route is a circle" {
  ranking = ranking_of([("A", "B"), ("A", "B"), ("B", "C"), ("A", "C")])
  expect ranking.outranked["A"].keys().sorted() == ["B", "C"]
}

test "imitations of another kind are ignored" {
  expect Ranking(:client, [Imitation { kind: :engine, name: "A", imitates: "B" }]).outranked
    .is_empty()
}
