// The terms and the lemma that show that ranking.stet ranks just what the imitations say.
part of ranking

pub spec fn Ranking.outranks(self, winner: Str, loser: Str) -> Bool {
  has_pair(@outranked, winner, loser)
}

spec fn Ranking.is_or_outranks(self, a: Str, b: Str) -> Bool { a == b or @outranks(a, b) }

spec fn has_pair(sets: Map<Text, Set<Text>>, key: Str, member: Str) -> Bool {
  sets.get(key) is some(set) and set.has(member)
}

pub spec fn Ranking.honors(self, kind: Kind, imitations: [Imitation]) -> Bool {
  every imitation in imitations {
    if imitation.kind == kind { @outranks(imitation.name, imitation.imitates) }
  }
}

pub spec fn Ranking.is_part_of(self, other: Ranking) -> Bool {
  every a: Text {
    every b: Text {
      if @outranks(a, b) { other.outranks(a, b) }
    }
  }
}

pub spec fn Ranking.has_only_listed_losers(self, kind: Kind, imitations: [Imitation]) -> Bool {
  every a: Text {
    every b: Text {
      if @outranks(a, b) { is_imitated(imitations, kind, b) }
    }
  }
}

pub spec fn is_imitated(imitations: [Imitation], kind: Kind, name: Str) -> Bool {
  any imitation in imitations { imitation.kind == kind and imitation.imitates == name }
}

// It ranks just the pairs that a chain of links joins.
spec fn Ranking.follows(self, links: Links) -> Bool {
  (every a: Text {
    every b: Text {
      if has_pair(links, a, b) { @outranks(a, b) }
    }
  })
    and every names: Set<Text> {
      if is_closed(names, links) { is_closed(names, @outranked) }
    }
}

// No pair leads out of the set.
spec fn is_closed(names: Set<Text>, pairs: Map<Text, Set<Text>>) -> Bool {
  every a: Text {
    every b: Text {
      if names.has(a) and has_pair(pairs, a, b) { names.has(b) }
    }
  }
}

// This is why the search ends.
proof fn cannot_outgrow(found: Set<Text>, before: Set<Text>, first: Text, ranking: Ranking) {
  require every name in found { before.has(name) or ranking.is_or_outranks(first, name) }
  claim found.size <= before.size + 1 + ranking.losers_of(first).size

  pigeonhole(found.keys(), name => name, before.keys() + [first] + ranking.losers_of(first))
}

spec fn Ranking.losers_of(self, winner: Str) -> [Text] {
  if @outranked.get(winner) is some(losers) { losers.keys() } else { [] }
}

// Each match has a list, in order, of just those of `rivals` that outrank it.
pub spec fn Ranking.lists_winners(
  self,
  winners: [List<Text>],
  matches: [Identity],
  rivals: [Identity],
) -> Bool {
  winners.size == matches.size and every at, names in winners {
    is_ascending(names) and every name: Text {
      names.has(name) == (has_identity(rivals, name) and @outranks(name, matches[at].name))
    }
  }
}
