// Says which identities win over which.
import ./meaning { is_ascending, is_sorted_by_name }
import ./rules { Identity, Kind }

// Says that `name` sends the tokens of `imitates`, which is of the same kind.
pub data Imitation { kind: Kind, name: Text, imitates: Text }

// This imitation completes a circle, in which every identity would have to lose to another.
pub data CircularImitation { imitation: Imitation }

CircularImitation is Shown {
  fn text(self) -> Text {
    Imitation { kind, name, imitates } = @imitation
    "the {kind} \"{name}\" imitates itself by imitating \"{imitates}\""
  }
}

// For each identity of one kind, all that it imitates, directly or through others.
pub type Ranking { imitated: Map<Text, Set<Text>> }
  claim every a: Text { not @outranks(a, a) }
  claim every a: Text {
    every b: Text {
      every c: Text {
        if @outranks(a, b) and @outranks(b, c) { @outranks(a, c) }
      }
    }
  }

pub spec fn Ranking.outranks(self, winner: Str, loser: Str) -> Bool {
  has_pair(@imitated, winner, loser)
}

pub spec fn Ranking.honors(self, kind: Kind, imitations: [Imitation]) -> Bool {
  every imitation in imitations {
    if imitation.kind == kind { @outranks(imitation.name, imitation.imitates) }
  }
}

pub spec fn Ranking.is_part_of(self, other: Ranking) -> Bool {
  every a: Text {
    every b: Text {
      if @outranks(a, b) { other.outranks(a, b) }
    }
  }
}

pub spec fn Ranking.has_only_listed_losers(self, kind: Kind, imitations: [Imitation]) -> Bool {
  every a: Text {
    every b: Text {
      if @outranks(a, b) { is_imitated(imitations, kind, b) }
    }
  }
}

pub spec fn is_imitated(imitations: [Imitation], kind: Kind, name: Str) -> Bool {
  any imitation in imitations { imitation.kind == kind and imitation.imitates == name }
}

pub fn Ranking.new(kind: Kind, imitations: [Imitation]) -> Ranking fails CircularImitation {
  claim if succeeds { result.honors(kind, imitations) }
  claim if succeeds { result.has_only_listed_losers(kind, imitations) }

  // It only fails if no ranking could honor the table, and it ranks no pair that it doesn't have
  // to.
  claim every other: Ranking {
    if other.honors(kind, imitations) { succeeds and result.is_part_of(other) }
  }

  var ranking = Ranking { imitated: Map() }
  for at, imitation in imitations {
    invariant ranking.honors(kind, imitations[..at])
    invariant every other: Ranking {
      if other.honors(kind, imitations) { ranking.is_part_of(other) }
    }

    if imitation.kind == kind { ranking.add(imitation) }
  }

  ranking
}

// For each match, the names of the others that it loses to. What didn't match takes no memory.
pub fn Ranking.winners_among(self, matches: [Identity]) -> List<List<Text>> {
  proved require is_sorted_by_name(matches)
  claim @lists_winners(result, matches, matches)

  var winners = List.filled(matches.size, List<Text>())
  for done, identity in matches {
    invariant @lists_winners(winners, matches, matches[..done])

    losers = @imitated.get(identity.name) else continue
    add_winner(edit winners, matches, identity.name, losers)
  }

  winners
}

// Each match has a list, in order, of just those of `rivals` that outrank it.
pub spec fn Ranking.lists_winners(
  self,
  winners: [List<Text>],
  matches: [Identity],
  rivals: [Identity],
) -> Bool {
  winners.size == matches.size and every at, names in winners {
    is_ascending(names) and every name: Text {
      names.has(name) == (is_named(rivals, name) and @outranks(name, matches[at].name))
    }
  }
}

// Adds a name to the list of each match that's among its losers. There may be thousands of either,
// so it goes through whichever are fewer.
fn add_winner(edit winners: List<List<Text>>, matches: [Identity], name: Text, losers: Set<Text>) {
  spec before = old winners

  proved require is_sorted_by_name(matches) and winners.size == matches.size
  claim winners.size == matches.size
  claim every at, names in winners {
    names == if losers.has(matches[at].name) { before[at] + [name] } else { before[at] }
  }

  if losers.size < matches.size {
    for loser in losers {
      invariant winners.size == matches.size and every i, names in winners {
        is_done = losers.has(matches[i].name) and not _rest.has(matches[i].name)
        names == if is_done { before[i] + [name] } else { before[i] }
      }

      at = matches.partition_point(identity => identity.name < loser)
      if at < matches.size and matches[at].name == loser { winners[at].push(name) }
    }
  } else {
    for at, identity in matches {
      if losers.has(identity.name) { winners[at].push(name) }
    }
  }
}

pub spec fn is_named(identities: [Identity], name: Str) -> Bool {
  any identity in identities { identity.name == name }
}

spec fn Ranking.is_or_outranks(self, a: Str, b: Str) -> Bool { a == b or @outranks(a, b) }

fn Ranking.add(edit self, imitation: Imitation) fails CircularImitation {
  spec before = old self

  claim fails == before.is_or_outranks(imitation.imitates, imitation.name)
  claim if succeeds {
    every a: Text {
      every b: Text {
        @outranks(a, b)
          == (before.outranks(a, b)
            or before.is_or_outranks(a, imitation.name)
              and before.is_or_outranks(imitation.imitates, b))
      }
    }
  }

  var new_losers = Set.of([imitation.imitates])
  if @imitated.get(imitation.imitates) is some(losers) { new_losers.add_all(losers) }
  if new_losers.has(imitation.name) { fail CircularImitation { imitation } }

  if not @imitated.has(imitation.name) { @imitated[imitation.name] = Set() }
  pass_up(edit @imitated, imitation.name, new_losers)
}

// Gives new losers to an identity, and to each one that outranks it.
fn pass_up(edit imitated: Map<Text, Set<Text>>, name: Str, new_losers: Set<Text>) {
  spec before = old imitated

  claim every a: Text {
    every b: Text {
      has_pair(imitated, a, b)
        == (has_pair(before, a, b)
          or before.has(a) and (a == name or has_pair(before, a, name)) and new_losers.has(b))
    }
  }

  for winner, edit losers in imitated {
    invariant every a: Text {
      every b: Text {
        has_pair(imitated, a, b)
          == (has_pair(before, a, b)
            or before.has(a)
              and not _rest.has(a)
              and (a == name or has_pair(before, a, name))
              and new_losers.has(b))
      }
    }

    if winner == name or losers.has(name) { losers.add_all(new_losers) }
  }
}

spec fn has_pair(sets: Map<Text, Set<Text>>, key: Str, member: Str) -> Bool {
  sets.get(key) is some(set) and set.has(member)
}
