// Says which identities win over which.
import ./meaning { is_ascending, is_sorted_by_name }
import ./rules { Identity, Kind }

// Says that `name` sends the tokens of `imitates`, which is of the same kind.
pub data Imitation { kind: Kind, name: Text, imitates: Text }

// This imitation completes a circle, in which every identity would have to lose to another.
pub data CircularImitation { imitation: Imitation }

CircularImitation is Shown {
  fn text(self) -> Text {
    Imitation { kind, name, imitates } = @imitation
    "the {kind} \"{name}\" imitates itself by imitating \"{imitates}\""
  }
}

// For each identity of one kind, all that it imitates, directly or through others.
pub type Ranking { imitated: Map<Text, Set<Text>> }
  claim every a: Text { not @outranks(a, a) }
  claim every a: Text {
    every b: Text {
      every c: Text {
        if @outranks(a, b) and @outranks(b, c) { @outranks(a, c) }
      }
    }
  }

pub spec fn Ranking.outranks(self, winner: Str, loser: Str) -> Bool {
  has_pair(@imitated, winner, loser)
}

pub spec fn Ranking.honors(self, kind: Kind, imitations: [Imitation]) -> Bool {
  every imitation in imitations {
    if imitation.kind == kind { @outranks(imitation.name, imitation.imitates) }
  }
}

pub spec fn Ranking.is_part_of(self, other: Ranking) -> Bool {
  every a: Text {
    every b: Text {
      if @outranks(a, b) { other.outranks(a, b) }
    }
  }
}

pub spec fn Ranking.has_only_listed_losers(self, kind: Kind, imitations: [Imitation]) -> Bool {
  every a: Text {
    every b: Text {
      if @outranks(a, b) { is_imitated(imitations, kind, b) }
    }
  }
}

pub spec fn is_imitated(imitations: [Imitation], kind: Kind, name: Str) -> Bool {
  any imitation in imitations { imitation.kind == kind and imitation.imitates == name }
}

pub fn Ranking.new(kind: Kind, imitations: [Imitation]) -> Ranking fails CircularImitation {
  claim if succeeds { result.honors(kind, imitations) }
  claim if succeeds { result.has_only_listed_losers(kind, imitations) }

  // It only fails if no ranking could honor the table, and it ranks no pair that it doesn't have
  // to.
  claim every other: Ranking {
    if other.honors(kind, imitations) { succeeds and result.is_part_of(other) }
  }

  var ranking = Ranking { imitated: Map() }
  for at, imitation in imitations {
    invariant ranking.honors(kind, imitations[..at])
    invariant every other: Ranking {
      if other.honors(kind, imitations) { ranking.is_part_of(other) }
    }

    if imitation.kind == kind { ranking.add(imitation) }
  }

  ranking
}

// For each identity that loses to any of these, the ones that it loses to.
pub fn Ranking.winners_among(self, matches: [Identity]) -> Map<Text, Set<Text>> {
  claim every loser: Text {
    every winner: Text {
      has_pair(result, loser, winner) == (is_named(matches, winner) and @outranks(winner, loser))
    }
  }

  claim if is_sorted_by_name(matches) { each_is_ascending(result) }

  var winners = Map<Text, Set<Text>>()
  for at, identity in matches {
    invariant every loser: Text {
      every winner: Text {
        has_pair(winners, loser, winner)
          == (is_named(matches[..at], winner) and @outranks(winner, loser))
      }
    }

    invariant if is_sorted_by_name(matches) { each_is_ascending(winners) }

    prove if is_sorted_by_name(matches) { none_is_after(winners, identity.name) }
    if @imitated.get(identity.name) is some(losers) {
      add_to_each(edit winners, losers, identity.name)
    }
  }

  winners
}

pub spec fn is_named(identities: [Identity], name: Str) -> Bool {
  any identity in identities { identity.name == name }
}

spec fn Ranking.is_or_outranks(self, a: Str, b: Str) -> Bool { a == b or @outranks(a, b) }

fn Ranking.add(edit self, imitation: Imitation) fails CircularImitation {
  spec before = old self

  claim fails == before.is_or_outranks(imitation.imitates, imitation.name)
  claim if succeeds {
    every a: Text {
      every b: Text {
        @outranks(a, b)
          == (before.outranks(a, b)
            or before.is_or_outranks(a, imitation.name)
              and before.is_or_outranks(imitation.imitates, b))
      }
    }
  }

  var new_losers = Set.of([imitation.imitates])
  if @imitated.get(imitation.imitates) is some(losers) { new_losers.add_all(losers) }
  if new_losers.has(imitation.name) { fail CircularImitation { imitation } }

  if not @imitated.has(imitation.name) { @imitated[imitation.name] = Set() }
  pass_up(edit @imitated, imitation.name, new_losers)
}

// Gives new losers to an identity, and to each one that outranks it.
fn pass_up(edit imitated: Map<Text, Set<Text>>, name: Str, new_losers: Set<Text>) {
  spec before = old imitated

  claim every a: Text {
    every b: Text {
      has_pair(imitated, a, b)
        == (has_pair(before, a, b)
          or before.has(a) and (a == name or has_pair(before, a, name)) and new_losers.has(b))
    }
  }

  for winner, edit losers in imitated {
    invariant every a: Text {
      every b: Text {
        has_pair(imitated, a, b)
          == (has_pair(before, a, b)
            or before.has(a)
              and not _rest.has(a)
              and (a == name or has_pair(before, a, name))
              and new_losers.has(b))
      }
    }

    if winner == name or losers.has(name) { losers.add_all(new_losers) }
  }
}

fn add_to_each(edit sets: Map<Text, Set<Text>>, keys: Set<Text>, member: Str) {
  claim every a: Text {
    every b: Text {
      has_pair(sets, a, b) == (has_pair(old sets, a, b) or keys.has(a) and b == member)
    }
  }

  spec keeps_order = each_is_ascending(old sets) and none_is_after(old sets, member)

  claim if keeps_order { each_is_ascending(sets) }

  for key in keys {
    invariant if keeps_order { each_is_ascending(sets) and none_is_after(sets, member) }
    invariant every a: Text {
      every b: Text {
        has_pair(sets, a, b)
          == (has_pair(old sets, a, b) or keys.has(a) and not _rest.has(a) and b == member)
      }
    }

    sets.get_or_insert(key, Set()).add(member)
  }
}

pub spec fn has_pair(sets: Map<Text, Set<Text>>, key: Str, member: Str) -> Bool {
  sets.get(key) is some(set) and set.has(member)
}

pub spec fn each_is_ascending(sets: Map<Text, Set<Text>>) -> Bool {
  every _, set in sets { is_ascending(set.keys()) }
}

spec fn none_is_after(sets: Map<Text, Set<Text>>, limit: Str) -> Bool {
  every _, set in sets {
    every member in set { member <= limit }
  }
}
