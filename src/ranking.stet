// Says which identities win over which.
part proofs/ranking

import ./meaning { has_identity, is_ascending, is_sorted_by_name }
import ./rules { Identity, Kind }

// Says that `name` sends the tokens of `imitates`, which is of the same kind.
pub data Imitation { kind: Kind, name: Text, imitates: Text }

// This imitation completes a circle, in which every identity would have to lose to another.
pub data CircularImitation { imitation: Imitation }

CircularImitation is Shown {
  fn text(self) -> Text {
    Imitation { kind, name, imitates } = @imitation
    "the {kind} \"{name}\" imitates itself by imitating \"{imitates}\""
  }
}

// For each identity of one kind, all that it outranks, by imitating them directly or in a chain.
pub type Ranking { outranked: Map<Text, Set<Text>> }
  claim every a: Text { not @outranks(a, a) }
  claim every a: Text {
    every b: Text {
      every c: Text {
        if @outranks(a, b) and @outranks(b, c) { @outranks(a, c) }
      }
    }
  }

// For each identity, those that it imitates directly.
type Links = Map<Text, Set<Text>>

pub fn Ranking.new(kind: Kind, imitations: [Imitation]) -> Ranking fails CircularImitation {
  claim if succeeds { result.honors(kind, imitations) }
  claim if succeeds { result.has_only_listed_losers(kind, imitations) }

  // It only fails if no ranking could honor the table, and it ranks no pair that it doesn't have
  // to.
  claim every other: Ranking {
    if other.honors(kind, imitations) { succeeds and result.is_part_of(other) }
  }

  var ranking = Ranking { outranked: Map() }, links: Links = Map()
  for at, imitation in imitations {
    invariant ranking.honors(kind, imitations[..at])
    invariant every other: Ranking {
      if other.honors(kind, imitations) { ranking.is_part_of(other) }
    }

    if imitation.kind == kind { ranking.add(imitation, edit links) }
  }

  ranking
}

fn Ranking.add(edit self, imitation: Imitation, edit links: Links) fails CircularImitation {
  spec before = old self

  proved require @follows(links)
  claim if succeeds { @follows(links) }
  claim fails == before.is_or_outranks(imitation.imitates, imitation.name)
  claim if succeeds {
    every a: Text {
      every b: Text {
        @outranks(a, b)
          == (before.outranks(a, b)
            or before.is_or_outranks(a, imitation.name)
              and before.is_or_outranks(imitation.imitates, b))
      }
    }
  }

  Imitation { name, imitates, .. } = imitation
  if name == imitates or @outranked.get(imitates) is some(losers) and losers.has(name) {
    fail CircularImitation { imitation }
  }

  pass_up(edit @outranked, name, imitates, links, proof_only(before))
  links.get_or_insert(name, Set()).add(imitates)
}

// Gives a new loser, and all that it outranks, to an identity and to each one that outranks it.
fn pass_up(
  edit outranked: Map<Text, Set<Text>>,
  name: Str,
  loser: Str,
  links: Links,
  ranking: ProofOnly<Ranking>,
) {
  spec before = old outranked

  proved require ranking.follows(links)
  proved require every _, losers in outranked { is_closed(losers, links) }
  claim every a: Text {
    every b: Text {
      has_pair(outranked, a, b)
        == (has_pair(before, a, b)
          or (a == name or has_pair(before, a, name)) and ranking.is_or_outranks(loser, b))
    }
  }

  for _, edit losers in outranked {
    invariant every a: Text {
      every b: Text {
        has_pair(outranked, a, b)
          == (has_pair(before, a, b)
            or not _rest.has(a) and has_pair(before, a, name) and ranking.is_or_outranks(loser, b))
      }
    }

    if losers.has(name) { add_reachable(edit losers, loser, links, ranking) }
  }

  add_reachable(edit outranked.get_or_insert(name, Set()), loser, links, ranking)
}

// Adds a name and all that its links lead to. It stops at any that's there already, so a winner
// follows each link once while the whole table is built, however many routes lead to it.
fn add_reachable(edit losers: Set<Text>, first: Str, links: Links, ranking: ProofOnly<Ranking>) {
  spec before = old losers

  proved require ranking.follows(links) and is_closed(losers, links)
  claim every b: Text {
    losers.has(b) == (before.has(b) or ranking.is_or_outranks(first, b))
  }

  spec limit = before.size + 1 + ranking.losers_of(first).size
  var pending = List<Str>()
  if losers.add(first) { pending.push(first) }
  proof cannot_outgrow(losers, before, first, ranking)
  while pending.pop() is some(name) {
    invariant losers.has(first) and losers.size <= limit
    invariant every b: Text {
      if before.has(b) { losers.has(b) }
    }

    invariant every b: Text {
      if losers.has(b) { before.has(b) or ranking.is_or_outranks(first, b) }
    }

    invariant every waiting in pending { ranking.is_or_outranks(first, waiting) }
    invariant every a: Text {
      every b: Text {
        if losers.has(a) and has_pair(links, a, b) { losers.has(b) or pending.has(a) }
      }
    }

    decreases pending.size + limit - losers.size

    if links.get(name) is some(linked) { add_new(edit losers, edit pending, linked) }
    proof cannot_outgrow(losers, before, first, ranking)
  }
}

// Adds names to `found`, and those that weren't there to `pending` too.
fn add_new(edit found: Set<Text>, edit pending: List<Str>, names: Set<Text>) {
  from names
  claim pending.size - (old pending).size == found.size - (old found).size
  claim every name: Text {
    found.has(name) == ((old found).has(name) or names.has(name))
  }

  claim every name: Text {
    pending.has(name) == ((old pending).has(name) or names.has(name) and not (old found).has(name))
  }

  for name in names {
    if found.add(name) { pending.push(name) }
  }
}

// For each match, the names of the others that it loses to. What didn't match takes no memory.
pub fn Ranking.winners_among(self, matches: [Identity]) -> List<List<Text>> {
  proved require is_sorted_by_name(matches)
  claim @lists_winners(result, matches, matches)

  var winners = List.filled(matches.size, List<Text>())
  for done, identity in matches {
    invariant @lists_winners(winners, matches, matches[..done])

    losers = @outranked.get(identity.name) else continue
    add_winner(edit winners, matches, identity.name, losers)
  }

  winners
}

// Adds a name to the list of each match that's among its losers. There may be thousands of either,
// so it goes through whichever are fewer.
fn add_winner(edit winners: List<List<Text>>, matches: [Identity], name: Text, losers: Set<Text>) {
  spec before = old winners

  proved require is_sorted_by_name(matches) and winners.size == matches.size
  claim winners.size == matches.size
  claim every at, names in winners {
    names == if losers.has(matches[at].name) { before[at] + [name] } else { before[at] }
  }

  if losers.size < matches.size {
    for loser in losers {
      invariant winners.size == matches.size and every i, names in winners {
        is_done = losers.has(matches[i].name) and not _rest.has(matches[i].name)
        names == if is_done { before[i] + [name] } else { before[i] }
      }

      at = matches.partition_point(identity => identity.name < loser)
      if at < matches.size and matches[at].name == loser { winners[at].push(name) }
    }
  } else {
    for at, identity in matches {
      if losers.has(identity.name) { winners[at].push(name) }
    }
  }
}
