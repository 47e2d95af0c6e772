// Divides the matches of one kind into the best-supported ones and those that are set aside.
import ./meaning { is_ascending, is_sorted_by_name }
import ./ranking { Ranking, each_is_ascending, has_pair, is_named }
import ./rules { Identity }

// What a string says about one kind. Both lists are sorted by name.
pub data Finding {
  best: List<Identity>,  // Several, if the table doesn't rank them. Empty if nothing matched.
  set_aside: List<SetAside>,
}

// A match that's explained by others, which imitate it directly or through a chain.
pub data SetAside { identity: Identity, imitated_by: List<Text> }

// The best-supported identity, if there's exactly one.
pub fn Finding.only(self) -> read Identity? {
  claim identical(result, if @best.size == 1 { @best.first() } else { none })

  if @best.size == 1 { @best[0] } else { none }
}

pub fn decide(matches: [Identity], order: Ranking) -> Finding {
  claim identical(result.best, matches.filter(identity => not loses(identity, matches, order)))
  claim identical(
    result.set_aside.map(entry => entry.identity),
    matches.filter(identity => loses(identity, matches, order)),
  )
  claim every entry in result.set_aside { entry.is_explained(matches, order) }
  claim result.best.is_empty() == matches.is_empty() by { one_is_unbeaten(matches, order) }
  claim if is_sorted_by_name(matches) {
    every entry in result.set_aside { is_ascending(entry.imitated_by) }
  }

  winners = order.winners_among(matches)
  var best = List<Identity>(), set_aside = List<SetAside>()
  for at, identity in matches {
    invariant identical(best, matches[..at].filter(done => not loses(done, matches, order)))
    invariant identical(
      set_aside.map(entry => entry.identity),
      matches[..at].filter(done => loses(done, matches, order)),
    )

    imitated_by = members_of(winners, identity.name)

    // If there are any names, the first is a match that this one loses to.
    prove if imitated_by.size > 0 { has_pair(winners, identity.name, imitated_by[0]) }
    prove imitated_by.is_empty() == not loses(identity, matches, order)
    if imitated_by.is_empty() {
      best.push(identity)
    } else {
      set_aside.push(SetAside { identity, imitated_by })
    }
  }

  Finding { best, set_aside }
}

fn members_of(sets: Map<Text, Set<Text>>, key: Str) -> List<Text> {
  claim every member: Text { result.has(member) == has_pair(sets, key, member) }
  claim if each_is_ascending(sets) { is_ascending(result) }

  set = sets.get(key) else return []
  set.keys()
}

pub spec fn loses(identity: Identity, matches: [Identity], order: Ranking) -> Bool {
  any other in matches { order.outranks(other.name, identity.name) }
}

spec fn SetAside.is_explained(self, matches: [Identity], order: Ranking) -> Bool {
  every name: Text {
    @imitated_by.has(name) == (is_named(matches, name) and order.outranks(name, @identity.name))
  }
}

proof fn one_is_unbeaten(matches: [Identity], order: Ranking) {
  claim matches.size == 0 or any identity in matches { not loses(identity, matches, order) }

  if matches.size > 1 { one_is_unbeaten(matches[..matches.size - 1], order) }
}
