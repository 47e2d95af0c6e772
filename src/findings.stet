// Divides the matches of one kind into the best-supported ones and those that are set aside.
part proofs/findings

import ./meaning { has_identity, is_ascending, is_sorted_by_name }
import ./ranking { Ranking }
import ./rules { Identity }

// What a string says about one kind. Both lists are sorted by name.
pub data Finding {
  best: List<Identity>,  // Several, if the table doesn't rank them. Empty if nothing matched.
  set_aside: List<SetAside>,
}

// A match that's explained by others, which imitate it directly or through a chain.
pub data SetAside { identity: Identity, imitated_by: List<Text> }

// The best-supported identity, if there's exactly one.
pub fn Finding.only(self) -> read Identity? {
  claim identical(result, if @best.size == 1 { @best.first() } else { none })

  if @best.size == 1 { @best[0] } else { none }
}

// The matches are moved into the finding, so that no evidence is held twice.
pub fn decide(take matches: List<Identity>, ranking: Ranking) -> Finding {
  spec all = old matches

  proved require is_sorted_by_name(matches)
  claim identical(result.best, all.filter(identity => not loses(identity, all, ranking)))
  claim identical(
    result.set_aside.map(entry => entry.identity),
    all.filter(identity => loses(identity, all, ranking)),
  )
  claim every entry in result.set_aside { entry.is_explained(all, ranking) }
  claim result.best.is_empty() == all.is_empty() by { one_is_unbeaten(all, ranking) }
  claim every entry in result.set_aside { is_ascending(entry.imitated_by) }

  var winners = ranking.winners_among(matches)
  var best = List<Identity>(), set_aside = List<SetAside>()
  for at, identity in take matches {
    invariant identical(best, all[..at].filter(done => not loses(done, all, ranking)))
    invariant identical(
      set_aside.map(entry => entry.identity),
      all[..at].filter(done => loses(done, all, ranking)),
    )

    imitated_by = replace(edit winners[at], [])

    // If there are any names, the first is a match that this one loses to.
    prove if imitated_by.size > 0 { imitated_by.has(imitated_by[0]) }
    prove imitated_by.is_empty() == not loses(identity, all, ranking)
    if imitated_by.is_empty() {
      best.push(identity)
    } else {
      set_aside.push(SetAside { identity, imitated_by })
    }
  }

  Finding { best, set_aside }
}
