// The terms and the lemma that show that findings.stet sets aside just the matches that lose.
part of findings

pub spec fn matches_in(finding: Finding) -> [Identity] {
  finding.best + finding.set_aside.map(entry => entry.identity)
}

pub spec fn loses(identity: Identity, matches: [Identity], ranking: Ranking) -> Bool {
  any other in matches { ranking.outranks(other.name, identity.name) }
}

spec fn SetAside.is_explained(self, matches: [Identity], ranking: Ranking) -> Bool {
  every name: Text {
    @imitated_by.has(name)
      == (has_identity(matches, name) and ranking.outranks(name, @identity.name))
  }
}

proof fn one_is_unbeaten(matches: [Identity], ranking: Ranking) {
  claim matches.size == 0 or any identity in matches { not loses(identity, matches, ranking) }

  if matches.size > 1 { one_is_unbeaten(matches[..matches.size - 1], ranking) }
}
