// The terms that the claims in tables.stet use.
part of tables

spec fn Section.is_built_from(self, kind: Kind, rules: [Rule], imitations: [Imitation]) -> Bool {
  @rule_set.kind == kind
    and identical(@rule_set.rules, rules)
    and identical(@imitations, imitations)
}

spec fn names_some_if_any_matched(finding: Finding) -> Bool {
  (finding.best.size == 0) == (matches_in(finding).size == 0)
}

spec fn has_real_evidence(finding: Finding, text: Str) -> Bool {
  every identity in matches_in(finding) {
    every token in identity.evidence { token.is_in(text) }
  }
}
