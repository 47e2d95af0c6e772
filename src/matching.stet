// Finds the identities whose rules match a string.
part proofs/matching

import bitset { BitSet }
import ./checking { CheckedRule }
import ./meaning {
  Question, Role, covers, has_identity, is_highest, is_hit, is_sorted_by_name, is_valid_rule,
  last_of, occurs, occurs_at, reads_version, relies_on, rule_matches, uses_token,
}
import ./patterns { Occurrence, SharedToken, TokenIndex }
import ./rules { BadRule, Identity, Kind, Rule }
import ./version { Version }

// The rules of one kind. Most are filed under their token's first name, so that a string only tries
// those that it could match.
pub type RuleSet {
  by_first_name: Map<Text, List<CheckedRule>>,  // Those whose first name has no star.
  starred: List<CheckedRule>,                   // The rest, which every string has to try.
  pub readonly kind: ProofOnly<Kind>,
  pub readonly rules: ProofOnly<List<Rule>>,
}
  claim holds_only(@by_first_name, @kind, @rules)
  claim every checked in @starred { comes_from(checked, @kind, @rules) }
  claim every rule in @rules {
    if rule.kind == @kind { holds(@by_first_name, @starred, rule) }
  }

pub fn RuleSet.new(kind: Kind, rules: [Rule]) -> RuleSet fails BadRule {
  claim succeeds == every rule in rules {
    if rule.kind == kind { is_valid_rule(rule) }
  }

  claim if succeeds { result.kind == kind and identical(result.rules, rules) }

  var by_first_name = Map<Text, List<CheckedRule>>(), starred = List<CheckedRule>()
  for at, rule in rules {
    invariant every done in rules[..at] {
      if done.kind == kind { holds(by_first_name, starred, done) }
    }

    if rule.kind != kind { continue }
    checked = CheckedRule(rule) catch flaw { fail BadRule { rule, flaw } }
    match checked.token.first_name() {
      some(name) => by_first_name.get_or_insert(name, []).push(checked)
      none => starred.push(checked)
    }
  }

  RuleSet { by_first_name, starred, kind: proof_only(kind), rules: proof_only(rules) }
}

// Returns each identity that matches, sorted by name so that the rules' order can't show.
pub fn RuleSet.matches(self, index: TokenIndex) -> List<Identity> {
  spec question = @question(index.tokens)

  claim every name: Text { has_identity(result, name) == question.matches(name) }
  claim every identity in result { question.yields(identity) }
  claim is_sorted_by_name(result)
  claim every identity in result {
    every token in identity.evidence {
      any original in index.tokens { identical(token, original) }
    }
  }

  supports = @try_all(index)
  var identities = List<Identity>()
  identities.reserve(supports.size)
  for name, support in supports {
    invariant every other: Text {
      has_identity(identities, other) == (supports.has(other) and not _rest.has(other))
    }

    invariant every identity in identities { question.yields(identity) }
    invariant every j in 0..identities.size {
      every i in 0..j { identities[i].name != identities[j].name }
    }

    prove every at: Size {
      support.evidence.has(at) == question.supports(name, :evidence, at)
    }

    prove every at: Size {
      support.versions.has(at) == question.supports(name, :version, at)
    }

    proof picked_is_used(support.evidence, question, name, :evidence, index.tokens.size)
    proof picked_is_used(support.versions, question, name, :version, index.tokens.size)
    identities.push(support.identity(name, index.tokens))
  }

  identities.sort_by(identity => identity.name[..])
  identities
}

// For each identity that matches, by its name, all that its matching rules use.
type Supports = Map<Str, Support>

// Each rule is tried as it's reached, so a string keeps nothing for the rules that it doesn't
// match, and just one support for all of an identity's that it does.
fn RuleSet.try_all(self, index: TokenIndex) -> Supports {
  from self
  spec question = @question(index.tokens)

  claim has_nothing_extra(result, question)
  claim every rule in @rules {
    if rule.kind == @kind { includes(result, rule, index.tokens) }
  }

  var supports: Supports = Map()
  for first_name, _ in index.positions {
    invariant has_nothing_extra(supports, question)
    invariant every done, filed in @by_first_name {
      if index.positions.has(done) and not _rest.has(done) {
        every checked in filed { includes(supports, checked.rule, index.tokens) }
      }
    }

    if @by_first_name.get(first_name) is some(filed) { try_each(edit supports, filed, index) }
  }

  prove every _, filed in @by_first_name {
    every checked in filed { includes(supports, checked.rule, index.tokens) }
  } by {
    only_indexed_rules_match(checked, index)
  }

  try_each(edit supports, @starred, index)
  supports
}

// Adds the support of each candidate that matches to that of its identity.
fn try_each(edit supports: Supports, candidates: [CheckedRule], index: TokenIndex) {
  from candidates
  claim is_pooled(supports, old supports, candidates, index.tokens)

  spec before = supports
  for at, checked in candidates {
    invariant is_pooled(supports, before, candidates[..at], index.tokens)

    if not could_match(checked, index) { continue }
    support = try_rule(checked, index) else continue
    if edit supports.get(checked.name) is some(pool) {
      pool.evidence.add_all(support.evidence)
      pool.versions.add_all(support.versions)
    } else {
      supports[checked.name] = support
    }
  }
}

fn could_match(checked: CheckedRule, index: TokenIndex) -> Bool {
  claim if rule_matches(checked.rule, index.tokens) { result }

  checked.token.could_occur(index) and checked.also.all(pattern => pattern.could_occur(index))
}

// Returns the tokens that a rule uses, or none if it doesn't match.
fn try_rule(checked: CheckedRule, index: TokenIndex) -> Support? {
  spec tokens = index.tokens

  claim (result is not none) == rule_matches(checked.rule, tokens)
  claim if result is some(support) {
    every at: Size {
      support.evidence.has(at) == relies_on(checked.rule, tokens, at)
    }
  }

  claim if result is some(support) {
    every at: Size {
      support.versions.has(at) == reads_version(checked.rule, tokens, at)
    }
  }

  if checked.has_exception_in(index) { return none }

  hits = checked.token.find_all(index).filter(hit => checked.allows(index.tokens[hit.last].version))
  prove every hit in hits {
    is_hit(checked.rule, tokens, hit.first) and hit.last == last_of(checked.rule.token, hit.first)
  }

  prove every first in 0..tokens.size {
    if is_hit(checked.rule, tokens, first) {
      any hit in hits { hit.first == first }
    }
  }

  if hits.is_empty() { return none }

  var support = Support {}
  support.add_evidence(hits)
  for done, pattern in checked.also {
    invariant every at: Size { not support.versions.has(at) }
    invariant every text in checked.rule.also[..done] { occurs(text, tokens) }
    invariant every at: Size {
      support.evidence.has(at)
        == (is_inside(hits, at)
          or any text in checked.rule.also[..done] { covers(text, tokens, at) })
    }

    others = pattern.find_all(index)
    prove every at: Size {
      is_inside(others, at) == covers(checked.rule.also[done], tokens, at)
    }

    if others.is_empty() { return none }
    prove occurs_at(checked.rule.also[done], tokens, others[0].first)
    prove occurs(checked.rule.also[done], tokens)
    support.add_evidence(others)
  }

  match checked.version {
    :own => {
      // Without this step, the prover needs a long search.
      prove every at: Size { ends_at(hits, at) == reads_version(checked.rule, tokens, at) }
      support.add_versions(hits)
    }
    :from(pattern) => {
      sources = pattern.find_all(index)
      prove every at: Size { is_inside(sources, at) == covers(pattern.source, tokens, at) }

      // A version is read from the last token of each occurrence.
      prove every at: Size {
        ends_at(sources, at) == reads_version(checked.rule, tokens, at)
      }

      support.add_evidence(sources)
      support.add_versions(sources)
    }
    :unknown => {}
  }

  support
}

// The positions of the tokens that speak for an identity, and of those that give its version.
// Every match has one at once, so they're bits. Sets would take far more memory than the evidence.
type Support { evidence: BitSet = BitSet(), versions: BitSet = BitSet() }

fn Support.add_evidence(edit self, occurrences: [Occurrence]) {
  claim every at: Size {
    @evidence.has(at) == ((old @evidence).has(at) or is_inside(occurrences, at))
  }

  claim identical(@versions, old @versions)

  for found in occurrences {
    for at in found.first..=found.last { @evidence.add(at) }
  }
}

fn Support.add_versions(edit self, occurrences: [Occurrence]) {
  claim every at: Size {
    @versions.has(at) == ((old @versions).has(at) or ends_at(occurrences, at))
  }

  claim identical(@evidence, old @evidence)

  for found in occurrences { @versions.add(found.last) }
}

fn Support.identity(self, name: Str, tokens: [SharedToken]) -> Identity {
  proved require @is_within(tokens)
  claim result.name == name
  claim identical(result.evidence, picked(@evidence, tokens, tokens.size))
  claim is_highest(result.version, picked(@versions, tokens, tokens.size))

  Identity {
    name,
    version: highest_version(tokens_at(@versions, tokens)),
    evidence: tokens_at(@evidence, tokens),
  }
}

fn tokens_at(positions: BitSet, tokens: [SharedToken]) -> List<SharedToken> {
  proved require is_below(positions, tokens.size)
  claim identical(result, picked(positions, tokens, tokens.size))

  in_order = positions.list()
  found = in_order.map(at => tokens[at])
  proof picked_in_order(positions, tokens, tokens.size, in_order, found)
  found
}

// Of equal versions, such as "11" and "11.0", it returns the first.
fn highest_version(tokens: [SharedToken]) -> Version? {
  claim is_highest(result, tokens)

  var highest: Version? = none
  for token in tokens {
    version = token.version else continue
    if highest is some(other) and other.is_at_least(version) { continue }
    highest = version
  }

  highest
}
