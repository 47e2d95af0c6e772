// Finds the identities whose rules match a string.
part proofs/matching

import bitset { BitSet }
import ./checking { Matcher }
import ./meaning {
  Question, Role, covers, is_highest, is_hit, is_sorted_by_name, is_valid_rule, last_of, occurs,
  occurs_at, reads_version, relies_on, rule_matches, uses_token,
}
import ./patterns { Occurrence, SharedToken, TokenIndex }
import ./ranking { is_named }
import ./rules { BadRule, Identity, Kind, Rule }
import ./version { Version }

// The rules of one kind. They're filed under their token's first name, so that a string only tries
// those that it could match.
pub type RuleSet {
  matchers: Map<Text, List<Matcher>>,
  starred: List<Matcher>,  // Those whose first name has a star, which every string has to try.
  pub readonly kind: ProofOnly<Kind>,
  pub readonly rules: ProofOnly<List<Rule>>,
}
  claim holds_only(@matchers, @kind, @rules)
  claim every matcher in @starred { comes_from(matcher, @kind, @rules) }
  claim every rule in @rules {
    if rule.kind == @kind { holds(@matchers, @starred, rule) }
  }

pub spec fn RuleSet.question(self, tokens: [SharedToken]) -> Question {
  Question { rules: @rules, kind: @kind, tokens }
}

pub fn RuleSet.new(kind: Kind, rules: [Rule]) -> RuleSet fails BadRule {
  claim succeeds == every rule in rules {
    if rule.kind == kind { is_valid_rule(rule) }
  }

  claim if succeeds { result.kind == kind and identical(result.rules, rules) }

  var matchers = Map<Text, List<Matcher>>(), starred = List<Matcher>()
  for at, rule in rules {
    invariant every done in rules[..at] {
      if done.kind == kind { holds(matchers, starred, done) }
    }

    if rule.kind != kind { continue }
    matcher = Matcher(rule) catch flaw { fail BadRule { rule, flaw } }
    match matcher.token.first_name() {
      some(name) => matchers.get_or_insert(name, []).push(matcher)
      none => starred.push(matcher)
    }
  }

  RuleSet { matchers, starred, kind: proof_only(kind), rules: proof_only(rules) }
}

// Returns each identity that matches, sorted by name so that the rules' order can't show.
pub fn RuleSet.matches(self, index: TokenIndex) -> List<Identity> {
  spec question = @question(index.tokens)

  claim every name: Text { is_named(result, name) == question.matches(name) }
  claim every identity in result { question.yields(identity) }
  claim is_sorted_by_name(result)
  claim every identity in result {
    every token in identity.evidence {
      any original in index.tokens { identical(token, original) }
    }
  }

  supports = @supports_in(index)
  var identities = List<Identity>()
  identities.reserve(supports.size)
  for name, support in supports {
    invariant every other: Text {
      is_named(identities, other) == (supports.has(other) and not _rest.has(other))
    }

    invariant every identity in identities { question.yields(identity) }
    invariant every j in 0..identities.size {
      every i in 0..j { identities[i].name != identities[j].name }
    }

    prove every at: Size {
      support.evidence.has(at) == question.supports(name, :evidence, at)
    }

    prove every at: Size {
      support.versions.has(at) == question.supports(name, :version, at)
    }

    proof picked_is_used(support.evidence, question, name, :evidence, index.tokens.size)
    proof picked_is_used(support.versions, question, name, :version, index.tokens.size)
    identities.push(support.identity(name, index.tokens))
  }

  identities.sort_by(identity => identity.name[..])
  identities
}

// For each identity that matches, by its name, all that its matching rules use.
type Supports = Map<Str, Support>

// Each rule is tried as it's reached, so a string keeps nothing for the rules that it doesn't
// match, and just one support for all of an identity's that it does.
fn RuleSet.supports_in(self, index: TokenIndex) -> Supports {
  from self
  spec question = @question(index.tokens)

  claim has_nothing_extra(result, question)
  claim every rule in @rules {
    if rule.kind == @kind { includes(result, rule, index.tokens) }
  }

  var supports: Supports = Map()
  for first_name, _ in index.positions {
    invariant has_nothing_extra(supports, question)
    invariant every done, filed in @matchers {
      if index.positions.has(done) and not _rest.has(done) {
        every matcher in filed { includes(supports, matcher.rule, index.tokens) }
      }
    }

    if @matchers.get(first_name) is some(matchers) { try_each(edit supports, matchers, index) }
  }

  prove every _, filed in @matchers {
    every matcher in filed { includes(supports, matcher.rule, index.tokens) }
  } by {
    only_indexed_rules_match(matcher, index)
  }

  try_each(edit supports, @starred, index)
  supports
}

fn try_each(edit supports: Supports, matchers: [Matcher], index: TokenIndex) {
  from matchers
  claim is_pooled(supports, old supports, matchers, index.tokens)

  spec before = supports
  for at, matcher in matchers {
    invariant is_pooled(supports, before, matchers[..at], index.tokens)

    if not could_match(matcher, index) { continue }
    support = support_in(matcher, index) else continue
    if edit supports.get(matcher.name) is some(pool) {
      pool.evidence.add_all(support.evidence)
      pool.versions.add_all(support.versions)
    } else {
      supports[matcher.name] = support
    }
  }
}

fn could_match(matcher: Matcher, index: TokenIndex) -> Bool {
  claim if rule_matches(matcher.rule, index.tokens) { result }

  matcher.token.could_occur(index) and matcher.also.all(pattern => pattern.could_occur(index))
}

// Returns none if the rule doesn't match.
fn support_in(matcher: Matcher, index: TokenIndex) -> Support? {
  spec tokens = index.tokens

  claim (result is not none) == rule_matches(matcher.rule, tokens)
  claim if result is some(support) {
    every at: Size {
      support.evidence.has(at) == relies_on(matcher.rule, tokens, at)
    }
  }

  claim if result is some(support) {
    every at: Size {
      support.versions.has(at) == reads_version(matcher.rule, tokens, at)
    }
  }

  if matcher.has_exception_in(index) { return none }

  hits = matcher.token.find_all(index).filter(hit => matcher.allows(index.tokens[hit.last].version))
  prove every hit in hits {
    is_hit(matcher.rule, tokens, hit.first) and hit.last == last_of(matcher.rule.token, hit.first)
  }

  prove every first in 0..tokens.size {
    if is_hit(matcher.rule, tokens, first) {
      any hit in hits { hit.first == first }
    }
  }

  if hits.is_empty() { return none }

  var support = Support {}
  support.add_evidence(hits)
  for done, pattern in matcher.also {
    invariant every at: Size { not support.versions.has(at) }
    invariant every text in matcher.rule.also[..done] { occurs(text, tokens) }
    invariant every at: Size {
      support.evidence.has(at)
        == (is_inside(hits, at)
          or any text in matcher.rule.also[..done] { covers(text, tokens, at) })
    }

    others = pattern.find_all(index)
    prove every at: Size {
      is_inside(others, at) == covers(matcher.rule.also[done], tokens, at)
    }

    if others.is_empty() { return none }
    prove occurs_at(matcher.rule.also[done], tokens, others[0].first)
    prove occurs(matcher.rule.also[done], tokens)
    support.add_evidence(others)
  }

  match matcher.version {
    :own => {
      // Without this step, the prover needs a long search.
      prove every at: Size { ends_at(hits, at) == reads_version(matcher.rule, tokens, at) }
      support.add_versions(hits)
    }
    :from(pattern) => {
      sources = pattern.find_all(index)
      prove every at: Size { is_inside(sources, at) == covers(pattern.source, tokens, at) }

      // A version is read from the last token of each occurrence.
      prove every at: Size {
        ends_at(sources, at) == reads_version(matcher.rule, tokens, at)
      }

      support.add_evidence(sources)
      support.add_versions(sources)
    }
    :unknown => {}
  }

  support
}

// The positions of the tokens that speak for an identity, and of those that give its version.
// Every match has one at once, so they're bits. Sets would take far more memory than the evidence.
type Support { evidence: BitSet = BitSet(), versions: BitSet = BitSet() }

fn Support.add_evidence(edit self, occurrences: [Occurrence]) {
  claim every at: Size {
    @evidence.has(at) == ((old @evidence).has(at) or is_inside(occurrences, at))
  }

  claim identical(@versions, old @versions)

  for found in occurrences {
    for at in found.first..=found.last { @evidence.add(at) }
  }
}

fn Support.add_versions(edit self, occurrences: [Occurrence]) {
  claim every at: Size {
    @versions.has(at) == ((old @versions).has(at) or ends_at(occurrences, at))
  }

  claim identical(@evidence, old @evidence)

  for found in occurrences { @versions.add(found.last) }
}

fn Support.identity(self, name: Str, tokens: [SharedToken]) -> Identity {
  proved require @is_within(tokens)
  claim result.name == name
  claim identical(result.evidence, picked(@evidence, tokens, tokens.size))
  claim is_highest(result.version, picked(@versions, tokens, tokens.size))

  Identity {
    name,
    version: highest_version(tokens_at(@versions, tokens)),
    evidence: tokens_at(@evidence, tokens),
  }
}

fn tokens_at(positions: BitSet, tokens: [SharedToken]) -> List<SharedToken> {
  proved require is_below(positions, tokens.size)
  claim identical(result, picked(positions, tokens, tokens.size))

  in_order = positions.list()
  found = in_order.map(at => tokens[at])
  proof picked_in_order(positions, tokens, tokens.size, in_order, found)
  found
}

// Of equal versions, such as "11" and "11.0", it returns the first.
fn highest_version(tokens: [SharedToken]) -> Version? {
  claim is_highest(result, tokens)

  var highest: Version? = none
  for token in tokens {
    version = token.version else continue
    if highest is some(other) and other.is_at_least(version) { continue }
    highest = version
  }

  highest
}
