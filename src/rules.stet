// The rules that say which tokens indicate which identity, and the search for those that match.
part proofs/rules

import bitset { BitSet }
import ./meaning {
  Question, Role, covers, has_digit_or_letter, is_highest, is_hit, is_in_range, is_sorted_by_name,
  is_valid_pattern, is_valid_rule, last_of, occurs, occurs_at, reads_version, relies_on,
  rule_matches, tokens_of, uses_token, version_of,
}
import ./patterns { Occurrence, Pattern, SharedToken, TokenIndex }
import ./ranking { is_named }
import ./syntax { Token }
import ./version { Version, is_all_punctuation }

pub type Kind = client | engine | platform

// Says that a token indicates an identity. An identity matches if any of its rules does.
pub data Rule {
  kind: Kind,
  name: Text,
  token: Text,  // As it's written in a string, such as "Edg", "Mac OS X", "Trident/7.0" or "*bot".
  also: List<Text> = [],  // Other tokens that all have to be there.
  at_least: Text? = none,  // The lowest version that `token` may have.
  below: Text? = none,  // The first version that's too high.
  version: VersionSource = :own,
  exceptions: List<Text> = [],  // Tokens that stop this rule from matching, wherever they are.
}

// Where the identity's version is read.
pub type VersionSource =
  | own         // From the rule's token.
  | from(Text)  // From another token, which needn't be there.
  | unknown     // Nowhere, since the token's version isn't the identity's.

// A client, an engine or a platform that a string matched.
pub data Identity {
  name: Text,
  version: Version?,            // The highest that its rules found.
  evidence: List<SharedToken>,  // All the tokens that its rules used, in the string's order.
}

// Each of these is a mistake that would otherwise leave a rule silently useless.
pub table Flaw       | description: Str {
  blank_name         | "has a blank name"
  blank_token        | "has a blank token"
  empty_range        | "allows no version"
  blank_bound        | "has an at_least or a below with no digit and no letter"
  token_out_of_range | "has a token whose version is outside the rule's range"
  only_stars         | "has a token with a name that's only stars"
  misplaced_star     | "has a token with a star that isn't the first or the last character of a name"
  blank_exception    | "has a blank exception"
  excepts_itself     | "could never match, since an exception occurs in a token that it needs"
}

pub data BadRule { rule: Rule, flaw: Flaw }

BadRule is Shown {
  fn text(self) -> Text {
    "a rule for the {@rule.kind} \"{@rule.name}\" {@flaw.description}"
  }
}

// The rules of one kind. They're filed under their token's first name, so that a string only tries
// those that it could match.
pub type RuleSet {
  matchers: Map<Text, List<Matcher>>,
  starred: List<Matcher>,  // Those whose first name has a star, which every string has to try.
  pub readonly kind: ProofOnly<Kind>,
  pub readonly rules: ProofOnly<List<Rule>>,
}
  claim holds_only(@matchers, @kind, @rules)
  claim every matcher in @starred { matcher.comes_from(@kind, @rules) }
  claim every rule in @rules {
    if rule.kind == @kind { holds(@matchers, @starred, rule) }
  }

pub spec fn RuleSet.question(self, tokens: [SharedToken]) -> Question {
  Question { rules: @rules, kind: @kind, tokens }
}

pub fn RuleSet.new(kind: Kind, rules: [Rule]) -> RuleSet fails BadRule {
  claim succeeds == every rule in rules {
    if rule.kind == kind { is_valid_rule(rule) }
  }

  claim if succeeds { result.kind == kind and identical(result.rules, rules) }

  var matchers = Map<Text, List<Matcher>>(), starred = List<Matcher>()
  for at, rule in rules {
    invariant every done in rules[..at] {
      if done.kind == kind { holds(matchers, starred, done) }
    }

    if rule.kind != kind { continue }
    matcher = Matcher(rule) catch flaw { fail BadRule { rule, flaw } }
    match matcher.token.first_name() {
      some(name) => matchers.get_or_insert(name, []).push(matcher)
      none => starred.push(matcher)
    }
  }

  RuleSet { matchers, starred, kind: proof_only(kind), rules: proof_only(rules) }
}

// Returns each identity that matches, sorted by name so that the rules' order can't show.
pub fn RuleSet.matches(self, index: TokenIndex) -> List<Identity> {
  spec question = @question(index.tokens)

  claim every name: Text { is_named(result, name) == question.matches(name) }
  claim every identity in result { question.yields(identity) }
  claim is_sorted_by_name(result)
  claim every identity in result {
    every token in identity.evidence {
      any original in index.tokens { identical(token, original) }
    }
  }

  supports = @supports_in(index)
  var identities = List<Identity>()
  identities.reserve(supports.size)
  for name, support in supports {
    invariant every other: Text {
      is_named(identities, other) == (supports.has(other) and not _rest.has(other))
    }

    invariant every identity in identities { question.yields(identity) }
    invariant every j in 0..identities.size {
      every i in 0..j { identities[i].name != identities[j].name }
    }

    prove every at: Size {
      support.evidence.has(at) == question.supports(name, :evidence, at)
    }

    prove every at: Size {
      support.versions.has(at) == question.supports(name, :version, at)
    }

    proof picked_is_used(support.evidence, question, name, :evidence, index.tokens.size)
    proof picked_is_used(support.versions, question, name, :version, index.tokens.size)
    identities.push(support.identity(name, index.tokens))
  }

  identities.sort_by(identity => identity.name[..])
  identities
}

// For each identity that matches, by its name, all that its matching rules use.
type Supports = Map<Str, Support>

// Each rule is tried as it's reached, so a string keeps nothing for the rules that it doesn't
// match, and just one support for all of an identity's that it does.
fn RuleSet.supports_in(self, index: TokenIndex) -> Supports {
  from self
  spec question = @question(index.tokens)

  claim has_nothing_extra(result, question)
  claim every rule in @rules {
    if rule.kind == @kind { includes(result, rule, index.tokens) }
  }

  var supports: Supports = Map()
  for first_name, _ in index.positions {
    invariant has_nothing_extra(supports, question)
    invariant every done, filed in @matchers {
      if index.positions.has(done) and not _rest.has(done) {
        every matcher in filed { includes(supports, matcher.rule, index.tokens) }
      }
    }

    if @matchers.get(first_name) is some(matchers) { try_each(edit supports, matchers, index) }
  }

  prove every _, filed in @matchers {
    every matcher in filed { includes(supports, matcher.rule, index.tokens) }
  } by {
    only_indexed_rules_match(matcher, index)
  }

  try_each(edit supports, @starred, index)
  supports
}

fn try_each(edit supports: Supports, matchers: [Matcher], index: TokenIndex) {
  from matchers
  claim is_pooled(supports, old supports, matchers, index.tokens)

  spec before = supports
  for at, matcher in matchers {
    invariant is_pooled(supports, before, matchers[..at], index.tokens)

    if not matcher.could_match(index) { continue }
    support = matcher.support_in(index) else continue
    if edit supports.get(matcher.name) is some(pool) {
      pool.evidence.add_all(support.evidence)
      pool.versions.add_all(support.versions)
    } else {
      supports[matcher.name] = support
    }
  }
}

// A rule whose tokens and versions have been parsed.
type Matcher {
  name: Text,
  token: Pattern,
  also: List<Pattern>,
  exceptions: List<Pattern>,
  at_least: Version?,
  below: Version?,
  version: ParsedSource,
  rule: ProofOnly<Rule>,
}
  claim @name == @rule.name and @token.source == @rule.token
  claim @also.size == @rule.also.size
    and every at, pattern in @also { pattern.source == @rule.also[at] }
  claim @exceptions.size == @rule.exceptions.size
    and every at, pattern in @exceptions { pattern.source == @rule.exceptions[at] }
  claim identical(@at_least, version_of(@rule.at_least))
  claim identical(@below, version_of(@rule.below))
  claim (@at_least is none) == (@rule.at_least is none)
    and (@below is none) == (@rule.below is none)
  claim match @version {
    :own => @rule.version is :own
    :from(pattern) => @rule.version is :from(text) and text == pattern.source
    :unknown => @rule.version is :unknown
  }

type ParsedSource = own | from(Pattern) | unknown

fn Matcher.new(rule: Rule) -> Matcher fails Flaw {
  claim succeeds == is_valid_rule(rule)
  claim if succeeds { identical(result.rule, rule) }

  if rule.name.is_blank() { fail :blank_name }

  at_least = rule.at_least.map(text => parse_bound(text))
  below = rule.below.map(text => parse_bound(text))
  if at_least is some(low) and below is some(high) and low.is_at_least(high) { fail :empty_range }

  matcher = Matcher {
    name: rule.name,
    token: parse_pattern(rule.token),
    also: rule.also.map(text => parse_pattern(text)),
    exceptions: rule.exceptions.map(text => parse_pattern(text, if_blank: :blank_exception)),
    at_least,
    below,
    version: match rule.version {
      :own => :own
      :from(text) => :from(parse_pattern(text))
      :unknown => :unknown
    },
    rule: proof_only(rule),
  }

  written = matcher.token.last_version()
  if written is not none and not matcher.allows(written) { fail :token_out_of_range }
  if matcher.excepts(rule.token) or rule.also.any(text => matcher.excepts(text)) {
    fail :excepts_itself
  }

  matcher
}

// Whether one of the rule's exceptions occurs in a token, if that's read as a string.
fn Matcher.excepts(self, text: Str) -> Bool {
  claim result == any exception in @rule.exceptions { occurs(exception, tokens_of(text)) }

  not @exceptions.is_empty() and @has_exception_in(TokenIndex(syntax.parse(text).tokens))
}

fn Matcher.has_exception_in(self, index: TokenIndex) -> Bool {
  claim result == any exception in @rule.exceptions { occurs(exception, index.tokens) }

  @exceptions.any(pattern => pattern.occurs_in(index))
}

// Any text is a version, so a setting that was left blank would otherwise be read as 0.
fn parse_bound(text: Str) -> Version {
  claim succeeds == has_digit_or_letter(text)

  if is_all_punctuation(text) { fail Flaw.blank_bound }
  Version(text)
}

fn parse_pattern(text: Str, if_blank: Flaw = :blank_token) -> Pattern {
  claim succeeds == is_valid_pattern(text)
  claim if succeeds { result.source == text }

  Pattern.parse(text) catch flaw {
    match flaw {
      :blank => fail if_blank
      :only_stars => fail Flaw.only_stars
      :misplaced_star => fail Flaw.misplaced_star
    }
  }
}

fn Matcher.could_match(self, index: TokenIndex) -> Bool {
  claim if rule_matches(@rule, index.tokens) { result }

  @token.could_occur(index) and @also.all(pattern => pattern.could_occur(index))
}

// Returns none if the rule doesn't match.
fn Matcher.support_in(self, index: TokenIndex) -> Support? {
  spec tokens = index.tokens

  claim (result is not none) == rule_matches(@rule, tokens)
  claim if result is some(support) {
    every at: Size { support.evidence.has(at) == relies_on(@rule, tokens, at) }
  }

  claim if result is some(support) {
    every at: Size { support.versions.has(at) == reads_version(@rule, tokens, at) }
  }

  if @has_exception_in(index) { return none }

  hits = @token.find_all(index).filter(hit => @allows(index.tokens[hit.last].version))
  prove every hit in hits {
    is_hit(@rule, tokens, hit.first) and hit.last == last_of(@rule.token, hit.first)
  }

  prove every first in 0..tokens.size {
    if is_hit(@rule, tokens, first) {
      any hit in hits { hit.first == first }
    }
  }

  if hits.is_empty() { return none }

  var support = Support {}
  support.add_evidence(hits)
  for done, pattern in @also {
    invariant every at: Size { not support.versions.has(at) }
    invariant every text in @rule.also[..done] { occurs(text, tokens) }
    invariant every at: Size {
      support.evidence.has(at)
        == (is_inside(hits, at) or any text in @rule.also[..done] { covers(text, tokens, at) })
    }

    others = pattern.find_all(index)
    prove every at: Size {
      is_inside(others, at) == covers(@rule.also[done], tokens, at)
    }

    if others.is_empty() { return none }
    prove occurs_at(@rule.also[done], tokens, others[0].first)
    prove occurs(@rule.also[done], tokens)
    support.add_evidence(others)
  }

  match @version {
    :own => {
      // Without this step, the prover needs a long search.
      prove every at: Size { ends_at(hits, at) == reads_version(@rule, tokens, at) }
      support.add_versions(hits)
    }
    :from(pattern) => {
      sources = pattern.find_all(index)
      prove every at: Size { is_inside(sources, at) == covers(pattern.source, tokens, at) }

      // A version is read from the last token of each occurrence.
      prove every at: Size { ends_at(sources, at) == reads_version(@rule, tokens, at) }
      support.add_evidence(sources)
      support.add_versions(sources)
    }
    :unknown => {}
  }

  support
}

// A token with no version is outside every range.
fn Matcher.allows(self, found: Version?) -> Bool {
  claim result == is_in_range(@rule, found)

  version = found else return @at_least is none and @below is none
  if @at_least is some(low) and version.is_before(low) { return false }
  if @below is some(high) and version.is_at_least(high) { return false }
  true
}

// The positions of the tokens that speak for an identity, and of those that give its version.
// Every match has one at once, so they're bits. Sets would take far more memory than the evidence.
type Support { evidence: BitSet = BitSet(), versions: BitSet = BitSet() }

fn Support.add_evidence(edit self, occurrences: [Occurrence]) {
  claim every at: Size {
    @evidence.has(at) == ((old @evidence).has(at) or is_inside(occurrences, at))
  }

  claim identical(@versions, old @versions)

  for found in occurrences {
    for at in found.first..=found.last { @evidence.add(at) }
  }
}

fn Support.add_versions(edit self, occurrences: [Occurrence]) {
  claim every at: Size {
    @versions.has(at) == ((old @versions).has(at) or ends_at(occurrences, at))
  }

  claim identical(@evidence, old @evidence)

  for found in occurrences { @versions.add(found.last) }
}

fn Support.identity(self, name: Str, tokens: [SharedToken]) -> Identity {
  proved require @is_within(tokens)
  claim result.name == name
  claim identical(result.evidence, picked(@evidence, tokens, tokens.size))
  claim is_highest(result.version, picked(@versions, tokens, tokens.size))

  Identity {
    name,
    version: highest_version(tokens_at(@versions, tokens)),
    evidence: tokens_at(@evidence, tokens),
  }
}

fn tokens_at(positions: BitSet, tokens: [SharedToken]) -> List<SharedToken> {
  proved require is_below(positions, tokens.size)
  claim identical(result, picked(positions, tokens, tokens.size))

  in_order = positions.list()
  found = in_order.map(at => tokens[at])
  proof picked_in_order(positions, tokens, tokens.size, in_order, found)
  found
}

// Of equal versions, such as "11" and "11.0", it returns the first.
fn highest_version(tokens: [SharedToken]) -> Version? {
  claim is_highest(result, tokens)

  var highest: Version? = none
  for token in tokens {
    version = token.version else continue
    if highest is some(other) and other.is_at_least(version) { continue }
    highest = version
  }

  highest
}
