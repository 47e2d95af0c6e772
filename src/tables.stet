// The caller's table, and the answer that it gives for a string.
part proofs/tables

import ./findings { Finding, matches_in }
import ./logs
import ./matching { RuleSet }
import ./meaning {
  are_valid_patterns, ask, has_identity, has_rules_for, imitates, is_sorted_by_name,
  is_valid_pattern, is_valid_table, shared, tokens_read, unexplained_in,
}
import ./patterns { Pattern, SharedToken, TokenFlaw, TokenIndex }
import ./ranking { CircularImitation, Imitation, Ranking }
import ./rules { BadRule, Kind, Rule }
import ./syntax
import ./unexplained { evidence_is_all_shown, find_unexplained, sources_of }

// Rules and imitations that have been checked and indexed. Build one, and use it for every string.
pub type Table {
  clients: Section,
  engines: Section,
  platforms: Section,
  harmless: List<Pattern>,
  rules: ProofOnly<List<Rule>>,
  imitations: ProofOnly<List<Imitation>>,
  harmless_tokens: ProofOnly<List<Text>>,
}
  claim identical(sources_of(@harmless), @harmless_tokens)
  claim @clients.is_built_from(:client, @rules, @imitations)
  claim @engines.is_built_from(:engine, @rules, @imitations)
  claim @platforms.is_built_from(:platform, @rules, @imitations)

// The rules and the ranking of one kind. It ranks just the pairs that the imitations do.
type Section { rule_set: RuleSet, ranking: Ranking, imitations: ProofOnly<List<Imitation>> }
  claim @ranking.has_only_listed_losers(@rule_set.kind, @imitations)
  claim every a: Text {
    every b: Text {
      @ranking.outranks(a, b) == imitates(@imitations, @rule_set.kind, a, b)
    }
  }

pub data Report {
  client: Finding,
  engine: Finding,
  platform: Finding,
  unexplained: List<SharedToken>,  // The products that are neither evidence nor harmless, in order.
}

pub fn Report.of(self, kind: Kind) -> read Finding {
  // The other claims read a report through this method, and callers may read its fields.
  claim if kind == :client { identical(result, @client) }
  claim if kind == :engine { identical(result, @engine) }
  claim if kind == :platform { identical(result, @platform) }

  match kind {
    :client => @client
    :engine => @engine
    :platform => @platform
  }
}

// An imitation names an identity that has no rule. If that were allowed, a misspelled name would
// silently leave two matches unranked.
pub data UnknownName { kind: Kind, name: Text }

UnknownName is Shown {
  fn text(self) -> Text {
    "an imitation names the {@kind} \"{@name}\", which has no rule"
  }
}

pub data BadHarmlessToken { token: Text, flaw: TokenFlaw }

BadHarmlessToken is Shown {
  fn text(self) -> Text { "the harmless token \"{@token}\" {@flaw.description}" }
}

// The order of the rules and of the imitations makes no difference to any answer.
pub fn Table.new(rules: [Rule], imitations: [Imitation]) -> Table
    fails BadRule | UnknownName | CircularImitation {
  claim succeeds == is_valid_table(rules, imitations)
  claim if succeeds {
    identical(result.rules, rules)
      and identical(result.imitations, imitations)
      and result.harmless_tokens.is_empty()
  }

  check_names(rules, imitations)
  Table {
    clients: Section(:client, rules, imitations),
    engines: Section(:engine, rules, imitations),
    platforms: Section(:platform, rules, imitations),
    harmless: [],
    rules: proof_only(rules),
    imitations: proof_only(imitations),
    harmless_tokens: proof_only([]),
  }
}

// Returns the table with these as its harmless tokens, which are never listed as unexplained.
// They aren't a parameter of `new`, so that its callers have no new failure to handle.
pub fn Table.with_harmless(take self, tokens: [Text]) -> Table fails BadHarmlessToken {
  claim succeeds == are_valid_patterns(tokens)
  claim if succeeds { identical(result.harmless_tokens, tokens) }
  claim if succeeds {
    identical(result.rules, old @rules) and identical(result.imitations, old @imitations)
  }

  Table {
    ..self,
    harmless: tokens.map(token => parse_harmless(token)),
    harmless_tokens: proof_only(tokens),
  }
}

fn parse_harmless(token: Str) -> Pattern {
  claim succeeds == is_valid_pattern(token)
  claim if succeeds { result.source == token }

  Pattern.parse(token) catch flaw { fail BadHarmlessToken { token, flaw } }
}

// Names the best-supported client, engine and platform in a user-agent string. Set `plus_is_space`
// if it's from a log that writes each space as "+", as IIS does.
pub fn Table.identify(self, text: Str, plus_is_space: Bool = false) -> Report {
  // This is the promise, and only one report meets it.
  claim every kind: Kind {
    ask(@rules, kind, text, plus_is_space).has_answer(@imitations, result.of(kind))
  }

  claim identical(result.unexplained, unexplained_in(@rules, @harmless_tokens, text, plus_is_space))

  // These rule out two harms, without relying on how meaning.stet defines the answer.
  claim every kind: Kind { names_some_if_any_matched(result.of(kind)) }
  claim every kind: Kind { has_real_evidence(result.of(kind), text) }
  claim every token in result.unexplained { token.is_in(text) }

  index = TokenIndex(tokens_in(text, plus_is_space))
  client = @clients.find(index)
  engine = @engines.find(index)
  platform = @platforms.find(index)

  proof evidence_is_all_shown(@rules, @imitations, text, plus_is_space, client, engine, platform)
  unexplained = find_unexplained(text, index, client, engine, platform, @harmless, @rules)
  Report { client, engine, platform, unexplained }
}

// The comments are freed before the tokens are indexed.
fn tokens_in(text: Str, plus_is_space: Bool) -> List<syntax.Token> {
  claim identical(shared(result), tokens_read(text, plus_is_space))
  claim every token in result { token.is_in(text) }

  if plus_is_space { logs.tokens_in(text) } else { syntax.parse(text).tokens }
}

fn check_names(rules: [Rule], imitations: [Imitation]) {
  claim succeeds == has_rules_for(rules, imitations)

  known = Set.of(rules.map(rule => (rule.kind, rule.name)))
  for imitation in imitations {
    for name in [imitation.name, imitation.imitates] {
      if not known.has((imitation.kind, name)) { fail UnknownName { kind: imitation.kind, name } }
    }
  }
}

fn Section.new(kind: Kind, rules: [Rule], imitations: [Imitation]) -> Section {
  claim if succeeds { result.is_built_from(kind, rules, imitations) }

  Section {
    rule_set: RuleSet(kind, rules),
    ranking: Ranking(kind, imitations),
    imitations: proof_only(imitations),
  }
}

fn Section.find(self, index: TokenIndex) -> Finding {
  spec question = @rule_set.question(index.tokens)

  claim question.has_answer(@imitations, result)
  claim names_some_if_any_matched(result)
  claim every identity in matches_in(result) {
    every token in identity.evidence {
      any original in index.tokens { identical(token, original) }
    }
  }

  found = @rule_set.matches(index)
  spec matches = found
  finding = findings.decide(found, @ranking)
  prove every identity in matches {
    findings.loses(identity, matches, @ranking) == question.is_beaten(@imitations, identity.name)
  }

  prove is_sorted_by_name(finding.best)
  prove is_sorted_by_name(finding.set_aside.map(entry => entry.identity))
  prove every name: Text {
    has_identity(finding.best, name)
      == (question.matches(name) and not question.is_beaten(@imitations, name))
  }

  prove every name: Text {
    has_identity(finding.set_aside.map(entry => entry.identity), name)
      == (question.matches(name) and question.is_beaten(@imitations, name))
  }

  finding
}
