// What the caller's rules mean, for the claims to refer to. None of this runs, and none of it uses
// the code that matches rules, so that one slip can't change both.
import ./findings { Finding }
import ./patterns { SharedToken }
import ./ranking { Imitation, Ranking }
import ./rules { Identity, Kind, Rule }
import ./syntax { Token }
import ./version { Version }

// Only a text that's too large for any memory fails the test here, or the one in `version_of`.
pub spec fn tokens_of(text: Str) -> [SharedToken] {
  opaque

  if text.size <= Size.max_items() and syntax.parse(text) returns _ {
    shared(syntax.parse(text).tokens)
  } else {
    []
  }
}

// The tokens that a string is identified by. From a log, they're those of the string with spaces,
// each with the text that the log has in its place.
pub spec fn tokens_read(text: Str, plus_is_space: Bool) -> [SharedToken] {
  opaque

  if not plus_is_space { return tokens_of(text) }
  tokens_of(text.replace("+", " ")).map(token => Frozen.of(as_written(token, text)))
}

pub spec fn as_written(token: Token, text: Str) -> Token {
  written = text.slice(token.start, token.start + token.text.size) else return token
  Token { ..token, text: written }
}

pub spec fn shared(tokens: [Token]) -> [SharedToken] { tokens.map(token => Frozen.of(token)) }

// Whether a rule's token, such as "Mac OS X", is among a string's tokens at this position.
pub spec fn occurs_at(pattern: Str, tokens: [SharedToken], first: Int) -> Bool {
  words = tokens_of(pattern)
  0 <= first < first + words.size <= tokens.size and every at, word in words {
    name_fits(word.name.bytes.lower_ascii(), tokens[first + at].name.bytes.lower_ascii())
      and (word.version is none or tokens[first + at].version == word.version)
      and (at == 0 or tokens[first + at].continues_phrase == word.continues_phrase)
  }
}

// Whether a name has all that's written between the stars, with more only where there's a star.
pub spec fn name_fits(written: [u8], name: [u8]) -> Bool {
  opaque

  start = if written.first() == '*' { 1 } else { 0 }
  end = if written.size > start and written.last() == '*' { written.size - 1 } else { written.size }
  any at in 0..name.size + 1 {
    appears_at(name, written[start..end], at)
      and (at == 0 or start > 0)
      and (at + end - start == name.size or end < written.size)
  }
}

pub spec fn rule_matches(rule: Rule, tokens: [SharedToken]) -> Bool {
  opaque

  (any first in 0..tokens.size { is_hit(rule, tokens, first) })
    and (every pattern in rule.also { occurs(pattern, tokens) })
    and every pattern in rule.exceptions { not occurs(pattern, tokens) }
}

pub spec fn occurs(pattern: Str, tokens: [SharedToken]) -> Bool {
  any first in 0..tokens.size { occurs_at(pattern, tokens, first) }
}

// Whether the rule's own token is here, with a version that's in its range.
pub spec fn is_hit(rule: Rule, tokens: [SharedToken], first: Int) -> Bool {
  occurs_at(rule.token, tokens, first)
    and is_in_range(rule, tokens[last_of(rule.token, first)].version)
}

pub spec fn last_of(pattern: Str, first: Int) -> Int { first + tokens_of(pattern).size - 1 }

pub spec fn is_in_range(rule: Rule, version: Version?) -> Bool {
  found = version else return rule.at_least is none and rule.below is none
  (if version_of(rule.at_least) is some(low) { not found.is_before(low) })
    and if version_of(rule.below) is some(high) { found.is_before(high) }
}

pub spec fn version_of(bound: Text?) -> Version? {
  text = try bound
  if text.size <= Size.max_items() and Version(text) returns _ { Version(text) } else { none }
}

// Whether a rule that matches has the token at this position as evidence.
pub spec fn relies_on(rule: Rule, tokens: [SharedToken], at: Int) -> Bool {
  opaque

  (any first in 0..tokens.size {
    is_hit(rule, tokens, first) and first <= at <= last_of(rule.token, first)
  })
    or (any pattern in rule.also { covers(pattern, tokens, at) })
    or rule.version is :from(pattern) and covers(pattern, tokens, at)
}

pub spec fn covers(pattern: Str, tokens: [SharedToken], at: Int) -> Bool {
  any first in 0..tokens.size {
    occurs_at(pattern, tokens, first) and first <= at <= last_of(pattern, first)
  }
}

// Whether a rule that matches reads its identity's version at this position.
pub spec fn reads_version(rule: Rule, tokens: [SharedToken], at: Int) -> Bool {
  opaque

  match rule.version {
    :own => is_hit(rule, tokens, at - tokens_of(rule.token).size + 1)
    :from(pattern) => occurs_at(pattern, tokens, at - tokens_of(pattern).size + 1)
    :unknown => false
  }
}

// What an identity uses a token for.
pub type Role = evidence | version

pub spec fn uses_token(rule: Rule, tokens: [SharedToken], role: Role, at: Int) -> Bool {
  claim if result { 0 <= at < tokens.size }

  match role {
    :evidence => relies_on(rule, tokens, at)
    :version => reads_version(rule, tokens, at)
  }
}

// A string's tokens, and the rules and the kind that it's asked about.
pub spec data Question { rules: [Rule], kind: Kind, tokens: [SharedToken] }

pub spec fn ask(rules: [Rule], kind: Kind, text: Str, plus_is_space: Bool) -> Question {
  Question { rules, kind, tokens: tokens_read(text, plus_is_space) }
}

// Whether this is a rule for that identity, and it matches.
pub spec fn Question.indicates(self, rule: Rule, name: Str) -> Bool {
  rule.kind == @kind and rule.name == name and rule_matches(rule, @tokens)
}

pub spec fn Question.matches(self, name: Str) -> Bool {
  any rule in @rules { @indicates(rule, name) }
}

pub spec fn Question.supports(self, name: Str, role: Role, at: Int) -> Bool {
  any rule in @rules {
    @indicates(rule, name) and uses_token(rule, @tokens, role, at)
  }
}

// The tokens before `end` that an identity's matching rules use, in the string's order.
pub spec fn Question.used_by(self, name: Str, role: Role, end: Int) -> [SharedToken] {
  claim every token in result {
    any original in @tokens { identical(token, original) }
  }

  if not 0 < end <= @tokens.size { return [] }
  earlier = @used_by(name, role, end - 1)
  if @supports(name, role, end - 1) { earlier + [@tokens[end - 1]] } else { earlier }
}

// Whether this identity matches, and has just the evidence and the version that it should.
pub spec fn Question.yields(self, identity: Identity) -> Bool {
  @matches(identity.name)
    and identical(identity.evidence, @used_by(identity.name, :evidence, @tokens.size))
    and is_highest(identity.version, @used_by(identity.name, :version, @tokens.size))
}

// Whether one identity imitates another, directly or through a chain. A Ranking is any order with
// no circle, so this says that the imitations leave no choice.
pub spec fn imitates(imitations: [Imitation], kind: Kind, name: Str, original: Str) -> Bool {
  opaque

  every ranking: Ranking {
    if ranking.honors(kind, imitations) { ranking.outranks(name, original) }
  }
}

pub spec fn Question.sets_aside(self, imitations: [Imitation], winner: Str, loser: Str) -> Bool {
  @matches(winner) and imitates(imitations, @kind, winner, loser)
}

pub spec fn Question.is_beaten(self, imitations: [Imitation], name: Str) -> Bool {
  any winner: Text { @sets_aside(imitations, winner, name) }
}

// All that a finding has to be. Only one finding meets this.
pub spec fn Question.has_answer(self, imitations: [Imitation], finding: Finding) -> Bool {
  losers = finding.set_aside.map(entry => entry.identity)
  (every name: Text {
    has_identity(finding.best, name) == (@matches(name) and not @is_beaten(imitations, name))
  })
    and (every name: Text {
      has_identity(losers, name) == (@matches(name) and @is_beaten(imitations, name))
    })
    and (every identity in finding.best { @yields(identity) })
    and (every identity in losers { @yields(identity) })
    and is_sorted_by_name(finding.best)
    and is_sorted_by_name(losers)
    and every entry in finding.set_aside {
      is_ascending(entry.imitated_by) and every winner: Text {
        entry.imitated_by.has(winner) == @sets_aside(imitations, winner, entry.identity.name)
      }
    }
}

pub spec fn has_identity(identities: [Identity], name: Str) -> Bool {
  any identity in identities { identity.name == name }
}

pub spec fn is_ascending(names: [Text]) -> Bool {
  every j in 0..names.size {
    every i in 0..j { names[i] < names[j] }
  }
}

pub spec fn is_sorted_by_name(identities: [Identity]) -> Bool {
  every j in 0..identities.size {
    every i in 0..j { identities[i].name < identities[j].name }
  }
}

// Whether this is the highest of the tokens' versions, as the first token that has it spells it.
pub spec fn is_highest(highest: Version?, tokens: [SharedToken]) -> Bool {
  opaque

  high = highest else return every token in tokens { token.version is none }
  (every token in tokens {
    if token.version is some(other) { not high.is_before(other) }
  })
    and any at, token in tokens {
      identical(token.version, highest) and every earlier in tokens[..at] {
        if earlier.version is some(other) { other.is_before(high) }
      }
    }
}

// A token that's outside all comments, or whose name is followed by a "/".
pub spec fn counts_as_product(token: Token) -> Bool {
  token.comment is none or token.text.size > token.name.size and token.text[token.name.size] == '/'
}

// Whether a rule of any kind matches, and has the token at this position as evidence.
pub spec fn is_evidence(rules: [Rule], tokens: [SharedToken], at: Int) -> Bool {
  any rule in rules { rule_matches(rule, tokens) and relies_on(rule, tokens, at) }
}

pub spec fn is_harmless(harmless: [Text], tokens: [SharedToken], at: Int) -> Bool {
  any pattern in harmless { covers(pattern, tokens, at) }
}

pub spec fn is_unexplained(
  rules: [Rule],
  harmless: [Text],
  tokens: [SharedToken],
  at: Int,
) -> Bool {
  opaque

  0 <= at < tokens.size
    and counts_as_product(tokens[at])
    and not is_evidence(rules, tokens, at)
    and not is_harmless(harmless, tokens, at)
}

// The unexplained products before `end`, in the string's order.
pub spec fn unexplained_before(
  rules: [Rule],
  harmless: [Text],
  tokens: [SharedToken],
  end: Int,
) -> [SharedToken] {
  if not 0 < end <= tokens.size { return [] }
  earlier = unexplained_before(rules, harmless, tokens, end - 1)
  if is_unexplained(rules, harmless, tokens, end - 1) {
    earlier + [tokens[end - 1]]
  } else {
    earlier
  }
}

pub spec fn unexplained_in(
  rules: [Rule],
  harmless: [Text],
  text: Str,
  plus_is_space: Bool,
) -> [SharedToken] {
  tokens = tokens_read(text, plus_is_space)
  unexplained_before(rules, harmless, tokens, tokens.size)
}

// Whether a table has to be accepted. A Ranking can honor the imitations unless they form a circle.
pub spec fn is_valid_table(rules: [Rule], imitations: [Imitation]) -> Bool {
  (every rule in rules { is_valid_rule(rule) })
    and has_rules_for(rules, imitations)
    and every kind: Kind {
      any ranking: Ranking { ranking.honors(kind, imitations) }
    }
}

pub spec fn are_valid_patterns(patterns: [Text]) -> Bool {
  every pattern in patterns { is_valid_pattern(pattern) }
}

pub spec fn is_valid_rule(rule: Rule) -> Bool {
  opaque

  not rule.name.is_blank()
    and is_valid_pattern(rule.token)
    and are_valid_patterns(rule.also)
    and are_valid_patterns(rule.exceptions)
    and not excepts_itself(rule)
    and (if rule.version is :from(pattern) { is_valid_pattern(pattern) })
    and (if rule.at_least is some(text) { has_digit_or_letter(text) })
    and (if rule.below is some(text) { has_digit_or_letter(text) })
    and (written_version(rule) is none or is_in_range(rule, written_version(rule)))
    and if version_of(rule.at_least) is some(low) and version_of(rule.below) is some(high) {
      low.is_before(high)
    }
}

// Whether an exception occurs in a token that the rule needs, if that's read as a string.
pub spec fn excepts_itself(rule: Rule) -> Bool {
  any exception in rule.exceptions {
    occurs(exception, tokens_of(rule.token))
      or any needed in rule.also { occurs(exception, tokens_of(needed)) }
  }
}

pub spec fn is_valid_pattern(pattern: Str) -> Bool {
  tokens_of(pattern).size > 0 and every word in tokens_of(pattern) { has_valid_stars(word) }
}

// A star may only be the first or the last character of a name, and the name needs something else.
pub spec fn has_valid_stars(word: Token) -> Bool {
  opaque

  (any byte in word.name.bytes { byte != '*' }) and every at, byte in word.text.bytes {
    if byte == '*' { at == 0 or at == word.name.size - 1 }
  }
}

// The version that's written on the last word of a rule's token, if there is one.
pub spec fn written_version(rule: Rule) -> Version? { (try tokens_of(rule.token).last()).version }

// Every character outside ASCII is a letter.
pub spec fn has_digit_or_letter(text: Str) -> Bool {
  any byte in text.bytes { byte is '0'..='9' | 'a'..='z' | 'A'..='Z' or byte > 127 }
}

pub spec fn has_rules_for(rules: [Rule], imitations: [Imitation]) -> Bool {
  every imitation in imitations {
    (any rule in rules { rule.kind == imitation.kind and rule.name == imitation.name })
      and any rule in rules {
        rule.kind == imitation.kind and rule.name == imitation.imitates
      }
  }
}
