// What the caller's rules mean, for the claims to refer to. None of this runs, and none of it uses
// the code that matches rules, so that one slip can't change both.
import ./rules { Rule }
import ./syntax { Token }
import ./version { Version }

// Only a text that's too large for any memory fails the test here, or the one in `version_of`.
pub spec fn tokens_of(text: Str) -> [Token] {
  opaque

  if text.size <= Size.max_items() and syntax.parse(text) returns _ {
    syntax.parse(text).tokens
  } else {
    []
  }
}

// Whether a rule's token, such as "Mac OS X", is among a string's tokens at this position.
pub spec fn occurs_at(pattern: Str, tokens: [Token], first: Int) -> Bool {
  words = tokens_of(pattern)
  0 <= first < first + words.size <= tokens.size and every at, word in words {
    tokens[first + at].name.bytes.lower_ascii() == word.name.bytes.lower_ascii()
      and (word.version is none or tokens[first + at].version == word.version)
      and (at == 0 or tokens[first + at].continues_phrase == word.continues_phrase)
  }
}

pub spec fn rule_matches(rule: Rule, tokens: [Token]) -> Bool {
  (any first in 0..tokens.size { is_hit(rule, tokens, first) })
    and every pattern in rule.also { occurs(pattern, tokens) }
}

pub spec fn occurs(pattern: Str, tokens: [Token]) -> Bool {
  any first in 0..tokens.size { occurs_at(pattern, tokens, first) }
}

// Whether the rule's own token is here, with a version that's in its range.
pub spec fn is_hit(rule: Rule, tokens: [Token], first: Int) -> Bool {
  occurs_at(rule.token, tokens, first)
    and is_in_range(rule, tokens[last_of(rule.token, first)].version)
}

pub spec fn last_of(pattern: Str, first: Int) -> Int { first + tokens_of(pattern).size - 1 }

pub spec fn is_in_range(rule: Rule, version: Version?) -> Bool {
  found = version else return rule.at_least is none and rule.below is none
  (if version_of(rule.at_least) is some(low) { not found.is_before(low) })
    and if version_of(rule.below) is some(high) { found.is_before(high) }
}

pub spec fn version_of(bound: Text?) -> Version? {
  text = try bound
  if text.size <= Size.max_items() and Version(text) returns _ { Version(text) } else { none }
}

// Whether a rule that matches has the token at this position as evidence.
pub spec fn relies_on(rule: Rule, tokens: [Token], at: Int) -> Bool {
  (any first in 0..tokens.size {
    is_hit(rule, tokens, first) and first <= at <= last_of(rule.token, first)
  })
    or (any pattern in rule.also { covers(pattern, tokens, at) })
    or rule.version is :from(pattern) and covers(pattern, tokens, at)
}

pub spec fn covers(pattern: Str, tokens: [Token], at: Int) -> Bool {
  any first in 0..tokens.size {
    occurs_at(pattern, tokens, first) and first <= at <= last_of(pattern, first)
  }
}

// Whether a rule that matches reads its identity's version at this position.
pub spec fn reads_version(rule: Rule, tokens: [Token], at: Int) -> Bool {
  match rule.version {
    :own => is_hit(rule, tokens, at - tokens_of(rule.token).size + 1)
    :from(pattern) => occurs_at(pattern, tokens, at - tokens_of(pattern).size + 1)
    :unknown => false
  }
}

// Whether this is the highest of the tokens' versions, as the first token that has it spells it.
pub spec fn is_highest(highest: Version?, tokens: [Token]) -> Bool {
  high = highest else return every token in tokens { token.version is none }
  (every token in tokens {
    if token.version is some(other) { not high.is_before(other) }
  })
    and any at, token in tokens {
      identical(token.version, highest) and every earlier in tokens[..at] {
        if earlier.version is some(other) { other.is_before(high) }
      }
    }
}
