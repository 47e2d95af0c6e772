// What the caller's rules mean, for the claims to refer to. None of this runs, and none of it uses
// the code that matches rules, so that one slip can't change both.
import ./syntax { Token }
import ./version { Version }

pub spec fn tokens_of(text: Str) -> [Token] {
  if text.size <= Size.max_items() and syntax.parse(text) returns _ {
    syntax.parse(text).tokens
  } else {
    []
  }
}

// Whether a rule's token, such as "Mac OS X", is among a string's tokens at this position.
pub spec fn occurs_at(pattern: Str, tokens: [Token], first: Int) -> Bool {
  words = tokens_of(pattern)
  0 <= first < first + words.size <= tokens.size and every at, word in words {
    tokens[first + at].name.bytes.lower_ascii() == word.name.bytes.lower_ascii()
      and (word.version is none or tokens[first + at].version == word.version)
      and (at == 0 or tokens[first + at].continues_phrase == word.continues_phrase)
  }
}

// Whether this is the highest of the tokens' versions, as the first token that has it spells it.
pub spec fn is_highest(highest: Version?, tokens: [Token]) -> Bool {
  high = highest else return every token in tokens { token.version is none }
  (every token in tokens {
    if token.version is some(other) { not high.is_before(other) }
  })
    and any at, token in tokens {
      identical(token.version, highest) and every earlier in tokens[..at] {
        if earlier.version is some(other) { other.is_before(high) }
      }
    }
}
