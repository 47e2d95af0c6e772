// Finds the products that the table doesn't account for.
part proofs/unexplained

import ./findings { Finding, matches_in }
import ./meaning {
  Question, ask, counts_as_product, covers, has_identity, is_evidence, is_harmless, is_unexplained,
  relies_on, rule_matches, tokens_read, unexplained_before,
}
import ./patterns { Pattern, SharedToken, TokenIndex }
import ./ranking { Imitation }
import ./rules { Identity, Rule }
import ./syntax { Token }

// Returns the products that are neither evidence in one of the findings nor harmless, in order.
pub fn find_unexplained(
  text: Str,
  index: TokenIndex,
  client: Finding,
  engine: Finding,
  platform: Finding,
  harmless: [Pattern],
  rules: ProofOnly<List<Rule>>,
) -> List<SharedToken> {
  spec tokens = index.tokens

  proved require offsets_rise(tokens) and every token in tokens { token.start < text.size }
  proved require every identity in matches_in(client) + matches_in(engine) + matches_in(platform) {
    every token in identity.evidence { token.start < text.size }
  }

  proved require shows_all_evidence(client, engine, platform, rules, tokens)
  claim identical(result, unexplained_before(rules, sources_of(harmless), tokens, tokens.size))

  var explained = Explained(text)
  explained.add_matches(client)
  explained.add_matches(engine)
  explained.add_matches(platform)
  for done, pattern in harmless {
    invariant every at, token in tokens {
      explained.marks[token.start]
        == (is_evidence(rules, tokens, at) or is_harmless(sources_of(harmless)[..done], tokens, at))
    }

    explained.add_harmless(pattern, index)
  }

  proof leftovers_are_unexplained(explained, rules, sources_of(harmless), tokens, tokens.size)
  explained.other_products(index.tokens)
}

// For each offset in a string, whether a token that's accounted for begins there. A Set would take
// a third longer on a string that's all evidence.
type Explained { marks: List<Bool> }

fn Explained.new(text: Str) -> Explained { Explained { marks: List.filled(text.size, false) } }

// A match explains its evidence, whether it's named or set aside.
fn Explained.add_matches(edit self, finding: Finding) {
  proved require every identity in matches_in(finding) { @has_room_for(identity.evidence) }
  claim @marks.size == (old @marks).size
  claim every offset in 0..@marks.size {
    @marks[offset] == ((old @marks)[offset] or has_evidence_at(finding, offset))
  }

  spec before = @marks
  for at, identity in finding.best {
    invariant every offset in 0..@marks.size {
      @marks[offset]
        == (before[offset]
          or any done in finding.best[..at] { has_token_at(done.evidence, offset) })
    }

    @add_evidence(identity)
  }

  spec named = @marks
  for at, entry in finding.set_aside {
    invariant every offset in 0..@marks.size {
      @marks[offset]
        == (named[offset]
          or any done in finding.set_aside[..at] { has_token_at(done.identity.evidence, offset) })
    }

    @add_evidence(entry.identity)
  }
}

fn Explained.add_evidence(edit self, identity: Identity) {
  proved require @has_room_for(identity.evidence)
  claim @marks.size == (old @marks).size
  claim every offset in 0..@marks.size {
    @marks[offset] == ((old @marks)[offset] or has_token_at(identity.evidence, offset))
  }

  for token in identity.evidence { @marks[token.start] = true }
}

fn Explained.add_harmless(edit self, pattern: Pattern, index: TokenIndex) {
  proved require @has_room_for(index.tokens)
  proved require offsets_rise(index.tokens)
  claim @marks.size == (old @marks).size
  claim every at, token in index.tokens {
    @marks[token.start] == ((old @marks)[token.start] or covers(pattern.source, index.tokens, at))
  }

  if not pattern.could_occur(index) { return }
  occurrences = pattern.find_all(index)
  for done, found in occurrences {
    invariant every at, token in index.tokens {
      @marks[token.start]
        == ((old @marks)[token.start]
          or any earlier in occurrences[..done] { earlier.first <= at <= earlier.last })
    }

    spec before = @marks
    for next in found.first..found.last + 1 {
      invariant every at, token in index.tokens {
        @marks[token.start] == (before[token.start] or found.first <= at < next)
      }

      @marks[index.tokens[next].start] = true
    }
  }
}

fn Explained.other_products(self, tokens: [SharedToken]) -> List<SharedToken> {
  proved require @has_room_for(tokens)
  claim identical(result, tokens.filter(token => @leaves(token)))

  tokens.filter(token => is_product(token) and not @marks[token.start])
}

// Most words in a comment describe a device, so one only counts if it's written like "Zed/1".
fn is_product(token: Token) -> Bool {
  token.comment is none or token.text.get(token.name.size) == '/'
}
