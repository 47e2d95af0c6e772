// Finds the tokens that a rule asks for.
part proofs/patterns

import ./meaning {
  has_valid_stars, is_valid_pattern, name_fits, occurs, occurs_at, shared, tokens_of,
}
import ./syntax { Token }
import ./version { Version }

// Any number of identities may have one token as evidence, so they share it.
pub type SharedToken = Frozen<Token>

// A string's tokens, indexed so that a pattern is only tried where its first word is.
pub type TokenIndex {
  pub readonly tokens: List<SharedToken>,
  pub readonly positions: Map<Text, List<Size>>,  // The key is a token's name in lower case.
}
  claim every at, token in @tokens { is_filed(@positions, token.name.lower_ascii(), at) }

pub fn TokenIndex.new(take tokens: List<Token>) -> TokenIndex {
  claim identical(result.tokens, shared(old tokens))

  var positions = Map<Text, List<Size>>(), frozen = List<SharedToken>()
  for at, token in take tokens {
    invariant every done in 0..at { is_filed(positions, frozen[done].name.lower_ascii(), done) }

    positions.get_or_insert(token.name.lower_ascii(), []).push(at)
    frozen.push(Frozen.of(token))
  }

  TokenIndex { tokens: frozen, positions }
}

// One or more tokens in a row, such as "Chrome", "*bot" or "Windows NT 6.1".
pub type Pattern { words: List<Word>, pub readonly source: ProofOnly<Text> } where words.size > 0
  claim @words.size == tokens_of(@source).size
  claim every at, token in tokens_of(@source) {
    @words[at].name.bytes == token.name.bytes.lower_ascii()
      and identical(@words[at].version, token.version)
      and @words[at].continues_phrase == token.continues_phrase
  }

type Word { name: Text, version: Version?, continues_phrase: Bool }
  claim @name.bytes == @name.bytes.lower_ascii()

fn Word.has_star(self) -> Bool { @name.bytes is ['*', ..] | [.., '*'] }

// The name has to be in lower case, as the word's is.
fn Word.fits(self, name: [u8]) -> Bool {
  claim result == name_fits(@name.bytes, name)

  written = @name.bytes

  // If the name only ends with what's written, this is where that begins.
  prove if written.size > 0 and name.ends_with(written[1..]) {
    appears_at(name, written[1..], name.size - written.size + 1)
  }

  match written {
    ['*', .., '*'] => name.contains(written[1..written.size - 1])
    ['*', ..] => name.ends_with(written[1..])
    [.., '*'] => name.starts_with(written[..written.size - 1])
    else => name == written
  }
}

fn Word.fits_any_case(self, name: Str) -> Bool {
  claim result == name_fits(@name.bytes, name.bytes.lower_ascii())

  if @has_star() { @fits(name.bytes.lower_ascii()) } else { name.equals_no_case_ascii(@name) }
}

// Why a token that a table gives can't be used.
pub table TokenFlaw | description: Str {
  blank             | "is blank"
  only_stars        | "has a name that's only stars"
  misplaced_star    | "has a star that isn't the first or the last character of a name"
}

// A pattern is read just as a user-agent string is, so it can be copied out of one.
pub fn Pattern.parse(text: Str) -> Pattern fails TokenFlaw {
  claim succeeds == is_valid_pattern(text)
  claim if succeeds { result.source == text }

  tokens = syntax.parse(text).tokens
  if tokens.is_empty() { fail :blank }
  for token in tokens { check_stars(token) }

  words = tokens.map(token => Word {
    name: token.name.lower_ascii(),
    version: token.version,
    continues_phrase: token.continues_phrase,
  })

  Pattern { words, source: proof_only(text) }
}

fn check_stars(token: Token) fails TokenFlaw {
  claim succeeds == has_valid_stars(token)

  if token.name.bytes.all(byte => byte == '*') { fail :only_stars }
  for at, byte in token.text.bytes {
    if byte == '*' and at != 0 and at != token.name.size - 1 { fail :misplaced_star }
  }
}

// The name that it begins with, in lower case. It's none if a star lets it begin with others.
pub fn Pattern.first_name(self) -> Str? {
  if @words[0].has_star() { none } else { @words[0].name }
}

// The version that its last word has to have, if any.
pub fn Pattern.last_version(self) -> Version? { @words[@words.size - 1].version }

// Whether the string has each of its names. This takes no longer if they're repeated.
pub fn Pattern.could_occur(self, index: TokenIndex) -> Bool {
  claim if occurs(@source, index.tokens) { result }

  @words.all(word => {
    if word.has_star() {
      index.positions.any((name, _) => word.fits(name))
    } else {
      index.positions.has(word.name)
    }
  })
}

pub fn Pattern.occurs_in(self, index: TokenIndex) -> Bool {
  claim result == occurs(@source, index.tokens)

  @could_occur(index) and not @find_all(index).is_empty()
}

// The positions of the first and last tokens that a pattern matched.
pub data Occurrence { first: Size, last: Size }

pub fn Pattern.find_all(self, index: TokenIndex) -> List<Occurrence> {
  claim every found in result { found.first <= found.last < index.tokens.size }
  claim every found in result {
    occurs_at(@source, index.tokens, found.first)
      and found.last == found.first + tokens_of(@source).size - 1
  }

  claim every first in 0..index.tokens.size {
    if occurs_at(@source, index.tokens, first) {
      any found in result { found.first == first }
    }
  }

  if @first_name() is some(name) {
    return @find_from(index.positions.get(name) else return [], index)
  }

  var starts = List<Size>()
  for name, positions in index.positions {
    invariant every done, filed in index.positions {
      if not _rest.has(done) and name_fits(@words[0].name.bytes, done.bytes) {
        every at in filed { starts.has(at) }
      }
    }

    if @words[0].fits(name) { starts.extend(positions) }
  }

  @find_from(starts, index)
}

fn Pattern.find_from(self, starts: [Size], index: TokenIndex) -> List<Occurrence> {
  claim every found in result {
    occurs_at(@source, index.tokens, found.first)
      and found.last == found.first + tokens_of(@source).size - 1
  }

  claim every first in starts {
    if occurs_at(@source, index.tokens, first) {
      any found in result { found.first == first }
    }
  }

  var found = List<Occurrence>()
  for first in starts {
    end = first + @words.size
    if index.tokens.slice(first, end) is some(run) and @matches(run) {
      found.push(Occurrence { first, last: end - 1 })
    }
  }

  found
}

fn Pattern.matches(self, run: [SharedToken]) -> Bool {
  require run.size == @words.size
  claim result == occurs_at(@source, run, 0)

  for at, word in @words {
    token = run[at]
    if not word.fits_any_case(token.name) { return false }
    if word.version is not none and token.version != word.version { return false }
    if at > 0 and token.continues_phrase != word.continues_phrase { return false }
  }

  true
}
