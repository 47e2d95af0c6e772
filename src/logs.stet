// Reads a string from a log that writes each space as "+".
part proofs/logs

import ./meaning { shared, tokens_read }
import ./syntax { Token }

// The tokens of the string with spaces. Evidence has to be really in the caller's string, so a text
// such as "Android+13" gets its plus signs back.
pub fn tokens_in(text: Str) -> List<Token> {
  claim identical(shared(result), tokens_read(text, true))
  claim every token in result { token.is_in(text) }

  spaced = text.replace("+", " ")
  var tokens = syntax.parse(spaced).tokens
  proof only_plus_signs_change(text.bytes)
  prove every token in tokens {
    text.is_boundary(token.start) and text.is_boundary(token.start + token.text.size)
  } by {
    utf8_match(spaced.bytes, token.text.bytes, token.start)
  }

  for edit token in tokens {
    token.text = text[token.start..token.start + token.text.size]
  }

  tokens
}
