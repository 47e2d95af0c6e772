// Reads a string from a log that writes each space as "+".
import ./syntax { Token }

// The tokens of the string with spaces. Evidence has to be really in the caller's string, so a text
// such as "Android+13" gets its plus signs back.
pub fn tokens_in(text: Str) -> List<Token> {
  var tokens = syntax.parse(text.replace("+", " ")).tokens
  for edit token in tokens {
    token.text = text[token.start..token.start + token.text.size]
  }

  tokens
}
