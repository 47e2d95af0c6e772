// Compares the parser with a slow, plain model, which first cuts a string into words and then joins
// them into tokens.
import clientid

table Piece | text: Str {
  space     | " "
  semicolon | ";"
  open      | "("
  close     | ")"
  backslash | `\`
  slash     | "/"
  colon     | ":"
  dot       | "."
  digit     | "1"
  letter    | "é"
  v         | "V"
}

test "every short string is parsed as in the model" {
  var texts: List<Text> = [""]
  for _ in 0..4 {
    texts = texts.flat_map(text => Piece.all.map(piece => text + piece.text))
    for text in texts {
      expect_model(text)
      expect_model("a {text}")
    }
  }
}

test "every character has its role in the model" {
  for code in 0..256 {
    c = Char(u8(code))
    for text in ["a{c}b", "a{c}1", "a {c}", "a {c}1", "a 1{c}", "a 1.{c}", "a:{c}", "(a\\{c}b)"] {
      expect_model(text)
    }
  }
}

test "a longer string is parsed as in the model" (pieces: [Piece; 24], tail: Text) {
  expect_model(pieces.map(piece => piece.text).join("") + tail)
}

// The version is as it was written.
data ModelToken { start: Int, text: Text, name: Text, version: Text?, continues_phrase: Bool }

fn expect_model(text: Str) {
  agent = clientid.parse(text)
  tokens = agent.tokens.map(token => ModelToken {
    start: token.start,
    text: token.text,
    name: token.name,
    version: token.version.map(version => "{version}"),
    continues_phrase: token.continues_phrase,
  })

  expect tokens == model_tokens(text)
  for index, comment in agent.comments {
    var remarks = List<Text>(), start = 0
    for token in agent.tokens.filter(token => token.comment == index) {
      if token.continues_phrase { _ = remarks.pop() } else { start = token.start }
      remarks.push(text[start..token.start + token.text.size])
    }

    expect comment.remarks.join("|") == remarks.join("|")
  }
}

fn model_tokens(text: Str) -> List<ModelToken> {
  var tokens = List<ModelToken>(), previous_end = 0
  for (start, end) in word_spans(text) {
    word = text[start..end]
    continues_phrase = previous_end > 0 and text[previous_end..start].bytes.all(byte => byte <= 32)
    previous_end = end
    if continues_phrase and looks_like_version(word) {
      edit last = tokens[tokens.size - 1]
      if last.version is none {
        last.text = text[last.start..end]
        last.version = word
        continue
      }
    }

    at = version_mark(word) else word.size
    version: Text? = if at + 1 < word.size { word[at + 1..] } else { none }
    tokens.push(ModelToken { start, text: word, name: word[..at], version, continues_phrase })
  }

  tokens
}

fn word_spans(text: Str) -> List<(Int, Int)> {
  masked = text.replace(`\\`, "xx").replace(`\(`, "xx").replace(`\)`, "xx")
  var spans = List<(Int, Int)>(), start = 0
  for at, byte in (masked + " ").bytes {
    if byte <= 32 or `()[];,"`.bytes.has(byte) {
      if start < at { spans.push((start, at)) }
      start = at + 1
    }
  }

  spans
}

// The position of the "/" or ":" that ends a word's name.
fn version_mark(word: Str) -> Int? {
  if word.find('/') is some(at) {
    return if at == 0 or word[..at].ends_with(":") and word[at..].starts_with("//") {
      none
    } else {
      at
    }
  }

  at = try word.find(':')
  if at > 0 and (at == word.size - 1 or word[at + 1].is_digit()) { at } else { none }
}

fn looks_like_version(word: Str) -> Bool {
  (number, _) = word.lower_ascii().trim_prefix("v").replace("_", ".").cut('.')
  not word.contains("/") and number.size > 0 and number.bytes.all(byte => byte.is_digit())
}
