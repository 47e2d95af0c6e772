// The terms that the claims in syntax.stet use.
part of syntax

pub spec fn Token.is_in(self, text: Str) -> Bool {
  @start < @end() <= text.size and @text.bytes == text.bytes[@start..@end()]
}

// A token's text is its name and its version, which are one word each. A "/", a ":" or spaces come
// between them, and nothing else does.
spec fn Token.is_name_and_version(self) -> Bool {
  opaque

  version = if @version is some(found) { found.written() } else { [] }
  version_start = @text.size - version.size
  0 < @name.size <= version_start
    and @text.bytes[..@name.size] == @name.bytes
    and is_one_word(@name.bytes)
    and @text.bytes[version_start..] == version
    and is_one_word(version)
    and (if @version is none {
      @text.size <= @name.size + 1
    } else {
      @name.size < version_start < @text.size
    })
    and every at in @name.size..version_start {
      @text[at] <= ' ' or at == @name.size and @text[at] is '/' | ':'
    }
}

// The only separators in a word are parentheses that follow a backslash.
spec fn is_one_word(word: [u8]) -> Bool {
  every at, byte in word {
    not separates(byte) or byte is '(' | ')' and at > 0 and word[at - 1] == '\\'
  }
}

spec fn ends_word(text: Str, at: Int) -> Bool {
  at == text.size or 0 <= at < text.size and separates(text[at])
}

spec fn Token.end(self) -> Int { @start + @text.size }

// The tokens are in order, and up to `end` there's nothing but separators around them.
pub spec fn nothing_is_dropped(text: Str, tokens: [Token], end: Int) -> Bool {
  is_gap(text, end_of_first(tokens, tokens.size), end)
    and every index, token in tokens { is_gap(text, end_of_first(tokens, index), token.start) }
}

spec fn end_of_first(tokens: [Token], count: Int) -> Int {
  if 0 < count <= tokens.size { tokens[count - 1].end() } else { 0 }
}

// This lists the separators again, so that a slip in `is_separator` can't drop a word unnoticed.
spec fn separates(byte: u8) -> Bool { byte <= ' ' or `()[];,"`.bytes.has(byte) }

spec fn is_gap(text: Str, from: Int, to: Int) -> Bool {
  0 <= from <= to <= text.size and every at in from..to { separates(text[at]) }
}

spec fn starts_word(text: Str, at: Size) -> Bool {
  at < text.size and text.is_boundary(at) and not is_separator(text[at])
}
