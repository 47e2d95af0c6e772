// Parses a user-agent string. The grammar is RFC 9110's, loosened until every string has a meaning.
part proofs/syntax

import ./version { Version }

// A parsed string. Comments refer to their parents by index instead of holding each other, so no
// depth of nesting can overflow a stack, here or in the caller.
pub data UserAgent {
  tokens: List<Token>,      // All of them in order, both outside comments and inside.
  comments: List<Comment>,  // In the order that they open.
}

// A product such as "Chrome/120.0", or a word of a comment, such as "Linux" or "Android 13".
pub data Token {
  text: Text,   // The name and the version, as they were written.
  start: Size,  // Where the text begins in the string, in bytes.
  name: Text,
  version: Version?,
  comment: Size?,          // The innermost comment that it's in.
  continues_phrase: Bool,  // Whether only spaces separate it from the token before.
}

pub data Comment {
  text: Str,           // All that's between its parentheses, including nested comments.
  start: Size,         // Where the text begins in the string, in bytes.
  remarks: List<Str>,  // Its own phrases, such as "Windows NT 10.0" and "Win64".
  parent: Size?,       // The comment that it's nested in.
  product: Size?,      // The latest token before it that's outside all comments.
  is_closed: Bool,     // If its ")" is missing, it runs to the end of the string.
}

// The tokens that are outside all comments.
pub fn UserAgent.products(self) -> List<Token> { @tokens.filter(token => token.comment is none) }

pub fn parse(text: Str) -> UserAgent {
  claim every token in result.tokens { token.is_in(text) }
  claim every token in result.tokens {
    token.is_name_and_version() and ends_word(text, token.end())
  }

  claim nothing_is_dropped(text, result.tokens, text.size)

  // A list that grew as it went could take twice the memory, and these are most of a string's.
  var parser = Parser { text }
  parser.tokens.reserve(count_words(text))
  parser.comments.reserve(text.bytes.count(byte => byte == '('))
  while text.get(parser.at) is some(byte) {
    decreases text.size - parser.at

    match byte {
      '(' => parser.open_comment()
      ')' => parser.close_comment()
      _ if is_separator(byte) => parser.at += 1
      else => parser.read_phrase()
    }
  }

  UserAgent { tokens: parser.tokens, comments: parser.comments }
}

type Parser {
  text: Str,
  at: Size = 0,
  tokens: List<Token> = [],
  comments: List<Comment> = [],
  open: Size? = none,  // The innermost comment that hasn't been closed.
  product: Size? = none,
}
  claim @text.is_boundary(@at)
  claim every token in @tokens { token.is_in(@text) }
  claim every token in @tokens {
    token.is_name_and_version() and ends_word(@text, token.end())
  }
  claim nothing_is_dropped(@text, @tokens, @at)
  claim if @open is some(index) { index < @comments.size }
  claim every index, comment in @comments {
    comment.start <= @at
      and @text.is_boundary(comment.start)
      and if comment.parent is some(parent) { parent < index }
  }

fn Parser.open_comment(edit self) {
  proved require @text.get(@at) == '('

  @at += 1
  @comments.push(Comment {
    text: @text[@at..],
    start: @at,
    remarks: [],
    parent: @open,
    product: @product,
    is_closed: false,
  })

  @open = @comments.size - 1
}

// A ")" that has no "(" is just a separator.
fn Parser.close_comment(edit self) {
  proved require @text.get(@at) == ')'

  if @open is some(index) {
    edit comment = @comments[index]
    comment.text = @text[comment.start..@at]
    comment.is_closed = true
    @open = comment.parent
  }

  @at += 1
}

// Reads tokens for as long as only spaces separate them.
fn Parser.read_phrase(edit self) {
  proved require starts_word(@text, @at)
  claim @at > old @at and @text == old @text

  start = @at
  @read_token(start, continues_phrase: false)
  while next_word(@text, @at) is some(next) {
    decreases @text.size - @at

    @read_token(next, continues_phrase: true)
  }

  match @open {
    some(index) => @comments[index].remarks.push(@text[start..@at])
    none => @product = @tokens.size - 1
  }
}

fn Parser.read_token(edit self, start: Size, continues_phrase: Bool) {
  proved require starts_word(@text, start) and is_gap(@text, @at, start)
  claim @at > start and @tokens.size > 0 and @text == old @text

  var end = word_end(@text, start)
  (name, attached) = split_version(@text[start..end])

  var version = attached
  if attached is none and next_word(@text, end) is some(next) {
    next_end = word_end(@text, next)
    if is_bare_version(@text[next..next_end]) {
      version = @text[next..next_end]
      end = next_end
    }
  }

  @tokens.push(Token {
    text: @text[start..end],
    start,
    name,
    version: version.map(spelling => Version(spelling)),
    comment: @open,
    continues_phrase,
  })

  @at = end
}

const spaces = ascii_set_where(byte => byte <= ' ')
const digits = ascii_set("0123456789")

fn is_separator(byte: u8) -> Bool { byte is 0..=' ' | '(' | ')' | '[' | ']' | ';' | ',' | '"' }

// This counts the runs between separators, so a string has no more tokens than that.
fn count_words(text: Str) -> Int {
  var count = 0, is_in_gap = true
  for byte in text.bytes {
    if is_in_gap and not is_separator(byte) { count += 1 }
    is_in_gap = is_separator(byte)
  }

  count
}

// Returns where the next word starts, if only spaces come before it.
fn next_word(text: Str, from: Size) -> Size? {
  proved require text.is_boundary(from)
  claim if result is some(next) { starts_word(text, next) and is_gap(text, from, next) }
  claim if result is some(next) {
    every at in from..next { text[at] <= ' ' }
  }

  start = text.bytes.skip(from, spaces)
  if is_separator(try text.get(start)) { none } else { start }
}

fn word_end(text: Str, start: Size) -> Size {
  proved require starts_word(text, start)
  claim start < result and text.is_boundary(result)
  claim is_one_word(text.bytes[start..result]) and ends_word(text, result)

  var at = start
  while text.get(at) is some(byte) and not is_separator(byte) {
    is_escape = byte == '\\' and text.get(at + 1) is some('(' | ')' | '\\')
    at += if is_escape { 2 } else { 1 }
  }

  at
}

// Splits "Chrome/120.0" or "rv:109.0". A URL or a path has no version, despite its slashes.
fn split_version(word: Str) -> (Str, Str?) {
  spec name_size = result.0.size

  claim result.0.bytes.is_prefix_of(word.bytes) and (name_size > 0 or word.size == 0)
  claim name_size == word.size or word[name_size] is '/' | ':'
  claim match result.1 {
    some(version) => name_size + 1 < word.size and version.bytes == word.bytes[name_size + 1..]
    none => word.size <= name_size + 1
  }

  (name, version) = match (word.cut('/'), word.cut(':')) {
    ((before, some(after)), _) => (before, after)
    (_, (before, some(after))) if after.get(0) is none | some('0'..='9') => (before, after)
    else => return (word, none)
  }

  if name.is_empty() or name.ends_with(":") and version.starts_with("/") { return (word, none) }
  (name, if version.is_empty() { none } else { version })
}

// Whether a word looks like the version of the word before it, as "13", "7.0b", "10_15" and "v2.1"
// do, and "420dpi" and "5/2.26" don't.
fn is_bare_version(word: Str) -> Bool {
  start = if word.get(0) is some('v' | 'V') { 1 } else { 0 }
  end = word.bytes.skip(start, digits)
  end > start and word.get(end) is none | some('.' | '_') and not word.has('/')
}
