// Versions, and their order. Any text is a version, since clients send all sorts.
part proofs/version

const digit_set = ascii_set("0123456789")
const punctuation = ascii_set_where(byte => not byte.is_digit() and not byte.is_letter())
const word_ends = ascii_set_where(byte => not byte.is_letter())

// A version such as "120.0.6099", "10_15_7" or "4.0b2". It prints as it was written, but compares
// by value, so "1.0" equals "1".
pub type Version { spelling: Text, key: List<u8>, parts: ProofOnly<List<Part>> }
  claim pieces_of(@parts) == pieces_in(@spelling.bytes)
  claim @key == key_of(@parts)

Version is Equal {
  fn equals(self, other: Version) -> Bool { @key == other.key }
}

Version is Shown {
  fn text(self) -> Text { @spelling }
}

// A number is kept as its digits, so that none is too large. Zero has no digits.
type WholeNumber { digits: List<u8> }
  claim are_digits(@digits) and @digits.first() != '0'

type Word { letters: List<u8> }
  claim every letter in @letters { letter >= 'A' }

type Part = word(Word) | number(WholeNumber)

pub fn Version.new(text: Str) -> Version {
  claim result.written() == text.bytes

  has_v_prefix = text.bytes is ['v' | 'V', '0'..='9', ..]
  parts = parts_of(text.bytes, if has_v_prefix { 1 } else { 0 })
  Version { spelling: text, key: sort_key(parts), parts: proof_only(parts) }
}

// Whether a text has no digit and no letter. As a version, it equals 0.
pub fn is_all_punctuation(text: Str) -> Bool { text.bytes.skip(0, punctuation) == text.size }

// The first part that differs decides. A word that marks a pre-release comes first, then the end of
// a version, then any other word, and then a number, as in 4.0b2, 4, 4.0esr and 4.0.1.
pub fn Version.is_before(self, other: Version) -> Bool {
  claim result == precedes(pieces_of(@parts), pieces_of(other.parts))
  claim every i in 0..min(@parts.size, other.parts.size) {
    if @parts[..i] == other.parts[..i]
        and @parts[i] is :number(a)
        and other.parts[i] is :number(b)
        and value(a.digits) != value(b.digits) {
      result == (value(a.digits) < value(b.digits))
    }
  }

  proof keys_sort_as_parts_do(@parts, other.parts)
  @key.less(other.key)
}

pub fn Version.is_at_least(self, other: Version) -> Bool { not @is_before(other) }

// Each run of digits is a number, each run of letters is a word, and punctuation only separates.
fn parts_of(bytes: [u8], from: Size) -> List<Part> {
  proved require from <= bytes.size
  claim pieces_of(result) == read_on(bytes, from, [])

  var parts = List<Part>(), at = bytes.skip(from, punctuation)
  proof punctuation_is_skipped(bytes, from, at, [])
  while at < bytes.size {
    invariant 0 <= at <= bytes.size and (at == bytes.size or class_of(bytes[at]) is not :other)
    invariant read_on(bytes, at, pieces_of(parts)) == read_on(bytes, from, [])

    spec before = pieces_of(parts)
    start = at
    if bytes[at].is_digit() {
      at = bytes.skip(at, digit_set)
      parts.push(:number(WholeNumber(bytes[start..at])))
    } else {
      at += bytes[at..].find_in_or_end(word_ends)
      drop_trailing_zeros(edit parts)
      parts.push(:word(Word { letters: bytes[start..at].lower_ascii() }))
    }

    proof only_one_run(bytes, start, at)
    prove pieces_of(parts) == with_run(before, bytes[start..at])
    proof punctuation_is_skipped(bytes, at, bytes.skip(at, punctuation), pieces_of(parts))
    at = bytes.skip(at, punctuation)
  }

  drop_trailing_zeros(edit parts)
  parts
}

// This makes 4.0.0 the same as 4, and 4.0b2 the same as 4b2.
fn drop_trailing_zeros(edit parts: List<Part>) {
  claim pieces_of(parts) == without_end_zeros(pieces_of(old parts))

  while parts.last() is some(:number(number)) and number.digits.is_empty() {
    invariant without_end_zeros(pieces_of(parts)) == without_end_zeros(pieces_of(old parts))

    _ = parts.pop()
  }

  prove pieces_of(parts).last() != Piece.number(0) by {
    if parts.last() is some(:number(last)) { digits_sort_by_value(last.digits, []) }
  }
}

fn WholeNumber.new(digits: [u8]) -> WholeNumber {
  proved require are_digits(digits)
  claim value(result.digits) == value(digits)

  zeros = digits.skip(0, "0")
  proof leading_zeros_add_nothing(digits, zeros)
  WholeNumber { digits: digits[zeros..] }
}

// A string can't settle what its letters mean, so any other word counts as a release.
const pre_release_words: List<Text> = [
  "a", "alpha", "b", "beta", "β", "dev", "nightly", "pre", "preview", "rc", "snapshot",
]

fn Word.is_pre_release(self) -> Bool {
  claim result == is_listed(@letters)

  pre_release_words.any(word => word.bytes == @letters)
}

// The marks in a key. They sort in this order, and before every letter.
const pre_release_mark: u8 = 1
const end_mark: u8 = 2
const word_mark: u8 = 3
const number_mark: u8 = 4
const length_mark: u8 = 5  // One for each digit goes before a number, so a longer one sorts later.

// Bytes that sort as the version does. Each identity gets a copy of its version, and a list of
// parts would be some forty times the size of its text.
fn sort_key(parts: [Part]) -> List<u8> {
  claim result == key_of(parts)

  var key = List<u8>()
  for at, part in parts {
    invariant key + key_of(parts[at..]) == key_of(parts)

    match part {
      :word(word) => {
        key.push(if word.is_pre_release() { pre_release_mark } else { word_mark })
        key.extend(word.letters)
      }
      :number(number) => {
        key.grow_by(number.digits.size, length_mark)
        key.push(number_mark)
        key.extend(number.digits)
      }
    }
  }

  key.push(end_mark)
  key
}
