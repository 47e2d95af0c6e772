// Versions, and their order. Any text is a version, since clients send all sorts.
part proofs/version

const digit_set = ascii_set("0123456789")
const punctuation = ascii_set_where(byte => not byte.is_digit() and not byte.is_letter())
const word_ends = ascii_set_where(byte => not byte.is_letter())

// A version such as "120.0.6099", "10_15_7" or "4.0b2". It prints as it was written, but compares
// by value, so "1.0" equals "1".
pub type Version { spelling: Text, key: List<u8>, parts: ProofOnly<List<Part>> }
  claim pieces_of(@parts) == pieces_in(@spelling.bytes)
  claim @key == key_of(@parts)

pub spec fn Version.written(self) -> [u8] { @spelling.bytes }

Version is Equal {
  fn equals(self, other: Version) -> Bool { @key == other.key }
}

Version is Shown {
  fn text(self) -> Text { @spelling }
}

// A number is kept as its digits, so that none is too large. Zero has no digits.
type WholeNumber { digits: List<u8> }
  claim are_digits(@digits) and @digits.first() != '0'

type Word { letters: List<u8> }
  claim every letter in @letters { letter >= 'A' }

type Part = word(Word) | number(WholeNumber)

pub fn Version.new(text: Str) -> Version {
  claim result.written() == text.bytes

  has_v_prefix = text.bytes is ['v' | 'V', '0'..='9', ..]
  parts = parts_of(text.bytes, if has_v_prefix { 1 } else { 0 })
  Version { spelling: text, key: sort_key(parts), parts: proof_only(parts) }
}

// Whether a text has no digit and no letter. As a version, it equals 0.
pub fn is_all_punctuation(text: Str) -> Bool { text.bytes.skip(0, punctuation) == text.size }

// The first part that differs decides. A word that marks a pre-release comes first, then the end of
// a version, then any other word, and then a number, as in 4.0b2, 4, 4.0esr and 4.0.1.
pub fn Version.is_before(self, other: Version) -> Bool {
  claim result == precedes(pieces_of(@parts), pieces_of(other.parts))
  claim every i in 0..min(@parts.size, other.parts.size) {
    if @parts[..i] == other.parts[..i]
        and @parts[i] is :number(a)
        and other.parts[i] is :number(b)
        and value(a.digits) != value(b.digits) {
      result == (value(a.digits) < value(b.digits))
    }
  }

  proof keys_sort_as_parts_do(@parts, other.parts)
  @key.less(other.key)
}

pub fn Version.is_at_least(self, other: Version) -> Bool { not @is_before(other) }

// If two versions are written alike up to a number, the smaller number comes first, however long
// the numbers are and whatever follows them.
pub proof fn numbers_compare_by_value(a: Text, b: Text, start: Int, a_end: Int, b_end: Int) {
  require is_number_at(a.bytes, start, a_end), is_number_at(b.bytes, start, b_end)
  require a.bytes[..start] == b.bytes[..start]
  require value(a.bytes[start..a_end]) < value(b.bytes[start..b_end])
  claim Version(a).is_before(Version(b))

  smaller_number_precedes(a.bytes, a_end, b.bytes, b_end, start, prefix_size(a.bytes), [])
}

// A suffix only makes a version earlier if its first word is one that README.md lists. Otherwise a
// caller who turns away old clients would turn away current ones too.
pub proof fn only_a_listed_suffix_is_earlier(base: Text, whole: Text) {
  require has_suffix(whole.bytes, base.bytes)
  claim if Version(whole).is_before(Version(base)) { is_listed(first_word(whole.bytes, base.size)) }

  earlier_suffix_is_listed(whole.bytes, base.bytes, prefix_size(base.bytes), [])
}

// Versions fall into one order, so a range or a highest version always means something.
pub proof fn order_is_total(a: Version, b: Version, c: Version) {
  claim (a == b) == (not a.is_before(b) and not b.is_before(a))
  claim not (a.is_before(b) and b.is_before(a))
  claim if a.is_before(c) { a.is_before(b) or b.is_before(c) }
  claim a.is_at_least(b) == (a == b or b.is_before(a))
}

// Each run of digits is a number, each run of letters is a word, and punctuation only separates.
fn parts_of(bytes: [u8], from: Size) -> List<Part> {
  proved require from <= bytes.size
  claim pieces_of(result) == read_on(bytes, from, [])

  var parts = List<Part>(), at = bytes.skip(from, punctuation)
  proof punctuation_is_skipped(bytes, from, at, [])
  while at < bytes.size {
    invariant 0 <= at <= bytes.size and (at == bytes.size or class_of(bytes[at]) is not :other)
    invariant read_on(bytes, at, pieces_of(parts)) == read_on(bytes, from, [])

    spec before = pieces_of(parts)
    start = at
    if bytes[at].is_digit() {
      at = bytes.skip(at, digit_set)
      parts.push(:number(WholeNumber(bytes[start..at])))
    } else {
      at += bytes[at..].find_in_or_end(word_ends)
      drop_trailing_zeros(edit parts)
      parts.push(:word(Word { letters: bytes[start..at].lower_ascii() }))
    }

    proof only_one_run(bytes, start, at)
    prove pieces_of(parts) == with_run(before, bytes[start..at])
    proof punctuation_is_skipped(bytes, at, bytes.skip(at, punctuation), pieces_of(parts))
    at = bytes.skip(at, punctuation)
  }

  drop_trailing_zeros(edit parts)
  parts
}

// This makes 4.0.0 the same as 4, and 4.0b2 the same as 4b2.
fn drop_trailing_zeros(edit parts: List<Part>) {
  claim pieces_of(parts) == without_end_zeros(pieces_of(old parts))

  while parts.last() is some(:number(number)) and number.digits.is_empty() {
    invariant without_end_zeros(pieces_of(parts)) == without_end_zeros(pieces_of(old parts))

    _ = parts.pop()
  }

  prove pieces_of(parts).last() != Piece.number(0) by {
    if parts.last() is some(:number(last)) { digits_sort_by_value(last.digits, []) }
  }
}

fn WholeNumber.new(digits: [u8]) -> WholeNumber {
  proved require are_digits(digits)
  claim value(result.digits) == value(digits)

  zeros = digits.skip(0, "0")
  proof leading_zeros_add_nothing(digits, zeros)
  WholeNumber { digits: digits[zeros..] }
}

// A string can't settle what its letters mean, so any other word counts as a release.
const pre_release_words: List<Text> = [
  "a", "alpha", "b", "beta", "β", "dev", "nightly", "pre", "preview", "rc", "snapshot",
]

fn Word.is_pre_release(self) -> Bool {
  claim result == is_listed(@letters)

  pre_release_words.any(word => word.bytes == @letters)
}

// The marks in a key. They sort in this order, and before every letter.
const pre_release_mark: u8 = 1
const end_mark: u8 = 2
const word_mark: u8 = 3
const number_mark: u8 = 4
const length_mark: u8 = 5  // One for each digit goes before a number, so a longer one sorts later.

// Bytes that sort as the version does. Each identity gets a copy of its version, and a list of
// parts would be some forty times the size of its text.
fn sort_key(parts: [Part]) -> List<u8> {
  claim result == key_of(parts)

  var key = List<u8>()
  for at, part in parts {
    invariant key + key_of(parts[at..]) == key_of(parts)

    match part {
      :word(word) => {
        key.push(if word.is_pre_release() { pre_release_mark } else { word_mark })
        key.extend(word.letters)
      }
      :number(number) => {
        key.grow_by(number.digits.size, length_mark)
        key.push(number_mark)
        key.extend(number.digits)
      }
    }
  }

  key.push(end_mark)
  key
}

spec fn value(digits: [u8]) -> Int { value_of_digits(digits, 10) }

spec fn are_digits(bytes: [u8]) -> Bool {
  every byte in bytes { '0' <= byte <= '9' }
}

proof fn leading_zeros_add_nothing(digits: [u8], zeros: Int) {
  require 0 <= zeros <= digits.size, every i in 0..zeros { digits[i] == '0' }
  claim value(digits[zeros..]) == value(digits)

  last = digits.size - 1
  if last >= 0 { leading_zeros_add_nothing(digits[..last], min(zeros, last)) }
}

proof fn digits_sort_by_value(a: [u8], b: [u8]) {
  require are_digits(a), a.size == 0 or a[0] != '0'
  require are_digits(b), b.size == 0 or b[0] != '0'
  claim (value(a) == value(b)) == (a == b)
  claim (value(a) < value(b)) == if a.size == b.size { a.less(b) } else { a.size < b.size }
  decreases a.size + b.size

  if a.size + b.size == 0 { return }
  digits_sort_by_value(a[..max(a.size - 1, 0)], b[..max(b.size - 1, 0)])
  if a.size == b.size { last_byte_breaks_a_tie(a, b, a.size - 1) }
}

proof fn last_byte_breaks_a_tie(a: [u8], b: [u8], last: Int) {
  require last >= 0, a.size == last + 1, b.size == last + 1
  claim a.less(b) == (a[..last].less(b[..last]) or a[..last] == b[..last] and a[last] < b[last])

  if last > 0 { last_byte_breaks_a_tie(a[1..], b[1..], last - 1) }
}
