// What a version's text means, and the lemmas that show that version.stet follows it.
part of version

pub spec fn Version.written(self) -> [u8] { @spelling.bytes }

spec type Piece = word([u8]) | number(Int)
spec type ByteClass = digit | letter | other

spec fn class_of(byte: u8) -> ByteClass {
  if '0' <= byte <= '9' { return :digit }
  if 'a' <= byte <= 'z' or 'A' <= byte <= 'Z' or byte > 127 { :letter } else { :other }
}

pub spec fn value(digits: [u8]) -> Int { value_of_digits(digits, 10) }

spec fn are_digits(bytes: [u8]) -> Bool {
  every byte in bytes { '0' <= byte <= '9' }
}

spec fn pieces_in(text: [u8]) -> [Piece] { read_on(text, prefix_size(text), []) }

pub spec fn prefix_size(text: [u8]) -> Int {
  if text.size > 1 and (text[0] == 'v' or text[0] == 'V') and class_of(text[1]) is :digit {
    1
  } else {
    0
  }
}

// The pieces of the whole text, given those that come before `at`.
spec fn read_on(text: [u8], at: Int, done: [Piece]) -> [Piece] {
  decreases text.size - at

  if not 0 <= at < text.size { return without_end_zeros(done) }
  read_on(text, run_end(text, at), with_run(done, text[at..run_end(text, at)]))
}

spec fn with_run(done: [Piece], run: [u8]) -> [Piece] {
  match class_of(run.first() else '.') {
    :digit => done + [Piece.number(value(run))]
    :letter => without_end_zeros(done) + [Piece.word(run.lower_ascii())]
    :other => done
  }
}

spec fn run_end(text: [u8], at: Int) -> Int {
  claim if 0 <= at < text.size { is_run(text, at, result) }
  decreases text.size - at

  if 0 <= at < text.size - 1 and class_of(text[at + 1]) == class_of(text[at]) {
    run_end(text, at + 1)
  } else {
    at + 1
  }
}

spec fn is_run(text: [u8], start: Int, end: Int) -> Bool {
  0 <= start < end <= text.size
    and (every at in start..end { class_of(text[at]) == class_of(text[start]) })
    and (end == text.size or class_of(text[end]) != class_of(text[start]))
}

spec fn without_end_zeros(pieces: [Piece]) -> [Piece] {
  claim result.size <= pieces.size and result == pieces[..result.size]
  claim every at in result.size..pieces.size { pieces[at] == Piece.number(0) }

  if pieces.last() == Piece.number(0) {
    without_end_zeros(pieces[..pieces.size - 1])
  } else {
    pieces
  }
}

spec fn piece_of(part: Part) -> Piece {
  match part {
    :word(word) => :word(word.letters)
    :number(number) => :number(value(number.digits))
  }
}

spec fn pieces_of(parts: [Part]) -> [Piece] { parts.map(part => piece_of(part)) }

proof fn only_one_run(text: [u8], start: Int, end: Int) {
  require is_run(text, start, end)
  claim run_end(text, start) == end
}

proof fn punctuation_is_skipped(text: [u8], from: Int, to: Int, done: [Piece]) {
  require 0 <= from <= to <= text.size, every at in from..to { class_of(text[at]) is :other }
  require to == text.size or class_of(text[to]) is not :other
  claim read_on(text, from, done) == read_on(text, to, done)
}

// The first piece that differs decides.
spec fn precedes(a: [Piece], b: [Piece]) -> Bool {
  any at in 0..=min(a.size, b.size) { a[..at] == b[..at] and is_lower(a.get(at), b.get(at)) }
}

spec fn is_lower(a: Piece?, b: Piece?) -> Bool {
  if rank_of(a) != rank_of(b) { return rank_of(a) < rank_of(b) }
  match a {
    some(:word(ours)) => b is some(:word(theirs)) and ours.less(theirs)
    none => false
    some(:number(ours)) => b is some(:number(theirs)) and ours < theirs
  }
}

// A listed word comes first, then the end of a version, then any other word, and then a number.
spec fn rank_of(piece: Piece?) -> Int {
  match piece {
    some(:word(word)) => if is_listed(word) { 1 } else { 3 }
    none => 2
    some(:number(_)) => 4
  }
}

// This lists README.md's words again, so that a slip in the code's list can't go unnoticed.
pub spec fn is_listed(word: [u8]) -> Bool {
  opaque

  word == "a".bytes
    or word == "alpha".bytes
    or word == "b".bytes
    or word == "beta".bytes
    or word == "β".bytes
    or word == "dev".bytes
    or word == "nightly".bytes
    or word == "pre".bytes
    or word == "preview".bytes
    or word == "rc".bytes
    or word == "snapshot".bytes
}

proof fn leading_zeros_add_nothing(digits: [u8], zeros: Int) {
  require 0 <= zeros <= digits.size, every i in 0..zeros { digits[i] == '0' }
  claim value(digits[zeros..]) == value(digits)

  last = digits.size - 1
  if last >= 0 { leading_zeros_add_nothing(digits[..last], min(zeros, last)) }
}

proof fn digits_sort_by_value(a: [u8], b: [u8]) {
  require are_digits(a), a.size == 0 or a[0] != '0'
  require are_digits(b), b.size == 0 or b[0] != '0'
  claim (value(a) == value(b)) == (a == b)
  claim (value(a) < value(b)) == if a.size == b.size { a.less(b) } else { a.size < b.size }
  decreases a.size + b.size

  if a.size + b.size == 0 { return }
  digits_sort_by_value(a[..max(a.size - 1, 0)], b[..max(b.size - 1, 0)])
  if a.size == b.size { last_byte_breaks_a_tie(a, b, a.size - 1) }
}

proof fn last_byte_breaks_a_tie(a: [u8], b: [u8], last: Int) {
  require last >= 0, a.size == last + 1, b.size == last + 1
  claim a.less(b) == (a[..last].less(b[..last]) or a[..last] == b[..last] and a[last] < b[last])

  if last > 0 { last_byte_breaks_a_tie(a[1..], b[1..], last - 1) }
}

proof fn pieces_tell_parts_apart(a: Part, b: Part) {
  claim (piece_of(a) == piece_of(b)) == (a == b)

  if a is :number(x) and b is :number(y) { digits_sort_by_value(x.digits, y.digits) }
}

spec fn key_of(parts: [Part]) -> [u8] {
  claim result.size > 0 and result[0] <= length_mark

  first = parts.first() else return [end_mark]
  key_of_part(first) + key_of(parts[1..])
}

spec fn key_of_part(part: Part) -> [u8] {
  match part {
    :word(word) =>
      [if is_listed(word.letters) { pre_release_mark } else { word_mark }] + word.letters
    :number(number) => number.digits.map(_ => length_mark) + [number_mark] + number.digits
  }
}

proof fn keys_sort_as_parts_do(a: [Part], b: [Part]) {
  claim key_of(a).less(key_of(b)) == precedes(pieces_of(a), pieces_of(b))

  if a.size > 0 and b.size > 0 and a[0] == b[0] {
    keys_sort_as_parts_do(a[1..], b[1..])
    less_past(key_of(a), key_of(b), key_of_part(a[0]).size)
    equal_pieces_are_skipped(pieces_of(a), pieces_of(b))
    return
  }

  if a.size > 0 and b.size > 0 { pieces_tell_parts_apart(a[0], b[0]) }
  prove key_of(a).less(key_of(b)) == is_lower(pieces_of(a).first(), pieces_of(b).first()) by {
    if a.first() is some(:word(x))
        and b.first() is some(:word(y))
        and is_listed(x.letters) == is_listed(y.letters) {
      marks_end_words(x.letters, key_of(a[1..]), y.letters, key_of(b[1..]))
      less_past(key_of(a), key_of(b), 1)
    }

    if a.first() is some(:number(x)) and b.first() is some(:number(y)) {
      numbers_sort_by_value(x, key_of(a[1..]), y, key_of(b[1..]))
    }
  }
}

proof fn equal_pieces_are_skipped(a: [Piece], b: [Piece]) {
  require a.size > 0, b.size > 0, a[0] == b[0]
  claim precedes(a, b) == precedes(a[1..], b[1..])
}

proof fn marks_end_words(a: [u8], after_a: [u8], b: [u8], after_b: [u8]) {
  require a != b, every letter in a { letter >= 'A' }, every letter in b { letter >= 'A' }
  require after_a.size > 0, after_a[0] < 'A', after_b.size > 0, after_b[0] < 'A'
  claim (a + after_a).less(b + after_b) == a.less(b)

  if a.size > 0 and b.size > 0 and a[0] == b[0] {
    marks_end_words(a[1..], after_a, b[1..], after_b)
  }
}

proof fn numbers_sort_by_value(a: WholeNumber, after_a: [u8], b: WholeNumber, after_b: [u8]) {
  spec ours = key_of_part(:number(a)) + after_a
  spec theirs = key_of_part(:number(b)) + after_b

  require a.digits != b.digits

  claim ours.less(theirs) == (value(a.digits) < value(b.digits))

  digits_sort_by_value(a.digits, b.digits)
  size = min(a.digits.size, b.digits.size)
  less_past(ours, theirs, size)
}

// Whether these are all the digits of one number.
pub spec fn is_number_at(text: [u8], start: Int, end: Int) -> Bool {
  is_run(text, start, end)
    and class_of(text[start]) is :digit
    and (start == 0 or class_of(text[start - 1]) is not :digit)
}

// Reading on only adds pieces, unless it first drops the zeros at the end.
proof fn what_is_read_stays(text: [u8], at: Int, done: [Piece]) {
  spec all = read_on(text, at, done)
  spec kept = without_end_zeros(done)

  claim kept.is_prefix_of(all)
  claim done.is_prefix_of(all) or all.get(kept.size) is not some(:number(_))

  decreases text.size - at

  if not 0 <= at < text.size { return }
  next = with_run(done, text[at..run_end(text, at)])
  what_is_read_stays(text, run_end(text, at), next)
}

pub proof fn smaller_number_precedes(
  a: [u8],
  a_end: Int,
  b: [u8],
  b_end: Int,
  start: Int,
  at: Int,
  done: [Piece],
) {
  require is_number_at(a, start, a_end), is_number_at(b, start, b_end), a[..start] == b[..start]
  require value(a[start..a_end]) < value(b[start..b_end]), 0 <= at <= start
  claim precedes(read_on(a, at, done), read_on(b, at, done))
  decreases start - at

  if at < start {
    end = run_end(a, at)
    smaller_number_precedes(a, a_end, b, b_end, start, end, with_run(done, a[at..end]))
    return
  }

  lower = done + [Piece.number(value(a[start..a_end]))]
  higher = done + [Piece.number(value(b[start..b_end]))]
  what_is_read_stays(a, a_end, lower)
  what_is_read_stays(b, b_end, higher)
  ours = read_on(a, a_end, lower)
  theirs = read_on(b, b_end, higher)
  difference = if lower.is_prefix_of(ours) { done.size } else { without_end_zeros(lower).size }
  prove ours[..difference] == theirs[..difference]
    and is_lower(ours.get(difference), theirs.get(difference))
}

// Whether the whole is the base and then a suffix. A suffix doesn't lengthen the base's last word
// or number, as the "v" of "1dev" does, or turn a lone "v" into the prefix of "v1".
pub spec fn has_suffix(whole: [u8], base: [u8]) -> Bool {
  base.size < whole.size
    and whole[..base.size] == base
    and prefix_size(whole) == prefix_size(base)
    and (base.size == 0
      or class_of(whole[base.size]) is :other
      or class_of(whole[base.size]) != class_of(whole[base.size - 1]))
}

// The first word from `at` on, in lower case. It's empty if there's none.
pub spec fn first_word(text: [u8], at: Int) -> [u8] {
  decreases text.size - at

  if not 0 <= at < text.size { return [] }
  end = run_end(text, at)
  if class_of(text[at]) is :letter { text[at..end].lower_ascii() } else { first_word(text, end) }
}

proof fn only_the_first_word_comes_next(text: [u8], at: Int, done: [Piece]) {
  claim if read_on(text, at, done).get(without_end_zeros(done).size) is some(:word(word)) {
    word == first_word(text, at)
  }

  decreases text.size - at

  if not 0 <= at < text.size { return }
  next = with_run(done, text[at..run_end(text, at)])
  what_is_read_stays(text, run_end(text, at), next)
  only_the_first_word_comes_next(text, run_end(text, at), next)
}

pub proof fn earlier_suffix_is_listed(whole: [u8], base: [u8], at: Int, done: [Piece]) {
  require has_suffix(whole, base), 0 <= at <= base.size
  claim if precedes(read_on(whole, at, done), read_on(base, at, done)) {
    is_listed(first_word(whole, base.size))
  }

  decreases base.size - at

  if at == base.size {
    what_is_read_stays(whole, at, done)
    only_the_first_word_comes_next(whole, at, done)
    return
  }

  end = run_end(base, at)
  earlier_suffix_is_listed(whole, base, end, with_run(done, base[at..end]))
}
