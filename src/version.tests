const ascending: List<Text> = [
  "beta", "", "0.0.1", "0.9", "0.10", "1.0a1", "1.0b2", "1.0.0b9", "1.0b10", "1.0-rc.1", "1",
  "1.0.1", "1.9", "1.10", "9", "9.80", "10", "10_9_5", "10_15_7", "15E148", "15F79", "20100101",
  "9223372036854775807", "9223372036854775808", "99999999999999999999", "100000000000000000000",
]

fn expect_ascending(texts: [Text]) {
  for i, a in texts {
    for j, b in texts {
      expect Version(a).is_before(Version(b)) == (i < j)
      expect Version(a).is_at_least(Version(b)) == (i >= j)
      expect (Version(a) == Version(b)) == (i == j)
    }
  }
}

test "versions are in order, however odd or large they are" { expect_ascending(ascending) }

test "a pre-release comes before its release, and any other suffix after it" {
  expect_ascending([
    "59.9esr", "60.0a1", "60.0B2pre", "60.0b2", "60.0b2x", "60.0b10", "60-RC1", "60-SNAPSHOT", "60",
    "60.0base", "60.0esr", "60-update1", "60.0.1", "60.1b",
  ])
  expect_ascending(["nightly", "0", "W.X.Y.Z", "0.0.1", "8.0β", "8", "8é"])
  expect Version("60.0ESR") == Version("60esr") and Version("60.0ESR") != Version("60")
}

const listed_words: List<Text> = [
  "a", "alpha", "b", "beta", "dev", "nightly", "pre", "preview", "rc", "snapshot", "β",
]

test "each listed word marks a pre-release, in any ASCII case, but only if it's whole" {
  expect_ascending(listed_words.map(word => "1{word}") + ["1"])

  word = each(listed_words)
  expect_ascending(["1.0-{word.upper_ascii()}.9", "1", each("1{word}x", "1x{word}", "1Β"), "1.0.1"])
}

test "one version can be spelled in many ways" {
  expect Version(each("10_15", "010.015", "10.15.0.0", "v10.15", ".10..15-")) == Version("10.15")
  expect Version("4.0B2") == Version("4b2")
  expect Version(each("", "*", "0.0")) == Version("0")
}

test "a leading v is only ignored before a digit" {
  expect Version(each("v2.1", "V2.1")) == Version("2.1")
  expect Version("vista") != Version("ista") and Version("ista").is_before(Version("vista"))
  expect_ascending(["0", each("v", "v.2", "vv2", ".v2"), "0.0.1"])
}

test "a version prints as it was written" (text: Text) { expect "{Version(text)}" == text }

test "dotted numbers compare as the numbers do" (a: [u64; 3], b: [u64; 3]) {
  left = Version("{a[0]}.{a[1]}.{a[2]}")
  right = Version("{b[0]}.0{b[1]}_{b[2]}")
  expect left.is_before(right) == (a < b)
  expect (left == right) == (a == b)
}

test "all short versions fall into one order" {
  pieces = ["", "0", "1", ".", "b", "é"]
  var versions = List<Version>()
  for a in pieces {
    for b in pieces {
      for c in pieces { versions.push(Version("{a}{b}{c}")) }
    }
  }

  versions.sort_with((a, b) => a.is_before(b))
  for at, earlier in versions {
    for later in versions[at..] {
      expect not later.is_before(earlier)
      expect earlier.is_before(later) == (earlier != later)
    }
  }
}

test "all short versions are in the order of a plain model" {
  pieces = ["", "0", "1", "9", ".", "b", "v", "V"]
  var texts = Set<Text>()
  for a in pieces {
    for b in pieces {
      for c in pieces {
        for d in pieces { texts.add("{a}{b}{c}{d}") }
      }
    }
  }

  in_order = texts.keys().sorted_by(text => model_key(text))
  for at in 1..in_order.size { expect_model_order(in_order[at - 1], in_order[at]) }
}

test "every character is a digit, a letter or punctuation, as in the model" {
  for code in 0..256 {
    c = Char(u8(code))
    for text in ["{c}", "{c}2", "v{c}", "1{c}2", "b{c}b"] {
      for other in ["", "2", "1.2", "v", "b.b", text.upper_ascii()] {
        expect_model_order(text, other)
      }
    }
  }
}

test "any two versions compare as in the model" (shared_start: Text, a: Text, b: Text) {
  expect_model_order(shared_start + a, shared_start + b)
}

fn expect_model_order(a: Str, b: Str) {
  expect Version(a).is_before(Version(b)) == (model_key(a) < model_key(b))
  expect Version(b).is_before(Version(a)) == (model_key(b) < model_key(a))
  expect (Version(a) == Version(b)) == (model_key(a) == model_key(b))
}

// NOTES.md's rules, as a list that sorts as the version should. A listed word has rank 0, the end
// has rank 1, any other word has rank 2, and a number's rank grows with its length.
fn model_key(text: Str) -> List<(Int, Text)> {
  var runs = List<Text>(), previous = ' '
  for c in text.lower_ascii().chars {
    if class_of(c) != :punctuation {
      if class_of(c) != class_of(previous) { runs.push("") }
      runs[runs.size - 1].push_char(c)
    }

    previous = c
  }

  if "0123456789".bytes.any(digit => text.lower_ascii().starts_with("v{Char(digit)}")) {
    runs.remove(0)
  }

  var key: List<(Int, Text)> = [(1, "")], is_zero_ignored = true
  for run in runs.reversed() {
    if not run[0].is_digit() {
      key.push((if listed_words.has(run) { 0 } else { 2 }, run))
      is_zero_ignored = true
      continue
    }

    var digits = run[..]
    while digits.starts_with("0") { digits = digits[1..] }
    if digits.is_empty() and is_zero_ignored { continue }
    key.push((3 + digits.size, digits))
    is_zero_ignored = false
  }

  key.reversed()
}

type Class = digit | letter | punctuation

fn class_of(c: Char) -> Class {
  if c is '0'..='9' { return :digit }
  if c is 'a'..='z' or Int(c) > 127 { :letter } else { :punctuation }
}
