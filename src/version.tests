const ascending: List<Text> = [
  "beta", "", "0.0.1", "0.9", "0.10", "1.0a1", "1.0b2", "1.0.0b9", "1.0b10", "1.0-rc.1", "1",
  "1.0.1", "1.9", "1.10", "9", "9.80", "10", "10_9_5", "10_15_7", "15E148", "15F79", "20100101",
  "9223372036854775807", "9223372036854775808", "99999999999999999999", "100000000000000000000",
]

test "versions are in order, however odd or large they are" {
  for i, a in ascending {
    for j, b in ascending {
      expect Version(a).is_before(Version(b)) == (i < j)
      expect Version(a).is_at_least(Version(b)) == (i >= j)
      expect (Version(a) == Version(b)) == (i == j)
    }
  }
}

test "one version can be spelled in many ways" {
  expect Version(each("10_15", "010.015", "10.15.0.0", "v10.15", ".10..15-")) == Version("10.15")
  expect Version("4.0B2") == Version("4b2")
  expect Version(each("", "*", "0.0")) == Version("0")
}

test "a version prints as it was written" (text: Text) { expect "{Version(text)}" == text }

test "dotted numbers compare as the numbers do" (a: [u64; 3], b: [u64; 3]) {
  left = Version("{a[0]}.{a[1]}.{a[2]}")
  right = Version("{b[0]}.0{b[1]}_{b[2]}")
  expect left.is_before(right) == (a < b)
  expect (left == right) == (a == b)
}

test "all short versions fall into one order" {
  pieces = ["", "0", "1", ".", "b", "é"]
  var versions = List<Version>()
  for a in pieces {
    for b in pieces {
      for c in pieces { versions.push(Version("{a}{b}{c}")) }
    }
  }

  versions.sort_with((a, b) => a.is_before(b))
  for at, earlier in versions {
    for later in versions[at..] {
      expect not later.is_before(earlier)
      expect earlier.is_before(later) == (earlier != later)
    }
  }
}
