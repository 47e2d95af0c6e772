fn find(pattern: Str, text: Str) -> List<(Int, Int)> {
  Pattern.parse(pattern)
    .find_all(TokenIndex(syntax.parse(text).tokens))
    .map(found => (Int(found.first), Int(found.last)))
}

test "a pattern matches whole names in any case, inside comments or outside" {
  expect find("Chrome", "chrome/1 (CHROME) Chromebook HeadlessChrome/2 App/Chrome")
    == [(0, 0), (1, 1)]
}

test "several words have to be in a row, with breaks in the same places" {
  expect find("Mac OS X", "(Intel Mac  OS X 10_15)") == [(1, 3)]
  expect find("Mac OS X", each("Mac OS", "Mac; OS X", "Mac OS (X)", "Mac new OS X")).is_empty()
  expect find("KHTML, like", "KHTML like (KHTML; like)") == [(2, 3)]
  expect find("a a", "a a a") == [(0, 1), (1, 2)]
}

test "a version in a pattern has to equal the token's" {
  expect find("Windows NT 6.1", each("Windows NT 6.1", "Windows NT/6.01.0")) == [(0, 1)]
  expect find("Windows NT 6.1", each("Windows NT", "Windows NT 6.10", "Windows NT 6.1.2"))
    .is_empty()
}

test "a version counts on every word of a pattern" {
  expect find("Version/4 Mobile", "Version/4.0 Mobile/15") == [(0, 1)]
  expect find("Version/4 Mobile", each("Version/5 Mobile", "Version Mobile/4")).is_empty()
}

test "a word with no version in a pattern matches one with any" {
  expect find("Mobile Safari", "Mobile/15E148 Safari/604.1") == [(0, 1)]
}

test "a number is a version in a pattern, unless a slash makes it a name" {
  console = "Mozilla/5.0 (PlayStation; PlayStation 5/2.26)"
  expect find("PlayStation 5", console).is_empty()
  expect find("PlayStation 5/", console) == [(2, 3)]
  expect find("PlayStation 4", "(PlayStation 4 5.05)") == [(0, 0)]
}

test "a star stands for any characters at that end of a name, or none" {
  text = "bingBOT Bot robots Botany bo"
  expect find("*bot", text) == [(0, 0), (1, 1)]
  expect find("bot*", text) == [(1, 1), (3, 3)]
  expect find("*BOT*", text) == [(0, 0), (1, 1), (2, 2), (3, 3)]
  expect find("*é", "café cafÉ") == [(0, 0)]
}

test "a star doesn't reach into a version or another token" {
  expect find(each("*bot", "*bot*"), each("App/1bot", "App 1.bot", "bo t", "b/ot")).is_empty()
  expect find("App*", "App/1 Kit") == [(0, 0)]
  expect find("a *c", "a b c").is_empty()
}

test "a star works in any word of a pattern, with a version or without" {
  expect find("Zed* *OS/2 *x*", "ZedKit MyOS/2.0 AXE zed os 2 x") == [(0, 2), (3, 5)]
  expect find("Zed* *OS/2", each("ZedKit MyOS/3", "ZedKit; MyOS/2", "MyZed OS/2")).is_empty()
}

test "a star in a string is an ordinary character" {
  expect find(each("bingbot", "bot", "bot*"), "* *bot b*").is_empty()
  expect find("*bot", "a*bot *") == [(0, 0)]
}

test "a pattern needs a token" { expect Pattern.parse(each("", " ", "(;)")) fails :blank }

test "a star can only be at an end of a name that has something else" {
  expect Pattern.parse(each("*", "**", "***", "*/1", "Android *", "* 1")) fails :only_stars
  expect Pattern.parse(
    each("Go*bot", "**bot", "bot**", "Android 4.*", "App/*", "App/*1 Kit")
  ) fails :misplaced_star
  expect Pattern.parse(each("*a*", "*a*/1", "a* 1", "a*/", "a*:1", "*é*", "(*a; b*)")) succeeds
}

test "any string with a token matches itself, unless it's refused for a star" (text: Text) {
  tokens = syntax.parse(text).tokens
  if tokens.any(has_bad_star) {
    expect Pattern.parse(text) fails :only_stars | :misplaced_star
  } else if tokens.size > 0 {
    expect find(text, text) == [(0, tokens.size - 1)]
  }
}

fn has_bad_star(token: Token) -> Bool {
  inside = token.name.trim_prefix("*").trim_suffix("*")
  inside.is_empty() or inside.has('*') or token.text[token.name.size..].has('*')
}
