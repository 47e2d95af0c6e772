const some_rules: List<Rule> = [
  Rule { kind: :client, name: "Chrome", token: "Chrome" },
  Rule { kind: :client, name: "Edge", token: "Edg" },
  Rule { kind: :engine, name: "Blink", token: "Chrome", at_least: "28" },
  Rule { kind: :platform, name: "Windows", token: "Windows NT" },
]

const edge_imitates_chrome = Imitation { kind: :client, name: "Edge", imitates: "Chrome" }

test "the answer names each kind, with its evidence and the claims set aside" {
  report = Table(some_rules, [edge_imitates_chrome])
    .identify("Mozilla/5.0 (Windows NT 10.0) Chrome/120.0 Edg/120.1")
  edge = report.client.only() else panic("one client is named")
  expect edge.name == "Edge" and edge.version == Version("120.1")
  expect edge.evidence.map(token => (token.text, token.start)) == [("Edg/120.1", 43)]

  [chrome] = report.client.set_aside else panic("one client is set aside")
  expect chrome.identity.name == "Chrome" and chrome.imitated_by == ["Edge"]
  expect chrome.identity.evidence.map(token => token.text) == ["Chrome/120.0"]

  expect Kind.all.map(kind => report.of(kind).only()?.name else "") == ["Edge", "Blink", "Windows"]
}

test "a name means a different identity in each kind" {
  engines = some_rules[..2].map(rule => Rule { ..rule, kind: :engine })
  report = Table(some_rules + engines, [edge_imitates_chrome]).identify("Chrome/1 Edg/1")
  expect report.client.best.map(identity => identity.name) == ["Edge"]
  expect report.engine.best.map(identity => identity.name) == ["Chrome", "Edge"]
}

test "an empty table names nothing" (text: Text, kind: Kind) {
  expect Table([], []).identify(text).of(kind) == Finding { best: [], set_aside: [] }
}

fn reason(rules: [Rule], imitations: [Imitation]) -> Text {
  _ = Table(rules, imitations) catch e { return "{e}" }
  "accepted"
}

fn refusal(imitation: Imitation) -> Text { reason(some_rules, [edge_imitates_chrome, imitation]) }

test "a table with a bad imitation is refused, with the reason" {
  expect refusal(Imitation { kind: :client, name: "Egde", imitates: "Chrome" })
    == `an imitation names the client "Egde", which has no rule`
  expect refusal(Imitation { kind: :client, name: "Edge", imitates: "Blink" })
    == `an imitation names the client "Blink", which has no rule`
  expect refusal(Imitation { kind: :client, name: "Chrome", imitates: "Edge" })
    == `the client "Chrome" imitates itself by imitating "Edge"`
}

test "a refusal names what's at fault, in any kind and wherever it's listed" {
  kind = each(Kind.all)
  good = [Rule { kind, name: "A", token: "a" }, Rule { kind, name: "B", token: "b" }]
  bad = Rule { kind, name: "C", token: ";" }
  var rules = copy good[..]
  rules.insert(each(0..3), bad)
  expect reason(rules, []) == "a rule for the {kind} \"C\" has a blank token"

  link = Imitation { kind, name: "A", imitates: "B" }
  unknown = each(Imitation { ..link, name: "a" }, Imitation { ..link, imitates: "a" })
  expect reason(good, [link, unknown]) == "an imitation names the {kind} \"a\", which has no rule"
  expect reason(good, [link, Imitation { kind, name: "B", imitates: "A" }, link])
    == "the {kind} \"B\" imitates itself by imitating \"A\""
  expect reason(good, [link, link]) == "accepted"
}

const app = Rule { kind: :client, name: "App", token: "App" }

test "a rule whose token is outside its own range is refused, with the reason" {
  rule = each(
    Rule { ..app, token: "App/1", at_least: "2" },
    Rule { ..app, token: "Windows NT 10.0", below: "10" },
  )
  expect reason([rule], [])
    == `a rule for the client "App" has a token whose version is outside the rule's range`
}

test "a bound with no digit and no letter is refused, with the reason" {
  rule = each(
    Rule { ..app, below: "" },
    Rule { ..app, at_least: " " },
    Rule { ..app, below: "*" },
    Rule { ..app, at_least: "1", below: "" },
  )
  expect reason([rule], [])
    == `a rule for the client "App" has an at_least or a below with no digit and no letter`
}

test "a rule that only looks useless is accepted, and matches" {
  (rule, text) = each(
    (Rule { ..app, token: "App/2", at_least: "2" }, "App/2.0"),
    (Rule { ..app, token: "App/1 Kit", at_least: "2" }, "App/1 Kit/3"),
    (Rule { ..app, at_least: "0" }, "App/1"),
    (Rule { ..app, at_least: "β" }, "App/1"),
  )
  expect Table([rule], []).identify(text).client.only()?.name == "App"
}

test "a rule with a misplaced star in any of its tokens is refused, with the reason" {
  misplaced = "a star that isn't the first or the last character of a name"
  (token, flaw) = each(
    ("*", "a name that's only stars"),
    ("**bot", misplaced),
    ("Go*bot", misplaced),
    ("Android 4.*", misplaced),
  )
  rule = each(
    Rule { ..app, token },
    Rule { ..app, also: ["Kit", token] },
    Rule { ..app, version: :from(token) },
  )
  expect reason([rule], []) == "a rule for the client \"App\" has a token with {flaw}"
}

test "a blank exception, or one with a misplaced star, is refused, with the reason" {
  (exception, flaw) = each(
    ("", "a blank exception"),
    ("(;)", "a blank exception"),
    ("*", "a token with a name that's only stars"),
    ("Kit/*", "a token with a star that isn't the first or the last character of a name"),
  )
  expect reason([Rule { ..app, exceptions: ["Test", exception] }], [])
    == "a rule for the client \"App\" has {flaw}"
}

test "an exception that occurs in a token that the rule needs is refused, with the reason" {
  rule = each(
    Rule { ..app, token: "Googlebot", exceptions: ["*bot"] },
    Rule { ..app, token: "*bot", exceptions: ["*ot"] },
    Rule { ..app, token: "Mac OS X", exceptions: ["Test", "os x"] },
    Rule { ..app, also: ["Kit/2"], exceptions: ["kit"] },
    Rule { ..app, also: ["wv", "Kit/2"], exceptions: ["Kit/2.0"] },
  )
  expect reason([rule], [])
    == `a rule for the client "App" could never match, since an exception occurs in a token that `
      + "it needs"
}

test "an exception that only overlaps a rule's tokens is accepted, and the rule can match" {
  (rule, text) = each(
    (Rule { ..app, token: "*bot*", exceptions: ["*bot"] }, "robots"),
    (Rule { ..app, token: "*bot", exceptions: ["bot"] }, "bingbot"),
    (Rule { ..app, exceptions: ["App/2"] }, "App/1"),
    (Rule { ..app, token: "Gecko", exceptions: ["like Gecko"] }, "Gecko"),
    (Rule { ..app, also: ["Kit"], exceptions: ["App Kit"] }, "Kit App"),
    (Rule { ..app, version: :from("Kit"), exceptions: ["Kit"] }, "App"),
  )
  expect Table([rule], []).identify(text).client.only()?.name == "App"
}

fn unexplained(known: Table, text: Str) -> List<Text> {
  known.identify(text).unexplained.map(token => token.text)
}

test "a product is a token outside all comments, or one whose name has a slash after it" {
  nothing = Table([], [])
  expect unexplained(nothing, "a Kit 2 rv:9 http://a.b/c [b/1] a")
    == ["a", "Kit 2", "rv:9", "http://a.b/c", "b/1", "a"]
  expect unexplained(nothing, "(a; Pixel 7; rv:9; +http://a.b/c; /c; Zed/1 (Zed/; a.b/c) b")
    == ["Zed/1", "Zed/", "a.b/c"]
}

test "an unexplained product has its text, name, version and offset" {
  [kit] = Table([app], []).identify("App/1 Kit  2.0").unexplained else panic("one is left over")
  expect kit.text == "Kit  2.0" and kit.name == "Kit" and kit.version == Version("2")
  expect kit.start == 6
}

test "evidence of any kind is explained, whether its match is named or set aside" {
  known = Table(some_rules, [edge_imitates_chrome])
  expect unexplained(known, "Windows NT/10 Chrome/9 Zed/1 Edg/1 NT") == ["Zed/1", "NT"]
  expect unexplained(Table(some_rules[2..], []), "Chrome/9 Chrome/30") == ["Chrome/9"]
}

test "what a star matches is explained, and what it misses isn't" {
  known = Table([Rule { ..app, token: "*bot" }], [])
  expect unexplained(known, "BingBOT/2.9 (x; bot 2.10) a*bot").is_empty()
  missed = each("robots/1", "App/1bot")
  expect unexplained(known, missed) == [missed]
}

test "a rule that doesn't match explains none of its tokens" {
  zed = Rule { ..app, token: "Zed* *OS", at_least: "10", version: :from("*Version") }
  known = Table([zed], [])
  expect unexplained(known, "ZedKit MyOS/10 AppVersion/4").is_empty()
  expect unexplained(known, "ZedKit MyOS/9 AppVersion/4") == ["ZedKit", "MyOS/9", "AppVersion/4"]
}

test "an exception is unexplained, and so is the token of the rule that it stopped" {
  rules = [Rule { ..app, exceptions: ["Test*", "Kit/2"] }, Rule { ..app, token: "AppLite" }]
  expect unexplained(Table(rules, []), "App/5 AppLite/1 Tester") == ["App/5", "Tester"]
}

test "a harmless token explains just its own occurrences, and doesn't change who is named" {
  text = "Mozilla/5.0 (Pixel 7; rv:9; Zed/1; http://a.b/c) App/1 App/2 like Gecko like Zed/1 "
    + "Mozilla/4.0"
  known = Table([Rule { ..app, at_least: "2" }], [])
  report = known.with_harmless(["Mozilla/5", "like Gecko"]).identify(text)
  expect report.unexplained.map(token => (token.text, token.start))
    == [("Zed/1", 28), ("App/1", 49), ("like", 72), ("Zed/1", 77), ("Mozilla/4.0", 83)]

  quieter = known.with_harmless(["Mozilla/5", "like Gecko", "App"]).identify(text)
  expect quieter.unexplained.map(token => token.start) == [28, 72, 77, 83]
  expect quieter.client == report.client

  client = quieter.client.only() else panic("one client is named")
  expect client.name == "App" and client.version == Version("2")
  expect client.evidence.map(token => token.text) == ["App/2"]
}

test "a harmless token may have stars, and an exception that's harmless still stops its rule" {
  known = Table([Rule { ..app, exceptions: ["Tester"] }], []).with_harmless(["test*", "a *Kit/2"])
  expect unexplained(known, "App TESTER A WebKit/2.0 a WebKit/3") == ["App", "a", "WebKit/3"]
}

test "a second list of harmless tokens replaces the first" {
  expect unexplained(Table([], []).with_harmless(["a"]).with_harmless(["b"]), "a b") == ["a"]
}

test "a bad harmless token is refused, with the reason" {
  (token, flaw) = each(
    ("()", "is blank"),
    ("", "is blank"),
    ("like *", "has a name that's only stars"),
    ("App/*", "has a star that isn't the first or the last character of a name"),
  )
  _ = Table([app], []).with_harmless(["Mozilla", token]) catch e {
    expect "{e}" == "the harmless token \"{token}\" {flaw}"
    return
  }

  panic("the table was accepted")
}

// A caller that lists the failures of `Table(rules, imitations)` has to keep compiling.
fn plain_table(rules: [Rule]) -> Table fails BadRule | UnknownName | CircularImitation {
  Table(rules, [])
}

test "a table has no harmless tokens unless it's given some" {
  expect unexplained(plain_table([app]), "Mozilla/5.0 App/1") == ["Mozilla/5.0"]
}

test "a caller gets a token's control characters as they are in the string" {
  text = "App\r\u{1b}13 Zed/1\u{7f}\u{9b}"
  report = Table([app], []).identify(text)
  client = report.client.only() else panic("one client is named")
  expect client.evidence.map(token => token.text) == ["App\r\u{1b}13"]
  expect report.unexplained.map(token => token.text) == ["Zed/1\u{7f}\u{9b}"]
}

test "a star where a version might be ends a name, so it's accepted and matches no version" {
  android = Table([Rule { ..app, token: "Android 4*" }], [])
  expect android.identify("Android 4").client.best.is_empty()

  client = android.identify("Android 4x").client.only() else panic("one client is named")
  expect client.version is none and client.evidence.map(token => token.text) == ["Android", "4x"]

  expect Table([Rule { ..app, token: "rv:*" }], []).identify("rv:9").client.best.is_empty()
}

test "a word that's read as a version matches neither a rule's token nor an exception" {
  v8 = Table([Rule { ..app, token: "V8" }], [])
  expect v8.identify("like; V8").client.only()?.name == "App"
  expect v8.identify("like V8").client.best.is_empty()

  kit = Table([Rule { ..app, token: "Kit", exceptions: ["V8"] }], [])
  expect kit.identify("Kit/2 V8").client.best.is_empty()

  client = kit.identify("Kit/2 like V8").client.only() else panic("one client is named")
  expect client.version == Version("2")
  expect unexplained(kit, "Kit/2 like V8") == ["like V8"]
}

test "a URL is all name, so a star matches the whole of it" {
  known = Table([Rule { ..app, token: "*bot" }], [])
  text = "Zed/1 (+http://a.b/bot)"
  client = known.identify(text).client.only() else panic("one client is named")
  expect client.version is none
  expect client.evidence.map(token => (token.text, token.start)) == [("+http://a.b/bot", 7)]
  expect unexplained(known, text) == ["Zed/1"]

  expect known.identify("Zed/1 (+http://a.b/bot.html)").client.best.is_empty()
}

test "more evidence breaks no tie" {
  a = Rule { kind: :client, name: "A", token: "a", also: ["b", "c"] }
  z = Rule { kind: :client, name: "Z", token: "z" }
  finding = Table([a, z], []).identify("a b c a z").client
  expect finding.best.map(identity => identity.name) == ["A", "Z"]
  expect finding.best.map(identity => identity.evidence.size) == [4, 1]
  expect finding.set_aside.is_empty() and finding.only() is none
}
