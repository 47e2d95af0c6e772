import /tests/helpers { client }
import ./syntax

// Writes each client that matches as "name version: evidence".
fn matched(rules: [Rule], text: Str) -> List<Text> {
  RuleSet(:client, rules).matches(TokenIndex(syntax.parse(text).tokens)).map(identity => {
    version = identity.version else Version("?")
    "{identity.name} {version}: {identity.evidence.map(token => token.text).join(", ")}"
  })
}

test "matches are sorted by name, and are all of one kind" {
  rules = [
    client("Edge", "Edg"),
    client("Chrome", "Chrome"),
    client("Opera", "OPR"),
    Rule { kind: :engine, name: "Blink", token: "Chrome" },
  ]
  expect matched(rules, "Edg/2 Chrome/1") == ["Chrome 1: Chrome/1", "Edge 2: Edg/2"]
  expect matched(rules, "curl/8").is_empty()
}

test "names that differ only in case are different identities, in the order of their bytes" {
  var rules = [client("edge", "App"), client("Opera", "App"), client("Edge", "App")]
  rules.swap(0, each(0..3))
  expect matched(rules, "App") == ["Edge ?: App", "Opera ?: App", "edge ?: App"]
}

test "a rule needs all of its tokens, in any order" {
  rules = [Rule { ..client("WebView", "Chrome"), also: ["Android", "wv"] }]
  expect matched(rules, "(wv; Android 13) Chrome/9") == ["WebView 9: wv, Android 13, Chrome/9"]
  expect matched(rules, each("(wv) Chrome/9", "(Android) Chrome/9", "(wv; Android)")).is_empty()
}

test "a range includes its low end and not its high end" {
  rules = [Rule { ..client("App", "App"), at_least: "9", below: "11" }]
  for text in ["App/9", "App/10", "App/10.99"] { expect matched(rules, text).size == 1 }
  for text in ["App/8.9", "App/11.0", "App/100", "App"] { expect matched(rules, text).is_empty() }
  expect matched(rules, "App/12 App/10") == ["App 10: App/10"]
}

test "a range takes a release with a suffix for that release, and a pre-release for an older one" {
  rules = [
    Rule { ..client("new git", "git"), at_least: "2.39.2" },
    Rule { ..client("old git", "git"), below: "2.39.2" },
  ]
  (version, name) = each(
    ("2.39.2.windows.1", "new git"),
    ("2.39.2", "new git"),
    ("2.39.2-rc1", "old git"),
    ("2.39.1.windows.9", "old git"),
  )
  expect matched(rules, "git/{version}") == ["{name} {version}: git/{version}"]
}

test "a token of several words has the version of its last" {
  rules = [Rule { ..client("App", "Windows NT"), at_least: "10" }]
  expect matched(rules, "(Windows NT 10.0)") == ["App 10.0: Windows, NT 10.0"]
  expect matched(rules, each("(Windows NT 6.1)", "Windows/10 NT", "Windows/10 NT 6.1")).is_empty()
}

test "the version can come from another token, or from nowhere" {
  rules = [Rule { ..client("Safari", "Safari"), version: :from("Version") }]
  expect matched(rules, "Version/17.1 Safari/605") == ["Safari 17.1: Version/17.1, Safari/605"]
  expect matched(rules, "Safari/605") == ["Safari ?: Safari/605"]
  expect matched([Rule { ..client("App", "Kit"), version: :unknown }], "Kit/3") == ["App ?: Kit/3"]
}

test "an identity's rules pool their evidence, and the highest version is reported" {
  rules = [client("App", "a"), client("App", "b"), client("App", "a")]
  expect matched(rules, "a/9 b/10 a/10.0 b") == ["App 10: a/9, b/10, a/10.0, b"]
}

test "an update is higher than its release, and a pre-release isn't" {
  expect matched([client("App", "App")], "App/2.1 App/2.1-update1 App/2.1-dev")
    == ["App 2.1-update1: App/2.1, App/2.1-update1, App/2.1-dev"]
}

test "one rule with a star covers a family of clients" {
  rules = [client("Robot", "*bot")]
  expect matched(rules, "BingBOT/2.9 (x; bot 2.10) a*bot")
    == ["Robot 2.10: BingBOT/2.9, bot 2.10, a*bot"]
  expect matched(rules, each("robots/1", "App/1bot")).is_empty()
}

test "stars work with a range, and in a rule's other tokens" {
  zed = Rule { ..client("Zed", "Zed* *OS"), at_least: "10", version: :from("*Version") }
  expect matched([zed], "ZedKit MyOS/10 AppVersion/4") == ["Zed 4: ZedKit, MyOS/10, AppVersion/4"]
  expect matched([zed], each("ZedKit MyOS/9 AppVersion/4", "ZedKit; MyOS/10")).is_empty()

  app = Rule { ..client("App", "App"), also: ["*Kit*"] }
  expect matched([app], "WebKit2/3 App/1") == ["App 1: WebKit2/3, App/1"]
  expect matched([app], "Web/Kit App/1").is_empty()
}

test "of equal versions that a star finds, the first in the string is reported" {
  expect matched([client("Robot", "*bot")], "abot bbot/2.0 abot/2")
    == ["Robot 2.0: abot, bbot/2.0, abot/2"]
}

const app_and_lite: List<Rule> = [
  Rule { kind: :client, name: "App", token: "App", exceptions: ["Test*", "Kit/2"] },
  Rule { kind: :client, name: "App", token: "AppLite" },
]

test "an exception stops its rule wherever it is, and the identity's other rules carry on" {
  expect matched(app_and_lite, "App/1 Kit/3") == ["App 1: App/1"]
  expect matched(app_and_lite, each("App/1 Kit/2.0", "App/1 (a (Tester))", "test App")).is_empty()
  expect matched(app_and_lite, "App/5 AppLite/1 Tester") == ["App 1: AppLite/1"]
}

test "a rule's range doesn't apply to its exceptions" {
  rules = [Rule { ..client("App", "App"), at_least: "2", exceptions: ["Kit", "App/1"] }]
  expect matched(rules, "App/2") == ["App 2: App/2"]
  expect matched(rules, each("App/2 Kit/1", "App/2 Kit", "App/2 App/1")).is_empty()
}

test "an exception of several words needs them in a row" {
  rules = [Rule { ..client("Gecko", "Gecko"), exceptions: ["like Gecko"] }]
  expect matched(rules, "like; Gecko/1") == ["Gecko 1: Gecko/1"]
  expect matched(rules, "Gecko/1 (like Gecko)").is_empty()
}
