// Strings from a log that writes each space as "+".
import clientid { Report, Rule, Table }
import ./helpers { client, named }

fn unexplained(report: Report) -> List<(Text, Int)> {
  report.unexplained.map(token => (token.text, Int(token.start)))
}

test "plus signs and real spaces both continue a phrase" {
  text = each("Zed+Kit/3", "Zed+++Kit/3", "+Zed+ Kit/3+")
  expect named(Table([client("Zed Kit", "Zed Kit")], []).identify(text, plus_is_space: true).client)
    == ["Zed Kit 3"]
}

test "another separator still ends a phrase, and nothing else is decoded" {
  text = each("Zed;+Kit/3", "Zed%20Kit/3", "Zed%2BKit/3")
  known = Table([client("Zed Kit", "Zed Kit"), client("Zed+Kit", "Zed+Kit")], [])
  expect named(known.identify(text, plus_is_space: true).client).is_empty()
}

test "exceptions and harmless tokens work in a log's string" {
  known = Table([Rule { ..client("App", "App"), exceptions: ["Test*"] }], [])
    .with_harmless(["like Gecko"])
  expect named(known.identify("App/1+(a;+Tester)", plus_is_space: true).client).is_empty()

  report = known.identify("App/1+like+Gecko+Zed/2", plus_is_space: true)
  expect named(report.client) == ["App 1"] and unexplained(report) == [("Zed/2", 17)]
}

test "no plus sign in a log is taken for a real one, and one table serves both kinds of string" {
  known = Table([client("App", "App"), client("Notepad++", "Notepad++")], [])
  logged = known.identify("App/1.0+build5", plus_is_space: true)
  expect named(logged.client) == ["App 1.0"] and unexplained(logged) == [("build5", 8)]
  expect named(known.identify("Notepad++/8.6", plus_is_space: true).client).is_empty()

  ordinary = known.identify("App/1.0+build5")
  expect named(ordinary.client) == ["App 1.0+build5"] and unexplained(ordinary).is_empty()
  expect named(known.identify("Notepad++/8.6").client) == ["Notepad++ 8.6"]
}

test "a plus sign in a log ends a version, so a pre-release is taken for its release" {
  known = Table([Rule { ..client("Kit", "Kit"), at_least: "2" }], [])
  expect named(known.identify("Kit/2+beta").client).is_empty()

  logged = known.identify("Kit/2+beta", plus_is_space: true)
  expect named(logged.client) == ["Kit 2"] and unexplained(logged) == [("beta", 6)]
}

test "an exception or a harmless token with a plus sign in its name is never found in a log" {
  known = Table([Rule { ..client("App", "App"), exceptions: ["C++"] }], []).with_harmless(["C++"])
  report = known.identify("App/1+C++", plus_is_space: true)
  expect named(report.client) == ["App 1"] and unexplained(report) == [("C", 6)]
}

test "a log's string with no words names nothing" {
  known = Table([client("App", "App"), client("+*", "+*")], [])
  report = known.identify(each("+++", ""), plus_is_space: true)
  expect [report.client, report.engine, report.platform].all(finding => finding.best.is_empty())
  expect report.unexplained.is_empty()
}

test "a token's text is as the log wrote it" {
  report = Table([client("App", "App")], []).identify("é+App+13+Zéd/+ +2.0+", plus_is_space: true)
  expect named(report.client) == ["App 13"]
  expect report.client.best[0].evidence.map(token => (token.text, token.start)) == [("App+13", 3)]
  expect unexplained(report) == [("é", 0), ("Zéd/+ +2.0", 10)]
}

const pieces: List<Text> = ["+", " ", "a", "é", "1", "/", ":", "(", `\`]

test "every short string from a log has the products of the string with spaces" {
  nothing = Table([], [])
  var texts: List<Text> = [""]
  for _ in 0..4 {
    texts = texts.flat_map(text => pieces.map(piece => text + piece))
    for text in texts {
      logged = nothing.identify(text, plus_is_space: true).unexplained
      spaced = nothing.identify(text.split('+').list().join(" ")).unexplained
      expect logged.size == spaced.size
      for at, token in logged {
        expect token.text == text[token.start..token.start + spaced[at].text.size]
        expect token.start == spaced[at].start and token.name == spaced[at].name
        expect token.version.map(found => "{found}") == spaced[at].version.map(found => "{found}")
      }
    }
  }
}
