// A table may have thousands of entries, and a string only pays in memory for what it matches.
import clientid { Finding, Imitation, Rule, Table, Version }
import tasks
import /demo/browsers

fn client(name: Str, token: Str) -> Rule { Rule { kind: :client, name, token } }

fn link(name: Str, imitates: Str) -> Imitation { Imitation { kind: :client, name, imitates } }

fn numbered(prefix: Str, count: Size) -> List<Text> { List.filled_by(count, i => "{prefix}{i}") }

// README.md's limit on memory, before the names in the answer are added.
fn memory_allowed(text: Str, matches: Int) -> Int { 4096 + text.size * (250 + 10 * matches) }

// The test fails if identifying the string takes more memory than this.
fn clients_within(memory: Int, known: Table, text: Str) -> Finding {
  _ = tasks.isolated(limits: tasks.Limits { memory }, () => known.identify(text).client.best.size)
  known.identify(text).client
}

// The demo's table with more browsers and robots, which are ranked as its own are.
fn extended_demo(more_browsers: [Text], robots: [Text]) -> Table {
  Table(
    browsers.rules + (more_browsers + robots).map(name => client(name, name)),
    browsers.imitations
      + more_browsers.flat_map(name => [link(name, "Chrome"), link("Other robot", name)])
      + robots.map(name => link(name, "Other robot")),
  ).with_harmless(browsers.harmless)
}

test "a robot takes no memory for the thousands of browsers that it would win over" {
  set_time_limit(120s)
  robots = numbered("Robot", 100)
  known = extended_demo(numbered("Browser", each(1000, 4000)), robots)

  text = robots.join(" ")
  all = clients_within(memory_allowed(text, 100), known, text)
  expect all.best.map(identity => identity.name) == robots.sorted()
  expect all.set_aside.is_empty()

  googlebot = "Mozilla/5.0 (compatible; Googlebot/2.1; +http://www.google.com/bot.html)"
  one = clients_within(memory_allowed(googlebot, 2), known, googlebot)
  named = one.only() else panic("one client is named")
  expect named.name == "Googlebot" and named.version == Version("2.1")
  expect one.set_aside.map(entry => entry.identity.name) == ["Other robot"]
}

test "a version takes no memory for a thousand clients that have other versions" {
  is_range = each(false, true)
  rules = List.filled_by(1000, i => {
    if is_range {
      Rule { ..client("App {i}", "App"), at_least: "{i}", below: "{i + 1}" }
    } else {
      client("App {i}", "App/{i}")
    }
  })

  found = clients_within(memory_allowed("App/7", 1), Table(rules, []), "App/7")
  expect found.only()?.name == "App 7" and found.set_aside.is_empty()
}
