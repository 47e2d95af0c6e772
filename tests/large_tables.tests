// A table may have thousands of entries, and a string only pays in memory for what it matches.
import clientid { Finding, Imitation, Rule, Table, Version }
import tasks
import /demo/browsers
import ./helpers { client, link }
import ./memory_limit { memory_allowed, memory_without_names }

fn numbered(prefix: Str, count: Size) -> List<Text> { List.filled_by(count, i => "{prefix}{i}") }

// The test fails if identifying the string takes more memory than this.
fn clients_within(memory: Int, known: Table, text: Str) -> Finding {
  _ = tasks.isolated(limits: tasks.Limits { memory }, () => known.identify(text).client.best.size)
  known.identify(text).client
}

// The demo's table with more browsers and robots, which are ranked as its own are.
fn extended_demo(more_browsers: [Text], robots: [Text]) -> Table {
  Table(
    browsers.rules + (more_browsers + robots).map(name => client(name, name)),
    browsers.imitations
      + more_browsers.flat_map(name => [link(name, "Chrome"), link("Other robot", name)])
      + robots.map(name => link(name, "Other robot")),
  ).with_harmless(browsers.harmless)
}

// This test and the next are stricter than README.md, and allow nothing for the answer's names.
test "a robot takes no memory for the thousands of browsers that it would win over" {
  set_time_limit(120s)
  robots = numbered("Robot", 100)
  known = extended_demo(numbered("Browser", each(1000, 4000)), robots)

  text = robots.join(" ")
  all = clients_within(memory_without_names(text, 100), known, text)
  expect all.best.map(identity => identity.name) == robots.sorted()
  expect all.set_aside.is_empty()

  googlebot = "Mozilla/5.0 (compatible; Googlebot/2.1; +http://www.google.com/bot.html)"
  one = clients_within(memory_without_names(googlebot, 2), known, googlebot)
  named = one.only() else panic("one client is named")
  expect named.name == "Googlebot" and named.version == Version("2.1")
  expect one.set_aside.map(entry => entry.identity.name) == ["Other robot"]
}

test "a version takes no memory for a thousand clients that have other versions" {
  is_range = each(false, true)
  rules = List.filled_by(1000, i => {
    if is_range {
      Rule { ..client("App {i}", "App"), at_least: "{i}", below: "{i + 1}" }
    } else {
      client("App {i}", "App/{i}")
    }
  })

  found = clients_within(memory_without_names("App/7", 1), Table(rules, []), "App/7")
  expect found.only()?.name == "App 7" and found.set_aside.is_empty()
}

fn expect_within_limit(known: Table, text: Str) {
  finding = known.identify(text).client
  expect clients_within(memory_allowed(text, finding), known, text) == finding
}

// How a rule fares with "App/7 Kit". There's a case for each point at which a rule can drop out.
type Fate =
  | absent
  | other_version
  | out_of_range
  | out_of_order
  | lacks_a_token
  | excepted
  | star_of_other_version
  | matches
  | star_matches

fn rule_with(fate: Fate, name: Str) -> Rule {
  match fate {
    :absent => client(name, "Zed")
    :other_version => client(name, "App/8")
    :out_of_range => Rule { ..client(name, "App"), at_least: "8" }
    :out_of_order => client(name, "Kit App")
    :lacks_a_token => Rule { ..client(name, "App"), also: ["Kit/2"] }
    :excepted => Rule { ..client(name, "App"), exceptions: ["Kit"] }
    :star_of_other_version => client(name, "*p/8")
    :matches => Rule { ..client(name, "App"), also: ["Kit"], version: :from("App") }
    :star_matches => client(name, "*p*")
  }
}

// Who has a crowd's rules, and how they're ranked against Main, which always matches.
type Crowd = main_itself | one_other | unranked | losers | winners

test "however a table is crowded, a short string is within the limit on memory" {
  set_time_limit(120s)
  (fate, crowd) = (each(Fate.all), each(Crowd.all))
  names: List<Text> = match crowd {
    :main_itself => List.filled(5000, "Main")
    :one_other => List.filled(5000, "Other")
    :unranked | :losers => numbered("c", 5000)
    :winners => numbered("c", 1000)
  }

  imitations: List<Imitation> = match crowd {
    :main_itself | :one_other | :unranked => []
    :losers => names.map(name => link("Main", name))
    :winners => names.map(name => link(name, "Main"))
  }

  rules = [client("Main", "App")] + names.map(name => rule_with(fate, name))
  expect_within_limit(Table(rules, imitations), "App/7 Kit")
}

test "a long name takes no memory unless it's in the answer, and then only its length" {
  long = "x".repeat(100_000)
  rules = [client("Main", "App"), rule_with(each(Fate.all), long)]
  imitations: List<Imitation> = each([], [link("Main", long)], [link(long, "Main")])
  expect_within_limit(Table(rules, imitations), "App/7 Kit")
}

test "clients that have a rule for each of a string's names are within the limit on memory" {
  letters = "abcdefghijklmnopqrstuvwxyz!#$%&'-".chars.map(letter => "{letter}")
  rules = numbered("c", 300).flat_map(name => letters.map(letter => client(name, letter)))
  expect_within_limit(Table(rules, []), letters.join(" "))
}
