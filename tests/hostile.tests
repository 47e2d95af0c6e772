// A stranger writes the string, so these limit what it can cost with a large table. They're
// stricter than README.md about memory, and allow neither its 4 KB nor its share for names.
import clientid { Rule, Table }
import tasks
import ./helpers { client }
import ./memory_limit { memory_for_size_alone }

// A table of `count` clients that are like `rule`. Each also needs a token of its own.
fn apps(count: Size, rule: Rule) -> Table {
  Table(
    List.filled_by(count, i => Rule { ..rule, name: "App {i}", also: rule.also + ["app{i}"] }),
    [],
  )
}

fn app_tokens(count: Size) -> Text { List.filled_by(count, i => "app{i} ").join("") }

// The test fails if this goes over the limits.
fn count_clients(
  known: Table,
  text: Str,
  limits: tasks.Limits,
  plus_is_space: Bool = false,
) -> Int {
  tasks.isolated(limits: limits, () => known.identify(text, plus_is_space).client.best.size)
}

test "a header of 8 KB that claims to be a hundred of Chrome's imitators fits in 8 MB" {
  text = app_tokens(100) + each("Chrome ".repeat(1000), "Chrome/1" + "a1".repeat(3500))
  expect count_clients(apps(100, client("App", "Chrome")), text, tasks.Limits { memory: 8 << 20 })
    == 100
}

test "whatever a string repeats, its memory is within the limit" {
  rule = each(
    client("App", "c"),
    Rule { ..client("App", "app0"), also: ["c"] },
    Rule { ..client("App", "app0"), version: :from("c") },
    client("App", "*c*"),
    Rule { ..client("App", "app0"), also: ["c*"], version: :from("*c"), exceptions: ["c c/2"] },
  )

  pieces = ["c", "1", ".", " ", "/", "(", ")"]
  filler = each(pieces) + each(pieces)
  count = each(1, 30)

  // The lists have just doubled at this size, so they're at their emptiest.
  text = app_tokens(count) + "c c/1" + filler.repeat(514)
  limits = tasks.Limits { memory: memory_for_size_alone(text, count) }
  expect count_clients(apps(count, rule), text, limits) == count
}

test "a string from a log is within the same limit on memory" {
  pieces = ["c", "1", "+", "/", "("]
  count = each(1, 30)
  text = app_tokens(count) + "c+c/1" + (each(pieces) + each(pieces)).repeat(514)
  limits = tasks.Limits { memory: memory_for_size_alone(text, count) }
  expect count_clients(apps(count, client("App", "*c*")), text, limits, plus_is_space: true)
    == count
}

test "a header of 8 KB that only repeats Chrome's token is quick, with 2000 of its imitators" {
  limits = tasks.Limits { cpu: :total(50ms) }
  expect count_clients(apps(2000, client("App", "Chrome")), "Chrome ".repeat(1100), limits) == 0
}

test "a rule that needs a word which isn't there spends no time on the words that are" {
  rule = each(
    client("App", "c absent"),
    client("App", "c c absent"),
    client("App", "*c absent"),
    client("App", "c *absent"),
    Rule { ..client("App", "c*"), also: ["absent"], exceptions: ["c c/2"] },
    Rule { ..client("App", "c"), also: ["absent"] },
    Rule { ..client("App", "c"), also: ["c", "c absent"] },
    Rule { ..client("App", "c"), also: ["absent"], at_least: "1", version: :from("c") },
  )

  text = app_tokens(1000) + each("c ", "C/1 ").repeat(2000)
  expect count_clients(apps(1000, rule), text, tasks.Limits { cpu: :total(50ms) }) == 0
}

test "a string of nothing but harmless tokens or unexplained products is within the memory limit" {
  known = apps(1, client("App", "app0")).with_harmless(["*a*", "a a"])
  text = app_tokens(1) + each("a ", "b ", "a(", "b/(").repeat(514)
  expect count_clients(known, text, tasks.Limits { memory: memory_for_size_alone(text, 1) }) == 1
}

test "a star that matches nothing spends no time on a name's repeats" {
  known = Table(List.filled_by(1000, i => client("App", "*bot{i}*")), [])
  expect count_clients(known, "c ".repeat(4000), tasks.Limits { cpu: :total(50ms) }) == 0
}

test "an exception or a harmless token that lacks a word spends no time on the words that are there" {
  known = apps(1000, Rule { ..client("App", "app0"), exceptions: ["c absent"] })
    .with_harmless(List.filled_by(1000, i => "c absent{i}"))
  text = app_tokens(1000) + "c ".repeat(2000)
  expect count_clients(known, text, tasks.Limits { cpu: :total(50ms) }) == 1000
}
