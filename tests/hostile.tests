// A stranger writes the string, so these limit what it can cost with a large table.
import clientid { Rule, Table }
import tasks

// A table of `count` clients that are like `rule`. Each also needs a token of its own.
fn apps(count: Size, rule: Rule) -> Table {
  Table(
    List.filled_by(count, i => Rule { ..rule, name: "App {i}", also: rule.also + ["app{i}"] }),
    [],
  )
}

fn app_tokens(count: Size) -> Text { List.filled_by(count, i => "app{i} ").join("") }

fn client(token: Str) -> Rule { Rule { kind: :client, name: "App", token } }

// The test fails if this goes over the limits.
fn count_clients(known: Table, text: Str, limits: tasks.Limits) -> Int {
  tasks.isolated(limits: limits, () => known.identify(text).client.best.size)
}

test "a header of 8 KB that claims to be a hundred of Chrome's imitators fits in 8 MB" {
  text = app_tokens(100) + each("Chrome ".repeat(1000), "Chrome/1" + "a1".repeat(3500))
  expect count_clients(apps(100, client("Chrome")), text, tasks.Limits { memory: 8 << 20 }) == 100
}
