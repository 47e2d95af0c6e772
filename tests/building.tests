// Building a table may slow with the square of its imitations, and no faster.
import clientid { Imitation, Rule, Table }
import tasks

fn clients(count: Size) -> List<Rule> {
  List.filled_by(count, i => Rule { kind: :client, name: "c{i}", token: "c{i}" })
}

fn link(winner: Int, loser: Int) -> Imitation {
  Imitation { kind: :client, name: "c{winner}", imitates: "c{loser}" }
}

// Each client imitates the one that's `step` before it.
fn chain(count: Size, step: Size = 1) -> List<Imitation> {
  List.filled_by(count - step, i => link(i + step, i))
}

// Builds a table, and returns how it ranks its first client and its last. The test fails if that
// takes longer than `limit`.
fn ends_within(limit: Duration, count: Size, imitations: [Imitation]) -> Text {
  tasks.isolated(limits: tasks.Limits { cpu: :total(limit) }, () => {
    known = Table(clients(count), imitations) catch e { return "{e}" }
    finding = known.identify("c0 c{count - 1}").client
    best = finding.best.map(identity => identity.name).join(", ")
    "{best} over {finding.set_aside.map(entry => entry.identity.name).join(", ")}"
  })
}

test "a long chain is quick to build if it's listed twice, and is still refused for a circle" {
  set_time_limit(120s)
  twice = chain(2000) + chain(2000)
  expect ends_within(5s, 2000, twice) == "c1999 over c0"
  expect ends_within(5s, 2000, twice + [link(0, 1999)])
    == `the client "c0" imitates itself by imitating "c1999"`
}

test "a long chain is quick to build if it's followed by imitations that it implies" {
  set_time_limit(120s)
  expect ends_within(1.5s, 1000, chain(1000) + chain(1000, step: 2)) == "c999 over c0"
}
